// One run of a roller, from when it's put down until it's lifted.
import ./carriage { Carriage, Heading }
import ./nip { is_under_drum }
import ./point { Point }
import ./press { Press, heeds_tape, is_unchanged_at }
import ./roller { Pressure, Roller }
import ./separation { only_trades_wet_paint }
import ./sheet { Place }
import ./spacing { is_ruled }
import ./steering { Guide, position_of, spot_at }

// A roller, and how it's to be used. A person's hand is confined to the mat, so their roller has to
// catch up with it to reach the paper's edge. An example's hand can go as far as it needs to.
pub data Setup { roller: Roller, guide: Guide, pressure: Pressure, catches_up: Bool = false }

// `hand` is where the handle is held, and `steps` is how far the roller has gone, either way.
pub type Run {
  pub readonly setup: Setup,
  pub readonly hand: Point,
  pub readonly steps: Int,
  start: Point,
  // Where the roller stood before its first step, and after each one.
  pub readonly track: ProofOnly<List<Carriage>> = proof_only([]),
}
  claim @steps == 0 or @steps > 0 and @track.size == @steps + 1
  // Along the ruler, every step is straight, however the pointer's moves arrive. spacing.stet
  // proves from this that its copies fall one circumference apart.
  claim if @setup.guide == :straight { is_ruled(@track) }

pub fn Run.new(setup: Setup, start: Point) -> Run { Run { setup, hand: start, steps: 0, start } }

// Once a run has begun, its roller stands at the end of its track.
pub spec fn Run.is_on(self, on: Press) -> Bool {
  @steps == 0 or @track[@steps] == on.carriage(@setup.roller)
}

pub spec fn Run.continues(self, earlier: Run) -> Bool {
  @setup == earlier.setup
    and @steps >= earlier.steps
    and (earlier.steps == 0 or @track[..earlier.steps + 1] == earlier.track)
}

// The steps after the first `skipped` have only traded wet paint, only where the drum has been, and
// never through tape.
pub spec fn Run.accounts_for(self, before: Press, after: Press, skipped: Int) -> Bool {
  keeps_paint = every index, was in before.separations {
    only_trades_wet_paint(was, after.separations[index], @setup.roller)
  }

  keeps_paint and heeds_tape(before, after) and every place: Place {
    is_unchanged_at(before, after, place) or @has_crossed(place, skipped)
  }
}

spec fn Run.has_crossed(self, place: Place, skipped: Int) -> Bool {
  any step in 1..@track.size {
    step > skipped and is_under_drum(place, @track[step - 1], @track[step], @setup.roller.lanes)
  }
}

// The point that the handle is drawn toward.
fn Run.target(self, standing: Carriage, hand: Point) -> Point {
  if not @setup.catches_up { return hand }
  @setup.guide.lead(@setup.roller, if @steps == 0 { @start } else { position_of(standing) }, hand)
}

pub fn Run.pull(edit self, edit on: Press, hand: Point) {
  proved require @is_on(on)
  claim @is_on(on) and @continues(old self)
  claim @accounts_for(old on, on, old @steps)

  // Every step is pressed as hard as the person chose.
  claim before Press.roll(_, _, _, used) { used == old @setup.pressure }

  // The roller follows the hand until its handle goes slack.
  spec followed = (old self).target((old on).carriage(old @setup.roller), hand)
  claim @setup.guide.next_move(@setup.roller, on.carriage(@setup.roller), followed) is none

  Setup { roller, guide, pressure, .. } = @setup
  target = @target(on.carriage(roller), hand)
  @hand = hand

  // Until its first step, the roller swivels freely to face the hand.
  if @steps == 0 {
    stance = guide.stance(roller, @start, hand)
    on.set_down(roller, spot_at(stance.middle), Heading.at_angle(stance.angle))
    @track = proof_only([on.carriage(roller)])
  }

  while guide.next_move(roller, on.carriage(roller), target) is some(move) {
    invariant @track.size == @steps + 1 and @steps >= 0 and @track[@steps] == on.carriage(roller)
    invariant @accounts_for(old on, on, old @steps)

    // The ruler never turns a roller, so each of its steps is straight.
    invariant if guide == :straight { is_ruled(@track) }

    on.roll(roller, move, pressure)
    @steps += 1
    @track = proof_only(@track + [on.carriage(roller)])
  }
}
