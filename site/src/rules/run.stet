// One run of a roller, from when it's put down until it's lifted.
import ./carriage { Heading }
import ./point { Point }
import ./press { Press }
import ./roller { Pressure, Roller }
import ./steering { Guide, spot_at }

// A roller, and how it's to be used.
pub data Setup { roller: Roller, guide: Guide, pressure: Pressure }

// `hand` is where the handle is held, and `steps` is how far the roller has gone, either way.
pub type Run {
  pub readonly setup: Setup,
  pub readonly hand: Point,
  pub readonly steps: Int,
  start: Point,
}

pub fn Run.new(setup: Setup, start: Point) -> Run { Run { setup, hand: start, steps: 0, start } }

pub fn Run.pull(edit self, edit on: Press, hand: Point) {
  Setup { roller, guide, pressure } = @setup
  @hand = hand

  // Until its first step, the roller swivels freely to face the hand.
  if @steps == 0 {
    stance = guide.stance(roller, @start, hand)
    on.set_down(roller, spot_at(stance.middle), Heading.at_angle(stance.angle))
  }

  while guide.next_move(roller, on.carriage(roller), hand) is some(move) {
    on.roll(roller, move, pressure)
    @steps += 1
  }
}
