// Turns what a person does into work for the press. studio/steps.stet has what can be undone, and
// studio/own_sheet.stet has which picture is saved, and when.
import ./brush { Brush, Stamp }
import ./color { Pigment }
import ./fold { Fold }
import ./history { History, Step }
import ./meter { Meter }
import ./point { Point }
import ./press { Press, is_painting, is_retaping, is_same_picture }
import ./roller { Roller }
import ./run { Run, Setup }
import ./separation { is_airing, is_fold, is_wipe }
import ./sheet { Place, open_ticks }
import ./tape { Area, Outline, Rectangle, TapeTool }
import ./work { Progress, Work }

part studio/steps, studio/own_sheet

pub type Tool = brush(Brush) | stamp(Stamp) | roller(Setup) | tape(TapeTool)

pub type Command =
  | begin(Tool, Point)
  | drag(Point)
  | pause
  | finish
  // This ends a gesture too, but drops a rectangle that was being dragged out.
  | break_off
  | retape(TapeTool, Area)
  | fold(Fold)
  | air(ticks: u8)
  | dry_all
  | wipe(Roller)
  | new_sheet
  | undo
  | redo
  | start_example
  | end_example
  | back_to_own
  | keep_shown

type Gesture =
  | idle
  | brushing(Brush, last: Point, work: Work)
  | rolling(Run, work: Work)
  | outlining(TapeTool, first: Point, last: Point)

pub type Studio {
  pub readonly press: Press,
  // This goes up whenever the press is swapped for another, and has to be drawn afresh.
  pub readonly edition: Int = 0,
  gesture: Gesture = :idle,
  is_in_example: Bool = false,
  pub readonly history: History<Version>,
  // This measures the step that the press on show will make.
  meter: Meter,
  // The person's own press, if an example has replaced it.
  set_aside: Press? = none,
  has_unsaved_work: Bool = false,
  // The page saves the person's own picture whenever this goes up.
  pub readonly draft: Int = 0,
}
  // Nothing but its run moves a roller that's on the paper.
  claim if @gesture is :rolling(current, _) { current.is_on(@press) }

pub fn Studio.new(take press: Press = Press()) -> Studio {
  Studio { meter: Meter(press), press, history: History() }
}

pub fn Studio.run(self) -> Run? {
  if @gesture is :rolling(current, _) { current } else { none }
}

pub fn Studio.outline(self) -> Outline? {
  :outlining(tool, first, last) = @gesture else return none
  Outline { tool, rectangle: Rectangle.between(first, last) }
}

pub fn Studio.perform(edit self, command: Command) {
  // A roller's drag is one run, from when it's put down until something else is done. It keeps each
  // pigment's total and every cell's dry paint, and changes only the cells that it crosses.
  claim if command is :begin(:roller(setup), _) {
    @run() is some(begun) and begun.setup == setup and begun.accounts_for(old @press, @press, 0)
  }

  claim if command is :drag(_) and (old self).run() is some(earlier) {
    @run() is some(later)
      and later.continues(earlier)
      and later.accounts_for(old @press, @press, earlier.steps)
  }

  claim if command is (:pause | :air(_)) { identical(@run(), old @run()) }

  // The brush and the stamps only add paint.
  claim if command is :begin(:brush(_) | :stamp(_), _) { is_painting(old @press, @press) }
  claim if command is :drag(_) and old @run() is none { is_painting(old @press, @press) }
  claim if command is (:pause | :break_off | :end_example) { identical(@press, old @press) }

  // A rectangle takes effect when it's lifted, and not before.
  spec dragged = (old self).outline()
  claim if command is :begin(:tape(_), _) or command is :drag(_) and dragged is not none {
    identical(@press, old @press)
  }

  claim if command is :finish {
    match dragged {
      some(done) => is_retaping(old @press, @press, done.tool, :within(done.rectangle))
      none => identical(@press, old @press)
    }
  }

  claim if command is :retape(tool, area) { is_retaping(old @press, @press, tool, area) }

  // A fold shares the wet paint in every pigment, and leaves the tape where it is.
  claim if command is :fold(way) {
    identical(@press.mask, old @press.mask) and every index, before in old @press.separations {
      is_fold(before, @press.separations[index], @press.mask, way)
    }
  }

  // It moves no dry paint and nothing that's on a roller, and all that a cell gains, the one that
  // it meets has lost.
  claim if command is :fold(way) {
    every index, before in old @press.separations {
      after = @press.separations[index]
      identical(after.films, before.films) and every place: Place {
        met = way.opposite(place)
        after.sheet.cell(place).dry == before.sheet.cell(place).dry
          and after.held_at(place) - before.held_at(place)
            == before.held_at(met) - after.held_at(met)
      }
    }
  }

  // Until the sheet is swapped for another, nothing that's done to it gets through tape. The paper
  // there neither gains nor loses a unit, and its drying time isn't restarted.
  claim if command is not (:new_sheet | :undo | :redo | :start_example | :back_to_own) {
    every index, before in old @press.separations {
      every place: Place {
        (was, now) = (before.sheet.cell(place), @press.separations[index].sheet.cell(place))
        if (old @press).mask.covers(place) {
          now.wet + now.dry == was.wet + was.dry and now.dries_at == was.dries_at
        }
      }
    }
  }

  // Drying and wiping reach every pigment.
  claim every index, before in old @press.separations {
    after = @press.separations[index]
    match command {
      :air(ticks) => is_airing(before, after, ticks)
      :dry_all =>
        after.sheet.wet() == 0 and (after == before or is_airing(before, after, open_ticks))
      :wipe(roller) => is_wipe(before, after, roller)
      else => true
    }
  }

  // Only these change the picture that's kept for the person.
  spec is_taping = command is :retape(_, _) or command is :finish and dragged is not none
  claim if not is_taping
      and command is not (:begin(_, _)
        | :drag(_)
        | :fold(_)
        | :new_sheet
        | :undo
        | :redo
        | :keep_shown) {
    is_same_picture((old self).own_work(), @own_work())
  }

  // If the person has paint or tape on their paper when an example starts, their sheet is set aside
  // whole. It stays so, whatever they do with the one on show, until they choose between the two.
  claim if command is :start_example and (old self).own_work().has_picture() {
    @is_own_waiting() and identical(@own_work(), (old self).own_work())
  }

  claim if (old self).is_own_waiting() {
    match command {
      :back_to_own => @set_aside is none and identical(@press, (old self).own_work())
      :keep_shown => @set_aside is none and identical(@press, old @press) and @draft > old @draft
      :undo | :redo => true
      else => @is_own_waiting() and identical(@own_work(), (old self).own_work())
    }
  }

  // Only time can pass during a gesture. Anything else lifts the tool first.
  outlined = @outline()
  if command is not (:drag(_) | :pause | :air(_)) { @gesture = :idle }
  match command {
    :begin(tool, point) => @begin(tool, point)
    :drag(point) => @drag(point)
    :pause | :break_off => {}
    :finish => if outlined is some(done) { @retape(done.tool, :within(done.rectangle)) }
    :retape(tool, area) => @retape(tool, area)
    :fold(way) => @fold(way)
    :air(ticks) => @press.air(ticks)
    :dry_all => @dry_all()
    :wipe(roller) => @wipe(roller)
    :new_sheet => @new_sheet()
    :undo => @undo()
    :redo => @redo()
    :start_example => @start_example()
    :end_example => @is_in_example = false
    :back_to_own => @back_to_own()
    :keep_shown => @keep_shown()
  }

  @offer_draft(has_paused: command is :pause)
}

fn Studio.begin(edit self, tool: Tool, point: Point) {
  proved require @gesture is :idle

  match tool {
    :brush(brush) => @gesture = :brushing(brush, point, @start_work())
    :stamp(stamp) => return @stamp(stamp, point)
    :roller(setup) => @gesture = :rolling(Run(setup, point), @start_work())
    :tape(chosen) => @gesture = :outlining(chosen, point, point)
  }

  @drag(point)
}

fn Studio.drag(edit self, point: Point) {
  match edit @gesture {
    :idle => {}
    :brushing(brush, last, work) => {
      brush.stroke(edit @press, last, point)
      last = point
      @note(work.advance(@press))
    }
    :rolling(current, work) => {
      current.pull(edit @press, point)
      @note(work.advance(@press))
    }
    :outlining(_, _, last) => last = point
  }
}

fn Studio.stamp(edit self, stamp: Stamp, point: Point) {
  proved require @gesture is :idle

  var work = @start_work()
  stamp.print(edit @press, point)
  @note(work.advance(@press))
}

fn Studio.retape(edit self, tool: TapeTool, area: Area) {
  proved require @gesture is :idle

  var work = @start_work()
  @press.retape(tool, area)
  @note(work.advance(@press))
}

fn Studio.fold(edit self, way: Fold) {
  proved require @gesture is :idle

  var work = @start_work()
  for done, pigment in Pigment.all {
    invariant every index, before in old @press.separations {
      after = @press.separations[index]
      if index < done { is_fold(before, after, @press.mask, way) } else { identical(after, before) }
    }

    // A fold can copy every tile. Noting it after each pigment makes Undo forget its oldest steps
    // in time to leave room for that.
    @press.fold(pigment, way)
    @note(work.advance(@press))
  }
}

fn Studio.start_work(self) -> Work {
  if @is_in_example { :in_example } else { :unchanged(@press) }
}

fn Studio.note(edit self, take progress: Progress?) {
  Progress { step, has_changed_picture } = take progress else return
  if take step is some(before) { @add_step(before) }
  @count_as_own(has_changed_picture)
}

fn Studio.dry_all(edit self) {
  if @press.ledger().wet == 0 { return }
  @add_step(copy @press)
  @press.air(open_ticks)
}

fn Studio.wipe(edit self, roller: Roller) {
  if @press.load_of(roller) == 0 { return }
  @add_step(copy @press)
  @press.wipe(roller)
}

fn Studio.new_sheet(edit self) {
  proved require @gesture is :idle

  if @press.is_blank() { return }
  @change_sheet(Press(), set_aside: if @is_own_waiting() { copy @set_aside } else { none })
}

// Puts another press on show, as one step.
fn Studio.change_sheet(edit self, take press: Press, take set_aside: Press?) {
  proved require @gesture is :idle

  @add_step(copy @press)
  @meter = Meter(press)
  @switch_to(Version { press, set_aside })
}

fn Studio.switch_to(edit self, take version: Version) {
  proved require @gesture is :idle

  own = copy @own_work()
  Version { press, set_aside } = take version
  @press = press
  @set_aside = set_aside
  @edition += 1
  if not @own_work().has_same_picture(own) { @has_unsaved_work = true }
}
