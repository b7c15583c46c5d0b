// Turns what a person does into work for the press, and remembers it so that it can be undone.
import ./brush { Brush, Stamp }
import ./color { Pigment }
import ./fold { Fold }
import ./history { History, Step }
import ./meter { Meter }
import ./point { Point }
import ./press { Press, is_painting, is_retaping, is_same_picture }
import ./roller { Roller }
import ./run { Run, Setup }
import ./separation { is_airing, is_fold, is_wipe }
import ./sheet { Place, open_ticks }
import ./tape { Area, Outline, Rectangle, TapeTool }
import ./work { Progress, Work }

pub type Tool = brush(Brush) | stamp(Stamp) | roller(Setup) | tape(TapeTool)

pub type Command =
  | begin(Tool, Point)
  | drag(Point)
  | pause
  | finish
  // This ends a gesture too, but drops a rectangle that was being dragged out.
  | break_off
  | retape(TapeTool, Area)
  | fold(Fold)
  | air(ticks: u8)
  | dry_all
  | wipe(Roller)
  | new_sheet
  | undo
  | redo
  | start_example
  | end_example
  | back_to_own
  | keep_shown

type Gesture =
  | idle
  | brushing(Brush, last: Point, work: Work)
  | rolling(Run, work: Work)
  | outlining(TapeTool, first: Point, last: Point)

// What Undo and Redo bring back.
data Version { press: Press, set_aside: Press? }

pub type Studio {
  pub readonly press: Press,
  pub readonly history: History<Version>,
  meter: Meter,
  // This goes up whenever the press is swapped for another, and has to be drawn afresh.
  pub readonly edition: Int = 0,
  // This goes up whenever the person's own picture has changed, and is ready to be kept.
  pub readonly draft: Int = 0,
  has_news: Bool = false,
  gesture: Gesture = :idle,
  // A whole example is one step to undo, so that it can't crowd out the picture that it replaced.
  is_in_example: Bool = false,
  // The press that an example replaced. One with bare paper goes when the person changes the
  // example's picture.
  set_aside: Press? = none,
}
  // Nothing but its run moves a roller that's on the paper.
  claim if @gesture is :rolling(current, _) { current.is_on(@press) }

pub fn Studio.new(take press: Press = Press()) -> Studio {
  Studio { meter: Meter(press), press, history: History() }
}

pub fn Studio.run(self) -> Run? {
  if @gesture is :rolling(current, _) { current } else { none }
}

pub fn Studio.outline(self) -> Outline? {
  :outlining(tool, first, last) = @gesture else return none
  Outline { tool, rectangle: Rectangle.between(first, last) }
}

// An example isn't the person's work, so their own sheet stays the one that's kept.
pub fn Studio.own_work(self) -> read Press {
  if @set_aside is some(own) { own } else { @press }
}

// The person has a picture of their own, and it isn't the one on show.
pub fn Studio.is_own_waiting(self) -> Bool { @set_aside is some(own) and own.has_picture() }

pub fn Studio.perform(edit self, command: Command) {
  // A roller's drag is one run, from when it's put down until something else is done. It keeps each
  // pigment's total and every cell's dry paint, and changes only the cells that it crosses.
  claim if command is :begin(:roller(setup), _) {
    @run() is some(begun) and begun.setup == setup and begun.accounts_for(old @press, @press, 0)
  }

  claim if command is :drag(_) and (old self).run() is some(earlier) {
    @run() is some(later)
      and later.continues(earlier)
      and later.accounts_for(old @press, @press, earlier.steps)
  }

  claim if command is (:pause | :air(_)) { identical(@run(), old @run()) }

  // The brush and the stamps only add paint.
  claim if command is :begin(:brush(_) | :stamp(_), _) { is_painting(old @press, @press) }
  claim if command is :drag(_) and old @run() is none { is_painting(old @press, @press) }
  claim if command is (:pause | :break_off | :end_example) { identical(@press, old @press) }

  // A rectangle takes effect when it's lifted, and not before.
  spec dragged = (old self).outline()
  claim if command is :begin(:tape(_), _) or command is :drag(_) and dragged is not none {
    identical(@press, old @press)
  }

  claim if command is :finish {
    match dragged {
      some(done) => is_retaping(old @press, @press, done.tool, :within(done.rectangle))
      none => identical(@press, old @press)
    }
  }

  claim if command is :retape(tool, area) { is_retaping(old @press, @press, tool, area) }

  // A fold shares the wet paint in every pigment, and leaves the tape where it is.
  claim if command is :fold(way) {
    identical(@press.mask, old @press.mask) and every index, before in old @press.separations {
      is_fold(before, @press.separations[index], @press.mask, way)
    }
  }

  // It moves no dry paint and nothing that's on a roller, and all that a cell gains, the one that
  // it meets has lost.
  claim if command is :fold(way) {
    every index, before in old @press.separations {
      after = @press.separations[index]
      identical(after.films, before.films) and every place: Place {
        met = way.opposite(place)
        after.sheet.cell(place).dry == before.sheet.cell(place).dry
          and after.held_at(place) - before.held_at(place)
            == before.held_at(met) - after.held_at(met)
      }
    }
  }

  // Until the sheet is swapped for another, nothing that's done to it gets through tape. The paper
  // there neither gains nor loses a unit, and its drying time isn't restarted.
  claim if command is not (:new_sheet | :undo | :redo | :start_example | :back_to_own) {
    every index, before in old @press.separations {
      every place: Place {
        (was, now) = (before.sheet.cell(place), @press.separations[index].sheet.cell(place))
        if (old @press).mask.covers(place) {
          now.wet + now.dry == was.wet + was.dry and now.dries_at == was.dries_at
        }
      }
    }
  }

  // Drying and wiping reach every pigment.
  claim every index, before in old @press.separations {
    after = @press.separations[index]
    match command {
      :air(ticks) => is_airing(before, after, ticks)
      :dry_all =>
        after.sheet.wet() == 0 and (after == before or is_airing(before, after, open_ticks))
      :wipe(roller) => is_wipe(before, after, roller)
      else => true
    }
  }

  // Only these change the picture that's kept for the person.
  spec is_taping = command is :retape(_, _) or command is :finish and dragged is not none
  claim if not is_taping
      and command is not (:begin(_, _)
        | :drag(_)
        | :fold(_)
        | :new_sheet
        | :undo
        | :redo
        | :keep_shown) {
    is_same_picture((old self).own_work(), @own_work())
  }

  // If the person has paint or tape on their paper when an example starts, their sheet is set aside
  // whole. It stays so, whatever they do with the one on show, until they choose between the two.
  claim if command is :start_example and (old self).own_work().has_picture() {
    @is_own_waiting() and identical(@own_work(), (old self).own_work())
  }

  claim if (old self).is_own_waiting() {
    match command {
      :back_to_own => @set_aside is none and identical(@press, (old self).own_work())
      :keep_shown => @set_aside is none and identical(@press, old @press) and @draft > old @draft
      :undo | :redo => true
      else => @is_own_waiting() and identical(@own_work(), (old self).own_work())
    }
  }

  // Only time can pass during a gesture. Anything else lifts the tool first.
  outlined = @outline()
  if command is not (:drag(_) | :pause | :air(_)) { @gesture = :idle }
  match command {
    :begin(tool, point) => @begin(tool, point)
    :drag(point) => @drag(point)
    :pause | :break_off => {}
    :finish => if outlined is some(done) { @retape(done.tool, :within(done.rectangle)) }
    :retape(tool, area) => @retape(tool, area)
    :fold(way) => @fold(way)
    :air(ticks) => @press.air(ticks)
    :dry_all => @dry_all()
    :wipe(roller) => @wipe(roller)
    :new_sheet => @new_sheet()
    :undo => @undo()
    :redo => @redo()
    :start_example => @start_example()
    :end_example => @is_in_example = false
    :back_to_own => @back_to_own()
    :keep_shown => @keep_shown()
  }

  // A gesture that has paused is kept as far as it has got, and again when it ends.
  if @has_news and (@gesture is :idle or command is :pause) {
    @draft += 1
    @has_news = @gesture is not :idle
  }
}

fn Studio.begin(edit self, tool: Tool, point: Point) {
  match tool {
    :brush(brush) => @gesture = :brushing(brush, point, @start_work())
    :stamp(stamp) => return @stamp(stamp, point)
    :roller(setup) => @gesture = :rolling(Run(setup, point), @start_work())
    :tape(chosen) => @gesture = :outlining(chosen, point, point)
  }

  @drag(point)
}

fn Studio.drag(edit self, point: Point) {
  match edit @gesture {
    :idle => {}
    :brushing(brush, last, work) => {
      brush.stroke(edit @press, last, point)
      last = point
      @note(work.advance(@press))
    }
    :rolling(current, work) => {
      current.pull(edit @press, point)
      @note(work.advance(@press))
    }
    :outlining(_, _, last) => last = point
  }
}

fn Studio.stamp(edit self, stamp: Stamp, point: Point) {
  proved require @gesture is :idle

  var work = @start_work()
  stamp.print(edit @press, point)
  @note(work.advance(@press))
}

fn Studio.retape(edit self, tool: TapeTool, area: Area) {
  proved require @gesture is :idle

  var work = @start_work()
  @press.retape(tool, area)
  @note(work.advance(@press))
}

fn Studio.fold(edit self, way: Fold) {
  proved require @gesture is :idle

  var work = @start_work()
  for done, pigment in Pigment.all {
    invariant every index, before in old @press.separations {
      after = @press.separations[index]
      if index < done { is_fold(before, after, @press.mask, way) } else { identical(after, before) }
    }

    // A fold can copy every tile. Noting it after each pigment makes Undo forget its oldest steps
    // in time to leave room for that.
    @press.fold(pigment, way)
    @note(work.advance(@press))
  }
}

fn Studio.start_work(self) -> Work {
  if @is_in_example { :in_example } else { :unchanged(@press) }
}

fn Studio.note(edit self, take progress: Progress?) {
  Progress { step, has_changed_picture } = take progress else return
  if take step is some(before) { @remember(before) }

  // Nothing that's done to the sheet on show touches one that's waiting.
  if @is_own_waiting() { return }
  @adopt_example()
  if has_changed_picture { @has_news = true }
}

// Someone whose own paper was bare makes an example theirs by working on it.
fn Studio.adopt_example(edit self) {
  if @set_aside.take() is not none { @has_news = true }
}

fn Studio.dry_all(edit self) {
  if @press.ledger().wet == 0 { return }
  @remember(copy @press)
  @press.air(open_ticks)
}

fn Studio.wipe(edit self, roller: Roller) {
  if @press.load_of(roller) == 0 { return }
  @remember(copy @press)
  @press.wipe(roller)
}

fn Studio.new_sheet(edit self) {
  proved require @gesture is :idle

  if @press.is_blank() { return }
  @change_sheet(Press(), set_aside: if @is_own_waiting() { copy @set_aside } else { none })
}

fn Studio.undo(edit self) {
  proved require @gesture is :idle

  if @history.undo(@step_for(@press)) is some(step) { @switch_to(step) }
}

fn Studio.redo(edit self) {
  proved require @gesture is :idle

  if @history.redo(@step_for(@press)) is some(step) { @switch_to(step) }
}

fn Studio.start_example(edit self) {
  proved require @gesture is :idle

  @change_sheet(Press(), set_aside: copy @own_work())
  @is_in_example = true
}

fn Studio.back_to_own(edit self) {
  proved require @gesture is :idle

  if @is_own_waiting() { @change_sheet(copy @own_work(), set_aside: none) }
}

fn Studio.keep_shown(edit self) {
  if not @is_own_waiting() { return }
  @remember(copy @press)
  @set_aside = none
  @has_news = true
}

fn Studio.change_sheet(edit self, take press: Press, take set_aside: Press?) {
  proved require @gesture is :idle

  @remember(copy @press)
  @switch_to(Step { version: Version { press, set_aside }, bytes: 0 })
}

fn Studio.switch_to(edit self, take step: Step<Version>) {
  proved require @gesture is :idle

  own = copy @own_work()
  @meter = Meter(step.version.press, counted: step.bytes)
  Version { press, set_aside } = take step.version
  @press = press
  @set_aside = set_aside
  @edition += 1
  if not @own_work().has_same_picture(own) { @has_news = true }
}

fn Studio.remember(edit self, take before: Press) {
  if @is_in_example { return }
  step = @step_for(before)
  @meter = Meter(step.version.press)
  @history.record(step)
}

// What's set aside was counted when it was on show.
fn Studio.step_for(self, take press: Press) -> Step<Version> {
  Step { bytes: @meter.bytes(press), version: Version { press, set_aside: @set_aside } }
}
