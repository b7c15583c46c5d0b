// Turns what a person does into work for the press.
import ./brush { Brush, Stamp }
import ./point { Point }
import ./press { Press }
import ./roller { Roller }
import ./run { Run, Setup }
import ./sheet { open_ticks }

pub type Tool = brush(Brush) | stamp(Stamp) | roller(Setup)

pub type Command =
  | begin(Tool, Point)
  | drag(Point)
  | finish
  | wipe(Roller)
  | air(ticks: u8)
  | dry_all

type Gesture = idle | brushing(Brush, Point) | rolling(Run)

pub type Studio { pub readonly press: Press, gesture: Gesture }

pub fn Studio.new() -> Studio { Studio { press: Press(), gesture: :idle } }

pub fn Studio.run(self) -> Run? {
  if @gesture is :rolling(current) { current } else { none }
}

pub fn Studio.perform(edit self, command: Command) {
  match command {
    :begin(tool, point) => @begin(tool, point)
    :drag(point) => @drag(point)
    :finish => @gesture = :idle
    :wipe(roller) => @press.wipe(roller)
    :air(ticks) => @press.air(ticks)
    :dry_all => @press.air(open_ticks)
  }
}

fn Studio.begin(edit self, tool: Tool, point: Point) {
  @gesture = match tool {
    :brush(brush) => :brushing(brush, point)
    :stamp(stamp) => {
      stamp.print(edit @press, point)
      :idle
    }
    :roller(setup) => :rolling(Run(setup, point))
  }

  @drag(point)
}

fn Studio.drag(edit self, point: Point) {
  match edit @gesture {
    :idle => return
    :brushing(brush, last) => {
      brush.stroke(edit @press, last, point)
      last = point
    }
    :rolling(current) => current.pull(edit @press, point)
  }
}
