// A plain model: every version there is, oldest first, and which of them is on show.
data Model { line: List<Step<Int>>, at: Int = 0 }

fn Model.forget(edit self) {
  while @at > 0 {
    (steps, bytes) = (@line.size - 1, @line.sum(step => step.bytes) - @line[@at].bytes)
    if steps <= 3 or steps <= 20 and bytes <= 200_000_000 { return }
    _ = @line.remove(0)
    @at -= 1
  }
}

type Megabytes = Int where 0 <= it <= 100
type Deed = change(Megabytes) | dabs | dry(Megabytes) | undo | redo

test "any session matches a plain model" (deeds: List<Deed>) {
  var history = History<Int>(), present = Step { version: 0, bytes: 0 }, made = 0
  var model = Model { line: [present] }
  for deed in deeds {
    sizes: List<Size> = match deed {
      :change(size) => [size * 1_000_000]
      :dabs => List.filled(12, Size(19_200))
      else => []
    }

    for bytes in sizes {
      made += 1
      history.record(replace(edit present, Step { version: made, bytes }))
      model = Model { line: model.line[..model.at + 1] + [present], at: model.at + 1 }
      model.forget()
    }

    if deed is :dry(size) {
      present.bytes += size * 1_000_000
      model.line[model.at] = present
    }

    if deed is (:undo | :redo) {
      to = model.at + if deed is :undo { -1 } else { 1 }
      reached = if deed is :undo { history.undo(present) } else { history.redo(present) }
      expect reached == model.line.get(to)
      if reached is some(step) {
        (present, model.at) = (step, to)
        model.forget()
      }
    }

    expect history.past + [present] + history.future.reversed() == model.line
  }
}
