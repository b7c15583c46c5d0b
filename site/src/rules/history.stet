// The versions that Undo and Redo bring back. The oldest are forgotten sooner when they're large.

const max_steps = 20
const min_steps = 3

// The page also holds the sheet on show, one that's set aside, the drums, and a copy that's being
// saved. This leaves room for those in 500 MB.
const max_bytes = 200_000_000

// Versions share most of their memory, so `bytes` is just what this one added.
pub data Step<T> { version: T, bytes: Size }

// The last of each list is the nearest to the present.
pub type History<T> { past: List<Step<T>>, future: List<Step<T>> }
  claim @past.size + @future.size <= max_steps
  // Steps that are too large are kept only if they're the newest three, or can be redone.
  claim @past.is_empty()
    or @past.size + @future.size <= min_steps
    or bytes_in(@past) + bytes_in(@future) <= max_bytes

pub fn History.new<T>() -> History<T> { History { past: [], future: [] } }

pub fn History.can_undo(self) -> Bool { not @past.is_empty() }
pub fn History.can_redo(self) -> Bool { not @future.is_empty() }

spec fn History.size(self) -> Int { @past.size + @future.size }

pub fn History.record(edit self, take before: Step<T>) {
  // Only the oldest steps are forgotten, never the last three, and none while they all fit.
  spec all = old @past + [old before]
  claim identical(@past, all[all.size - @past.size..]) and @future.is_empty()
  claim @past.size >= min(min_steps, all.size)
  claim if all.sum(step => Int(step.bytes)) <= max_bytes { @past.size == min(max_steps, all.size) }

  @past.push(before)
  @future.clear()
  forget_oldest(edit @past, @future)
}

// These two give none, and do nothing, if there's no step to take.
pub fn History.undo(edit self, take present: Step<T>) -> Step<T>? {
  claim identical(result, (old @past).last())
  claim if result is not none { identical(@future, old @future + [old present]) }
  claim @size() >= min(min_steps, old @size())

  earlier = try @past.pop()
  @future.push(present)

  // A version grows as it dries, even while the person only goes back and forth.
  forget_oldest(edit @past, @future)
  earlier
}

pub fn History.redo(edit self, take present: Step<T>) -> Step<T>? {
  claim identical(result, (old @future).last())
  claim if result is not none { identical(@future, (old @future)[..old @future.size - 1]) }
  claim @size() >= min(min_steps, old @size())

  later = try @future.pop()
  @past.push(present)
  forget_oldest(edit @past, @future)
  later
}

// What can be redone is the person's newest work, so that's never forgotten.
fn forget_oldest<T>(edit past: List<Step<T>>, future: [Step<T>]) {
  while not past.is_empty() and not fits(past, future) { _ = past.remove(0) }
}

fn fits<T>(past: [Step<T>], future: [Step<T>]) -> Bool {
  steps = past.size + future.size
  steps <= min_steps or steps <= max_steps and bytes_in(past) + bytes_in(future) <= max_bytes
}

fn bytes_in<T>(steps: [Step<T>]) -> Int { steps.sum(step => Int(step.bytes)) }
