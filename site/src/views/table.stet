// The sheet, with its notices and its hint. In a narrow window it's pinned above the panels while
// they scroll, but only if that leaves room for them.
import browser
import ./hint { Hint }
import ./mat { Mat }
import ./notices { Notices }

// The hint changes with each tool. It's counted as at least this many pixels high, so that picking
// a tool doesn't unpin the sheet.
const tall_hint = 80.0

// The pixels that are left above and below a control, for its focus ring. The styles use this too.
pub const clearance = 8.0

var is_pinned = false

// The styles keep the focused control this far from the top of the window, while it's pinned.
pub var height = 0.0

pub view Table() {
  <div class="table" class.pinned={@is_pinned} on.mount={watch(element)}>
    <Mat/>
    <Notices/>
    <Hint/>
  </div>
}

fn watch(table: HTMLElement) {
  ResizeObserver(_ => fit(table)).observe(table)
  window.on_resize(_ => fit(table))
}

action fit(table: HTMLElement) {
  queue if running

  box = table.get_bounding_client_rect()
  old_height = replace(edit @height, box.height)
  was_pinned = replace(edit @is_pinned, leaves_room(table))
  await next_draw()
  if @is_pinned {
    uncover_focus(box.top + old_height, box.bottom)
  } else if was_pinned {
    // A notice may have just unpinned it. That mustn't move the paper, or carry the notice away.
    window.scroll_by(0.0, table.get_bounding_client_rect().top - box.top)
  }
}

// A new notice makes the table grow over this band of the window, where the keys' focus may be.
fn uncover_focus(from: F64, to: F64) {
  control = document.query_selector(".controls :focus-visible") else return
  if from <= control.get_bounding_client_rect().top < to {
    control.scroll_into_view(block: :nearest)
  }
}

fn leaves_room(table: HTMLElement) -> Bool {
  hint = height_of(document.element(".hint"))
  tallest_control =
    document.query_selector_all(".controls button").list().map(height_of).max() else 0.0
  needed = height_of(table) - hint + max(hint, tall_hint) + tallest_control + 2.0 * clearance

  // Unlike the window's own height, this doesn't change as a phone's address bar comes and goes.
  needed <= F64(document.document_element.client_height)
}

fn height_of(element: Element) -> F64 { element.get_bounding_client_rect().height }
