// The sheet, with its notices and its hint. In a narrow window it's pinned above the panels while
// they scroll, but only if that leaves room for them.
import browser
import ./hint { Hint }
import ./mat { Mat }
import ./notices { Notices }

// The hint changes with each tool. It's counted as at least this many pixels high, so that picking
// a tool doesn't unpin the sheet.
const tall_hint = 80.0

// The pixels that are left above and below a control, for its focus ring.
const clearance = 8.0

var is_pinned = false

pub view Table() {
  <div class="table" class.pinned={@is_pinned} on.mount={watch(element)}>
    <Mat/>
    <Notices/>
    <Hint/>
  </div>
}

fn watch(table: HTMLElement) {
  ResizeObserver(_ => fit(table)).observe(table)
  window.on_resize(_ => fit(table))
}

action fit(table: HTMLElement) {
  queue if running

  was_pinned = replace(edit @is_pinned, leaves_room(table))

  // A notice may have just unpinned it. That mustn't move the paper, or carry the notice away.
  if was_pinned and not @is_pinned {
    top = table.get_bounding_client_rect().top
    await next_draw()
    window.scroll_by(0.0, table.get_bounding_client_rect().top - top)
  }
}

fn leaves_room(table: HTMLElement) -> Bool {
  hint = height_of(document.element(".hint"))
  tallest_control = document.query_selector_all(".controls button").list().map(height_of).max() else 0.0
  needed = height_of(table) - hint + max(hint, tall_hint) + tallest_control + 2.0 * clearance

  // Unlike the window's own height, this doesn't change as a phone's address bar comes and goes.
  needed <= F64(document.document_element.client_height)
}

fn height_of(element: Element) -> F64 { element.get_bounding_client_rect().height }
