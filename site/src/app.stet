import site
import widgets/toasts
import widgets/tooltips
import ./demonstration
import ./drying
import ./hand
import ./keeping { BrowserDrawer, Drawer }
import ./keys
import ./session
import ./views/drying_panel { DryingPanel }
import ./views/fold_panel { FoldPanel }
import ./views/ledger { LedgerBar }
import ./views/paints { Paints }
import ./views/rack { Rack }
import ./views/table { Table }
import ./views/tape_panel { TapePanel }
import ./views/toolbar { Toolbar }

const config = site.Config { base: "./", wasm: ["site/src/engine"] }

with Drawer = BrowserDrawer {}

// Nothing else writes over the kept sheet.
claim never uses Storage.set_file except [keeping.keep]

// The person's commands never get in among an example's. Apart from the clock's, and those of a
// tool that's already down, they all go through interrupt_with.
claim never uses session.send except [
  demonstration.start, demonstration.stop, demonstration.interrupt_with,
  hand.move_to, hand.lift, hand.report_pause, drying.keep_time,
]

// An example plays for anyone who has no sheet of their own, and hasn't already begun one.
task welcome {
  await until session.is_ready
  if session.report.is_blank and not session.report.can_undo { demonstration.start(:procession) }
}

view Page() {
  <main
    class="dark"
    style.--mat-columns={hand.mat_width}
    style.--mat-rows={hand.mat_height}
    style.--mat-border={hand.mat_border}
    on.keydown={keys.press(event)}
  >
    <header>
      <h1>"Wet Paint Roller"</h1>
      <p>"Roll through a wet mark, and it prints again with every turn."</p>
      <Toolbar/>
    </header>
    <Table/>
    <div
      class="controls"
      role="presentation"
      style.--clearance="{table.clearance}px"
      style.--table-height="{table.height}px"
      on.click={demonstration.stop()}
      on.input={demonstration.stop()}
    >
      <Paints/>
      <div class="printing"><Rack/><FoldPanel/></div>
      <DryingPanel/>
      <TapePanel/>
    </div>
    <LedgerBar ledger={session.report.ledger}/>
    <toasts.ToastList/>
    <tooltips.Tooltips/>
  </main>
}
