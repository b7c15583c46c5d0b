import site
import widgets/tooltips
import ./session
import ./views/drying_panel { DryingPanel }
import ./views/ledger { LedgerBar }
import ./views/mat { Mat }
import ./views/paints { Paints }
import ./views/rack { Rack }

const config = site.Config { base: "./", wasm: ["site/src/engine"] }

view Page() {
  <main class="dark">
    <header>
      <h1>"Wet Paint Roller"</h1>
      <p>"Roll through a wet mark, and it prints again with every turn."</p>
    </header>
    <div class="paints"><Paints/><DryingPanel/></div>
    <div class="table"><Mat/><LedgerBar ledger={session.report.ledger}/></div>
    <Rack/>
    <tooltips.Tooltips/>
  </main>
}
