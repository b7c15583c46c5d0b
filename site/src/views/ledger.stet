// Shows where every unit of paint has got to.
import ../rules/press { Ledger }

pub view LedgerBar(ledger: Ledger) {
  <section class="panel ledger" aria-label="Where the paint is">
    <div class="bar" aria-hidden="true">
      <span class="wet" style.flex-grow={ledger.wet}></span>
      <span class="dry" style.flex-grow={ledger.dry}></span>
      <span class="carried" style.flex-grow={ledger.on_rollers}></span>
      <span class="taped" style.flex-grow={ledger.on_tape}></span>
      <span class="wiped" style.flex-grow={ledger.on_rag}></span>
    </div>
    <dl>
      <Figure kind="wet" label="Wet" units={ledger.wet}/>
      <Figure kind="dry" label="Dry" units={ledger.dry}/>
      <Figure kind="carried" label="On rollers" units={ledger.on_rollers}/>
      <Figure kind="taped" label="On tape" units={ledger.on_tape}/>
      <Figure kind="wiped" label="On the rag" units={ledger.on_rag}/>
      <Figure kind="total" label="Units in all" units={ledger.supplied}/>
    </dl>
  </section>
}

view Figure(kind: Literal, label: Str, units: Int) {
  <div class={kind}><dt>{label}</dt><dd>{units.with_commas()}</dd></div>
}
