// The rollers, and the controls for using them.
import ../choices
import ../rules/roller { Pressure, Roller }
import ../rules/steering { Guide }

pub view Rack() {
  <section class="panel rack" aria-labelledby="roll-title">
    <h2 id="roll-title"><span class="step">"2"</span>"Roll through it"</h2>
    <div class="rollers" role="group" aria-label="Roller">
      for roller in Roller.all { <RollerButton roller={roller}/> }
    </div>
    <h3 id="path-title">"Path"</h3>
    <div class="segmented" role="group" aria-labelledby="path-title">
      for guide in Guide.all {
        <button aria-pressed={choices.setup.guide == guide} on.click={choices.pick_guide(guide)}>
          {guide.label}
        </button>
      }
    </div>
    <h3 id="pressure-title">"Pressure"</h3>
    <div class="segmented" role="group" aria-labelledby="pressure-title">
      for pressure in Pressure.all {
        <button
          aria-pressed={choices.setup.pressure == pressure}
          on.click={choices.pick_pressure(pressure)}
        >
          {pressure.label}
        </button>
      }
    </div>
  </section>
}

view RollerButton(roller: Roller) {
  <button
    class="plain roller"
    aria-label={roller.label}
    aria-pressed={choices.held == :roller and choices.setup.roller == roller}
    on.click={choices.pick_roller(roller)}
  >
    <strong>{roller.label}</strong>
    <small>"{roller.circumference / 2} mm round"</small>
  </button>
}
