// The rollers, and the controls for using them.
import browser
import icons { Icon }
import ../choices
import ../demonstration
import ../rules/roller { Pressure, Roller }
import ../rules/steering { Guide }
import ../screen
import ../session

pub view Rack() {
  <section class="panel rack" aria-labelledby="roll-title">
    <h2 id="roll-title"><span class="step">"2"</span>"Roll through it"</h2>
    <div class="rollers" role="group" aria-label="Roller">
      for roller in Roller.all { <RollerButton roller={roller}/> }
    </div>
    <Unwrapped roller={choices.setup.roller}/>
    <h3 id="path-title">"Path"</h3>
    <div class="segmented" role="group" aria-labelledby="path-title">
      for guide in Guide.all {
        <button aria-pressed={choices.setup.guide == guide} on.click={choices.pick_guide(guide)}>
          {guide.label}
        </button>
      }
    </div>
    <h3 id="pressure-title">"Pressure"</h3>
    <div class="segmented" role="group" aria-labelledby="pressure-title">
      for pressure in Pressure.all {
        <button
          aria-pressed={choices.setup.pressure == pressure}
          on.click={choices.pick_pressure(pressure)}
        >
          {pressure.label}
        </button>
      }
    </div>
  </section>
}

view RollerButton(roller: Roller) {
  <button
    class="plain roller"
    aria-label={roller.label}
    aria-pressed={choices.job == :rolling and choices.setup.roller == roller}
    on.click={choices.pick_roller(roller)}
  >
    <span class="shelf">
      <Surface
        id="drum-{roller.name}"
        roller={roller}
        style.width="{F64(roller.circumference).sqrt() * 6.2}%"
      />
    </span>
    <strong>{roller.label}</strong>
    <small>"{roller.circumference / 2} mm round"</small>
  </button>
}

view Unwrapped(roller: Roller) {
  live drum = session.report.drum(roller)

  <figure class="unwrapped">
    <div class="drum">
      <Surface id="unwrapped" roller={roller} key={roller}/>
      <span
        class="nip"
        style.left="{F64(@drum.nip_column) * 100.0 / F64(roller.circumference)}%"
      ></span>
    </div>
    <figcaption>
      <span>
        "{roller.label}, unwrapped"
        <small>
          if @drum.units == 0 { "Clean" } else { "{@drum.units.with_commas()} units" }
        </small>
      </span>
      <button
        class="small"
        disabled={@drum.units == 0}
        on.click={demonstration.interrupt_with(:wipe(roller))}
      >
        <Icon name={icons.eraser}/>
        "Wipe"
      </button>
    </figcaption>
  </figure>
}

view Surface(roller: Roller, ...canvas) {
  <canvas
    width={roller.circumference}
    height={roller.lanes}
    role="img"
    aria-label="The paint on the {roller.label}"
    on.mount={await mirror(element, roller)}
    ...
  ></canvas>
}

fn mirror(canvas: HTMLCanvasElement, roller: Roller) {
  pen = canvas.get_context("2d") else return
  await until session.is_ready
  loop {
    shown = screen.surface_revisions[Int(roller)]
    pen.draw_image(screen.surface_of(roller), 0, 0)
    await until screen.surface_revisions[Int(roller)] != shown
  }
}
