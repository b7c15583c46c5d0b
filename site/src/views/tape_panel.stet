// The controls for masking tape.
import icons { Icon }
import ../choices
import ../demonstration
import ../rules/tape { Area, TapeTool }
import ../session

pub view TapePanel() {
  <section class="panel masking" aria-labelledby="tape-title">
    <h3 id="tape-title">"Masking tape"</h3>
    <div class="tape-tools" role="group" aria-labelledby="tape-title">
      for tool in TapeTool.all {
        <button
          class="plain mark"
          aria-pressed={choices.job == :taping(tool)}
          on.click={choices.pick_tape(tool)}
        >
          <Icon name={if tool == :tape { icons.square_dashed } else { icons.sticker }}/>
          {tool.label}
        </button>
      }
    </div>
    <div class="areas">
      <button class="small" on.click={retape(:tape, :margin)}>"Tape the margin"</button>
      <button class="small" on.click={retape(:tape, :paint)}>"Mask the paint"</button>
      <button
        class="small"
        disabled={not session.report.has_tape}
        on.click={retape(:peel, :everywhere)}
      >
        "Peel it all"
      </button>
    </div>
  </section>
}

fn retape(tool: TapeTool, area: Area) { demonstration.interrupt_with(:retape(tool, area)) }
