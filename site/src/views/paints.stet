// The controls for making wet marks.
import icons { Icon }
import ../choices
import ../picture/shading { swatch }
import ../rules/color { Color }

pub view Paints() {
  <section class="panel" aria-labelledby="paint-title">
    <h2 id="paint-title"><span class="step">"1"</span>"Paint a mark"</h2>
    <div class="swatches" role="group" aria-label="Color">
      for color in Color.all { <Swatch color={color}/> }
    </div>
    <div class="marks" role="group" aria-label="Brush or stamp">
      <button
        class="plain mark brush"
        aria-pressed={choices.held == :brush}
        on.click={choices.pick_brush()}
      >
        <Icon name={icons.brush}/>
        "Brush"
      </button>
    </div>
    <label class="slider">
      <span>"Brush size" <output>"{choices.brush_millimeters} mm"</output></span>
      <input
        type="range"
        aria-label="Brush size"
        min="2"
        max="24"
        value={choices.brush_millimeters}
        on.input={choices.size_brush(value)}
      />
    </label>
  </section>
}

view Swatch(color: Color) {
  live rgb = swatch(color).bytes()

  <button
    class="plain swatch"
    style.background-color="rgb({@rgb[0]} {@rgb[1]} {@rgb[2]})"
    aria-label={color.label}
    data-tip={color.label}
    aria-pressed={choices.color == color}
    on.click={choices.pick_color(color)}
  ></button>
}
