// The controls for making wet marks.
import icons { Icon }
import ../choices
import ../picture/shading { swatch }
import ../rules/color { Color }
import ../rules/roller { smallest_for }
import ../shapes { Shape }

pub view Paints() {
  <section class="panel paints" aria-labelledby="paint-title">
    <h2 id="paint-title"><span class="step">"1"</span>"Paint a mark"</h2>
    <div class="swatches" role="group" aria-label="Color">
      for color in Color.all { <Swatch color={color}/> }
    </div>
    <div class="marks" role="group" aria-label="Brush or stamp">
      <button
        class="plain mark brush"
        aria-pressed={is_held(none)}
        on.click={choices.pick_shape(none)}
      >
        <Icon name={icons.brush}/>
        "Brush"
      </button>
      for shape in Shape.all { <StampButton shape={shape}/> }
    </div>
    if choices.shape is none {
      <SizeSlider label="Brush size" millimeters={choices.brush_millimeters} least={2} most={24}/>
    } else {
      <SizeSlider
        label="Stamp size"
        millimeters={choices.stamp_millimeters}
        least={15}
        most={100}
        note={@fit}
      />
    }
  </section>
}

live fit = match smallest_for(2 * choices.stamp_millimeters) {
  some(roller) => ", fits the {roller.label}"
  none => ""
}

fn is_held(shape: Shape?) -> Bool { choices.job == :painting and choices.shape == shape }

view StampButton(shape: Shape) {
  live carving = shape.carving()

  <button
    class="plain mark"
    aria-label={shape.label}
    data-tip={shape.label}
    aria-pressed={is_held(shape)}
    on.click={choices.pick_shape(shape)}
  >
    <svg viewBox="0 0 {shapes.side} {shapes.side}" aria-hidden="true">
      <path class="trimmings" d={@carving.trimmings}/>
      <path class="body" d={@carving.body}/>
      <path class="gouges" stroke-width={shapes.gouge_width} d={@carving.gouges}/>
    </svg>
  </button>
}

view SizeSlider(label: Str, millimeters: Int, least: Int, most: Int, note: Str = "") {
  <label class="slider">
    <span>"Size" <output>"{millimeters} mm{note}"</output></span>
    <input
      type="range"
      aria-label={label}
      min={least}
      max={most}
      value={millimeters}
      on.input={choices.pick_size(value)}
    />
  </label>
}

view Swatch(color: Color) {
  live rgb = swatch(color).bytes()

  <button
    class="plain swatch"
    style.background-color="rgb({@rgb[0]} {@rgb[1]} {@rgb[2]})"
    aria-label={color.label}
    data-tip={color.label}
    aria-pressed={choices.color == color}
    on.click={choices.pick_color(color)}
  ></button>
}
