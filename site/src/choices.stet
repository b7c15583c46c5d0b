// What the person has in hand, and how each tool is set.
import ./drawing/block
import ./rules/brush { Brush }
import ./rules/color { Color }
import ./rules/roller { Pressure, Roller }
import ./rules/run { Setup }
import ./rules/steering { Guide }
import ./rules/studio { Tool }
import ./rules/tape { TapeTool }
import ./shapes { Block, Shape }

pub type Held = brush(Brush) | block(Block) | roller(Setup) | tape(TapeTool)

pub type Job = painting | rolling | taping(TapeTool)

pub var job = Job.painting
pub var color = Color.midnight

// This is none for the brush.
pub var shape: Shape? = none
pub var brush_millimeters = 6
pub var stamp_millimeters = 52
pub var setup = Setup { roller: :bottle, guide: :freehand, pressure: :firm }

// A cell is half a millimeter across.
pub live held: Held = match (@job, @shape) {
  (:rolling, _) => :roller(@setup)
  (:taping(chosen), _) => :tape(chosen)
  (:painting, some(chosen)) =>
    :block(Block { shape: chosen, color: @color, size: 2 * @stamp_millimeters })
  (:painting, none) => :brush(Brush { color: @color, radius: F64(@brush_millimeters) })
}

pub fn tool() -> Tool {
  match @held {
    :brush(brush) => :brush(brush)
    :block(chosen) => :stamp(block.cut(chosen))
    :roller(chosen) => :roller(Setup { ..chosen, catches_up: true })
    :tape(chosen) => :tape(chosen)
  }
}

pub fn pick_block(chosen: Block) {
  pick_shape(chosen.shape)
  pick_color(chosen.color)
  pick_size(chosen.size / 2)
}

pub fn pick_shape(chosen: Shape?) {
  @shape = chosen
  @job = :painting
}

// Someone who chooses a color or a size means to paint with it, so these put other tools down.
pub fn pick_color(chosen: Color) {
  @color = chosen
  @job = :painting
}

pub fn pick_size(millimeters: Int) {
  if @shape is none { @brush_millimeters = millimeters } else { @stamp_millimeters = millimeters }
  @job = :painting
}

pub fn pick_roller(roller: Roller) { set_up(Setup { ..@setup, roller }) }
pub fn pick_guide(guide: Guide) { set_up(Setup { ..@setup, guide }) }
pub fn pick_pressure(pressure: Pressure) { set_up(Setup { ..@setup, pressure }) }

pub fn set_up(chosen: Setup) {
  @setup = chosen
  @job = :rolling
}

pub fn pick_tape(chosen: TapeTool) { @job = :taping(chosen) }
