// What the person has in hand, and how each tool is set.
import ./rules/brush { Brush }
import ./rules/color { Color }
import ./rules/roller { Pressure, Roller }
import ./rules/run { Setup }
import ./rules/steering { Guide }
import ./rules/studio { Tool }

pub type Held = brush | roller

pub var held = Held.brush
pub var color = Color.midnight
pub var brush_millimeters = 6
pub var setup = Setup { roller: :bottle, guide: :freehand, pressure: :firm }

// A cell is half a millimeter, so a brush's width in millimeters is its radius in cells.
pub live tool: Tool = match @held {
  :brush => :brush(Brush { color: @color, radius: F64(@brush_millimeters) })
  :roller => :roller(@setup)
}

pub fn pick_brush() { @held = :brush }

// Someone who chooses a color means to paint with it, so this puts the roller down.
pub fn pick_color(chosen: Color) {
  @color = chosen
  pick_brush()
}

pub fn size_brush(millimeters: Int) { @brush_millimeters = millimeters }

pub fn pick_roller(roller: Roller) { set_up(Setup { ..@setup, roller }) }
pub fn pick_guide(guide: Guide) { set_up(Setup { ..@setup, guide }) }
pub fn pick_pressure(pressure: Pressure) { set_up(Setup { ..@setup, pressure }) }

fn set_up(chosen: Setup) {
  @setup = chosen
  @held = :roller
}
