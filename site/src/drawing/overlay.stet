// Draws what hovers over the sheet, which is the tool in hand and its guide lines.
import browser
import math { tau }
import ../choices { Held }
import ../engine { Rolling }
import ../hand { mat_border, mat_height, mat_width }
import ../rules/point { Point }
import ../rules/run { Setup }
import ../rules/steering { Stance, ring_center }
import ../rules/tape { Outline, Rectangle, TapeTool }
import ./block
import ./brayer

pub type Scene =
  | nothing
  | hovering(Held, Point)
  | rolling(Rolling)
  | outlining(Outline, hand: Point?)

const guide_color = "rgb(120 110 95 / 0.75)"

pub fn draw(pen: CanvasRenderingContext2D, scene: Scene) {
  pen.clear_rect(0, 0, mat_width, mat_height)
  pen.save()
  pen.translate(F64(mat_border) + 0.5, F64(mat_border) + 0.5)
  match scene {
    :nothing => {}
    :hovering(:brush(brush), point) => dashed_circle(pen, point, brush.radius + 2.0)
    :hovering(:block(chosen), point) => {
      pen.global_alpha = 0.35
      block.draw(pen, chosen, point)
    }
    :hovering(:roller(setup), point) => {
      stance = setup.guide.stance(setup.roller, point, point)
      draw_guide(pen, setup, stance)
      pen.global_alpha = 0.6
      brayer.draw(pen, setup.roller, stance, stance.middle)
    }
    :hovering(:tape(tool), point) => draw_corner(pen, tool, point)
    :outlining(outline, held_at) => {
      draw_outline(pen, outline)
      if held_at is some(point) { draw_corner(pen, outline.tool, point) }
    }
    :rolling(rolling) => {
      draw_guide(pen, rolling.setup, rolling.stance)
      brayer.draw(pen, rolling.setup.roller, rolling.stance, rolling.hand)
    }
  }

  pen.restore()
}

fn draw_outline(pen: CanvasRenderingContext2D, outline: Outline) {
  Rectangle { left, top, right, bottom } = outline.rectangle
  pen.begin_path()
  pen.rect(F64(left) - 0.5, F64(top) - 0.5, right - left, bottom - top)
  stroke_boldly(pen, outline.tool)
}

// A cross marks where a corner would snap to.
fn draw_corner(pen: CanvasRenderingContext2D, tool: TapeTool, point: Point) {
  corner = Rectangle.between(point, point)
  (x, y) = (F64(corner.left) - 0.5, F64(corner.top) - 0.5)
  pen.begin_path()
  pen.move_to(x - 12.0, y)
  pen.line_to(x + 12.0, y)
  pen.move_to(x, y - 12.0)
  pen.line_to(x, y + 12.0)
  stroke_boldly(pen, tool)
}

// A pale rim makes the line show on dark paint, and on a small screen.
fn stroke_boldly(pen: CanvasRenderingContext2D, tool: TapeTool) {
  pen.stroke_style = "rgb(255 255 255 / 0.8)"
  pen.line_width = 7
  pen.stroke()
  pen.stroke_style = if tool == :tape { "#14708c" } else { "#b5482b" }
  pen.line_width = 3
  pen.stroke()
}

// The lines show the two edges of the track that the roller will cover.
fn draw_guide(pen: CanvasRenderingContext2D, setup: Setup, stance: Stance) {
  reach = F64(setup.roller.lanes) / 2.0
  for offset in [-reach, reach] {
    match setup.guide {
      :freehand => return
      :straight => {
        edge = stance.middle + Point.at_angle(stance.angle + tau / 4.0) * offset
        dashed_line(pen, edge, stance.angle)
      }
      :ring => dashed_circle(pen, ring_center, (stance.middle - ring_center).length() + offset)
    }
  }
}

fn dashed_line(pen: CanvasRenderingContext2D, through: Point, angle: F64) {
  // The dashes are counted from a fixed point, so that they don't crawl along with the roller.
  along = Point.at_angle(angle)
  middle = through - along * (through - ring_center).dot(along)
  (from, to) = (middle - along * F64(mat_width), middle + along * F64(mat_width))
  pen.begin_path()
  pen.move_to(from.x, from.y)
  pen.line_to(to.x, to.y)
  stroke_dashed(pen)
}

fn dashed_circle(pen: CanvasRenderingContext2D, center: Point, radius: F64) {
  pen.begin_path()
  pen.arc(center.x, center.y, max(radius, 0.0), 0, tau)
  stroke_dashed(pen)
}

fn stroke_dashed(pen: CanvasRenderingContext2D) {
  pen.save()
  pen.stroke_style = guide_color
  pen.line_width = 1.5
  pen.set_line_dash([6.0, 5.0])
  pen.stroke()
  pen.restore()
}
