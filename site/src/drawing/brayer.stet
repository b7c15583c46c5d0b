// Draws a hand roller from above.
import browser
import math { pi }
import ../rules/point { Point }
import ../rules/roller { Roller }
import ../rules/steering { Stance }
import ../screen
import ../session

// The frame stands this far clear of the drum.
const clearance = 7.0
const grip_length = 62.0

pub fn draw(pen: CanvasRenderingContext2D, roller: Roller, stance: Stance, hand: Point) {
  radius = F64(roller.circumference) / pi / 2.0
  reach = F64(roller.lanes) / 2.0
  pull = hand - stance.middle
  pen.save()
  pen.translate(stance.middle.x, stance.middle.y)
  pen.rotate(stance.angle)
  draw_drum(pen, roller, radius, reach)

  // The frame flips over the drum to whichever side the hand is on.
  side = if pull.dot(Point.at_angle(stance.angle)) < -1.0 { -1.0 } else { 1.0 }
  neck = Point { x: side * (radius + clearance), y: 0.0 }
  draw_frame(pen, neck.x, reach + clearance)
  draw_handle(pen, neck, Point.at_angle(pull.angle() - stance.angle) * pull.length())
  pen.restore()
}

fn draw_drum(pen: CanvasRenderingContext2D, roller: Roller, radius: F64, reach: F64) {
  cast_shadow(pen)
  pen.fill_style = "#e4ded0"
  pen.fill_rect(-radius, -reach, 2.0 * radius, 2.0 * reach)
  pen.shadow_color = "transparent"
  wrap_paint(pen, roller, radius, reach)

  roundness = pen.create_linear_gradient(-radius, 0, radius, 0)
  roundness.add_color_stop(0, "rgb(30 20 10 / 0.55)")
  roundness.add_color_stop(0.18, "rgb(30 20 10 / 0.08)")
  roundness.add_color_stop(0.36, "rgb(255 255 255 / 0.45)")
  roundness.add_color_stop(0.52, "rgb(255 255 255 / 0)")
  roundness.add_color_stop(0.8, "rgb(30 20 10 / 0.2)")
  roundness.add_color_stop(1, "rgb(30 20 10 / 0.65)")
  pen.fill_style = roundness
  pen.fill_rect(-radius, -reach, 2.0 * radius, 2.0 * reach)
  cast_shadow(pen)
}

// The top of the drum is half a turn from the nip, and is foreshortened toward each side.
fn wrap_paint(pen: CanvasRenderingContext2D, roller: Roller, radius: F64, reach: F64) {
  surface = screen.surface_of(roller)
  around: Int = roller.circumference
  front = session.report.drum(roller).nip_column + around / 4
  for step in 0..around / 2 {
    (from, to) = ((F64(step + 1) / radius).cos() * radius, (F64(step) / radius).cos() * radius)
    column = (front + step) % around
    pen.draw_image(surface, column, 0, 1, roller.lanes, from, -reach, to - from + 0.6, 2.0 * reach)
  }
}

fn draw_frame(pen: CanvasRenderingContext2D, front: F64, reach: F64) {
  pen.begin_path()
  pen.move_to(0, clearance - reach)
  pen.line_to(0, -reach)
  pen.arc_to(front, -reach, front, 0, 9)
  pen.arc_to(front, reach, 0, reach, 9)
  pen.line_to(0, reach)
  pen.line_to(0, reach - clearance)
  stroke(pen, "#5d6166", 4.0)
}

// The shaft stretches or shrinks, so that the grip is always in the hand.
fn draw_handle(pen: CanvasRenderingContext2D, neck: Point, hand: Point) {
  is_taut = hand.length() > neck.length() + 8.0
  along = if is_taut { (hand - neck) / (hand - neck).length() } else { neck / neck.length() }
  grip = if is_taut { hand } else { neck + along * 8.0 }
  line(pen, neck, grip)
  stroke(pen, "#5d6166", 5.0)
  line(pen, grip + along * 6.0, grip + along * grip_length)
  stroke(pen, "#b5482b", 19.0)
  pen.shadow_color = "transparent"
  stroke(pen, "#cf5f3b", 10.0)
  line(pen, grip, grip + along * 3.0)
  stroke(pen, "#d9b25c", 14.0)
}

fn cast_shadow(pen: CanvasRenderingContext2D) {
  pen.shadow_color = "rgb(20 14 4 / 0.4)"
  pen.shadow_blur = 9
  pen.shadow_offset_x = 4
  pen.shadow_offset_y = 6
}

fn line(pen: CanvasRenderingContext2D, from: Point, to: Point) {
  pen.begin_path()
  pen.move_to(from.x, from.y)
  pen.line_to(to.x, to.y)
}

fn stroke(pen: CanvasRenderingContext2D, color: Str, width: F64) {
  pen.stroke_style = color
  pen.line_width = width
  pen.line_cap = :round
  pen.line_join = :round
  pen.stroke()
}
