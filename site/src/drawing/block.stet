// Draws a stamp, both to show it and to find which cells it covers.
import browser
import ../picture/shading { swatch }
import ../rules/brush { Stamp, Stencil }
import ../rules/color { Color }
import ../rules/point { Point }
import ../shapes { Block, gouge_width, side }

pub fn draw(pen: CanvasRenderingContext2D, block: Block, middle: Point) {
  picture = render(block, css_color(block.color), css_color(block.trimming_color()))
  pen.draw_image(picture, middle.x - F64(block.size) / 2.0, middle.y - F64(block.size) / 2.0)
}

pub fn cut(block: Block) -> Stamp {
  // The two parts are drawn in pure red and pure green, so each has a channel to itself.
  pixels =
    pen_of(render(block, "#f00", "#0f0")).get_image_data(0, 0, block.size, block.size).data.list()
  Stamp {
    size: block.size,
    stencils: [
      Stencil { color: block.color, coverage: channel_of(pixels, 0) },
      Stencil { color: block.trimming_color(), coverage: channel_of(pixels, 1) },
    ],
  }
}

fn channel_of(pixels: [u8], channel: Int) -> List<u8> {
  List.filled_by(
    pixels.size / 4,
    at => u8(Int(pixels[4 * at + channel]) * pixels[4 * at + 3] / 255),
  )
}

fn render(block: Block, body_color: Str, trimming_color: Str) -> OffscreenCanvas {
  carving = block.shape.carving()
  canvas = OffscreenCanvas(block.size, block.size)
  pen = pen_of(canvas)
  pen.scale(F64(block.size) / side, F64(block.size) / side)
  pen.fill_style = trimming_color
  pen.fill(Path2D(carving.trimmings), :nonzero)
  pen.fill_style = body_color
  pen.fill(Path2D(carving.body), :nonzero)
  pen.global_composite_operation = :destination_out
  pen.line_width = gouge_width
  pen.line_cap = :round
  pen.stroke(Path2D(carving.gouges))
  canvas
}

// The option keeps the canvas off the GPU, or a stamp that's cut during a reset would be blank.
fn pen_of(canvas: OffscreenCanvas) -> OffscreenCanvasRenderingContext2D {
  canvas.get_context("2d", will_read_frequently: true) else panic("a new canvas has a 2D context")
}

fn css_color(color: Color) -> Text {
  rgb = swatch(color).bytes()
  "rgb({rgb[0]} {rgb[1]} {rgb[2]})"
}
