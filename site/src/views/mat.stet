// The cutting mat, with the sheet on it, then its tape, and the tool in hand above that.
import browser
import ../choices
import ../drawing/overlay { Scene }
import ../hand
import ../rules/sheet
import ../screen
import ../session

live scene: Scene = match (session.report.rolling, session.report.outline, hand.position) {
  (some(rolling), _, _) => :rolling(rolling)
  (none, some(outline), point) => :outlining(outline, point)
  (none, none, some(point)) => :hovering(choices.held, point)
  (none, none, none) => :nothing
}

pub view Mat() {
  task draw_overlay {
    restart on @scene, screen.surface_revisions

    await next_draw()
    canvas = document.element("canvas#overlay")
    if canvas.get_context("2d") is some(pen) { overlay.draw(pen, @scene) }
  }

  <div
    id="mat"
    role="application"
    tabindex="0"
    aria-label="The work surface. The arrow keys move the tool, finely with Shift, and Space puts it down or lifts it."
    on.keydown={hand.press_key(event)}
    on.blur={hand.lose_focus()}
    on.pointerdown={hand.press(event)}
    on.pointermove={hand.move(event)}
    on.pointerup={hand.release(event)}
    on.pointercancel={hand.cancel(event)}
    on.pointerleave={hand.leave()}
  >
    <canvas
      id="sheet"
      width={sheet.width}
      height={sheet.height}
      role="img"
      aria-label="The sheet"
      on.mount={await session.run()}
    ></canvas>
    <canvas id="tape" width={sheet.width} height={sheet.height} aria-hidden="true"></canvas>
    <canvas
      id="overlay"
      width={hand.mat_width}
      height={hand.mat_height}
      aria-hidden="true"
    ></canvas>
  </div>
}
