import browser
import site
import ./rules/brush { Brush }
import ./rules/point { Point }
import ./rules/sheet
import ./session

const config = site.Config { base: "./", wasm: ["site/src/engine"] }

fn point_of(event: PointerEvent) -> Point {
  Point { x: event.x, y: event.y } * (F64(sheet.width) / event.width) - 0.5
}

view Page() {
  <main>
    <canvas
      id="sheet"
      width={sheet.width}
      height={sheet.height}
      role="img"
      aria-label="The sheet"
      on.mount={await session.run(element)}
      on.pointerdown={session.send(
        :begin(:brush(Brush { color: :midnight, radius: 8.0 }), point_of(event))
      )}
      on.pointermove={session.send(:drag(point_of(event)))}
      on.pointerup={session.send(:finish)}
    ></canvas>
  </main>
}
