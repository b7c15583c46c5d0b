// The page's way in to the studio. These functions run as Wasm, where the paint stays, so only
// commands go in and only pictures and figures come out.
import ./picture/sheet_picture { Patch, SheetPicture }
import ./rules/run { Setup }
import ./rules/point { Point }
import ./rules/steering { Stance, position_of }
import ./rules/studio { Command, Studio }

pub unique type Engine { studio: Studio, picture: SheetPicture }

// A roller that's on the paper.
pub data Rolling { setup: Setup, stance: Stance, hand: Point, steps: Int }

// All that the page shows of the studio, apart from its pictures.
pub data Report { rolling: Rolling? = none }

export fn start() -> Engine { Engine { studio: Studio(), picture: SheetPicture() } }

export fn perform(edit engine: Engine, commands: [Command]) -> Report {
  for command in commands { engine.studio.perform(command) }
  Report { rolling: rolling_in(engine.studio) }
}

export fn sheet_changes(edit engine: Engine) -> List<Patch> {
  engine.picture.changes(engine.studio.press)
}

fn rolling_in(bench: Studio) -> Rolling? {
  current = try bench.run()
  carriage = bench.press.carriage(current.setup.roller)
  stance = Stance { middle: position_of(carriage), angle: carriage.heading.angle() }
  Rolling { setup: current.setup, stance, hand: current.hand, steps: current.steps }
}
