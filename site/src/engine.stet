// The page's way in to the studio. These functions run as Wasm, where the paint stays, so only
// commands go in and only pictures and figures come out.
import ./picture/sheet_picture { Patch, SheetPicture }
import ./rules/studio { Command, Studio }

pub unique type Engine { studio: Studio, picture: SheetPicture }

export fn start() -> Engine { Engine { studio: Studio(), picture: SheetPicture() } }

export fn perform(edit engine: Engine, commands: [Command]) {
  for command in commands { engine.studio.perform(command) }
}

export fn sheet_changes(edit engine: Engine) -> List<Patch> {
  engine.picture.changes(engine.studio.press)
}
