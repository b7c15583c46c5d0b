// The page's way in to the studio. These functions run as Wasm, where the paint stays, so only
// commands go in and only pictures and figures come out.
import ./picture/drum_picture
import ./picture/sheet_picture { SheetPicture }
import ./picture/tape_picture { TapePicture }
import ./picture/tiles { Look, Patch }
import ./rules/keepsake
import ./rules/point { Point }
import ./rules/press { Ledger, Press }
import ./rules/roller { Roller }
import ./rules/run { Setup }
import ./rules/steering { Stance, position_of }
import ./rules/studio { Command, Studio }
import ./rules/tape { Outline }

pub unique type Engine {
  studio: Studio,
  sheet: SheetPicture = SheetPicture(),
  tape: TapePicture = TapePicture(),
}

// A roller that's on the paper.
pub data Rolling { setup: Setup, stance: Stance, hand: Point, steps: Int }

// What a roller is carrying, and which column of its unwrapped picture is against the paper. The
// page draws it again when this changes.
pub data Drum { units: Int = 0, nip_column: Int = 0, fingerprint: u32 = 0 }

// All that the page shows of the studio, apart from its pictures.
pub data Report {
  rolling: Rolling? = none,
  outline: Outline? = none,
  ledger: Ledger = Ledger {},
  drums: List<Drum> = List.filled(Roller.all.size, Drum {}),
  has_tape: Bool = false,
  is_blank: Bool = true,
  can_undo: Bool = false,
  can_redo: Bool = false,
  is_own_waiting: Bool = false,
  draft: Int = 0,
}

pub fn Report.drum(self, roller: Roller) -> Drum { @drums[Int(roller)] }

export fn start() -> Engine { Engine { studio: Studio() } }

// Gives none if the bytes aren't a sheet.
export fn resume(kept: [u8]) -> Engine? {
  Engine { studio: Studio(press: try keepsake.unpack(kept)) }
}

export fn pack(engine: Engine) -> List<u8> { keepsake.pack(engine.studio.own_work()) }

export fn perform(edit engine: Engine, commands: [Command]) -> Report {
  claim result.ledger == engine.studio.press.ledger()
  claim result.is_own_waiting == engine.studio.is_own_waiting()

  for command in commands { engine.studio.perform(command) }
  press = engine.studio.press
  Report {
    rolling: rolling_in(engine.studio),
    outline: engine.studio.outline(),
    ledger: press.ledger(),
    drums: Roller.all.map(roller => drum_of(press, roller)),
    has_tape: not press.mask.is_empty(),
    is_blank: press.is_blank(),
    can_undo: engine.studio.history.can_undo(),
    can_redo: engine.studio.history.can_redo(),
    is_own_waiting: engine.studio.is_own_waiting(),
    draft: engine.studio.draft,
  }
}

// What has to be drawn on each of the two canvases, to bring it up to date.
pub data Changes { sheet: List<Patch>, tape: List<Patch> }

export fn changes(edit engine: Engine, look: Look) -> Changes {
  Changes {
    sheet: engine.sheet.changes(engine.studio.press, engine.studio.edition, look),
    tape: engine.tape.changes(engine.studio.press, engine.studio.edition, look),
  }
}

export fn whole_sheet(engine: Engine) -> List<Patch> { engine.sheet.whole(engine.studio.press) }

export fn unwrapped(engine: Engine, roller: Roller) -> Patch {
  pixels = drum_picture.pixels(engine.studio.press, roller)
  Patch { x: 0, y: 0, width: roller.circumference, pixels }
}

fn drum_of(press: Press, roller: Roller) -> Drum {
  Drum {
    units: press.load_of(roller),
    nip_column: drum_picture.nip_column(press, roller),
    fingerprint: drum_picture.fingerprint(press, roller),
  }
}

fn rolling_in(bench: Studio) -> Rolling? {
  current = try bench.run()
  carriage = bench.press.carriage(current.setup.roller)
  stance = Stance { middle: position_of(carriage), angle: carriage.heading.angle() }
  Rolling { setup: current.setup, stance, hand: current.hand, steps: current.steps }
}
