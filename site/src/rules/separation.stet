// Printers call the part of a picture that's in one pigment a separation. This is all of one
// pigment that has left its tube, wherever it has got to.
import ./fold { Fold }
import ./layer { Layer }
import ./nip { Contact }
import ./roller { Roller, pickup }
import ./share { Share, portion, share_of_share, whole }
import ./sheet { Place, Sheet, open_ticks }
import ./tape { Mask }
import ./tile { has_aged }

// Each way of moving paint has a part, and they're best read in this order.
part separation/painting, separation/rolling, separation/drying
part separation/cleaning, separation/folding

// The paint on one drum, by row and then by lane.
pub type Film { pub readonly rows: List<List<u32>>, pub readonly units: Int }
  claim @units == @rows.sum(row => units_in(row)) and @units >= 0

spec fn units_in(row: [u32]) -> Int { row.sum(units => Int(units)) }

fn Film.clean(roller: Roller) -> Film {
  Film { rows: List.filled(roller.circumference, List.filled(roller.lanes, u32(0))), units: 0 }
}

pub type Separation {
  pub readonly sheet: Sheet,
  // The versions that Undo keeps share each drum that a gesture didn't use.
  pub readonly films: List<Frozen<Film>>,
  pub readonly on_tape: Layer,
  pub readonly on_rag: Int,
  pub readonly supplied: Int,
}
  // Every unit that has left the tube is on the sheet, on a roller, on tape or on the rag.
  claim @supplied
    == @sheet.wet() + @sheet.dry() + @films.sum(film => film.units) + @on_tape.total + @on_rag
  claim @films.size == Roller.all.size

pub fn Separation.new() -> Separation {
  claim result.supplied == 0

  films = Roller.all.map(roller => Frozen.of(Film.clean(roller)))
  Separation { sheet: Sheet.blank(), films, on_tape: Layer.blank(), on_rag: 0, supplied: 0 }
}

pub fn Separation.film(self, roller: Roller) -> read Film { @films[Int(roller)].value }

// Under tape, the paper is just as it was, down to its drying time. Paint on tape stays there, and
// only gets there where there's tape.
pub spec fn heeds(mask: Mask, before: Separation, after: Separation) -> Bool {
  every place: Place {
    if mask.covers(place) {
      after.sheet.cell(place) == before.sheet.cell(place)
        and after.on_tape.at(place) >= before.on_tape.at(place)
    } else {
      after.on_tape.at(place) == before.on_tape.at(place)
    }
  }
}
