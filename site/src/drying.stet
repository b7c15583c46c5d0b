// Keeps the sheet's clock, by which the paint dries.
import ./session

const beat = 250ms

pub table Pace | label: Str | ticks_a_beat: u8 {
  quick        | "10 s"     | 6
  slow         | "1 min"    | 1
  paused       | "Always"   | 0
}

pub var pace = Pace.slow

pub fn pick_pace(chosen: Pace) { @pace = chosen }

task keep_time {
  run while @pace != :paused and session.report.ledger.wet > 0

  loop {
    await sleep(beat)

    // Paint waits for someone who has gone to another tab.
    if Window.is_visible() { session.send(:air(@pace.ticks_a_beat)) }
  }
}
