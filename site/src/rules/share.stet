// Paint is counted in whole units, so every fraction of it is taken here.

pub const whole = 65_536

// A fraction from nothing to all, in 65,536ths.
pub type Share = Int where 0 <= it <= whole

pub fn percent(hundredths: Int) -> Share {
  require 0 <= hundredths <= 100

  hundredths * whole / 100
}

pub fn share_of_share(a: Share, b: Share) -> Share { a * b / whole }

// This rounds up, so that a roller that keeps going ends up clean, with no last unit stuck to it.
pub fn portion(units: u32, share: Share) -> u32 {
  claim result <= units
  claim (result - 1) * whole < units * share <= result * whole

  u32((Int(units) * share + whole - 1) / whole)
}

expect portion(1000, percent(25)) == 250
expect portion(1, 1) == 1
expect portion(1000, 0) == 0
expect portion(u32.max_value(), whole) == u32.max_value()
