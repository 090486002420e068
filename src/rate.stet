// Resolves nested speaking rates. Engines disagree on what a <prosody> inside another means, so a
// request never has one.
import big { Integer }

// A speed as a percentage, where 100 changes nothing.
pub type Percent = Int where it >= 1

// A percentage of the voice's own speed. It's an exact fraction, so that only the rate that's
// written is rounded or limited, and not those on the way to it.
pub type Rate { numerator: Integer, denominator: Integer }

pub fn Rate.normal() -> Rate {
  Rate { numerator: Integer.from_int(100), denominator: Integer.from_int(1) }
}

pub fn Rate.scaled(self, percent: Percent) -> Rate {
  Rate { numerator: @numerator.mul_int(percent), denominator: @denominator.mul_int(100) }
}

// Returns the nearest whole percentage that an engine can speak at.
pub fn Rate.nearest(self, slowest: Percent, fastest: Percent) -> Percent {
  require slowest <= fastest
  claim slowest <= result <= fastest

  rounded = @numerator.div_rounded(@denominator, :half_up) else panic("a power of 100 isn't 0")
  percent = rounded.to_int() else return fastest
  percent.clamp(slowest, fastest)
}
