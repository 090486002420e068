// Resolves nested speaking rates. Engines disagree on what a <prosody> inside another means, so a
// request never has one.
import big { Integer }

// A speed as a percentage, where 100 changes nothing.
pub type Percent = Int where it >= 1

// A percentage of the voice's own speed. It's an exact fraction, so that only the rate that's
// written is rounded or limited, and not those on the way to it.
pub type Rate { numerator: Integer, denominator: Integer }
  claim @numerator.value() > 0 and @denominator.value() > 0

pub fn Rate.normal() -> Rate {
  claim result.exact() == Fraction {}

  Rate { numerator: Integer.from_int(100), denominator: Integer.from_int(1) }
}

pub fn Rate.scaled(self, percent: Percent) -> Rate {
  claim result.exact() == @exact().times(percent)

  Rate { numerator: @numerator.mul_int(percent), denominator: @denominator.mul_int(100) }
}

// Returns the nearest whole percentage that an engine can speak at.
pub fn Rate.nearest(self, slowest: Percent, fastest: Percent) -> Percent {
  require slowest <= fastest
  claim slowest <= result <= fastest
  claim result == @exact().nearest(slowest, fastest)

  rounded = @numerator.div_rounded(@denominator, :half_up) else panic("a power of 100 isn't 0")
  percent = rounded.to_int() else return fastest
  percent.clamp(slowest, fastest)
}

// The claims above are written in these terms, which are never compiled.

pub spec data Fraction { top: Int = 100, bottom: Int = 1 } where bottom > 0

pub spec fn Rate.exact(self) -> Fraction {
  Fraction { top: @numerator.value(), bottom: @denominator.value() }
}

pub spec fn Fraction.times(self, percent: Int) -> Fraction {
  Fraction { top: @top * percent, bottom: @bottom * 100 }
}

// Halves go up.
pub spec fn Fraction.nearest(self, slowest: Int, fastest: Int) -> Int {
  max(slowest, min((2 * @top + @bottom) / (2 * @bottom), fastest))
}
