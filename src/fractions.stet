// Exact fractions, and the one step that turns them into floats. A `Ratio` is for code, and a
// `Fraction` is for claims.
import big { Integer }

// It's never reduced, since no formula here has more than a few steps.
pub type Ratio { top: Integer, bottom: Integer }
  claim @bottom.value() > 0

pub spec fn Ratio.exact(self) -> Fraction { Fraction.of(@top.value(), @bottom.value()) }

pub fn Ratio.of(top: Integer, bottom: Integer) -> Ratio {
  require bottom.compare(Integer.from_int(0)) > 0

  claim result.exact() == Fraction.of(top.value(), bottom.value())

  Ratio { top, bottom }
}

pub fn Ratio.add(self, other: Ratio) -> Ratio {
  claim result.exact() == @exact().plus(other.exact())

  Ratio {
    top: @top.mul(other.bottom).add(other.top.mul(@bottom)),
    bottom: @bottom.mul(other.bottom),
  }
}

pub fn Ratio.sub(self, other: Ratio) -> Ratio {
  claim result.exact() == @exact().minus(other.exact())

  Ratio {
    top: @top.mul(other.bottom).sub(other.top.mul(@bottom)),
    bottom: @bottom.mul(other.bottom),
  }
}

pub fn Ratio.mul(self, other: Ratio) -> Ratio {
  claim result.exact() == @exact().times(other.exact())

  Ratio { top: @top.mul(other.top), bottom: @bottom.mul(other.bottom) }
}

pub fn Ratio.mul_int(self, factor: Int) -> Ratio {
  claim result.exact() == @exact().times(Fraction.of(factor, 1))

  Ratio { top: @top.mul_int(factor), bottom: @bottom }
}

pub fn Ratio.div_int(self, divisor: Int) -> Ratio {
  require divisor > 0

  claim result.exact() == @exact().over(divisor)

  Ratio { top: @top, bottom: @bottom.mul_int(divisor) }
}

pub fn Ratio.squared(self) -> Ratio {
  claim result.exact() == @exact().squared()

  @mul(self)
}

pub fn Ratio.abs(self) -> Ratio {
  claim result.exact() == @exact().abs()

  Ratio { top: @top.abs(), bottom: @bottom }
}

pub fn Ratio.is_over(self, other: Ratio) -> Bool {
  claim result == not @exact().is_at_most(other.exact())

  @top.mul(other.bottom).compare(other.top.mul(@bottom)) > 0
}

pub fn Ratio.to_float(self) -> F64 {
  claim @exact().rounds_to(result)

  ratio(@top, @bottom)
}

pub fn Ratio.root(self) -> F64 {
  claim @exact().has_root(result)

  root_of_ratio(@top, @bottom)
}

pub fn ratio(top: Integer, bottom: Integer) -> F64 {
  claim every exact: Fraction {
    if exact.equals(top.value(), bottom.value()) { exact.rounds_to(result) }
  }

  top.divide_to_float(bottom)
    else panic("values of 30 digits keep each ratio within a float's range")
}

pub fn root_of_ratio(top: Integer, bottom: Integer) -> F64 {
  claim every exact: Fraction {
    if exact.equals(top.value(), bottom.value()) { exact.has_root(result) }
  }

  ratio(top, bottom).sqrt()
}

pub spec data Fraction { top: Int, bottom: Int }

pub spec fn Fraction.of(top: Int, bottom: Int) -> Fraction { Fraction { top, bottom } }

pub spec fn Fraction.times(self, by: Fraction) -> Fraction {
  Fraction.of(@top * by.top, @bottom * by.bottom)
}

pub spec fn Fraction.squared(self) -> Fraction { @times(self) }
pub spec fn Fraction.over(self, divisor: Int) -> Fraction { Fraction.of(@top, @bottom * divisor) }

pub spec fn Fraction.plus(self, other: Fraction) -> Fraction {
  Fraction.of(@top * other.bottom + other.top * @bottom, @bottom * other.bottom)
}

pub spec fn Fraction.minus(self, other: Fraction) -> Fraction {
  Fraction.of(@top * other.bottom - other.top * @bottom, @bottom * other.bottom)
}

// These two are for fractions whose bottoms are above zero.
pub spec fn Fraction.abs(self) -> Fraction { Fraction.of(@top.abs(), @bottom) }

pub spec fn Fraction.is_at_most(self, other: Fraction) -> Bool {
  @top * other.bottom <= other.top * @bottom
}

pub spec fn Fraction.equals(self, top: Int, bottom: Int) -> Bool {
  bottom > 0 and @bottom > 0 and top * @bottom == @top * bottom
}

// Whether `found` is what one division gives for this fraction. That the division gives the nearest
// float is only tested.
pub spec fn Fraction.rounds_to(self, found: F64) -> Bool {
  opaque
  any top: Integer, bottom: Integer {
    @equals(top.value(), bottom.value()) and identical(top.divide_to_float(bottom), some(found))
  }
}

pub spec fn Fraction.has_root(self, found: F64) -> Bool {
  opaque
  any square: F64 { @rounds_to(square) and identical(found, square.sqrt()) }
}
