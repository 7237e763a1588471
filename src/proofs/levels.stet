// The lemmas behind the claims in levels.stet.
part of levels

proof fn limbs_are_unique(a: [u64], b: [u64]) {
  require a.size == 0 or a[a.size - 1] != 0, b.size == 0 or b[b.size - 1] != 0
  require big.limbs_value(a) == big.limbs_value(b)

  claim a == b

  decreases a.size + b.size

  if a.size > 0 and b.size > 0 {
    limbs_are_unique(a[1..], b[1..])
  } else if a.size > 0 {
    limbs_are_unique(a[1..], b)
  } else if b.size > 0 {
    limbs_are_unique(a, b[1..])
  }
}

// A number has only one form, so grouping by `==` is grouping by value.
proof fn form_is_unique(a: Integer, b: Integer) {
  claim (a == b) == (a.value() == b.value())

  // Zero has no limbs, and so no sign.
  if a.magnitude.value() == 0 { limbs_are_unique(a.magnitude.limbs, []) }
  if a.value() == b.value() { limbs_are_unique(a.magnitude.limbs, b.magnitude.limbs) }
}

proof fn equal_points_at(points: [Point], x: Integer) {
  claim identical(points.filter(point => point.reference.units == x), points_at(points, x.value()))

  if points.last() is some(last) {
    form_is_unique(last.reference.units, x)
    equal_points_at(points[..points.size - 1], x)
  }
}

proof fn deduped_rises(numbers: [Integer]) {
  require every j in 0..numbers.size {
    every i in 0..j { numbers[i].value() <= numbers[j].value() }
  }

  claim rises(numbers.deduped())

  if numbers.size > 1 {
    form_is_unique(numbers[numbers.size - 2], numbers[numbers.size - 1])
    deduped_rises(numbers[..numbers.size - 1])
  }
}

proof fn room_for_root(size: Fraction, square: Fraction, limit: Fraction, added: Fraction) {
  require size.bottom > 0, square.bottom > 0, limit.bottom > 0, added.bottom > 0
  require is_surely_within(size, square, limit), added.squared().is_at_most(square)

  claim size.plus(added).is_at_most(limit)

  spec room = limit.minus(size)
  at_most_is_transitive(added.squared(), square, room.squared())
  roots_keep_order(added.top * room.bottom, room.top * added.bottom)
}

proof fn at_most_is_transitive(a: Fraction, b: Fraction, c: Fraction) {
  require a.bottom > 0, b.bottom > 0, c.bottom > 0, a.is_at_most(b), b.is_at_most(c)

  claim a.is_at_most(c)
}

proof fn roots_keep_order(a: Int, b: Int) {
  require b >= 0, a * a <= b * b

  claim a <= b
}

proof fn near_is_allowed(terms: Terms, point: Point) {
  require terms.tolerance.exact().bottom == one(), terms.percent.exact().bottom == one()
  require is_near(point, amount(x_of(point)), terms.tolerance_at(x_of(point)))

  claim terms.allows_reading(point)

  spec (x, y, unit) = (x_of(point), y_of(point), one())
  spec allowed = 100 * unit * terms.tolerance.exact().top + terms.percent.exact().top * x.abs()
  spec (gap, limit) = (amount(y).minus(amount(x)).abs(), terms.tolerance_at(x))
  prove gap.top == (y - x).abs() * unit
  prove limit.top == allowed * unit
  cancel_units(gap, limit, (y - x).abs(), allowed, unit)
}

proof fn cancel_units(gap: Fraction, limit: Fraction, distance: Int, allowed: Int, unit: Int) {
  require unit > 0, gap.is_at_most(limit)
  require gap == Fraction.of(distance * unit, unit * unit)
  require limit == Fraction.of(allowed * unit, 100 * unit * unit * unit)

  claim 100 * unit * distance <= allowed
}

proof fn sure_error_is_allowed(terms: Terms, x: Int, used: [Point]) {
  spec size = error_at(x, used).abs()
  spec square = terms.uncertainty_squared(used.size)
  spec limit = terms.tolerance_at(x)

  require one() > 0, used.size > 0, is_surely_within(size, square, limit)

  claim terms.allows_error(x, used)

  prove size.bottom > 0 and square.bottom > 0 and limit.bottom > 0
  prove every added: Fraction {
    if added.bottom > 0 and added.squared().is_at_most(square) {
      size.plus(added).is_at_most(limit)
    }
  } by {
    room_for_root(size, square, limit, added)
  }
}

proof fn passed_level_allows(
  level: Level,
  point: Point,
  kept: [Point],
  removed: [Point],
  terms: Terms,
) {
  require terms.tolerance.exact().bottom == one(), terms.percent.exact().bottom == one()
  require (kept + removed).has(point), level.verdict is :pass
  require level.is_at(x_of(point), kept, removed, terms)

  claim terms.allows(point, kept, removed)

  spec x = x_of(point)
  spec (kept_here, removed_here) = (points_at(kept, x), points_at(removed, x))
  prove lines_beyond(kept_here + removed_here, amount(x), terms.tolerance_at(x)).size == 0
  near_is_allowed(terms, point)
  sure_error_is_allowed(terms, x, if kept_here.size == 0 { removed_here } else { kept_here })
}

proof fn passed_levels_allow(
  levels: [Level],
  point: Point,
  kept: [Point],
  removed: [Point],
  terms: Terms,
) {
  require terms.tolerance.exact().bottom == one(), terms.percent.exact().bottom == one()
  require (kept + removed).has(point), every level in levels { level.verdict is :pass }
  require are_levels(levels, kept, removed, terms)

  claim terms.allows(point, kept, removed)

  prove any level in levels { level.is_at(x_of(point), kept, removed, terms) }
  prove every level in levels {
    if level.is_at(x_of(point), kept, removed, terms) { terms.allows(point, kept, removed) }
  } by {
    passed_level_allows(level, point, kept, removed, terms)
  }
}
