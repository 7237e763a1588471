// The lemmas behind the claims in levels.stet.
part of levels

proof fn limbs_are_unique(a: [u64], b: [u64]) {
  require a.size == 0 or a[a.size - 1] != 0, b.size == 0 or b[b.size - 1] != 0
  require big.limbs_value(a) == big.limbs_value(b)

  claim a == b

  decreases a.size + b.size

  if a.size > 0 and b.size > 0 {
    limbs_are_unique(a[1..], b[1..])
  } else if a.size > 0 {
    limbs_are_unique(a[1..], b)
  } else if b.size > 0 {
    limbs_are_unique(a, b[1..])
  }
}

// A number has only one form, so grouping by `==` is grouping by value.
proof fn form_is_unique(a: Integer, b: Integer) {
  claim (a == b) == (a.value() == b.value())

  if a.magnitude.value() == 0 { limbs_are_unique(a.magnitude.limbs, []) }
  if b.magnitude.value() == 0 { limbs_are_unique(b.magnitude.limbs, []) }
  if a.value() == b.value() { limbs_are_unique(a.magnitude.limbs, b.magnitude.limbs) }
}

proof fn equal_points_at(points: [Point], x: Integer) {
  claim identical(points.filter(point => point.reference.units == x), points_at(points, x.value()))

  if points.last() is some(last) {
    form_is_unique(last.reference.units, x)
    equal_points_at(points[..points.size - 1], x)
  }
}

proof fn deduped_rises(numbers: [Integer]) {
  require every j in 0..numbers.size {
    every i in 0..j { numbers[i].value() <= numbers[j].value() }
  }

  claim rises(numbers.deduped())

  if numbers.size > 1 {
    form_is_unique(numbers[numbers.size - 2], numbers[numbers.size - 1])
    deduped_rises(numbers[..numbers.size - 1])
  }
}
