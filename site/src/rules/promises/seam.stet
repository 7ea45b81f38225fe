// What it means for doubles to be spread evenly, and that they are.
part of seam

// This is what "as evenly as possible" means. Take any two stretches of a seam that have the same
// number of joins, and one has at most one double more than the other.
pub proof fn doubles_are_even(seam: Seam, one: Size, other: Size, length: Size) {
  require length >= 1, one + length <= seam.shorter, other + length <= seam.shorter
  claim doubles_in(seam.joins[one..one + length])
    <= doubles_in(seam.joins[other..other + length]) + 1

  // Both stretches are less than one away from the same share, so they're less than two apart.
  doubles_are_fair(seam, one, length)
  doubles_are_fair(seam, other, length)
}

// Whether `whole` is the fraction above / below, rounded to the nearest whole number.
spec fn is_nearest(whole: Int, above: Int, below: Int) -> Bool {
  -below < 2 * (whole * below - above) <= below
}

spec fn doubles_in(joins: [Join]) -> Int { joins.count(join => join.to == join.from + 1) }
