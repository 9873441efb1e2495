// Returns the places in `masses` of those that match.
fn matches(masses: [Int], mass: Int, tolerance: Tolerance) -> List<Int> {
  Observations(masses).matching(mass, tolerance).map(observation => observation.number)
}

const kilodalton = 1_000_000_000

test "a difference of exactly the tolerance matches, and a microdalton more doesn't" {
  masses = [10_001, 10_000, 0, -10_000, -10_001].map(difference => kilodalton + difference)
  expect matches(masses, kilodalton, 10) == [4, 3, 2]
  expect matches(masses, kilodalton, 9.999) == [3]
  expect matches(masses, kilodalton, 0) == [3]
}

test "the tolerance isn't rounded up to a whole microdalton" {
  mass = kilodalton - 1  // 10 ppm of this is 9,999.99999 microdaltons.
  expect matches([mass + 9_999, mass + 10_000, mass - 10_000], mass, 10) == [1]
}

test "a mass that's listed twice matches twice" {
  expect matches([kilodalton, 5, kilodalton], kilodalton, 1) == [1, 3]
}

expect matches([], kilodalton, 10).is_empty()
expect matches([1, Int.max_value()], Int.max_value() - 1, max_tolerance_ppm) == [2]
