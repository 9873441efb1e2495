import ./samples { microdaltons }

// Returns the places in `masses` of those that match.
fn matches(masses: [Int], mass: Int, tolerance: Tolerance) -> List<Int> {
  exact_matches(microdaltons(masses), mass, tolerance)
}

fn exact_matches(masses: [Attodaltons], mass: Int, tolerance: Tolerance) -> List<Int> {
  in_row_order(Observations(masses).matching(mass, tolerance)).map(it => it.number)
}

// Returns masses that are these many attodaltons from a kilodalton.
fn near_kilodalton(differences: [Int]) -> List<Attodaltons> {
  differences.map(difference => observed.from_microdaltons(kilodalton) + Attodaltons(difference))
}

const kilodalton = 1_000_000_000

test "a difference of exactly the tolerance matches, and a microdalton more doesn't" {
  masses = [10_001, 10_000, 0, -10_000, -10_001].map(difference => kilodalton + difference)
  expect matches(masses, kilodalton, 10) == [4, 3, 2]
  expect matches(masses, kilodalton, 9.999) == [3]
  expect matches(masses, kilodalton, 0) == [3]
}

test "the tolerance isn't rounded up to a whole microdalton" {
  mass = kilodalton - 1  // 10 ppm of this is 9,999.99999 microdaltons.
  expect matches([mass + 9_999, mass + 10_000, mass - 10_000], mass, 10) == [1]
}

test "a mass isn't rounded into the tolerance, or out of it" {
  expect exact_matches(near_kilodalton([1, 0, -1]), kilodalton, 0) == [2]

  // These round to 10,000 microdaltons from it, but are an attodalton further.
  edge = 10_000_000_000_000_000
  expect exact_matches(near_kilodalton([edge + 1, -edge - 1]), kilodalton, 10).is_empty()

  // The first is exactly 10 ppm over this mass, and rounds to more.
  (mass, over) = (kilodalton - 1, edge - 1_000_000_000_000 - 10_000_000)
  expect exact_matches(near_kilodalton([over, over + 1]), mass, 10) == [1]
}

test "masses that round to the same microdalton all match, in order of their numbers" {
  masses = near_kilodalton([6, 4, 0, -4, -6].map(tenths => tenths * 100_000_000_000))
  expect exact_matches(masses, kilodalton, 1) == [5, 2, 3, 4, 1]
}

test "a mass that's listed twice matches twice" {
  expect matches([kilodalton, 5, kilodalton], kilodalton, 1) == [1, 3]
}

expect matches([], kilodalton, 10).is_empty()
expect matches([1, Int.max_value()], Int.max_value() - 1, max_tolerance_ppm) == [2]
