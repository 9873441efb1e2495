// Which observed masses a peptide matches. A peptide's mass is in microdaltons.
import ./observed { Attodaltons, nearest }

pub const max_tolerance_ppm = 100_000

// Parts per million of the peptide's mass. Its `units` are thousandths of those.
pub type Ppm = Decimal(3)
pub type Tolerance = Ppm where 0 <= it <= max_tolerance_ppm

// `number` is its place in the researcher's list, from 1.
pub data Observation { number: Size, mass: Attodaltons }

// The rule of SPEC.md. A claim's arithmetic is exact.
pub spec fn is_match(measured: Attodaltons, mass: Int, tolerance: Tolerance) -> Bool {
  exact = mass * 1_000_000_000_000
  max(i128(measured) - exact, exact - i128(measured)) * 1_000_000 * 1_000 <= tolerance.units * exact
}

// A researcher's observations, ready to be searched. Most of a search's time goes on waiting for
// memory in its lookups, so those read `keys`, which is smaller.
pub type Observations { pub readonly by_mass: List<Observation>, keys: List<Attodaltons> }
  claim @keys == @by_mass.map(observation => observation.mass)
  claim every i in 0..@by_mass.size {
    every j in i..@by_mass.size { @by_mass[i].mass <= @by_mass[j].mass }
  }

pub fn Observations.new(masses: [Attodaltons]) -> Observations {
  claim is_permutation(result.by_mass, range_list(0, masses.size)
    .map(at => Observation { number: at + 1, mass: masses[at] }))

  var by_mass = List.filled_by(masses.size, at => Observation { number: at + 1, mass: masses[at] })
  by_mass.sort_by(observation => observation.mass)
  Observations { keys: by_mass.map(observation => observation.mass), by_mass }
}

// Returns the observations that match a peptide of this mass, lightest first.
pub fn Observations.matching(self, mass: Int, tolerance: Tolerance) -> [Observation] {
  require mass > 0  // A peptide weighs at least a water.
  claim result == @by_mass.filter(observation => is_match(observation.mass, mass, tolerance))

  // Whatever the tolerance, a perfect measurement is never missed, and a wild one never counts.
  claim every observation in @by_mass {
    if i128(observation.mass) == mass * 1_000_000_000_000 { result.has(observation) }
  }

  claim every observation in result {
    mass * 900_000_000_000 <= i128(observation.mass) <= mass * 1_100_000_000_000
  }

  // A thousandth of a ppm of a microdalton is exactly 1,000 attodaltons.
  margin = Attodaltons(i128(tolerance.units * 1_000) * mass)
  exact = observed.from_microdaltons(mass)
  (lightest, heaviest) = (exact - margin, exact + margin)
  start = @keys.partition_point(key => key < lightest)
  var end = start
  while end < @keys.size and @keys[end] <= heaviest { end += 1 }

  @by_mass[start..end]
}

// Returns a form's matches in order of their rounded masses, and then of their numbers.
// `by_mass` can't be kept in this order, or a lookup would have to step over any number of masses
// that round as a match does, but aren't one.
pub fn in_row_order(matches: [Observation]) -> List<Observation> {
  // None is lost, or merged with another that rounds the same.
  claim is_permutation(result, matches)

  claim result.sorted((a, b) => (nearest(a.mass), a.number) < (nearest(b.mass), b.number))

  matches.sorted_by(it => (it.mass.rounded(), it.number))
}
