// Which observed masses a peptide matches. All masses are in microdaltons.

pub const max_tolerance_ppm = 100_000

// Parts per million of the peptide's mass. Its `units` are thousandths of those.
pub type Ppm = Decimal(3)
pub type Tolerance = Ppm where 0 <= it <= max_tolerance_ppm

// `number` is its place in the researcher's list, from 1.
pub data Observation { number: Size, mass: Int }

// The rule of SPEC.md. A claim's arithmetic is exact.
pub spec fn is_match(observed: Int, mass: Int, tolerance: Tolerance) -> Bool {
  max(observed - mass, mass - observed) * 1_000_000 * 1_000 <= tolerance.units * mass
}

// Whether `difference` is more than the tolerance allows a peptide of this mass.
fn exceeds(difference: i128, mass: Int, tolerance: Tolerance) -> Bool {
  difference * 1_000_000_000 > i128(tolerance.units) * mass
}

// A researcher's observations, ready to be searched.
pub type Observations { pub readonly by_mass: List<Observation> }
  claim every i in 0..@by_mass.size {
    every j in i..@by_mass.size { @by_mass[i].mass <= @by_mass[j].mass }
  }

pub fn Observations.new(masses: [Int]) -> Observations {
  claim is_permutation(result.by_mass, range_list(0, masses.size)
    .map(at => Observation { number: at + 1, mass: masses[at] }))

  var by_mass = List.filled_by(masses.size, at => Observation { number: at + 1, mass: masses[at] })
  by_mass.sort_by_int(observation => observation.mass)
  Observations { by_mass }
}

// Returns the observations that match a peptide of this mass, lightest first.
pub fn Observations.matching(self, mass: Int, tolerance: Tolerance) -> [Observation] {
  require mass > 0  // A peptide weighs at least a water.
  claim result == @by_mass.filter(observation => is_match(observation.mass, mass, tolerance))

  // Whatever the tolerance, a perfect measurement is never missed, and a wild one never counts.
  claim every observation in @by_mass {
    if observation.mass == mass { result.has(observation) }
  }

  claim every observation in result { 9 * mass <= 10 * observation.mass <= 11 * mass }

  // Masses are whole numbers, so dropping the margin's fraction loses no match.
  lightest = mass - Int(i128(tolerance.units) * mass / 1_000_000_000)
  start = @by_mass.partition_point(it => it.mass < lightest)
  var end = start
  while end < @by_mass.size and not exceeds(i128(@by_mass[end].mass) - mass, mass, tolerance) {
    end += 1
  }

  @by_mass[start..end]
}
