// The forms in which a peptide may be observed. All masses are in microdaltons.
import ./modifications { Modification }
import ./residues { Residue }

pub const max_fixed = 10
pub const max_variable = 4

pub type Variable = List<Modification> where it.size <= max_variable
pub type ShiftLimit = Int where 0 <= it <= 3

// What the instrument reports, and the mass that this adds.
pub table Ion | label: Str | mass: Int {
  neutral     | "neutral"  | 0
  protonated  | "MH+"      | 1_007_276
}

// What may have changed a peptide's mass before it was observed. A form has at most `shift_limit`
// variable shifts in all. Digests from earlier releases are read with these defaults.
pub data Chemistry {
  ion: Ion = :neutral,
  fixed: List<Modification> = [],
  variable: Variable = [],
  shift_limit: ShiftLimit = 2,
}

// Whether peptides are only searched for as they are.
pub fn Chemistry.is_plain(self) -> Bool {
  @ion is :neutral and @fixed.is_empty() and @variable.is_empty()
}

// A count for each variable modification, and then zeros. It tells a peptide's forms apart.
pub type Tally = [Int; max_variable]

// Returns the tallies that are within the limit, in order of the first count, then the second, and
// so on. A peptide has a form for each of them that it has the sites for.
pub fn Chemistry.tallies(self) -> List<Tally> {
  var tallies = List<Tally>()

  // No count is over 3, so they're the digits of a number in base 4.
  for number in 0..256 {
    tally = [number / 64, number / 16 % 4, number / 4 % 4, number % 4]
    if tally.sum() <= @shift_limit and tally[@variable.size..].all(count => count == 0) {
      tallies.push(tally)
    }
  }

  tallies
}

// How many residues each variable modification could be on.
pub fn Chemistry.sites_in(self, peptide: [Residue]) -> Tally {
  var sites = [0; max_variable]
  for at, modification in @variable { sites[at] = modification.sites_in(peptide) }
  sites
}

pub fn fits(tally: Tally, sites: Tally) -> Bool {
  tally[0] <= sites[0] and tally[1] <= sites[1] and tally[2] <= sites[2] and tally[3] <= sites[3]
}

// The mass that every form of the peptide gains, from the fixed modifications and the ion.
pub fn Chemistry.common_shift(self, peptide: [Residue]) -> Int {
  @fixed.sum(it => it.sites_in(peptide) * it.shift.units) + @ion.mass
}

pub fn Chemistry.variable_shift(self, tally: Tally) -> Int {
  var total = 0
  for at, modification in @variable { total += tally[at] * modification.shift.units }
  total
}

// A modification that a form has on `count` of its residues.
pub data Carried { count: Int, modification: Modification }

// Returns the modifications that a form carries, fixed first, in the order that they were given.
pub fn Chemistry.carried(self, peptide: [Residue], tally: Tally) -> List<Carried> {
  fixed = @fixed.map(it => Carried { count: it.sites_in(peptide), modification: it })
  variable =
    List.filled_by(@variable.size, at => Carried { count: tally[at], modification: @variable[at] })
  (fixed + variable).filter(it => it.count != 0)
}
