// The forms in which a peptide may be observed. All masses are in microdaltons.
import ./modifications { Modification, sites }
import ./residues { Residue }

pub const max_fixed = 10
pub const max_variable = 4

pub type Variable = List<Modification> where it.size <= max_variable
pub type ShiftLimit = Int where 0 <= it <= 3

// What the instrument reports, and the mass that this adds.
pub table Ion | label: Str | mass: Int {
  neutral     | "neutral"  | 0
  protonated  | "MH+"      | 1_007_276
}

// What may have changed a peptide's mass before it was observed. A form has at most `shift_limit`
// variable shifts in all. Digests from earlier releases are read with these defaults.
pub data Chemistry {
  ion: Ion = :neutral,
  fixed: List<Modification> = [],
  variable: Variable = [],
  shift_limit: ShiftLimit = 2,
}

// Whether peptides are only searched for as they are.
pub fn Chemistry.is_plain(self) -> Bool {
  @ion is :neutral and @fixed.is_empty() and @variable.is_empty()
}

// How many of each variable modification a form carries, and then zeros. It tells a peptide's forms
// apart.
pub type Tally = [Int; max_variable]

// Whether the tally counts only the variable modifications, and no more shifts than the limit.
pub spec fn is_within_limit(chemistry: Chemistry, tally: Tally) -> Bool {
  tally[0] + tally[1] + tally[2] + tally[3] <= chemistry.shift_limit
    and every at in 0..max_variable {
      tally[at] >= 0 and (at < chemistry.variable.size or tally[at] == 0)
    }
}

// Whether the peptide has a form with these counts.
pub spec fn is_form(chemistry: Chemistry, peptide: [Residue], tally: Tally) -> Bool {
  is_within_limit(chemistry, tally)
    and every at, modification in chemistry.variable { tally[at] <= sites(modification, peptide) }
}

// What a form's expected mass adds to its peptide's.
pub spec fn added_mass(chemistry: Chemistry, peptide: [Residue], tally: Tally) -> Int {
  fixed_mass(chemistry, peptide) + variable_mass(chemistry, tally) + proton(chemistry)
}

spec fn fixed_mass(chemistry: Chemistry, peptide: [Residue]) -> Int {
  chemistry.fixed.sum(it => sites(it, peptide) * it.shift.units)
}

spec fn variable_mass(chemistry: Chemistry, tally: Tally) -> Int {
  range_list(0, chemistry.variable.size).sum(at => tally[at] * chemistry.variable[at].shift.units)
}

spec fn proton(chemistry: Chemistry) -> Int {
  if chemistry.ion is :protonated { 1_007_276 } else { 0 }
}

pub spec fn comes_before(a: Tally, b: Tally) -> Bool {
  (a[0], a[1], a[2], a[3]) < (b[0], b[1], b[2], b[3])
}

spec fn in_base_4(tally: Tally) -> Int { 64 * tally[0] + 16 * tally[1] + 4 * tally[2] + tally[3] }

// Returns the tallies that are within the limit, in order of the first count, then the second, and
// so on. A peptide has a form for each of them that it has the sites for.
pub fn Chemistry.tallies(self) -> List<Tally> {
  claim every tally: Tally { result.has(tally) == is_within_limit(self, tally) }

  // So none is repeated.
  claim every i in 1..result.size { comes_before(result[i - 1], result[i]) }

  var tallies = List<Tally>()

  // No count is over 3, so they're the digits of a number in base 4.
  for number in 0..256 {
    invariant every it in tallies { is_within_limit(self, it) and in_base_4(it) < number }
    invariant every it: Tally {
      if is_within_limit(self, it) and in_base_4(it) < number { tallies.has(it) }
    }

    tally = [number / 64, number / 16 % 4, number / 4 % 4, number % 4]
    if tally.sum() <= @shift_limit and tally[@variable.size..].all(count => count == 0) {
      tallies.push(tally)
    }
  }

  tallies
}

// How many residues each variable modification could be on, and then zeros.
pub type SiteCounts = [Int; max_variable]

pub fn Chemistry.sites_in(self, peptide: [Residue]) -> SiteCounts {
  claim every tally: Tally {
    if is_within_limit(self, tally) { fits(tally, result) == is_form(self, peptide, tally) }
  }

  var found = [0; max_variable]
  for at, modification in @variable { found[at] = modification.sites_in(peptide) }
  found
}

pub fn fits(tally: Tally, room: SiteCounts) -> Bool {
  tally[0] <= room[0] and tally[1] <= room[1] and tally[2] <= room[2] and tally[3] <= room[3]
}

// The mass that every form of the peptide gains, from the fixed modifications and the ion.
pub fn Chemistry.common_shift(self, peptide: [Residue]) -> Int {
  claim result == fixed_mass(self, peptide) + proton(self)

  @fixed.sum(it => it.sites_in(peptide) * it.shift.units) + @ion.mass
}

pub fn Chemistry.variable_shift(self, tally: Tally) -> Int {
  claim result == variable_mass(self, tally)

  var total = 0
  for at, modification in @variable { total += tally[at] * modification.shift.units }
  total
}

// A modification that a form has on `count` of its residues.
pub data Carried { count: Int, modification: Modification }

spec fn shifts_of(carried: [Carried]) -> Int {
  carried.sum(it => it.count * it.modification.shift.units)
}

proof fn absent_add_nothing(carried: [Carried]) {
  claim shifts_of(carried.filter(it => it.count != 0)) == shifts_of(carried)

  if carried.size > 0 { absent_add_nothing(carried[..carried.size - 1]) }
}

// Returns the modifications that a form carries, fixed first, in the order that they were given.
pub fn Chemistry.carried(self, peptide: [Residue], tally: Tally) -> List<Carried> {
  // What's listed accounts for all of the form's added mass.
  claim shifts_of(result) + proton(self) == added_mass(self, peptide, tally)

  // Nothing is listed that the peptide has no residues for.
  claim if is_form(self, peptide, tally) {
    every it in result { 1 <= it.count <= sites(it.modification, peptide) }
  }

  fixed = @fixed.map(it => Carried { count: it.sites_in(peptide), modification: it })
  variable =
    List.filled_by(@variable.size, at => Carried { count: tally[at], modification: @variable[at] })
  prove shifts_of(fixed) == fixed_mass(self, peptide)
  prove shifts_of(variable) == variable_mass(self, tally)
  proof absent_add_nothing(fixed + variable)
  (fixed + variable).filter(it => it.count != 0)
}
