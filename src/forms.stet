// The forms in which a peptide may be observed. All masses are in microdaltons.
import ./modifications { Modification }
import ./residues { Residue }

pub const max_fixed = 10

// What the instrument reports, and the mass that this adds.
pub table Ion | label: Str | mass: Int {
  neutral     | "neutral"  | 0
  protonated  | "MH+"      | 1_007_276
}

// What may have changed a peptide's mass before it was observed.
pub data Chemistry { ion: Ion = :neutral, fixed: List<Modification> = [] }

// Whether peptides are only searched for as they are.
pub fn Chemistry.is_plain(self) -> Bool { @ion is :neutral and @fixed.is_empty() }

// The mass that every form of the peptide gains, from the fixed modifications and the ion.
pub fn Chemistry.common_shift(self, peptide: [Residue]) -> Int {
  @fixed.sum(it => it.sites_in(peptide) * it.shift.units) + @ion.mass
}

// A modification that a form has on `count` of its residues.
pub data Carried { count: Size, modification: Modification }

// Returns the modifications that the peptide carries, in the order that they were given.
pub fn Chemistry.carried(self, peptide: [Residue]) -> List<Carried> {
  @fixed
    .map(modification => Carried { count: modification.sites_in(peptide), modification })
    .filter(it => it.count > 0)
}
