// The forms in which a peptide may be observed. All masses are in microdaltons.

// What the instrument reports, and the mass that this adds.
pub table Ion | label: Str | mass: Int {
  neutral     | "neutral"  | 0
  protonated  | "MH+"      | 1_007_276
}

// What may have changed a peptide's mass before it was observed.
pub data Chemistry { ion: Ion = :neutral }

// Whether peptides are only searched for as they are.
pub fn Chemistry.is_plain(self) -> Bool { @ion is :neutral }
