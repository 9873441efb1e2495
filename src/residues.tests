// Works a mass out from the counts of C, H, N, O, S and Se, to catch a slip in the table. The
// isotopes' masses are NIST's, in units of 10^-11 daltons.
fn mass_of_formula(atoms: [Int; 6]) -> Int {
  isotopes = [
    1_200_000_000_000, 100_782_503_223, 1_400_307_400_443, 1_599_491_461_957, 3_197_207_117_440,
    7_991_652_180_000,
  ]

  var total = 0
  for at, count in atoms { total += count * isotopes[at] }
  (total + 50_000) / 100_000
}

table formula(letter: u8) -> [Int; 6]? {
  'A'               => [3, 5, 1, 1, 0, 0]
  'C'               => [3, 5, 1, 1, 1, 0]
  'D'               => [4, 5, 1, 3, 0, 0]
  'E'               => [5, 7, 1, 3, 0, 0]
  'F'               => [9, 9, 1, 1, 0, 0]
  'G'               => [2, 3, 1, 1, 0, 0]
  'H'               => [6, 7, 3, 1, 0, 0]
  'I' or 'J' or 'L' => [6, 11, 1, 1, 0, 0]
  'K'               => [6, 12, 2, 1, 0, 0]
  'M'               => [5, 9, 1, 1, 1, 0]
  'N'               => [4, 6, 2, 2, 0, 0]
  'O'               => [12, 19, 3, 2, 0, 0]
  'P'               => [5, 7, 1, 1, 0, 0]
  'Q'               => [5, 8, 2, 2, 0, 0]
  'R'               => [6, 12, 4, 1, 0, 0]
  'S'               => [3, 5, 1, 2, 0, 0]
  'T'               => [4, 7, 1, 2, 0, 0]
  'U'               => [3, 5, 1, 1, 0, 1]
  'V'               => [5, 9, 1, 1, 0, 0]
  'W'               => [11, 10, 2, 1, 0, 0]
  'Y'               => [9, 9, 1, 2, 0, 0]
  else              => none
}

test "each mass is that of its chemical formula, to the nearest microdalton" {
  residue = each(Residue.all)
  expect residue.mass == formula(residue.letter).map(atoms => mass_of_formula(atoms))
  expect water == mass_of_formula([0, 2, 0, 1, 0, 0])
}

expect from_letter('k') == some(:lysine) and from_letter('K') == some(:lysine)
expect from_letter('*') is none
expect spell(Residue.all) == "ABCDEFGHIJKLMNOPQRSTUVWXYZ"

fn mass_of(letters: Str) -> Int? {
  peptide_mass(letters.bytes.map(byte => from_letter(byte) else panic("it's a letter")))
}

expect mass_of("G") == 75_032_029
expect mass_of("PEPTIDE") == 799_359_964
expect mass_of("LVNELTEFAK") == 1_162_623_389  // from serum albumin
expect mass_of("PEPXIDE") is none
