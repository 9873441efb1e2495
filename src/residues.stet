// The amino acid residues, and their masses.

pub const water = 18_010_565  // in microdaltons

// There's a residue for every letter. Masses are monoisotopic, in microdaltons. B, X and Z each
// stand for residues of different masses, and so have none.
pub table Residue | letter: u8 | mass: Int? {
  alanine         | 'A'        | 71_037_114
  asx             | 'B'        | none
  cysteine        | 'C'        | 103_009_185
  aspartate       | 'D'        | 115_026_943
  glutamate       | 'E'        | 129_042_593
  phenylalanine   | 'F'        | 147_068_414
  glycine         | 'G'        | 57_021_464
  histidine       | 'H'        | 137_058_912
  isoleucine      | 'I'        | 113_084_064
  xle             | 'J'        | 113_084_064
  lysine          | 'K'        | 128_094_963
  leucine         | 'L'        | 113_084_064
  methionine      | 'M'        | 131_040_485
  asparagine      | 'N'        | 114_042_927
  pyrrolysine     | 'O'        | 237_147_727
  proline         | 'P'        | 97_052_764
  glutamine       | 'Q'        | 128_058_578
  arginine        | 'R'        | 156_101_111
  serine          | 'S'        | 87_032_028
  threonine       | 'T'        | 101_047_678
  selenocysteine  | 'U'        | 150_953_636
  valine          | 'V'        | 99_068_414
  tryptophan      | 'W'        | 186_079_313
  unknown         | 'X'        | none
  tyrosine        | 'Y'        | 163_063_329
  glx             | 'Z'        | none
}

// Reads a one-letter code, in either case.
pub fn from_letter(byte: u8) -> Residue? {
  claim (result is not none) == (byte is 'A'..='Z' | 'a'..='z')
  claim if result is some(residue) { byte == residue.letter or byte == residue.letter + 32 }

  match byte {
    'A'..='Z' => Residue.all[byte - 'A']
    'a'..='z' => Residue.all[byte - 'a']
    else => none
  }
}

pub fn spell(sequence: [Residue]) -> Text {
  claim result.bytes == sequence.map(residue => residue.letter)

  var letters = ""
  for residue in sequence { letters.push(residue.letter) }
  letters
}

// Returns the mass in microdaltons, or none if one of the residues has no single mass.
pub fn peptide_mass(peptide: [Residue]) -> Int? {
  claim (result is none) == peptide.any(residue => residue.letter is 'B' | 'X' | 'Z')
  claim if result is some(mass) { mass == peptide.sum(residue => residue.mass else 0) + water }

  var total = water
  for residue in peptide { total += try residue.mass }
  total
}
