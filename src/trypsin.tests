fn peptides_of(letters: Str, limit: Size) -> List<Text> {
  sequence = letters.bytes.map(byte => residues.from_letter(byte) else panic("it's a letter"))
  digest(sequence, limit).map(it => "{letters[it.start..it.end]}:{it.missed_cleavages}")
}

test "trypsin cuts after K and R, but not before P" {
  expect peptides_of("AKCRDE", 0) == ["AK:0", "CR:0", "DE:0"]
  expect peptides_of("AKPCRPDKE", 0) == ["AKPCRPDK:0", "E:0"]
  expect peptides_of("PKKRP", 0) == ["PK:0", "K:0", "RP:0"]
  expect peptides_of("AKXK", 0) == ["AK:0", "XK:0"]
}

test "a missed cleavage joins neighbors, and a site before P isn't one" {
  expect peptides_of("AKCRDE", 1) == ["AK:0", "AKCR:1", "CR:0", "CRDE:1", "DE:0"]
  expect peptides_of("AKPRD", 1) == ["AKPR:0", "AKPRD:1", "D:0"]
}

test "the end of a protein isn't a site" {
  expect peptides_of("", 9).is_empty()
  expect peptides_of("K", 9) == ["K:0"]
  expect peptides_of("KK", 9) == ["K:0", "KK:1", "K:0"]
}
