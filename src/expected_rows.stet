// The rows that a search has to write, for its claims. None of this runs.
part of search

// Proteins are numbered from 1, in the order of the file.
spec fn file_rows(entries: [fasta.Entry], query: Query) -> [u8] {
  last = entries.last() else return []
  earlier = file_rows(entries[..entries.size - 1], query)
  protein = protein_of(entries.size, last) else return earlier
  earlier + protein_rows(protein, query)
}

// This is none only for an entry that no Protein could hold.
spec fn protein_of(number: Int, entry: fasta.Entry) -> Protein? {
  if not (0 <= number <= 1 << 56 and entry.name.size <= 1 << 48 and entry.letters.size <= 1 << 48) {
    return none
  }

  name = entry.name.utf8() else return none
  Protein {
    number,
    name,
    sequence: entry.letters.map(letter => residues.from_letter(letter) else :unknown),
  }
}

proof fn entry_gives_protein(protein: Protein) {
  claim protein_of(protein.number, protein.entry()) == some(protein)
}

// These are the peptides of `trypsin.digest`, whose own claims say which those are.
spec fn protein_rows(protein: Protein, query: Query) -> [u8] {
  peptides = known_peptides(protein, query.settings) else return []
  peptides.flat_map(peptide => peptide_rows(protein, peptide, query))
}

// A peptide that has a mass has rows for each of its forms. Every form is among the query's
// tallies.
spec fn peptide_rows(protein: Protein, peptide: Peptide, query: Query) -> [u8] {
  sequence = residues_of(protein, peptide)
  if sequence.any(residue => residue.letter is 'B' | 'X' | 'Z') { return [] }
  query.tallies
    .filter(tally => forms.is_form(query.settings.chemistry, sequence, tally))
    .flat_map(tally => form_rows(protein, peptide, tally, query))
}

// A form has a row for each observation that it matches. The claims of `in_row_order` give their
// order.
spec fn form_rows(protein: Protein, peptide: Peptide, tally: Tally, query: Query) -> [u8] {
  opaque
  sequence = residues_of(protein, peptide)
  expected = unmodified_mass(sequence) + forms.added_mass(query.settings.chemistry, sequence, tally)
  matches = query.observations.by_mass.filter(
    observation => matching.is_match(observation.mass, expected, query.settings.tolerance)
  )
  ordered = known_row_order(matches) else return []
  match_rows(protein, peptide, tally, query, ordered)
}

spec fn match_rows(
  protein: Protein,
  peptide: Peptide,
  tally: Tally,
  query: Query,
  matches: [Observation],
) -> [u8] {
  (sequence, chemistry) = (residues_of(protein, peptide), query.settings.chemistry)
  mass = unmodified_mass(sequence)
  expected = mass + forms.added_mass(chemistry, sequence, tally)
  matches.flat_map(observation => {
    row_start(protein, peptide, mass, expected, observation)
      + row_end(chemistry, sequence, tally, expected)
  })
}

spec fn unmodified_mass(sequence: [Residue]) -> Int {
  sequence.sum(residue => residue.mass else 0) + residues.water
}

// Its cells are in the order of `common_columns`.
spec fn row_start(
  protein: Protein,
  peptide: Peptide,
  mass: Int,
  expected: Int,
  observation: Observation,
) -> [u8] {
  opaque
  shown = observed.nearest(observation.mass)
  if not (0 < expected <= Int.max_value() and Int.min_value() <= shown <= Int.max_value()) {
    return []
  }

  name = known_name_cell(protein) else return []
  ppm = known_ppm_cell(shown, expected) else return []
  cell(name.bytes)
    + number_cell(protein.number)
    + number_cell(peptide.start + 1)
    + number_cell(peptide.end)
    + cell(residues_of(protein, peptide).map(residue => residue.letter))
    + number_cell(peptide.missed_cleavages)
    + number_cell(mass)
    + number_cell(observation.number)
    + number_cell(shown)
    + number_cell(shown - expected)
    + ppm.bytes
}

spec fn row_end(chemistry: Chemistry, sequence: [Residue], tally: Tally, expected: Int) -> [u8] {
  if chemistry.ion is :neutral and chemistry.fixed.is_empty() and chemistry.variable.is_empty() {
    return ['\r', '\n']
  }

  listed = known_modifications_cell(chemistry, sequence, tally) else return []
  [','] + cell(listed.bytes) + signed_decimal(expected) + ['\r', '\n']
}

spec fn cell(text: [u8]) -> [u8] { text + [','] }

spec fn number_cell(number: Int) -> [u8] { cell(signed_decimal(number)) }

spec fn residues_of(protein: Protein, peptide: Peptide) -> [residues.Residue] {
  if not (peptide.start <= peptide.end <= protein.sequence.size) { return [] }
  protein.sequence[peptide.start..peptide.end]
}

// To a proof, each of these is none only if its call never returns, and then nor does the search.
// The three cells' texts are only tested.

fn known_peptides(protein: Protein, settings: Settings) -> List<Peptide>? {
  trypsin.digest(protein.sequence, settings.missed_cleavages)
}

fn known_row_order(matches: [Observation]) -> List<Observation>? { matching.in_row_order(matches) }

fn known_name_cell(protein: Protein) -> Text? { name_cell(protein.name) }

fn known_ppm_cell(shown: Int, mass: Int) -> Text? { ppm_cell(shown, mass) }

fn known_modifications_cell(chemistry: Chemistry, sequence: [Residue], tally: Tally) -> Text? {
  modifications_cell(chemistry.carried(sequence, tally))
}
