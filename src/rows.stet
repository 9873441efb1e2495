// Writes a search's results as CSV.
part of search

const common_columns = "protein,protein_number,start,end,peptide,missed_cleavages,mass_uda,observation_number,observed_uda,error_uda,error_ppm"

// These follow, if the search has a modification or an ion.
const chemistry_columns = "modifications,expected_uda"

pub fn Settings.header(self) -> Text {
  if @chemistry.is_plain() { return "{common_columns}\r\n" }
  "{common_columns},{chemistry_columns}\r\n"
}

fn add_row(
  edit rows: Text,
  protein: Protein,
  form: PeptideForm,
  observation: Observation,
  chemistry: Chemistry,
) {
  proved require form.expected > 0
  claim rows.bytes
    == (old rows).bytes
      + row_start(protein, form.peptide, form.mass, form.expected, observation)
      + row_end(chemistry, residues_of(protein, form.peptide), form.tally, form.expected)

  add_common_cells(edit rows, protein, form, observation)
  if not chemistry.is_plain() {
    carried = chemistry.carried(protein.sequence[form.peptide.start..form.peptide.end], form.tally)
    rows.add(",{modifications_cell(carried)},{form.expected}")
  }

  rows.add("\r\n")
}

// Writes the cells that every search has.
fn add_common_cells(
  edit rows: Text,
  protein: Protein,
  form: PeptideForm,
  observation: Observation,
) {
  proved require form.expected > 0
  claim rows.bytes
    == (old rows).bytes + row_start(protein, form.peptide, form.mass, form.expected, observation)

  PeptideForm { peptide, mass, expected, .. } = form
  letters = residues.spell(protein.sequence[peptide.start..peptide.end])
  shown = observation.mass.rounded()

  // Biologists count positions from 1, and include the last.
  rows.add("{name_cell(protein.name)},{protein.number},{peptide.start + 1},{peptide.end},")
  rows.add("{letters},{peptide.missed_cleavages},{mass},")
  rows.add("{observation.number},{shown},{shown - expected},{ppm_cell(shown, expected)}")
}

fn modifications_cell(carried: [forms.Carried]) -> Text {
  carried.map(it => "{it.count}x{it.modification.label()}").join(" ")
}

// This is rounded, but it's only shown, and decides nothing.
fn ppm_cell(shown: Int, mass: Int) -> Text {
  ppm = Ppm.from_ratio((shown - mass) * 1_000_000, mass, :half_even)
    else panic("a match's error is within a microdalton of the tolerance")
  ppm.text()
}

// The name is the only cell that may need quotes, or that a spreadsheet could run as a formula.
fn name_cell(name: Str) -> Text {
  var writer = csv.Writer.for_people(',')
  writer.write_cell(name)
  writer.take_text().trim_suffix("\r\n")
}
