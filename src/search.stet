// Digests every protein in a file, and lists the peptides that match an observation, as CSV.
import csv
import ./fasta { Protein }
import ./matching { Observation, Observations, Ppm, Tolerance }
import ./residues
import ./trypsin { Peptide }

pub const max_missed_cleavages = 9
pub type MissedCleavages = Int where 0 <= it <= max_missed_cleavages

// What the researcher chose.
pub data Settings { missed_cleavages: MissedCleavages, tolerance: Tolerance }

// `peptides` includes the `ambiguous_peptides`, which have a B, an X or a Z, and so no mass.
pub data Counts {
  proteins: Int = 0,
  peptides: Int = 0,
  ambiguous_peptides: Int = 0,
  matches: Int = 0,
}

// `csv` is the header, and then a line for each match.
pub data Results { csv: Text, counts: Counts }

pub const header = "protein,protein_number,start,end,peptide,missed_cleavages,mass_uda,observation_number,observed_uda,error_uda,error_ppm\r\n"

pub data TooManyMatches {}

// Returns all of the matches, or fails if they take more than `max_bytes`.
pub fn run(fasta_file: [u8], masses: [Int], settings: Settings, max_bytes: Size) -> Results {
  observations = Observations(masses)
  var rows = Text(header), counts = Counts {}
  fasta.each_protein(fasta_file, protein => {
    counts.proteins += 1
    for peptide in trypsin.digest(protein.sequence, settings.missed_cleavages) {
      counts.peptides += 1
      mass = residues.peptide_mass(protein.sequence[peptide.start..peptide.end]) else {
        counts.ambiguous_peptides += 1
        continue
      }

      for observation in observations.matching(mass, settings.tolerance) {
        counts.matches += 1
        add_row(edit rows, protein, peptide, mass, observation)
        if rows.size > max_bytes { fail TooManyMatches {} }
      }
    }
  })

  Results { csv: rows, counts }
}

fn add_row(
  edit rows: Text,
  protein: Protein,
  peptide: Peptide,
  mass: Int,
  observation: Observation,
) {
  letters = residues.spell(protein.sequence[peptide.start..peptide.end])
  difference = observation.mass - mass

  // This is rounded, but it's only shown, and decides nothing.
  ppm = Ppm.from_ratio(difference * 1_000_000, mass, :half_even)
    else panic("a match's error is within the tolerance")

  // Biologists count positions from 1, and include the last.
  rows.add("{name_cell(protein.name)},{protein.number},{peptide.start + 1},{peptide.end},")
  rows.add("{letters},{peptide.missed_cleavages},{mass},")
  rows.add("{observation.number},{observation.mass},{difference},{ppm}\r\n")
}

// The name is the only cell that may need quotes, or that a spreadsheet could run as a formula.
fn name_cell(name: Str) -> Text {
  var writer = csv.Writer.for_people(',')
  writer.write_cell(name)
  writer.take_text().trim_suffix("\r\n")
}
