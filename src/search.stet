// Digests every protein in a file, and lists the peptides that match an observation, as CSV.
part expected_rows, rows

import csv
import ./fasta { Protein }
import ./forms { Chemistry, Tally }
import ./matching { Observation, Observations, Ppm, Tolerance }
import ./observed { Attodaltons }
import ./residues { Residue }
import ./trypsin { Peptide }

pub const max_missed_cleavages = 9
pub type MissedCleavages = Int where 0 <= it <= max_missed_cleavages

// What the researcher chose.
pub data Settings {
  missed_cleavages: MissedCleavages,
  tolerance: Tolerance,
  chemistry: Chemistry = Chemistry {},
}

// `peptides` includes the `ambiguous_peptides`, which have a B, an X or a Z, and so no mass.
pub data Counts {
  proteins: Int = 0,
  peptides: Int = 0,
  ambiguous_peptides: Int = 0,
  matches: Int = 0,
}

// `csv` is the header, and then a line for each match.
pub data Results { csv: Text, counts: Counts }

pub data TooManyMatches {}

// What each peptide is searched with. It's worked out once.
type Query { settings: Settings, observations: Observations, tallies: List<Tally> }
  claim every tally: Tally {
    @tallies.has(tally) == forms.is_within_limit(@settings.chemistry, tally)
  }

  // No form is searched twice, or out of order.
  claim every i in 1..@tallies.size { forms.comes_before(@tallies[i - 1], @tallies[i]) }

fn Query.new(masses: [Attodaltons], settings: Settings) -> Query {
  // The claim of `run` is about this query, so these tie it to what the researcher asked for.
  claim result.settings == settings

  // It has every mass once, unchanged, and numbered by its place in the list.
  claim is_permutation(
    result.observations.by_mass,
    range_list(0, masses.size).map(at => Observation { number: at + 1, mass: masses[at] }),
  )

  Query { settings, observations: Observations(masses), tallies: settings.chemistry.tallies() }
}

// Returns all of the matches, or fails if they take more than `max_bytes`.
pub fn run(
  fasta_file: [u8],
  masses: [Attodaltons],
  settings: Settings,
  max_bytes: Size,
) -> Results {
  // Every match of every form of every peptide has its row, in order, and there are no others.
  claim if succeeds {
    result.csv.bytes
      == settings.header().bytes + file_rows(fasta.entries(fasta_file), Query(masses, settings))
  }

  query = Query(masses, settings)
  var results = Results { csv: settings.header(), counts: Counts {} }
  fasta.each_protein(fasta_file, (at, protein) => {
    invariant results.csv.bytes
      == settings.header().bytes + file_rows(fasta.entries(fasta_file)[..at], query)

    prove protein.number == at + 1 and protein.entry() == fasta.entries(fasta_file)[at]
    proof entry_gives_protein(protein)
    add_protein(edit results, protein, query, max_bytes)
  })

  results
}

fn add_protein(edit results: Results, protein: Protein, query: Query, max_bytes: Size) {
  claim if succeeds {
    results.csv.bytes == (old results).csv.bytes + protein_rows(protein, query)
  }

  results.counts.proteins += 1
  spec earlier = results.csv.bytes
  peptides = trypsin.digest(protein.sequence, query.settings.missed_cleavages)
  for at, peptide in peptides {
    invariant results.csv.bytes
      == earlier + peptides[..at].flat_map(it => peptide_rows(protein, it, query))

    add_peptide(edit results, protein, peptide, query, max_bytes)
  }
}

fn add_peptide(
  edit results: Results,
  protein: Protein,
  peptide: Peptide,
  query: Query,
  max_bytes: Size,
) {
  claim if succeeds {
    results.csv.bytes == (old results).csv.bytes + peptide_rows(protein, peptide, query)
  }

  results.counts.peptides += 1
  sequence = protein.sequence[peptide.start..peptide.end]
  mass = residues.peptide_mass(sequence) else {
    results.counts.ambiguous_peptides += 1
    return
  }

  chemistry = query.settings.chemistry
  (base, sites) = (mass + chemistry.common_shift(sequence), chemistry.sites_in(sequence))
  spec earlier = results.csv.bytes
  for at, tally in query.tallies {
    invariant results.csv.bytes
      == earlier
        + query.tallies[..at]
          .filter(it => forms.is_form(chemistry, sequence, it))
          .flat_map(it => form_rows(protein, peptide, it, query))

    if not forms.fits(tally, sites) { continue }
    expected = base + chemistry.variable_shift(tally)
    add_form(
      edit results,
      protein,
      PeptideForm { peptide, tally, mass, expected },
      query,
      max_bytes,
    )
  }
}

// One form of a peptide. `mass` is the peptide's own, and `expected` has the shifts and any proton.
data PeptideForm { peptide: Peptide, tally: Tally, mass: Int, expected: Int }

fn add_form(
  edit results: Results,
  protein: Protein,
  form: PeptideForm,
  query: Query,
  max_bytes: Size,
) {
  proved require form.mass == unmodified_mass(residues_of(protein, form.peptide))
  proved require form.expected
    == form.mass
      + forms.added_mass(query.settings.chemistry, residues_of(protein, form.peptide), form.tally)
  claim if succeeds {
    results.csv.bytes
      == (old results).csv.bytes + form_rows(protein, form.peptide, form.tally, query)
  }

  matches = query.observations.matching(form.expected, query.settings.tolerance)
  if matches.is_empty() { return }  // Most forms have none.
  spec earlier = results.csv.bytes
  ordered = matching.in_row_order(matches)
  for at, observation in ordered {
    invariant results.csv.bytes
      == earlier + match_rows(protein, form.peptide, form.tally, query, ordered[..at])

    results.counts.matches += 1
    add_row(edit results.csv, protein, form, observation, query.settings.chemistry)
    if results.csv.size > max_bytes { fail TooManyMatches {} }
  }
}
