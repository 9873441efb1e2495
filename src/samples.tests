// Uploads, masses and results that several files of tests share.
import multipart
import ./observed { Attodaltons }

// By default, LVNELTEFAK matches the first mass, and nothing matches the second.
pub data TestUpload {
  sequences: Text = ">albumin\nMRLVNELTEFAKAXK\n",
  masses: Text = "1162.62\n500\n",
  missed_cleavages: Text = "1",
  tolerance_ppm: Text = "10",
  more: List<(Text, Text)> = [],  // other fields, and their values
}

pub fn TestUpload.parts(self) -> List<multipart.Part> {
  var parts: List<multipart.Part> = [
    :file("sequences", "proteins.fasta", "text/plain", @sequences),
    :file("masses", "masses.txt", "text/plain", @masses),
    :field("missed_cleavages", @missed_cleavages),
    :field("tolerance_ppm", @tolerance_ppm),
  ]

  for (field, value) in @more { parts.push(:field(field, value)) }
  parts
}

pub fn TestUpload.parts_without(self, field: Str) -> List<multipart.Part> {
  @parts().filter(part => match part {
    :field(name, _) | :file(name, _, _, _) => name != field
  })
}

// An upload with one protein, named a, and no missed cleavages. Spaces separate the masses.
pub fn one_protein(sequence: Str, masses: Str, more: [(Text, Text)] = []) -> TestUpload {
  TestUpload {
    sequences: ">a\n{sequence}",
    masses: masses.replace(" ", "\n"),
    missed_cleavages: "0",
    more,
  }
}

// An upload whose one protein is the peptide LVNELTEFAK, which weighs 1162.623389 daltons.
pub fn observing(masses: Str) -> TestUpload { one_protein("LVNELTEFAK", masses) }

// An upload in which only LVNELTEFAK matches. A / separates the lines of its sequence file.
pub fn with_sequences(lines: Str) -> TestUpload {
  TestUpload { sequences: lines.replace(" / ", "\n"), masses: "1162.623389", missed_cleavages: "0" }
}

// An upload that has this many matches. Each takes about 70 bytes of its results.
pub fn many_matches(count: Size) -> TestUpload { TestUpload { masses: "1162.62\n".repeat(count) } }

// The fields for MH+ masses of peptides whose cysteines are alkylated.
pub const alkylated: List<(Text, Text)> = [("ion", "MH+"), ("fixed_modifications", "C+57.021464")]

// These are spelled out, so that a slip in the program's headers can't change them too.
pub const plain_header = "protein,protein_number,start,end,peptide,missed_cleavages,mass_uda,observation_number,observed_uda,error_uda,error_ppm\r\n"
pub const wide_header = "protein,protein_number,start,end,peptide,missed_cleavages,mass_uda,observation_number,observed_uda,error_uda,error_ppm,modifications,expected_uda\r\n"

// The header that this upload's results should have.
pub fn TestUpload.header(self) -> Text {
  is_wide = @more.any(((field, value)) => match field {
    "ion" => value == "MH+"
    "fixed_modifications" | "variable_modifications" => not value.is_blank()
    else => false
  })

  if is_wide { wide_header } else { plain_header }
}

// The one match of the default upload.
pub const albumin_row = "albumin,1,3,12,LVNELTEFAK,0,1162623389,1,1162620000,-3389,-2.915\r\n"

pub fn microdaltons(masses: [Int]) -> List<Attodaltons> { masses.map(observed.from_microdaltons) }
