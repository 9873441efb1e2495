// Reads the upload in a request's body, and refuses one that couldn't be digested.
import error
import multipart
import ./fasta
import ./forms { Chemistry, Ion, ShiftLimit }
import ./mass_list
import ./matching { Ppm, Tolerance }
import ./modifications { Modification }
import ./observed { Attodaltons }
import ./search { MissedCleavages }

pub const max_bytes = 50_000_000  // for the whole upload

// A request borrows the files from its body, as `[u8]`, so that they aren't copied. A job reads
// them from the store, and so owns them, as `List<u8>`.
pub data Upload<Content> { sequences: Content, masses: Content, settings: search.Settings }

// A digest's name goes in an email's subject, and in the names of files.
pub fn check_name(name: Str) {
  error.check(
    1 <= name.size <= 80
      and name.bytes.all(byte => byte.is_letter() or byte.is_digit() or byte is '-' | '_' | '.'),
    "a digest's name is 1 to 80 letters, digits, hyphens, underscores and dots",
  )
}

type Kind = file | text

// The fields of an upload, by the names that they're sent under.
table Field                  | kind: Kind {
  sequences                  | :file
  masses                     | :file
  missed_cleavages           | :text
  tolerance_ppm              | :text
  ion                        | :text
  fixed_modifications        | :text
  variable_modifications     | :text
  max_variable_modifications | :text
}

// Only the first mistake is reported, so a researcher sees the order of these steps.
pub fn read(body: multipart.Form) -> Upload<[u8]> {
  // A setting that was misspelled or sent as a file would otherwise silently give the wrong search.
  for (name, _) in body.fields.all { _ = field_named(name) }
  sent_as_files = body.files.map(file => field_named(file.header.field_name))
  for setting in sent_as_files.filter(field => field.kind is :text) { check_kind(body, setting) }

  missed_cleavages = setting_in(
    body,
    :missed_cleavages,
    parse_missed_cleavages,
    "has to be a whole number from 0 to 9",
  )
  tolerance = setting_in(
    body,
    :tolerance_ppm,
    parse_tolerance,
    "has to be a number from 0 to 100000, with at most 3 decimals",
  )
  Upload {
    sequences: file_in(body, :sequences),
    masses: file_in(body, :masses),
    settings: search.Settings { missed_cleavages, tolerance, chemistry: read_chemistry(body) },
  }
}

fn field_named(name: Str) -> Field {
  Field.from_name(name) else fail refusal(name, "isn't a field of an upload")
}

// A field is either text or a file, and can't be sent as the other.
fn check_kind(body: multipart.Form, field: Field) {
  match field.kind {
    :text => if body.files.any(file => file.header.field_name == field.name) {
      fail refusal(field.name, "has to be text, and not a file")
    }
    :file => {
      if body.file(field.name) is none { fail refusal(field.name, "has to be a file") }
      if body.fields.get(field.name) is not none {
        fail refusal(field.name, "can't be both a file and text")
      }
    }
  }
}

fn refusal(field_name: Str, reason: error.Sentence) -> error.Error {
  error.with_field(error.bad_request(reason), field_name)
}

fn file_in(body: multipart.Form, field: Field) -> [u8] {
  check_kind(body, field)
  file = body.file(field.name) else panic("an upload without the file has been refused")
  file.content
}

// If the field is left out or can't be parsed, it's refused with `rule`.
fn setting_in<T>(body: multipart.Form, field: Field, parse: fn(Str) -> T?, rule: Literal) -> T {
  parsed = if body.fields.get(field.name) is some(text) { parse(text) } else { none }
  error.check_field(field.name, parsed, rule)
}

fn filled_in(body: multipart.Form, field: Field) -> Str? {
  text = try body.fields.get(field.name)
  if text.is_empty() { none } else { text }
}

// A field that's left out or empty has its default.
fn read_chemistry(body: multipart.Form) -> Chemistry {
  var chemistry = Chemistry {}
  if filled_in(body, :ion) is not none {
    chemistry.ion = setting_in(body, :ion, parse_ion, "has to be neutral or MH+")
  }

  chemistry.fixed = modifications_in(body, :fixed_modifications, forms.max_fixed, [])
  chemistry.variable =
    modifications_in(body, :variable_modifications, forms.max_variable, chemistry.fixed)
  if filled_in(body, :max_variable_modifications) is not none {
    chemistry.shift_limit = setting_in(
      body,
      :max_variable_modifications,
      parse_shift_limit,
      "has to be a whole number from 0 to 3",
    )
  }

  chemistry
}

fn modifications_in(
  body: multipart.Form,
  field: Field,
  max_count: Size,
  others: [Modification],
) -> List<Modification> {
  text = filled_in(body, field) else return []
  modifications.read_list(text, max_count, others) catch e { fail error.with_field(e, field.name) }
}

fn parse_missed_cleavages(text: Str) -> MissedCleavages? { MissedCleavages.of(try text.to_int()) }

fn parse_tolerance(text: Str) -> Tolerance? { Tolerance.of(try Ppm.read(text)) }

fn parse_ion(text: Str) -> Ion? { Ion.all.first_where(ion => ion.label == text) }

fn parse_shift_limit(text: Str) -> ShiftLimit? { ShiftLimit.of(try text.to_int()) }

// Reads both files to their ends, and returns the masses. Fails with a 400 that gives the field and
// the line at fault.
pub fn check_files(sequences: [u8], masses: [u8]) -> List<Attodaltons> {
  claim if succeeds {
    not fasta.has_pir_header(sequences) and not fasta.has_split_protein(sequences)
  }

  listed = mass_list.read(masses) catch e { fail error.with_field(e, Field.masses.name) }
  fasta.each_protein(sequences, (_, _) => {}) catch e {
    fail error.with_field(e, Field.sequences.name)
  }

  listed
}
