// Reads the form that a researcher submits, and refuses one that couldn't be digested.
import error
import multipart
import ./fasta
import ./forms { Chemistry, Ion, ShiftLimit }
import ./mass_list
import ./matching { Ppm, Tolerance }
import ./modifications { Modification }
import ./search { MissedCleavages }

pub const max_bytes = 50_000_000  // for the whole form

pub data Upload { sequences: [u8], masses: [u8], settings: search.Settings }

// A digest's name goes in an email's subject, and in the names of files.
pub fn check_name(name: Str) {
  error.check(
    1 <= name.size <= 80
      and name.bytes.all(byte => byte.is_letter() or byte.is_digit() or byte is '-' | '_' | '.'),
    "a digest's name is 1 to 80 letters, digits, hyphens, underscores and dots",
  )
}

const file_fields: List<Text> = ["sequences", "masses"]

const setting_fields: List<Text> = [
  "missed_cleavages", "tolerance_ppm", "ion", "fixed_modifications", "variable_modifications",
  "max_variable_modifications",
]

// A setting that was misspelled or sent as a file would otherwise silently give the wrong search.
fn check_field_names(form: multipart.Form) {
  sent_as_files = form.files.map(file => file.header.field_name)
  for field in form.fields.all.map(((name, _)) => name) + sent_as_files {
    if not setting_fields.has(field) and not file_fields.has(field) {
      fail error.with_field(error.bad_request("isn't a field of an upload"), field)
    }
  }

  for field in sent_as_files {
    if setting_fields.has(field) {
      fail error.with_field(error.bad_request("has to be text, and not a file"), field)
    }
  }
}

pub fn read(form: multipart.Form) -> Upload {
  check_field_names(form)
  missed_cleavages = error.check_field(
    "missed_cleavages",
    parse_missed_cleavages(form.fields.get("missed_cleavages")),
    "has to be a whole number from 0 to 9",
  )
  tolerance = error.check_field(
    "tolerance_ppm",
    parse_tolerance(form.fields.get("tolerance_ppm")),
    "has to be a number from 0 to 100000, with at most 3 decimals",
  )
  Upload {
    sequences: file_in(form, "sequences"),
    masses: file_in(form, "masses"),
    settings: search.Settings { missed_cleavages, tolerance, chemistry: read_chemistry(form) },
  }
}

// A field that's left out or empty has its default.
fn read_chemistry(form: multipart.Form) -> Chemistry {
  var chemistry = Chemistry {}
  if filled_in(form, "ion") is some(text) {
    ion = Ion.all.first_where(it => it.label == text)
    chemistry.ion = error.check_field("ion", ion, "has to be neutral or MH+")
  }

  chemistry.fixed = modifications_in(form, "fixed_modifications", forms.max_fixed, [])
  chemistry.variable =
    modifications_in(form, "variable_modifications", forms.max_variable, chemistry.fixed)
  if filled_in(form, "max_variable_modifications") is some(text) {
    chemistry.shift_limit = error.check_field(
      "max_variable_modifications",
      parse_shift_limit(text),
      "has to be a whole number from 0 to 3",
    )
  }

  chemistry
}

fn modifications_in(
  form: multipart.Form,
  field: Str,
  max_count: Size,
  others: [Modification],
) -> List<Modification> {
  text = filled_in(form, field) else return []
  modifications.read_list(text, max_count, others) catch e { fail error.with_field(e, field) }
}

fn filled_in(form: multipart.Form, field: Str) -> Str? {
  text = try form.fields.get(field)
  if text.is_empty() { none } else { text }
}

fn parse_missed_cleavages(text: Str?) -> MissedCleavages? {
  MissedCleavages.of(try (try text).to_int())
}

fn parse_tolerance(text: Str?) -> Tolerance? { Tolerance.of(try Ppm.read(try text)) }

fn parse_shift_limit(text: Str) -> ShiftLimit? { ShiftLimit.of(try text.to_int()) }

fn file_in(form: multipart.Form, field: Str) -> [u8] {
  file = form.file(field) else fail error.with_field(error.bad_request("has to be a file"), field)
  if form.fields.get(field) is not none {
    fail error.with_field(error.bad_request("can't be both a file and text"), field)
  }

  file.content
}

// Reads both files to their ends, and fails with a 400 that gives the field and the line at fault.
pub fn Upload.check_files(self) {
  claim if succeeds {
    not fasta.has_pir_header(@sequences) and not fasta.has_split_protein(@sequences)
  }

  _ = mass_list.read(@masses) catch e { fail error.with_field(e, "masses") }
  fasta.each_protein(@sequences, (_, _) => {}) catch e { fail error.with_field(e, "sequences") }
}
