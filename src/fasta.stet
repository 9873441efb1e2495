// Reads protein sequences in the FASTA format.
import error
import ./residues { Residue }

pub const max_name_bytes = 1_000
pub const max_residues = 100_000  // The longest known protein has about 45,000.

// `number` is its place in the file, from 1, and `name` is the first word of its header.
pub data Protein { number: Size, name: Text, sequence: List<Residue> = [] }

// A protein whose lines are still being read.
type Draft { protein: Protein, header_line: Int, has_stop: Bool = false }

// Calls `visit` with each protein in turn, so that a large file's aren't all in memory at once.
// Fails with a 400 at the first line that's wrong.
pub fn each_protein<E>(file: [u8], visit: fn(Protein) fails E) {
  var draft: Draft? = none
  var line_number = 0, proteins: Size = 0
  for untrimmed in (file.strip_prefix("\u{feff}") else file).split('\n') {
    line_number += 1
    line = untrimmed.trim()
    if line.is_empty() or line.starts_with(";") { continue }

    if line.strip_prefix(">") is some(header) {
      if draft.take() is some(previous) { visit(previous.finish()) }
      proteins += 1
      protein = Protein { number: proteins, name: read_name(header, line_number) }
      draft = Draft { protein, header_line: line_number }
    } else if edit draft is some(current) {
      current.add_line(line, line_number)
    } else {
      fail invalid(line_number, "a protein has to begin with a header, such as >albumin")
    }
  }

  last = draft else fail error.bad_request("it has no proteins")
  visit(last.finish())
}

fn read_name(header: [u8], line_number: Int) -> Text {
  word = header.words().first() else fail invalid(line_number, "the header has no name")
  if word.size > max_name_bytes {
    fail invalid(line_number, "a name can have at most {max_name_bytes} bytes")
  }

  if word.utf8() is some(name) and not name.chars.any(char => char.is_unsafe_to_print()) {
    return name
  }

  fail invalid(line_number, "a name has to be printable UTF-8")
}

fn Draft.add_line(edit self, line: [u8], line_number: Int) {
  for byte in line {
    if byte == ' ' or byte == '\t' { continue }
    if @has_stop {
      fail invalid(line_number, "a * can only be at the end of a protein")
    }

    if byte == '*' {
      @has_stop = true
      continue
    }

    residue =
      residues.from_letter(byte) else fail invalid(line_number, "a sequence can only have letters")
    if @protein.sequence.size == max_residues {
      fail invalid(line_number, "a protein can have at most {max_residues} residues")
    }

    @protein.sequence.push(residue)
  }
}

fn Draft.finish(take self) -> Protein {
  if @protein.sequence.is_empty() { fail invalid(@header_line, "this protein has no residues") }
  @protein
}

fn invalid(line_number: Int, reason: error.Sentence) -> error.Error {
  error.bad_request("line {line_number}: {reason}")
}
