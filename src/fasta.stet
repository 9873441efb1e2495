// Reads protein sequences in the FASTA format.
import error
import ./residues { Residue }
import ./text_file { lines_of }

pub const max_name_bytes = 1_000
pub const max_residues = 100_000  // The longest known protein has about 45,000.

const pir_prefixes: List<Text> = ["P1;", "F1;", "DL;", "DC;", "RL;", "RC;", "N1;", "N3;", "XX;"]

// `number` is its place in the file, from 1, and `name` is the first word of its header.
pub data Protein { number: Size, name: Text, sequence: List<Residue> = [] }

// What a file says of one protein.
pub spec data Entry { name: List<u8>, letters: List<u8> }

pub spec fn entries(file: [u8]) -> [Entry] { entries_in(lines_of(file)) }

// Each header begins an entry, which has the letters of the lines up to the next.
spec fn entries_in(lines: [[u8]]) -> [Entry] {
  untrimmed = lines.last() else return []
  (earlier, line) = (entries_in(lines[..lines.size - 1]), untrimmed.trim())
  if line.is_empty() or line.starts_with(";") { return earlier }
  if line.strip_prefix(">") is some(header) {
    return earlier + [Entry { name: header.word_list().first() else [], letters: [] }]
  }

  last = earlier.last() else return []
  earlier[..earlier.size - 1] + [Entry { ..last, letters: last.letters + letters_in(line) }]
}

// In upper case.
spec fn letters_in(line: [u8]) -> [u8] {
  line
    .filter(byte => byte is 'A'..='Z' | 'a'..='z')
    .map(byte => if byte >= 'a' { u8(byte - 32) } else { byte })
}

pub spec fn Protein.entry(self) -> Entry {
  Entry { name: @name.bytes, letters: @sequence.map(residue => residue.letter) }
}

// In PIR, the line after a header is a title, which would pass for residues.
pub spec fn has_pir_header(file: [u8]) -> Bool {
  any entry in entries(file) { is_pir(entry.name) }
}

spec fn is_pir(name: [u8]) -> Bool {
  name.size >= 3
    and name[2] == ';'
    and (name[0], name[1]) is ('P' | 'F' | 'N', '1')
      | ('D' | 'R', 'L' | 'C')
      | ('N', '3')
      | ('X', 'X')
}

// Whether a ; line has residues of one protein on both sides. It could be the header of another.
pub spec fn has_split_protein(file: [u8]) -> Bool { is_split(lines_of(file)) }

spec fn is_split(lines: [[u8]]) -> Bool {
  any at in 0..lines.size { has_residues(lines[at]) and has_late_comment(lines[..at]) }
}

// Whether the last protein has a ; line somewhere after one of its residues.
spec fn has_late_comment(lines: [[u8]]) -> Bool {
  last = lines.last() else return false
  earlier = lines[..lines.size - 1]
  if last.trim().starts_with(">") { return false }
  has_late_comment(earlier)
    or (last.trim().starts_with(";")
      and entries_in(earlier).last() is some(entry)
      and not entry.letters.is_empty())
}

spec fn has_residues(untrimmed: [u8]) -> Bool {
  line = untrimmed.trim()
  not line.starts_with(">") and not line.starts_with(";") and not letters_in(line).is_empty()
}

// Later lines don't change an entry that another has followed.
proof fn earlier_entries_stay(lines: [[u8]], count: Int) {
  require 0 <= count <= lines.size
  claim entries_in(lines[..count]).size <= entries_in(lines).size
  claim every i in 0..entries_in(lines[..count]).size - 1 {
    entries_in(lines)[i] == entries_in(lines[..count])[i]
  }

  if count < lines.size { earlier_entries_stay(lines[..lines.size - 1], count) }
}

// A protein whose lines are still being read.
type Draft {
  protein: Protein,
  header_line: Int,
  has_stop: Bool = false,
  late_comment_line: Int? = none,  // the first ; line that came after a residue
}

// Calls `visit` with each protein and its index in turn, so that a large file's aren't all in
// memory at once. Fails with a 400 at the first line that's wrong.
pub fn each_protein<E>(file: [u8], visit: fn(Int, Protein) fails E) {
  claim if succeeds { not has_pir_header(file) and not has_split_protein(file) }

  var draft: Draft? = none
  var line_number = 0, visited = 0
  for untrimmed in text_file.lines(file) {
    invariant 0 <= line_number <= lines_of(file).size
      and _rest.remaining() == lines_of(file)[line_number..]
    invariant visited >= 0 and match draft {
      none => visited == 0 and entries_in(lines_of(file)[..line_number]).size == 0
      some(current) => current.protein.number == visited + 1
        and entries_in(lines_of(file)[..line_number]).size == visited + 1
        and entries_in(lines_of(file)[..line_number])[visited] == current.protein.entry()
    }

    invariant every entry in entries_in(lines_of(file)[..line_number]) { not is_pir(entry.name) }
    invariant not is_split(lines_of(file)[..line_number])
    invariant has_late_comment(lines_of(file)[..line_number])
      == (draft?.late_comment_line is not none)

    line_number += 1
    line = untrimmed.trim()
    if line.is_empty() { continue }

    if line.starts_with(";") {
      if edit draft is some(current) { current.add_comment(line_number) }
    } else if line.strip_prefix(">") is some(header) {
      if draft.take() is some(previous) {
        proof earlier_entries_stay(lines_of(file), line_number)
        visit(visited, previous.finish())
        visited += 1
      }

      protein = Protein { number: visited + 1, name: read_name(header, line_number) }
      draft = Draft { protein, header_line: line_number }
    } else if edit draft is some(current) {
      current.add_line(line, line_number)
    } else {
      fail invalid(line_number, "a protein has to begin with a header, such as >albumin")
    }
  }

  last = draft else fail error.bad_request("it has no proteins")
  visit(visited, last.finish())
}

fn read_name(header: [u8], line_number: Int) -> Text {
  claim if succeeds { header.word_list().first() == some(result.bytes) }
  claim if succeeds { not is_pir(result.bytes) }

  word = header.words().first() else fail invalid(line_number, "the header has no name")
  if pir_prefixes.any(prefix => word.starts_with(prefix)) {
    fail invalid(line_number, "this looks like PIR, and has to be converted to FASTA")
  }

  if word.size > max_name_bytes {
    fail invalid(line_number, "a name can have at most {max_name_bytes} bytes")
  }

  if word.utf8() is some(name) and not name.chars.any(char => char.is_unsafe_to_print()) {
    return name
  }

  fail invalid(line_number, "a name has to be printable UTF-8")
}

fn Draft.add_comment(edit self, line_number: Int) {
  if @late_comment_line is none and not @protein.sequence.is_empty() {
    @late_comment_line = line_number
  }
}

fn Draft.add_line(edit self, line: [u8], line_number: Int) {
  claim if succeeds {
    @protein.number == (old self).protein.number
      and @protein.name == (old self).protein.name
      and @protein.entry().letters == (old self).protein.entry().letters + letters_in(line)
  }

  if @late_comment_line is some(comment_line) and line.any(byte => byte.is_letter()) {
    fail invalid(
      comment_line,
      "a header has to begin with >, and a comment can't be inside a sequence",
    )
  }

  for at, byte in line {
    invariant @protein.entry().letters
      == (old self).protein.entry().letters + letters_in(line[..at])

    if byte == ' ' or byte == '\t' { continue }
    if @has_stop {
      fail invalid(line_number, "a * can only be at the end of a protein")
    }

    if byte == '*' {
      @has_stop = true
      continue
    }

    residue =
      residues.from_letter(byte) else fail invalid(line_number, "a sequence can only have letters")
    if @protein.sequence.size == max_residues {
      fail invalid(line_number, "a protein can have at most {max_residues} residues")
    }

    @protein.sequence.push(residue)
  }
}

fn Draft.finish(take self) -> Protein {
  if @protein.sequence.is_empty() { fail invalid(@header_line, "this protein has no residues") }
  @protein
}

fn invalid(line_number: Int, reason: error.Sentence) -> error.Error {
  error.bad_request("line {line_number}: {reason}")
}
