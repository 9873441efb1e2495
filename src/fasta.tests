// Returns each protein as "number name sequence", or else why the file is refused.
fn read(file: [u8]) -> List<Text> {
  var found = List<Text>()
  each_protein(
    file,
    (_, it) => found.push("{it.number} {it.name} {residues.spell(it.sequence)}"),
  ) catch e {
    return [e.public_message()]
  }

  found
}

test "a protein's lines are joined, and its name is its header's first word" {
  expect read(">sp|P1|A first one\nMKR\nPAK\n>B\nGG") == ["1 sp|P1|A MKRPAK", "2 B GG"]
}

test "the ways that real files differ don't matter" {
  expect read("\u{feff}; a comment\r\n\r\n> A\r\nmk r\tP*\r\n\r\n>A\nX\n") == ["1 A MKRP", "2 A X"]
}

test "a header or a comment ends at a lone CR" {
  expect read(">A old\rGGK\r>B\rMK\r" + ">C\nPAK\n") == ["1 A GGK", "2 B MK", "3 C PAK"]
  expect read(">A\nGGK\n" + "; old\r>B\rMK\r") == ["1 A GGK", "2 B MK"]
}

test "a file that can't be read is refused, with the line at fault" {
  expect read("") == ["it has no proteins"]
  expect read("\nMKR") == ["line 2: a protein has to begin with a header, such as >albumin"]
  expect read(">\nMKR") == ["line 1: the header has no name"]
  expect read(">A\n>B\nK") == ["line 1: this protein has no residues"]
  expect read(">A\nK\n>B\n*") == ["line 3: this protein has no residues"]
  expect read(">A\nMK\nM-R") == ["line 3: a sequence can only have letters"]
  expect read(">A\nMK>B\nR") == ["line 2: a sequence can only have letters"]
  expect read(">A\nMK*\nR") == ["line 3: a * can only be at the end of a protein"]
  expect read(">A\u{1b}\nK") == ["line 1: a name has to be printable UTF-8"]
  expect read(['>', 0xff, '\n', 'K']) == ["line 1: a name has to be printable UTF-8"]
}

test "a name and a sequence may be as long as their limits" {
  (name, letters) = ("n".repeat(1_000), "A".repeat(100_000))
  expect read(">{name}\n{letters}") == ["1 {name} {letters}"]
  expect read(">{name}n\nA") == ["line 1: a name can have at most 1000 bytes"]
  expect read(">n\n{letters}\nA") == ["line 3: a protein can have at most 100000 residues"]
}

type Width = Int where 1 <= it <= 80

test "a sequence reads back however it's wrapped" (
  first: Residue,
  rest: List<Residue>,
  width: Width,
) {
  letters = residues.spell([first] + rest)
  var file = concat([">p"])
  for line in letters.bytes.chunks(width) { file.append(concat(["\n", line])) }
  expect read(file) == ["1 p {letters}"]
}

test "any bytes give proteins or a refusal" (bytes: List<u8>) {
  expect not read(concat([each("", ">", ">p\n"), bytes])).is_empty()
}

// The ways that a file may begin a protein. PIR has a line of title before the sequence.
type Heading = fasta(Name) | pir(code: PirCode, is_indented: Bool)

table Name     | text: Str {
  plain        | "albumin"
  with_size    | "P12345;size=3"
  other_code   | "P2;a"
  lower_case   | "p1;a"
  code_later   | "XP1;a"
  no_semicolon | "P1"
}

table PirCode    | text: Str {
  protein        | "P1"
  fragment       | "F1"
  linear_dna     | "DL"
  circular_dna   | "DC"
  linear_rna     | "RL"
  circular_rna   | "RC"
  functional_rna | "N1"
  transfer_rna   | "N3"
  unknown        | "XX"
}

type Sequence = List<Residue> where it.size >= 1

test "a file's proteins are read as they were written, or it's refused where it isn't FASTA" (
  first: Sequence,
  others: List<(Heading, Sequence)>,
) {
  var lines: List<Text> = [">first", residues.spell(first)]
  var proteins: List<Text> = ["1 first {residues.spell(first)}"], refusals = List<Text>()
  for (heading, sequence) in others {
    match heading {
      :fasta(name) => {
        lines.push(">{name.text} P1;note")
        proteins.push("{proteins.size + 1} {name.text} {residues.spell(sequence)}")
      }
      :pir(code, is_indented) => {
        lines.push("{if is_indented { " > " } else { ">" }}{code.text};name")
        refusals.push("line {lines.size}: this looks like PIR, and has to be converted to FASTA")
        lines.push("A title")
      }
    }

    lines.push(residues.spell(sequence))
  }

  expect read(lines.join("\n")) == if refusals.is_empty() { proteins } else { refusals[..1] }
}

table Line         | text: Str  | has_residues: Bool {
  header           | ">p"       | false
  residues         | "GGK"      | true
  last_residues    | " mr*"     | true
  stop             | "*"        | false
  comment          | "; a note" | false
  indented_comment | " ;q"      | false
  blank            | ""         | false
}

fn Line.is_comment(self) -> Bool { self is :comment | :indented_comment }

fn read_lines(lines: [Line]) -> List<Text> { read(lines.map(line => line.text).join("\n")) }

// Returns the first ; line with residues of one protein on both sides, and the next that has some.
fn first_split(lines: [Line]) -> (Int, Int)? {
  for at, line in lines {
    start = lines[..at].find_last_where(it => it is :header) else continue
    if not line.is_comment() or not lines[start..at].any(it => it.has_residues) { continue }
    next = at + (lines[at..].find_where(it => it is :header or it.has_residues) else continue)
    if lines[next].has_residues { return (at, next) }
  }

  none
}

test "a ; line changes nothing, unless it has residues of one protein on both sides" (
  rest: List<Line>,
) {
  lines = [Line.header] + rest
  uncommented = lines.map(line => if line.is_comment() { Line.blank } else { line })
  (comment, next) = first_split(lines) else {
    expect read_lines(lines) == read_lines(uncommented)
    return
  }

  // It's refused at that line, unless another mistake is met before the residues that follow it.
  earlier = read_lines(uncommented[..next])
  reason = "a header has to begin with >, and a comment can't be inside a sequence"
  expect read_lines(lines)
    == if earlier[0].starts_with("line ") { earlier } else { ["line {comment + 1}: {reason}"] }
}
