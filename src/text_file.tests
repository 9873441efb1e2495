import ./fasta
import ./mass_list

table Ending | text: Str {
  lf         | "\n"
  cr_lf      | "\r\n"
  cr         | "\r"
}

// A blank line has a space, so that the endings on each side of it can't make one CR LF.
table Kind | in_fasta: Str | in_masses: Str {
  first    | ">p a note"   | "1.5"
  second   | "MKR"         | "2"
  comment  | "; a note"    | "# a note"
  blank    | " "           | " "
  wrong    | "1"           | "x"
}

// Returns what the two readers make of a file of these lines, or the line at which they refuse it.
fn read_both(file: [(Kind, Ending)]) -> (List<Text>, List<Text>) {
  var proteins = List<Text>()
  fasta.each_protein(
    ">first\nG\n" + file.map(((kind, ending)) => kind.in_fasta + ending.text).join(""),
    (_, protein) => proteins.push("{protein}"),
  ) catch e {
    proteins.push(e.public_message())
  }

  list = "1\n" + file.map(((kind, ending)) => kind.in_masses + ending.text).join("")
  masses = mass_list.read(list) catch e { return (proteins, [e.public_message()]) }
  (proteins, masses.map(mass => "{mass}"))
}

test "how a file's lines end never changes how it's read" (file: List<(Kind, Ending)>) {
  expect read_both(file) == read_both(file.map(((kind, _)) => (kind, Ending.lf)))
}
