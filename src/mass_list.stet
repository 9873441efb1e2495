// Reads a list of observed masses, which has one on each line, in daltons.
import error
import ./observed { Femtodaltons }
import ./text_file { lines_of }

pub const max_masses = 100_000
const max_daltons = 1_000_000

pub type Daltons = Decimal(6)  // Its `units` are microdaltons.

// What each line that isn't blank or a comment reads as.
spec fn masses_in(lines: [[u8]]) -> [Femtodaltons?] {
  untrimmed = lines.last() else return []
  (earlier, line) = (masses_in(lines[..lines.size - 1]), untrimmed.trim())
  if line.is_empty() or line.starts_with("#") { return earlier }
  earlier + [if line.size > Size.max_items() { none } else { read_mass(line) }]
}

fn read_mass(line: [u8]) -> Femtodaltons? {
  observed.from_microdaltons((try Daltons.read(line.utf8_lossy())).units)
}

// Fails with a 400 at the first line that's wrong.
pub fn read(file: [u8]) -> List<Femtodaltons> {
  // No mass is dropped, repeated or moved.
  claim if succeeds { result.map(mass => some(mass)) == masses_in(lines_of(file)) }

  claim if succeeds {
    every mass in result { 1_000_000_000 <= mass <= 1_000_000_000_000_000_000_000 }
  }

  var masses = List<Femtodaltons>(), line_number = 0
  for untrimmed in text_file.lines(file) {
    invariant 0 <= line_number <= lines_of(file).size
      and _rest.remaining() == lines_of(file)[line_number..]
    invariant masses.map(mass => some(mass)) == masses_in(lines_of(file)[..line_number])

    line_number += 1
    line = untrimmed.trim()
    if line.is_empty() or line.starts_with("#") { continue }

    error.check(masses.size < max_masses, "it can have at most {max_masses} masses")
    mass = read_mass(line)
      else fail error.bad_request("line {line_number}: it isn't one number with at most 6 decimals")
    error.check(
      0 < mass <= observed.from_microdaltons(max_daltons * 1_000_000),
      "line {line_number}: a mass has to be over 0 and at most {max_daltons} daltons",
    )
    masses.push(mass)
  }

  error.check(not masses.is_empty(), "it has no masses")
  masses
}
