// Reads a list of observed masses, which has one on each line, in daltons.
import error

pub const max_masses = 100_000
const max_daltons = 1_000_000

type Daltons = Decimal(6)  // Its `units` are microdaltons.

// Returns the masses in microdaltons. Fails with a 400 at the first line that's wrong.
pub fn read(file: [u8]) -> List<Int> {
  var masses = List<Int>(), line_number = 0
  for untrimmed in (file.strip_prefix("\u{feff}") else file).split('\n') {
    line_number += 1
    line = untrimmed.trim()
    if line.is_empty() or line.starts_with("#") { continue }

    error.check(masses.size < max_masses, "it can have at most {max_masses} masses")
    daltons = Daltons.read(line.utf8_lossy())
      else fail error.bad_request("line {line_number}: it isn't one number with at most 6 decimals")
    error.check(
      0 < daltons <= max_daltons,
      "line {line_number}: a mass has to be over 0 and at most {max_daltons} daltons",
    )
    masses.push(daltons.units)
  }

  error.check(not masses.is_empty(), "it has no masses")
  masses
}
