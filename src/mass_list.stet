// Reads a list of observed masses, which has one on each line, in daltons.
import decimal
import error
import ./observed { Attodaltons }
import ./text_file { lines_of }

pub const max_masses = 100_000
const max_decimals = 18

// These are 0.000001 and 1,000,000 daltons.
const lightest: Attodaltons = 1_000_000_000_000
const heaviest: Attodaltons = 1_000_000_000_000_000_000_000_000
const max_whole_digits = 7

type Reading = mass(Attodaltons) | malformed | out_of_range

// What each line that isn't blank or a comment reads as.
spec fn masses_in(lines: [[u8]]) -> [Reading?] {
  untrimmed = lines.last() else return []
  (earlier, line) = (masses_in(lines[..lines.size - 1]), untrimmed.trim())
  if line.is_empty() or line.starts_with("#") { return earlier }
  earlier + [if line.size > Size.max_items() { none } else { read_mass(line) }]
}

// A mass can have 25 digits, which is too many for a Decimal.
fn read_mass(line: [u8]) -> Reading {
  text = line.utf8() else return :malformed
  written = decimal.split(text) else return :malformed
  (digits, scale) = written.significant()
  if has_long_exponent(line) or scale < -max_decimals { return :malformed }
  if written.is_negative or digits.size + scale > max_whole_digits { return :out_of_range }

  var mass: Attodaltons = 0
  for digit in digits.bytes { mass = mass * 10 + Attodaltons(digit - '0') }
  for _ in 0..scale + max_decimals { mass *= 10 }
  if lightest <= mass <= heaviest { :mass(mass) } else { :out_of_range }
}

const exponent_marks = ascii_set("eE")

// As in an upload's other numbers, an exponent has at most three digits.
fn has_long_exponent(number: [u8]) -> Bool {
  mark_at = number.find_in(exponent_marks) else return false
  number[mark_at..].count(byte => byte.is_digit()) > 3
}

// Fails with a 400 at the first line that's wrong.
pub fn read(file: [u8]) -> List<Attodaltons> {
  // No mass is dropped, repeated or moved.
  claim if succeeds {
    result.map(mass => some(Reading.mass(mass))) == masses_in(lines_of(file))
  }

  claim if succeeds {
    every mass in result {
      1_000_000_000_000 <= mass <= 1_000_000_000_000_000_000_000_000
    }
  }

  var masses = List<Attodaltons>(), line_number = 0
  for untrimmed in text_file.lines(file) {
    invariant 0 <= line_number <= lines_of(file).size
      and _rest.remaining() == lines_of(file)[line_number..]
    invariant masses.map(mass => some(Reading.mass(mass)))
      == masses_in(lines_of(file)[..line_number])

    line_number += 1
    line = untrimmed.trim()
    if line.is_empty() or line.starts_with("#") { continue }

    error.check(masses.size < max_masses, "it can have at most {max_masses} masses")
    match read_mass(line) {
      :mass(mass) => masses.push(mass)
      :malformed => fail error.bad_request(
        "line {line_number}: it isn't one number with at most {max_decimals} decimals"
      )
      :out_of_range => fail error.bad_request(
        "line {line_number}: a mass has to be from 0.000001 to 1000000 daltons"
      )
    }
  }

  error.check(not masses.is_empty(), "it has no masses")
  masses
}
