import decimal
import ./samples { microdaltons }

fn refusal(file: Str) -> Text {
  _ = read(file) catch e { return e.public_message() }
  "it was read"
}

test "daltons are read exactly" {
  expect read("799.359964\n0.000001\n1000000\n57.1")
    == microdaltons([799_359_964, 1, 1_000_000_000_000, 57_100_000])
  expect read("\u{feff}# spot 4\r\n\r\n 2.5 \r\n2.5\r\n") == microdaltons([2_500_000, 2_500_000])
}

test "a comment ends at a lone CR" {
  expect read("# spot 1\r1\r2\r" + "# spot 2\n3\n")
    == microdaltons([1_000_000, 2_000_000, 3_000_000])
}

test "a mass has up to 18 decimals once its exponent is applied, and then any zeros" {
  line = each(
    "1162.623388500000000001",
    "+001162.623388500000000001{"0".repeat(2_000)}",
    "1.162623388500000000001e3",
    "1162623388500000000001E-018",
    ".{"0".repeat(995)}1162623388500000000001e+999",
  )
  expect read(line) == [1_162_623_388_500_000_000_001]
}

test "a line that isn't a mass is refused, and never rounded" {
  line = each(
    "1.0000000000000000001",
    "1.000000000000000001e-1",
    "1.{"0".repeat(2_000)}1",
    "1e-999",
    "1e0003",
    "1,5",
    "800.4 1200",
    "NaN",
    "mass",
    ".",
    "1e",
  )
  expect refusal("1\n{line}") == "line 2: it isn't one number with at most 18 decimals"
}

test "a mass has to be in range as it's written" {
  line = each(
    "0",
    "-1",
    "0e999",
    "0.000000999999999",
    "0.000000999999999999",
    "1000000.000000000000000001",
    "1000000.000000000000001",
    "1000000.000001",
    "99999999999999999999",
    "9".repeat(2_000),
    "1e999",
  )
  expect refusal(line) == "line 1: a mass has to be from 0.000001 to 1000000 daltons"
}

type InRange = i128 where 1_000_000_000_000 <= it <= 1_000_000_000_000_000_000_000_000

test "every mass that's in range reads back" (mass: InRange) {
  expect read(decimal.text(mass, 18)) == [Attodaltons(mass)]
}

// NumPy's default format is %.18e, which has 19 digits.
type Digits = i128 where 1_000_000_000_000_000_000 <= it < 10_000_000_000_000_000_000

test "any mass of a dalton or more is read exactly as NumPy writes it" (digits: Digits) {
  exponent = each(0..=5)
  expect read("{decimal.text(digits, 18)}e+0{exponent}") == [Attodaltons(digits * 10.pow(exponent))]
}

// Earlier releases read a mass as one of these.
type SixDecimals = Decimal(6)

test "a line that earlier releases took is the same mass, and the only new ones have more decimals" {
  for sign in ["", "+", "-", "+-"] {
    for digits in [
      "", ".", "0", "1", "1.", ".5", "007.250", "1000000", "1.2345678", "1.2.3", "1 ",
    ] {
      for exponent in ["", "e", "e+", "e0", "E3", "e+006", "e-6", "e-07", "e0001", "e1.0", "e1e1"] {
        line = "{sign}{digits}{exponent}"
        now = read_mass(line)
        if SixDecimals.read(line) is some(was) and 0 < was <= 1_000_000 {
          expect now == :mass(observed.from_microdaltons(was.units))
        } else if now is :mass(mass) {
          expect i128(mass) % 1_000_000_000_000 != 0
        }
      }
    }
  }
}

test "a list has 1 to 100,000 masses" {
  expect refusal("# none\n") == "it has no masses"
  expect read("1\n".repeat(100_000)).size == 100_000
  expect refusal("1\n".repeat(100_001)) == "it can have at most 100000 masses"
}
