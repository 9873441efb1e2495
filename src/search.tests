const roomy = 1 << 30

fn rows_of(results: Results) -> List<Text> {
  rows = results.csv.strip_prefix(header) else panic("it starts with the header")
  rows.lines().map(line => Text(line))
}

test "each match has its position and its error" {
  file = ">first\nGKLVNELTEFAKPEPTIDER\n>second\nMRLVNELTEFAKAXK\n"
  settings = Settings { missed_cleavages: 1, tolerance: 10 }
  results = run(file, [1_162_620_000, 5_000_000, 203_126_992], settings, roomy)
  expect rows_of(results) == [
    "first,1,1,2,GK,0,203126992,3,203126992,0,0.000",
    "second,2,3,12,LVNELTEFAK,0,1162623389,1,1162620000,-3389,-2.915",
  ]
  expect results.counts == Counts { proteins: 2, peptides: 8, ambiguous_peptides: 2, matches: 2 }
}

const exact = Settings { missed_cleavages: 0, tolerance: 0 }
const glycine = 75_032_029

expect run(">p\nA", [glycine], exact, roomy).csv == header

test "a protein's name can't add a column or run as a formula" {
  expect rows_of(run(">=a,b\nG", [glycine], exact, roomy))[0].starts_with(`"'=a,b",1,1,1,G,`)
}

test "results that are too large fail, and are never cut short" {
  whole = run(">p\nG\n>q\nG", [glycine], exact, roomy)
  expect run(">p\nG\n>q\nG", [glycine], exact, whole.csv.size) == whole
  expect run(">p\nG\n>q\nG", [glycine], exact, whole.csv.size - 1) fails TooManyMatches {}
}

test "the heaviest match at the widest tolerance is written" {
  settings = Settings { missed_cleavages: 0, tolerance: matching.max_tolerance_ppm }
  results = run(">p\n{"G".repeat(19_485)}", [1_000_000_000_000], settings, roomy)
  expect rows_of(results)[0].ends_with(",-111081236605,-99975.801")
}

// A slow model, written from SPEC.md. It tries every substring, and shares nothing with the code.

table Letter | letter: Str | mass: Int {
  g          | "G"         | 57_021_464
  n          | "N"         | 114_042_927  // a microdalton from GG
  k          | "K"         | 128_094_963
  r          | "R"         | 156_101_111
  p          | "P"         | 97_052_764
  x          | "X"         | 0
}

fn model_cuts_before(protein: [Letter], at: Int) -> Bool {
  protein[at - 1] is :k | :r and protein[at] is not :p
}

fn model_mass(peptide: [Letter]) -> Int { peptide.sum(letter => letter.mass) + 18_010_565 }

fn model_text(peptide: [Letter]) -> Text { peptide.map(letter => letter.letter).join("") }

// Returns the rows without their last column, which is rounded.
fn model(proteins: [List<Letter>], masses: [Int], settings: Settings) -> List<Text> {
  var rows = List<Text>()
  for index, protein in proteins {
    for start in 0..protein.size {
      for end in start + 1..=protein.size {
        if start > 0 and not model_cuts_before(protein, start) { continue }
        if end < protein.size and not model_cuts_before(protein, end) { continue }
        var missed = 0
        for at in start + 1..end {
          if model_cuts_before(protein, at) { missed += 1 }
        }

        peptide = protein[start..end]
        if missed > settings.missed_cleavages or peptide.has(:x) { continue }

        mass = model_mass(peptide)
        place = "p,{index + 1},{start + 1},{end},{model_text(peptide)},{missed},{mass}"
        for at, observed in masses {
          if i128((observed - mass).abs()) * 1_000_000_000
              <= i128(settings.tolerance.units) * mass {
            rows.push("{place},{at + 1},{observed},{observed - mass}")
          }
        }
      }
    }
  }

  rows
}

type ShortProtein = List<Letter> where 1 <= it.size <= 12

test "a search agrees with the model" (
  first: ShortProtein,
  second: ShortProtein,
  settings: Settings,
) {
  // Observe the first protein's beginnings and ends, on each side of each edge of the tolerance.
  var masses = List<Int>()
  for at in 0..first.size {
    for mass in [model_mass(first[..=at]), model_mass(first[at..])] {
      edge = mass * settings.tolerance.units / 1_000_000_000
      masses.extend([mass + edge + 1, mass + edge, mass - edge, mass - edge - 1])
    }
  }

  results = run(">p\n{model_text(first)}\n>p\n{model_text(second)}", masses, settings, roomy)
  expected = model([first, second], masses, settings)
  expect rows_of(results).map(row => Text(row.cut_last(',').0)).sorted() == expected.sorted()
  expect results.counts.matches == expected.size
}
