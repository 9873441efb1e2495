import random
import ./modifications { Modification, Shift }
import ./samples { microdaltons, plain_header }

const roomy = 1 << 30

fn rows_of(results: Results, settings: Settings = exact) -> List<Text> {
  rows = results.csv.strip_prefix(settings.header()) else panic("it starts with the header")
  rows.lines().map(line => Text(line))
}

test "each match has its position and its error" {
  file = ">first\nGKLVNELTEFAKPEPTIDER\n>second\nMRLVNELTEFAKAXK\n"
  settings = Settings { missed_cleavages: 1, tolerance: 10 }
  results = run(file, microdaltons([1_162_620_000, 5_000_000, 203_126_992]), settings, roomy)
  expect rows_of(results) == [
    "first,1,1,2,GK,0,203126992,3,203126992,0,0.000",
    "second,2,3,12,LVNELTEFAK,0,1162623389,1,1162620000,-3389,-2.915",
  ]
  expect results.counts == Counts { proteins: 2, peptides: 8, ambiguous_peptides: 2, matches: 2 }
}

// The claims and `rows_of` take the header from the code.
test "the header names a row's cells in their order" {
  expect exact.header().replace(",", " ")
    == "protein protein_number start end peptide missed_cleavages mass_uda observation_number observed_uda error_uda error_ppm\r\n"
}

const exact = Settings { missed_cleavages: 0, tolerance: 0 }
const glycine = 75_032_029

expect run(">p\nA", microdaltons([glycine]), exact, roomy).csv == plain_header

test "a protein's name can't add a column or run as a formula" {
  expect rows_of(run(">=a,b\nG", microdaltons([glycine]), exact, roomy))[0]
    .starts_with(`"'=a,b",1,1,1,G,`)
}

test "results that are too large fail, and are never cut short" {
  whole = run(">p\nG\n>q\nG", microdaltons([glycine]), exact, roomy)
  expect run(">p\nG\n>q\nG", microdaltons([glycine]), exact, whole.csv.size) == whole
  expect run(
    ">p\nG\n>q\nG",
    microdaltons([glycine]),
    exact,
    whole.csv.size - 1,
  ) fails TooManyMatches {}
}

test "the heaviest match at the widest tolerance is written" {
  settings = Settings { missed_cleavages: 0, tolerance: matching.max_tolerance_ppm }
  results = run(">p\n{"G".repeat(19_485)}", microdaltons([1_000_000_000_000]), settings, roomy)
  expect rows_of(results)[0].ends_with(",-111081236605,-99975.801")
}

// A slow model, written from SPEC.md and README.md. It tries every substring, and shares nothing
// with the code.

table Letter | letter: Str | mass: Int {
  g          | "G"         | 57_021_464
  n          | "N"         | 114_042_927  // a microdalton from GG
  k          | "K"         | 128_094_963
  r          | "R"         | 156_101_111
  p          | "P"         | 97_052_764
  x          | "X"         | 0
}

fn model_cuts_before(protein: [Letter], at: Int) -> Bool {
  protein[at - 1] is :k | :r and protein[at] is not :p
}

fn model_mass(peptide: [Letter]) -> Int { peptide.sum(letter => letter.mass) + 18_010_565 }

fn model_spelling(modification: Modification) -> Text {
  modification.targets.map(residue => "{Char(residue.letter)}").join("")
}

fn model_names(modification: Modification, letter: Letter) -> Bool {
  model_spelling(modification).contains(letter.letter)
}

fn model_sites(modification: Modification, peptide: [Letter]) -> Int {
  peptide.count(letter => model_names(modification, letter))
}

// Returns each form's count of each fixed modification, and then of each variable one.
fn model_counts(peptide: [Letter], chemistry: Chemistry) -> List<List<Int>> {
  var all: List<List<Int>> = [chemistry.fixed.map(it => model_sites(it, peptide))]
  for modification in chemistry.variable {
    sites = model_sites(modification, peptide)
    all = all
      .flat_map(counts => List.filled_by(sites + 1, count => counts + [count]))
      .filter(counts => counts[chemistry.fixed.size..].sum() <= chemistry.shift_limit)
  }

  all
}

// Returns each form's expected mass, and what its rows end with.
fn model_forms(peptide: [Letter], chemistry: Chemistry) -> List<(Int, Text)> {
  given = chemistry.fixed + chemistry.variable
  model_counts(peptide, chemistry).map(counts => {
    var expected = model_mass(peptide), listed = List<Text>()
    if chemistry.ion is :protonated { expected += 1_007_276 }
    for at, modification in given {
      if counts[at] == 0 { continue }
      shift = modification.shift.units
      expected += counts[at] * shift
      sign = if shift < 0 { "-" } else { "+" }
      daltons = "{shift.abs() / 1_000_000}.{(shift.abs() % 1_000_000).zero_pad(6)}"
      listed.push("{counts[at]}x{model_spelling(modification)}{sign}{daltons}")
    }

    is_wide = chemistry.ion is :protonated or given.size > 0
    (expected, if is_wide { ",{listed.join(" ")},{expected}" } else { "" })
  })
}

fn model_text(peptide: [Letter]) -> Text { peptide.map(letter => letter.letter).join("") }

// The error in ppm, to the nearest thousandth, with a tie going to the even one.
fn model_ppm(difference: Int, mass: Int) -> Text {
  scaled = i128(difference.abs()) * 1_000_000_000
  var units = Int(scaled / mass)
  twice_rest = scaled % mass * 2
  if twice_rest > mass or (twice_rest == mass and units % 2 == 1) { units += 1 }
  sign = if difference < 0 and units > 0 { "-" } else { "" }
  "{sign}{units / 1_000}.{(units % 1_000).zero_pad(3)}"
}

const trillion = 1_000_000_000_000  // attodaltons in a microdalton

// The nearest microdalton, with a half going to the even one.
fn model_observed(mass: i128) -> Int {
  up = Int((mass + trillion / 2) / trillion)
  if mass % trillion == trillion / 2 and up % 2 == 1 { up - 1 } else { up }
}

fn model(proteins: [List<Letter>], masses: [i128], settings: Settings) -> (List<Text>, Counts) {
  var rows = List<Text>(), counts = Counts { proteins: proteins.size }
  in_order = List.filled_by(masses.size, at => (model_observed(masses[at]), at + 1)).sorted()
  for index, protein in proteins {
    for start in 0..protein.size {
      if start > 0 and not model_cuts_before(protein, start) { continue }
      for end in start + 1..=protein.size {
        if end < protein.size and not model_cuts_before(protein, end) { continue }
        var missed = 0
        for at in start + 1..end {
          if model_cuts_before(protein, at) { missed += 1 }
        }

        if missed > settings.missed_cleavages { continue }
        peptide = protein[start..end]
        counts.peptides += 1
        if peptide.has(:x) {
          counts.ambiguous_peptides += 1
          continue
        }

        mass = model_mass(peptide)
        place = "p,{index + 1},{start + 1},{end},{model_text(peptide)},{missed},{mass}"
        for (expected, more) in model_forms(peptide, settings.chemistry) {
          for (shown, number) in in_order {
            (written, wanted) = (masses[number - 1], i128(expected) * trillion)
            if (written - wanted).abs() * 1_000_000_000 <= wanted * settings.tolerance.units {
              difference = shown - expected
              ppm = model_ppm(difference, expected)
              rows.push("{place},{number},{shown},{difference},{ppm}{more}")
            }
          }
        }
      }
    }
  }

  counts.matches = rows.size
  (rows, counts)
}

// The masses on each side of each edge of the tolerance, to the microdalton and to the attodalton,
// and the two that are half a microdalton from the form's.
fn edge_masses(peptide: [Letter], settings: Settings) -> List<i128> {
  model_forms(peptide, settings.chemistry).flat_map(((mass, _)) => {
    edge = i128(mass) * trillion * settings.tolerance.units / 1_000_000_000
    whole_edge = edge / trillion * trillion
    [whole_edge + trillion, whole_edge, edge + 1, edge, trillion / 2].flat_map(distance => [
      i128(mass) * trillion + distance,
      i128(mass) * trillion - distance,
    ])
  })
}

// Returns the rows that both found.
fn compare_with_model(proteins: [List<Letter>], masses: [i128], settings: Settings) -> List<Text> {
  file = proteins.map(protein => ">p\n{model_text(protein)}").join("\n")
  results = run(file, masses.map(mass => Attodaltons(mass)), settings, roomy)
  (rows, counts) = model(proteins, masses, settings)
  expect rows_of(results, settings) == rows
  expect results.counts == counts
  rows
}

// Shares the letters out among modifications. Each of G, N, K, R and P has one of these places, or
// none, and a place that gets no letter has no modification. The first two places are fixed.
type Place = Int where 0 <= it < 6
data Plan { places: [Place?; 5], shifts: [Shift; 6], shift_limit: forms.ShiftLimit }

fn chemistry_of(ion: forms.Ion, plan: Plan) -> Chemistry {
  letters: List<Residue> = [:glycine, :asparagine, :lysine, :arginine, :proline]
  var chemistry = Chemistry { ion, shift_limit: plan.shift_limit }
  for place, shift in plan.shifts {
    var targets = List<Residue>()
    for at, residue in letters {
      if plan.places[at] == some(place) { targets.push(residue) }
    }

    if targets.is_empty() { continue }
    modification = Modification { targets, shift }
    if place < 2 {
      chemistry.fixed.push(modification)
    } else {
      chemistry.variable = chemistry.variable + [modification]
    }
  }

  chemistry
}

type ShortProtein = List<Letter> where 1 <= it.size <= 12

test "a search agrees with the model" (
  first: ShortProtein,
  second: ShortProtein,
  missed_cleavages: MissedCleavages,
  tolerance: Tolerance,
  ion: forms.Ion,
  plan: Plan,
) {
  chemistry = each(Chemistry {}, chemistry_of(ion, plan))
  settings = Settings { missed_cleavages, tolerance, chemistry }

  // Observe the first protein's beginnings and ends.
  var masses = List<i128>()
  for at in 0..first.size {
    masses.append(edge_masses(first[..=at], settings) + edge_masses(first[at..], settings))
  }

  _ = compare_with_model([first, second], masses, settings)
}

test "the most forms that a peptide can have agree with the model" {
  plan = Plan {
    places: [2, 3, 0, 4, 5],
    shifts: [-50, 1, -50, 5_000, 15.994915, 15.994915],
    shift_limit: each(0..=3),
  }

  chemistry = chemistry_of(each(forms.Ion.all), plan)
  settings = Settings { missed_cleavages: 2, tolerance: 10, chemistry }
  peptide: List<Letter> = [:g, :g, :g, :n, :n, :n, :r, :p, :r, :p, :r, :p, :k]
  rows =
    compare_with_model([peptide + [:x, :k] + peptide], edge_masses(peptide, settings), settings)
  expect Set.of(rows.map(row => Text(row.split(',').list()[11]))).size
    == [1, 5, 15, 35][plan.shift_limit]
}

// About one residue in `spacing` is a K or an R. In real proteins that's one in nine.
fn random_protein(edit rng: random.Rng, size: Size, spacing: Int) -> List<Letter> {
  var protein = List<Letter>()
  for _ in 0..size {
    choices: List<Letter> = if rng.below(spacing) == 0 { [:k, :r] } else { [:g, :g, :n, :n, :p] }
    protein.push(choices[rng.below(choices.size)])
  }

  protein
}

test "a search of long proteins agrees with the model, at each limit on missed cleavages" {
  (limit, spacing) = (each(0..=9), each(9, 100))
  settings = Settings { missed_cleavages: limit, tolerance: 4.5 }
  var rng = random.new(u64(limit)), proteins = List<List<Letter>>()
  for _ in 0..3 {
    proteins.push(random_protein(edit rng, 30 * spacing, spacing))
  }

  proteins[0][15 * spacing] = :x  // In the last, it would keep long peptides from matching.

  // Observe each of the last protein's peptides, and those with one missed cleavage too many.
  last = proteins[2]
  cuts = List
    .filled_by(last.size + 1, at => at)
    .filter(at => at == 0 or at == last.size or model_cuts_before(last, at))
  var masses = List<i128>()
  for at, start in cuts {
    for end in cuts[at + 1..].first_items(limit + 2) {
      masses.append(edge_masses(last[start..end], settings))
    }
  }

  // Long peptides matched, with every count of missed cleavages.
  cells = compare_with_model(proteins, masses, settings).map(row => row.split(',').list())
  for missed in 0..=limit {
    expect cells.any(row => row[5] == "{missed}" and row[4].size > spacing * (missed + 1))
  }
}
