// Checks that the slowest upload that we could devise is finished and emailed. It takes minutes, so
// the gate doesn't run it. README.md says how to.
import random
import ../test/built_server { await_log, download_matches, sign_up, start, stop, submit }

// Most of its residues are cleavage sites, so it has many peptides, and most have many forms.
fn random_protein(edit rng: random.Rng) -> Text {
  var sequence = ""
  for _ in 0..100_000 { sequence.push("KKKRRRAADD"[rng.below(10)]) }
  sequence
}

// They're spread among the forms' masses, so that no lookup is like the last.
fn random_masses(edit rng: random.Rng, count: Int) -> Text {
  var masses = ""
  for _ in 0..count {
    masses.add("{100 + rng.below(3_900)}.{rng.below(1_000_000).zero_pad(6)}\n")
  }

  masses
}

fn main() {
  var server = start(), rng = random.new(1)
  api = sign_up()

  sequences = ">p\n{random_protein(edit rng)}\n".repeat(487) + ">last\nAADDK\n"
  masses = "891.740918\n" + random_masses(edit rng, 99_999)
  submit(api, "forms", sequences, masses, tolerance_ppm: "0", more: [
    ("ion", "MH+"),
    ("fixed_modifications", "CE+1,FG+1,HI+1,JL+1,MN+1,OP+1,QS+1,TU+1,VW+1,Y+1"),
    ("variable_modifications", "K+301.1,R+707.7,A+113.3,D-41.9"),
    ("max_variable_modifications", "3"),
  ])

  began_at = Clock.monotonic()
  _ = await_log("Digest forms: ", limit: 1h)
  Console.print("It was emailed after {Clock.monotonic() - began_at}.")

  matches = download_matches(api, "forms")
  listed = "1xK+301.100000 1xA+113.300000 1xD-41.900000"
  last_row = "last,488,1,5,AADDK,0,518233642,1,891740918,0,0.000,{listed},891740918"
  if matches.lines().last() != some(last_row) { panic("the last match is wrong") }
  stop(server)
}
