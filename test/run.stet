// A check of the built server, for what a simulation can't show: real sockets and files, speed and
// memory.
import exec
import tasks
import web
import ./built_server {
  await_log, download_matches, proteins_in_largest, sign_up, start, stop, submit, submit_largest,
}

// With 17 matches for each protein, the results take over 57 of the 60 MB that they may.
fn check_largest_results(api: web.Client) {
  submit_largest(api, "wide", 17)
  for part in 1..=9 {
    _ = await_log("Digest wide: 816,000 matches (part {part} of 9)")
  }

  matches = download_matches(api, "wide")
  if matches.size < 57_000_000 or matches.count("\r\n") != 1 + 17 * proteins_in_largest {
    panic("the largest results are wrong")
  }
}

// The most masses, heaviest first. All round to the mass of K, and none is exactly that.
fn check_crowded_masses(api: web.Client) {
  var masses = ""
  for i in reverse 1..=100_000 { masses.add("146.105528{i.zero_pad(12)}\n") }

  submit(api, "ties", ">p\nK", masses)
  _ = await_log("Digest ties: 100,000 matches")
  matches = download_matches(api, "ties")
  rows = List.filled_by(100_000, at => "p,1,1,1,K,0,146105528,{at + 1},146105528,0,0.000\r\n")
  if matches.cut('\n').1 != some(rows.join("")) { panic("the tied rows are wrong") }

  // This would take many minutes if each K's lookup stepped over them all.
  submit(api, "near", ">p\n{"K".repeat(50_000)}\n".repeat(100), masses, tolerance_ppm: "0")
  _ = await_log("Digest near: 0 matches", limit: 2m)
}

// The slow digest would take about a minute, and the lab's next one would wait for it.
fn check_deleting_stops_search(api: web.Client) {
  sequences = ">p\n{"K".repeat(50_000)}\n".repeat(950)
  submit(api, "slow", sequences, "1\n".repeat(100_000), more: [("variable_modifications", "K+1")])
  submit(api, "next", ">p\nLVNELTEFAK", "1162.62")
  _ = tasks.sleep(2s)  // Its search has begun.
  _ = api.request("/digests/slow", web.Request { method: "DELETE", timeout: 2m })
  deleted_at = Clock.monotonic()
  _ = await_log("Digest next: 1 match")
  waited = Clock.monotonic() - deleted_at
  if waited > 15s { panic("the next digest waited {waited} for a deleted one") }
}

fn main() {
  var server = start()
  api = sign_up()
  submit_largest(api, "large", 2)

  // The digest and its files are really on the disk.
  _ = exec.stop(server, :kill, 0s)
  server = start()
  _ = await_log("Digest large: 96,000 matches")
  matches = download_matches(api, "large")
  rows = matches.lines()
  last_row = "protein,{proteins_in_largest},3,12,LVNELTEFAK,0,1162623389,2,1162630000,6611,5.686"
  if rows.size != 1 + 2 * proteins_in_largest or rows.last() != some(last_row) {
    panic("the matches are wrong")
  }

  check_largest_results(api)
  check_crowded_masses(api)
  check_deleting_stops_search(api)
  stop(server)
}
