// A check of the built server, for what a simulation can't show: real sockets and files, speed and
// memory. It runs in an empty folder, with the program's path in PROGRAM and its address in URL.
import exec
import io
import json { Json }
import multipart
import settings
import tasks
import web

data Joined is Json { token: Text }

// Starts the server, and waits until it says that it's ready. Its emails go to server.log.
pub fn start(memory: Setting? = none) -> exec.Child {
  program = settings.program("PROGRAM") else panic("PROGRAM isn't set")
  var options = exec.Start {
    output: :pipe,
    error: :file("server.log", :append),
    overrides: exec.any_environment(),
    settings: [
      exec.EnvVar { name: "SMTP", value: "log" },
      exec.EnvVar { name: "MAIL_FROM", value: "digests@example.org" },
    ],
  }

  if memory is some(value) {
    options.settings.push(exec.EnvVar { name: "STET_MEMORY", value })
  }

  :started(server) = exec.start(program, options) else panic("the server didn't start")
  if Exec.stream(server, :output)?.next() is none { panic("the server didn't start") }
  server
}

// Waits until the log has this text, and returns what follows it.
pub fn await_log(text: Str, limit: Duration = 5m, from: Size = 0) -> Text {
  for _ in 0..limit.ms() / 100 {
    if io.read_text("server.log")[from..].cut_text(text).1 is some(rest) { return rest }
    _ = tasks.sleep(100ms)
  }

  panic("the server never logged {text}")
}

pub fn sign_up(url: Url, email: Str = "ann@example.com") -> web.Client {
  var api = web.Client { site: web.site(url) }
  logged = io.read_text("server.log").size
  _ = api.post("/codes", :json(json.object().put("email", email).finish()))
  code = await_log("Your code is: ", from: logged).cut('"').0
  form = json.object().put("email", email).put("password", "a long password").put("code", code)
  api.auth = web.bearer_from_secret(api.post_json<Joined>("/join", form.finish()).token, url)
  api
}

pub fn submit(
  api: web.Client,
  name: Str,
  sequences: Str,
  masses: Str,
  tolerance_ppm: Str = "10",
  more: [(Str, Str)] = [],
  missed_cleavages: Str = "9",
) {
  var parts: List<multipart.Part> = [
    :file("sequences", "proteins.fasta", "text/plain", sequences),
    :file("masses", "masses.txt", "text/plain", masses),
    :field("missed_cleavages", missed_cleavages),
    :field("tolerance_ppm", tolerance_ppm),
  ]

  for (field, value) in more { parts.push(:field(field, value)) }
  form = multipart.encode(parts)
  _ = api.request("/digests/{name}", web.Request {
    method: "PUT",
    body: :bytes(form.content_type, form.body),
    timeout: 2m,
  })
}

// Nearly the largest upload: 50 MB, with the most masses and the most missed cleavages. Each
// protein has one peptide that matches, and it matches the first `matching` of the masses.
const proteins = 48_000

pub fn submit_largest(api: web.Client, name: Str, matching: Int) {
  sequences = ">protein\nMRLVNELTEFAK{"ACDEFGHILMNPQSTVWYAAAAAAR".repeat(40)}\n".repeat(proteins)
  var masses = "1162.62\n".repeat(matching - 1) + "1162.63\n"
  for i in matching..100_000 {
    masses.add("{1_200 + i / 1_000}.{(i % 1_000).zero_pad(3)}\n")
  }

  submit(api, name, sequences, masses)
}

// With 17 matches for each protein, the results take over 57 of the 60 MB that they may.
fn check_largest_results(api: web.Client) {
  submit_largest(api, "wide", 17)
  for part in 1..=9 {
    _ = await_log("Digest wide: 816,000 matches (part {part} of 9)")
  }

  matches = api.request("/digests/wide/matches", web.Request { max_body: 60_000_000 })
  if matches.text().size < 57_000_000 or matches.text().count("\r\n") != 1 + 17 * proteins {
    panic("the largest results are wrong")
  }
}

// The most masses, heaviest first. All round to the mass of K, and none is exactly that.
fn check_crowded_masses(api: web.Client) {
  var masses = ""
  for i in reverse 1..=100_000 { masses.add("146.105528{i.zero_pad(12)}\n") }

  submit(api, "ties", ">p\nK", masses)
  _ = await_log("Digest ties: 100,000 matches")
  matches = api.request("/digests/ties/matches", web.Request { max_body: 60_000_000 })
  rows = List.filled_by(100_000, at => "p,1,1,1,K,0,146105528,{at + 1},146105528,0,0.000\r\n")
  if matches.text().cut('\n').1 != some(rows.join("")) { panic("the tied rows are wrong") }

  // This would take many minutes if each K's lookup stepped over them all.
  submit(api, "near", ">p\n{"K".repeat(50_000)}\n".repeat(100), masses, tolerance_ppm: "0")
  _ = await_log("Digest near: 0 matches", limit: 2m)
}

// The slow digest would take about a minute, and the lab's next one would wait for it.
fn check_deleting_stops_search(api: web.Client) {
  sequences = ">p\n{"K".repeat(50_000)}\n".repeat(950)
  submit(api, "slow", sequences, "1\n".repeat(100_000), more: [("variable_modifications", "K+1")])
  submit(api, "next", ">p\nLVNELTEFAK", "1162.62")
  _ = tasks.sleep(2s)  // Its search has begun.
  _ = api.request("/digests/slow", web.Request { method: "DELETE", timeout: 2m })
  deleted_at = Clock.monotonic()
  _ = await_log("Digest next: 1 match")
  waited = Clock.monotonic() - deleted_at
  if waited > 15s { panic("the next digest waited {waited} for a deleted one") }
}

fn main() {
  url = settings.url("URL") else panic("URL isn't set")
  var server = start()
  api = sign_up(url)
  submit_largest(api, "large", 2)

  // The digest and its files are really on the disk.
  _ = exec.stop(server, :kill, 0s)
  server = start()
  _ = await_log("Digest large: 96,000 matches")
  matches = api.request("/digests/large/matches", web.Request {})
  rows = matches.text().lines()
  last_row = "protein,{proteins},3,12,LVNELTEFAK,0,1162623389,2,1162630000,6611,5.686"
  if rows.size != 1 + 2 * proteins or rows.last() != some(last_row) {
    panic("the matches are wrong")
  }

  check_largest_results(api)
  check_crowded_masses(api)
  check_deleting_stops_search(api)
  if exec.stop(server, :term, 10s) is not :exited(0) { panic("the server didn't stop cleanly") }
}
