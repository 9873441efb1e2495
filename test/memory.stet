// Checks what README.md says about memory against the built server.
import exec
import io
import json
import tasks
import web
import ./built_server { await_log, download_matches, sign_up, start, stop, submit, submit_largest }

const readme: Str = embed "../README.md"

const advised: Setting = "2G"
const sign_of_too_little = "in digests failed, so it will be retried: it ran out of memory"

fn submit_many_matches(api: web.Client, name: Str) {
  sequences = ">protein\nMRLVNELTEFAK\n".repeat(48_000)
  submit(api, name, sequences, "1162.62\n".repeat(17), missed_cleavages: "0")
}

fn shown(api: web.Client, name: Str, field: Str) -> Text {
  summary = json.parse(api.request("/digests/{name}", web.Request {}).text())
  summary.at(field).text()
}

// Waits until the digest is sent, and checks its results, and that nothing ran out of memory.
fn check_sent(api: web.Client, name: Str, size: Size) {
  deadline = Clock.monotonic() + 5m
  loop {
    if io.read_text("server.log").contains("task stopped: Memory") { panic("it ran out of memory") }
    if shown(api, name, "email") == "sent" { break }
    if Clock.monotonic() > deadline { panic("{name} was never sent") }
    _ = tasks.sleep(100ms)
  }

  matches = download_matches(api, name)
  if matches.size != size or matches.count("\r\n") != 1 + 816_000 {
    panic("the results of {name} are wrong")
  }
}

fn restart(edit server: exec.Child, memory: Setting) {
  _ = exec.stop(server, :kill, 0s)
  io.remove("server.log")
  server = start(memory)
}

fn main() {
  var server = start(advised)
  labs = [sign_up("ann@a.example"), sign_up("bo@b.example")]

  // It's enough for two at once, even if their uploads are the largest too.
  tasks.each_index(2, at => submit_many_matches(labs[at], "many"))
  for api in labs { check_sent(api, "many", 57_315_318) }
  tasks.each_index(2, at => submit_largest(labs[at], "largest", 17))
  for api in labs { check_sent(api, "largest", 57_219_318) }

  // With too little, a digest waits until the limit is raised, and the log says why.
  restart(edit server, "400M")
  submit_many_matches(labs[0], "starved")
  _ = await_log(sign_of_too_little)
  if shown(labs[0], "starved", "status") != "waiting" { panic("the digest didn't wait") }
  restart(edit server, advised)
  check_sent(labs[0], "starved", 57_315_318)
  stop(server)

  if not readme.contains("STET_MEMORY={advised}") { panic("README.md doesn't give this limit") }
  if not readme.contains(sign_of_too_little) { panic("README.md doesn't quote the log") }
}
