// Checks what README.md says about memory against the built server.
import exec
import io
import json
import settings
import tasks
import web
import ./run { sign_up, start, submit }

const advised: Setting = "512M"

fn submit_many_matches(api: web.Client, name: Str) {
  sequences = ">protein\nMRLVNELTEFAK\n".repeat(48_000)
  submit(api, name, sequences, "1162.62\n".repeat(17), missed_cleavages: "0")
}

fn check_memory_was_enough() {
  if io.read_text("server.log").contains("task stopped: Memory") { panic("it ran out of memory") }
}

fn check_sent(api: web.Client, name: Str) {
  deadline = Clock.monotonic() + 5m
  loop {
    summary = json.parse(api.request("/digests/{name}", web.Request {}).text())
    check_memory_was_enough()
    if summary.at("email").text() == "sent" { break }
    if Clock.monotonic() > deadline { panic("{name} was never sent") }
    _ = tasks.sleep(100ms)
  }

  matches = api.request("/digests/{name}/matches", web.Request { max_body: 60_000_000 })
  if matches.text().size != 57_315_318 or matches.text().count("\r\n") != 1 + 816_000 {
    panic("the results of {name} are wrong")
  }
}

fn main() {
  url = settings.url("URL") else panic("URL isn't set")
  server = start(memory: advised)
  labs = [sign_up(url, "ann@a.example"), sign_up(url, "bo@b.example")]

  tasks.each_index(2, at => submit_many_matches(labs[at], "many"))
  for api in labs { check_sent(api, "many") }

  if exec.stop(server, :term, 10s) is not :exited(0) { panic("the server didn't stop cleanly") }
}
