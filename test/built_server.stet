// Helpers for the scripts that check the built server. A script runs in an empty folder, with the
// program's path in PROGRAM and its address in URL.
import exec
import io
import json { Json }
import multipart
import settings
import tasks
import web

// Starts the server, and waits until it says that it's ready. Its emails go to server.log.
pub fn start(memory: Setting? = none) -> exec.Child {
  program = settings.program("PROGRAM") else panic("PROGRAM isn't set")
  var options = exec.Start {
    output: :pipe,
    error: :file("server.log", :append),
    overrides: exec.any_environment(),
    settings: [
      exec.EnvVar { name: "SMTP", value: "log" },
      exec.EnvVar { name: "MAIL_FROM", value: "digests@example.org" },
    ],
  }

  if memory is some(value) {
    options.settings.push(exec.EnvVar { name: "STET_MEMORY", value })
  }

  :started(server) = exec.start(program, options) else panic("the server didn't start")
  if Exec.stream(server, :output)?.next() is none { panic("the server didn't start") }
  server
}

pub fn stop(server: exec.Child) {
  if exec.stop(server, :term, 10s) is not :exited(0) { panic("the server didn't stop cleanly") }
}

// Waits until the log has this text, and returns what follows it.
pub fn await_log(text: Str, limit: Duration = 5m, from: Size = 0) -> Text {
  for _ in 0..limit.ms() / 100 {
    if io.read_text("server.log")[from..].cut_text(text).1 is some(rest) { return rest }
    _ = tasks.sleep(100ms)
  }

  panic("the server never logged {text}")
}

data Joined is Json { token: Text }

pub fn sign_up(email: Str = "ann@example.com") -> web.Client {
  url = settings.url("URL") else panic("URL isn't set")
  var api = web.Client { site: web.site(url) }
  logged = io.read_text("server.log").size
  _ = api.post("/codes", :json(json.object().put("email", email).finish()))
  code = await_log("Your code is: ", from: logged).cut('"').0
  form = json.object().put("email", email).put("password", "a long password").put("code", code)
  api.auth = web.bearer_from_secret(api.post_json<Joined>("/join", form.finish()).token, url)
  api
}

pub fn submit(
  api: web.Client,
  name: Str,
  sequences: Str,
  masses: Str,
  tolerance_ppm: Str = "10",
  more: [(Str, Str)] = [],
  missed_cleavages: Str = "9",
) {
  var parts: List<multipart.Part> = [
    :file("sequences", "proteins.fasta", "text/plain", sequences),
    :file("masses", "masses.txt", "text/plain", masses),
    :field("missed_cleavages", missed_cleavages),
    :field("tolerance_ppm", tolerance_ppm),
  ]

  for (field, value) in more { parts.push(:field(field, value)) }
  form = multipart.encode(parts)
  _ = api.request("/digests/{name}", web.Request {
    method: "PUT",
    body: :bytes(form.content_type, form.body),
    timeout: 2m,
  })
}

pub const proteins_in_largest = 48_000

// Nearly the largest upload: 50 MB, with the most masses and the most missed cleavages. Each
// protein has one peptide that matches, and it matches the first `matching` of the masses.
pub fn submit_largest(api: web.Client, name: Str, matching: Int) {
  sequences =
    ">protein\nMRLVNELTEFAK{"ACDEFGHILMNPQSTVWYAAAAAAR".repeat(40)}\n".repeat(proteins_in_largest)
  var masses = "1162.62\n".repeat(matching - 1) + "1162.63\n"
  for i in matching..100_000 {
    masses.add("{1_200 + i / 1_000}.{(i % 1_000).zero_pad(3)}\n")
  }

  submit(api, name, sequences, masses)
}

pub fn download_matches(api: web.Client, name: Str) -> Text {
  api.request("/digests/{name}/matches", web.Request { max_body: 60_000_000 }).text()
}
