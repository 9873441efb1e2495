// A check of the built server, for what a simulation can't show: real sockets and files, speed and
// memory. It runs in an empty folder, with the program's path in PROGRAM and its address in URL.
import exec
import io
import json { Json }
import settings
import tasks
import web

data Joined is Json { token: Text }
data Summary is Json { name: Text }
data Listing is Json { digests: List<Summary> }

// Starts the server, and waits until it says that it's ready. Its emails go to server.log.
fn start() -> exec.Child {
  program = settings.program("PROGRAM") else panic("PROGRAM isn't set")
  options = exec.Start {
    output: :pipe,
    error: :file("server.log", :append),
    overrides: exec.any_environment(),
    settings: [
      exec.EnvVar { name: "SMTP", value: "log" },
      exec.EnvVar { name: "MAIL_FROM", value: "digests@example.org" },
    ],
  }

  :started(server) = exec.start(program, options) else panic("the server didn't start")
  if Exec.stream(server, :output)?.next() is none { panic("the server didn't start") }
  server
}

// Waits until the log has this text, and returns what follows it.
fn await_log(text: Str) -> Text {
  for _ in 0..3_000 {
    if io.read_text("server.log").cut_text(text).1 is some(rest) { return rest }
    _ = tasks.sleep(100ms)
  }

  panic("the server never logged {text}")
}

fn sign_up(url: Url) -> web.Client {
  var api = web.Client { site: web.site(url) }
  _ = api.post("/codes", :json(`{"email":"ann@example.com"}`))
  code = await_log("Your code is: ").cut('"').0
  form = json.object()
    .put("email", "ann@example.com")
    .put("password", "a long password")
    .put("code", code)
  api.auth = web.bearer_from_secret(api.post_json<Joined>("/join", form.finish()).token, url)
  api
}

fn main() {
  url = settings.url("URL") else panic("URL isn't set")
  var server = start()
  api = sign_up(url)

  // The account is really on the disk.
  _ = exec.stop(server, :kill, 0s)
  server = start()
  if not api.get_json<Listing>("/digests").digests.is_empty() { panic("a digest appeared") }

  if exec.stop(server, :term, 10s) is not :exited(0) { panic("the server didn't stop cleanly") }
}
