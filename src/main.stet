// A service that digests proteins with trypsin, matches the peptides against observed masses, and
// emails the results. NOTES.md lists the rules that must always hold.
import cores
import error
import json
import settings
import system
import server/attachments
import server/auth
import server/config
import server/http
import server/mail
import server/members
import server/private_rows
import server/saved_state
import server/saved_state_disk
import ./access
import ./accounts
import ./deployment
import ./digesting
import ./digests
import ./mailing
import ./modifications
import ./outbox
import ./state { database }

// A saved digest can only be read for its researcher. That takes this claim and those in
// access.stet. It trusts sign-in, and doesn't follow a digest once it has been read.
claim never uses private_rows.read_as except [
  access.viewer_for,
  access.writer_for,
  access.Ticket.viewer,
]

// Only sign-up codes and digests' outcomes are mailed. `send_next` has claims on where those go.
claim never uses mail.Transport except [outbox.try_send]
claim never uses outbox.try_send except [accounts.mail_code, mailing.send_next]

fn add_routes(edit router: http.Router<Text>) {
  accounts.add_routes(edit router)
  digests.add_routes(edit router)
  digesting.add_workers(edit router)
  mailing.add_sender(edit router)
  router.health("/healthz", () => true)
}

fn sign_in(request: http.SignInRequest) -> auth.SignIn<Text> {
  members.identify_caller(request, database.members())
}

// This is the usual reply, except that it quotes any modification at fault.
fn error_reply(request: http.Request, failure: error.Error) -> http.Response {
  written = modifications.at_fault(failure) else return http.coded_errors(request, failure)
  field = error.field_of(failure)
  body = json.object()
    .put("error", "bad_request")
    .put("message", "{field}: \"{written}\" {failure.reason}")
    .put("field", field)
  http.json(400, body.finish())
}

fn main() {
  system.private_file_modes()  // so that this machine's other users can't read what it saves
  host = settings.host("HOST") else "127.0.0.1"
  port = settings.port("PORT") else 8080
  http_config = http.Config { max_body: 65_536 }

  // Check the settings first, since opening the data may upgrade it, and that can't be undone.
  http_config.validate(host)
  chosen = deployment.read()
  _ = outbox.relay()

  store_options = saved_state.Options {
    members: accounts.options,
    files: attachments.Options { max_bytes_per_owner: chosen.quota_bytes },
  }

  with saved_state.Store = saved_state_disk.open(database, store_options),
      settings.Given = settings.give(chosen) {
    cores.each(config.core_count(port), _ => {
      with mail.Transport = outbox.relay() {
        http.serve(
          host,
          port,
          http_config,
          sign_in,
          error_reply,
          add_routes,
          store: database.upkeep(),
        )
      }
    })
  }
}
