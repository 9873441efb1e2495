// A stand-in for an earlier release, which leaves digests for this one to find. It accepts any
// files, as a release might have done before they were refused.
import error
import multipart
import settings
import server/attachments
import server/http { Response, SignedIn }
import server/jobs
import server/members
import server/private_rows { Private }
import server/rules
import server/saved_state
import server/saved_state_disk
import server/scenarios { TestClient, becomes_true, count_files_containing, start }
import server/verbs { Verbs }
import ./access
import ./accounts
import ./deployment
import ./digesting
import ./main
import ./samples { TestUpload }
import ./scenes { submit }
import ./state { Digest, database }
import ./uploads { Upload }

// What each earlier release does with the uploads that it accepts. None of them sends an email.
pub table Earlier   | searches: Bool | skips_comments: Bool | fails_emails: Bool {
  never_searching   | false          | false                | false
  with_relay_down   | true           | false                | true
  skipping_comments | true           | true                 | true
}

// The scene begins on this release.
pub fn with_releases(extra: [Str], scene: fn()) {
  scenarios.run(either_release, settings: scenes.settings_with(extra), scene)
}

// These two stop whichever release is running, and start another on the same data.
pub fn start_earlier(release: Earlier) { start(["EARLIER_RELEASE={release.name}"]) }
pub fn start_this_release() { start(["EARLIER_RELEASE="]) }

// An earlier release accepts the upload, and this one then starts on the same data.
pub fn upgrade_while_waiting(client: TestClient, name: Str, upload: TestUpload) {
  start_earlier(:never_searching)
  expect submit(client, name, upload).status() == 201
  start_this_release()
}

// Waits until an earlier release has finished the digest that has this row. The stand-in has no
// route that shows a digest, so this looks at the disk. The row is first written to the results'
// own file. It reaches a second, the store's, in the change that saves the digest's outcome.
pub fn await_saved_results(row_start: Str) {
  expect becomes_true(1m, () => count_files_containing(row_start) == 2)
}

// Returns none if it's this release that was started.
fn started() -> Earlier? { Earlier.from_name(Str(try Env.get("EARLIER_RELEASE"))) }

fn either_release() -> u8 {
  release = started() else return main.main()
  serve(release) catch e { panic("the earlier release failed: {e}") }
  0
}

fn serve(release: Earlier) {
  options = saved_state.Options { members: accounts.options }
  with saved_state.Store = saved_state_disk.open(database, options),
      settings.Given = settings.give(deployment.read()) {
    http.serve(
      "127.0.0.1",
      8090,
      http.Config {},
      request => members.identify_caller(request, database.members()),
      http.coded_errors,
      router => {
        router.write("PUT /digests/:name", create)
        if release.searches { digesting.add_workers(edit router) }
        if release.fails_emails { router.background(fail_emails) }
      },
      store: database.upkeep(),
    )
  }
}

// The stand-in borrows this release's search, which only skips every ; line if it sees none.
fn blank_comments(file: [u8]) -> List<u8> {
  file.split('\n')
    .map(line => if line.starts_with(";") { List.filled(line.size, u8(' ')) } else { copy line })
    .join("\n")
}

fn create(caller: SignedIn<Text>, name: Str, body: multipart.Form) -> Response {
  upload = uploads.read(body)

  sequences = if started() is some(release) and release.skips_comments {
    blank_comments(upload.sequences)
  } else {
    copy upload.sequences
  }

  attachments.create_many(
    rules.caller(caller),
    caller.id,
    database.upload_folder(),
    [upload.sequences, upload.masses],
    database,
    (state, tx, files) => {
      viewer = access.writer_for(tx)
      digest = Digest {
        id: tx.new_id(),
        submitted_at: tx.now,
        settings: upload.settings,
        sequences: files[0],
        masses: files[1],
      }

      state.digests.insert(viewer.key(name), Private(tx.user_id, digest))
      digesting.join_line(edit state, edit tx, viewer.ticket(name, digest), Upload {
        ..upload,
        sequences,
      })

      http.empty(201)
    },
  )
}

data Emails {}

Emails is jobs.Queue {
  name = "emails"
  Value = access.Ticket
}

// Its relay is down, and its queue gives up three days after an email's first failure.
fn fail_emails() {
  Emails {}.run_calls(database, :one_peer, _ => fail error.unavailable("the relay is down"))
}
