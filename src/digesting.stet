// The line in which digests wait, and the work that's done on each when its turn comes. The line is
// saved with the digests, so a restart loses none.
import cores
import error
import format
import json { Json }
import smtp
import streams
import tasks
import server/attachments
import server/http
import server/jobs
import server/private_rows { Private }
import server/rules
import server/saved_state { Operator, Tx }
import server/store
import ./access { Ticket }
import ./copies
import ./deployment
import ./mailing
import ./mass_list
import ./parts
import ./search
import ./state { Digest, Failure, Outcome, Report, State, database }
import ./uploads { Upload }

// A digest's place in its lab's line. `lab` is "" in a job from before it was saved.
data Place { ticket: format.Flat<Ticket>, lab: Text = "" }
Place is Json { is_saved = true }

data Line {}

Line is jobs.Queue {
  name = "digests"
  Value = Place
}

// Labs take turns, and one lab never has both workers. A mistake in an upload is saved as its
// digest's outcome, so a job only fails for the server's own trouble, and keeps its place until
// that's mended. So a search that reached a limit here would never finish. They're over 6 times
// what slow/most_forms.stet needs on a slow machine.
const line_options = jobs.Options {
  max_concurrent: 2,
  max_concurrent_per_owner: 1,
  give_up: :not_ever,
  try_timeout: 3h,
  limits: tasks.Limits { cpu: :total(2h) },
}

pub fn add_workers(edit router: http.Router<Text>) {
  database.background(edit router, operator => {
    Line {}.run(
      database,
      :exact,
      job => work_on(job.value.ticket.value, operator),
      (state, tx, place, _) => skip_withdrawn(state, edit tx, place.lab),
      line_options,
    )
  })
}

// Call this in the change that saves the digest.
pub fn join_line(edit state: State, edit tx: Tx, ticket: Ticket, upload: Upload<[u8]>) {
  copies.save(edit state, ticket, :sequences, upload.sequences)
  copies.save(edit state, ticket, :masses, upload.masses)
  researcher = tx.members.get(ticket.researcher) else panic("whoever submits a digest is a member")
  lab = lab_of(researcher.name)
  Line {}.add(edit tx, lab, Place { ticket: format.Flat(ticket), lab })
}

const max_skipped_at_once = 1_000  // Other changes wait for this one.

// Drops deleted digests from the front of a lab's line, where each would take one of its turns.
// It's called as each turn ends, since a queue can only cancel an owner's first job.
fn skip_withdrawn(state: State, edit tx: Tx, lab: Str) {
  for _ in 0..max_skipped_at_once {
    job = Line {}.first_for(tx, lab) else return
    if is_waiting(state, job.value.ticket.value) { return }
    Line {}.cancel(edit tx, job)
  }
}

// A domain has one name here, however it's spelled.
fn lab_of(email: Str) -> Text {
  domain = email.cut_last('@').1 else panic("a researcher's name is an email address")

  // An address's domain is only converted if what's before its @ is ASCII.
  address = smtp.Address.parse_international("lab@{domain}") else return domain.lower_ascii()
  address.with_ascii_domain().as_str().trim_prefix("lab@").lower_ascii()
}

// Returns none if the digest has been deleted, or an earlier try finished it.
fn waiting_digest(state: State, ticket: Ticket) -> Digest? {
  digest = try access.digest_for(state, ticket)
  if digest.outcome is none { digest } else { none }
}

fn is_waiting(state: State, ticket: Ticket) -> Bool { waiting_digest(state, ticket) is not none }

// It also returns if it's canceled.
fn wait_until_withdrawn(ticket: Ticket) {
  while tasks.sleep(1s) is :woke and is_waiting(database.state(), ticket) {}
}

fn upload_for(state: State, ticket: Ticket) -> Upload<List<u8>>? {
  claim match access.digest_for(state, ticket) {
    some(digest) if digest.outcome is none => result?.settings == some(digest.settings)
    else => result is none
  }

  digest = try waiting_digest(state, ticket)
  Upload {
    sequences: copies.read(state, ticket, :sequences, 0, digest.sequences.blob.size),
    masses: copies.read(state, ticket, :masses, 0, digest.masses.blob.size),
    settings: digest.settings,
  }
}

fn work_on(ticket: Ticket, operator: Operator) {
  // The search is given this digest's upload, and what's saved is what it found.
  claim before search.run(sequences, masses, settings, _) {
    any upload_for(_, asked) returned some(upload) {
      asked == ticket
        and sequences == upload.sequences
        and settings == upload.settings
        and any mass_list.read(file) returned listed { file == upload.masses and listed == masses }
    }
  }

  // An earlier release may have accepted the files, so they have to pass this one's check too.
  claim before search.run(sequences, _, _, _) {
    any uploads.check_files(checked, _) returned _ { checked == sequences }
  }

  claim before save_results(saved_for, _, saved_settings, results) {
    saved_for == ticket and any search.run(_, _, settings, _) returned found {
      settings == saved_settings and found == results
    }
  }

  upload = store.read_state(database.state(), state => upload_for(state, ticket)) else return
  max_bytes = deployment.get().max_results_bytes
  computed = tasks.cancel_when(
    () => cores.compute(() => check_and_search(upload, max_bytes)),
    () => wait_until_withdrawn(ticket),
  ) catch Failure(failure) {
    return save_failure(ticket, operator, failure)
  }

  if not is_waiting(database.state(), ticket) { return }
  results = computed else fail error.unavailable("the search was interrupted")

  save_results(ticket, operator, upload.settings, results) catch e {
    if e.client_code() != "over_quota" { fail e }
    save_failure(ticket, operator, :over_quota)
  }
}

// It uses no ports, so the server's own trouble can't be taken for a mistake in the files.
fn check_and_search(upload: Upload<List<u8>>, max_bytes: Size) -> search.Results uses nothing {
  masses = uploads.check_files(upload.sequences, upload.masses) catch e {
    fail Failure.unreadable_upload(e.public_message())
  }

  search.run(upload.sequences, masses, upload.settings, max_bytes) catch search.TooManyMatches(_) {
    fail Failure.too_many_matches
  }
}

fn save_results(
  ticket: Ticket,
  operator: Operator,
  settings: search.Settings,
  results: search.Results,
) {
  header_size = settings.header().size
  room = deployment.get().max_attachment_bytes - header_size
  row_parts = parts.split(results.csv, header_size, room)
  var at: Size = 0
  attachments.create(
    rules.no_caller(),
    ticket.researcher,
    database.upload_folder(),
    results.csv.size,
    () => streams.next_from(results.csv, edit at),
    database,
    (state, tx, file) => {
      report = Report { file, counts: results.counts, parts: row_parts }
      if finish(edit state, edit tx, ticket, operator, :done(report)) {
        copies.save(edit state, ticket, :matches, results.csv)
      }
    },
  )
}

fn save_failure(ticket: Ticket, operator: Operator, failure: Failure) {
  database.change(rules.no_caller(), (state, tx) => {
    _ = finish(edit state, edit tx, ticket, operator, :failed(failure))
  })
}

// Returns false, and changes nothing, if the digest is no longer waiting.
fn finish(
  edit state: State,
  edit tx: Tx,
  ticket: Ticket,
  operator: Operator,
  outcome: Outcome,
) -> Bool {
  // An outcome is never saved without a job to email it.
  claim if succeeds and result { mailing.queue_email(ticket: ticket) called }

  var digest = waiting_digest(state, ticket) else return false
  digest.outcome = outcome
  tx.act_for(operator, ticket.researcher)
  state.digests.put(ticket.key(), Private(ticket.researcher, digest))
  copies.remove_all(edit state, ticket)
  mailing.queue_email(edit tx, ticket)
  true
}
