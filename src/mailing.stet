// Emails a finished digest's outcome to its researcher, one part of the results at a time.
import error
import smtp
import server/http
import server/jobs
import server/mail
import server/private_rows { Private }
import server/saved_state { Operator, Tx }
import server/store
import ./access { Ticket }
import ./copies
import ./forms { Chemistry }
import ./modifications { Modification }
import ./outbox { Message }
import ./search
import ./state { Digest, Failure, Report, State, database }

data Emails {}

Emails is jobs.Queue {
  name = "emails"
  Value = Ticket
}

const give_up_after = 72h

// When each pending email first failed, by its job's key. This isn't saved, so time when the server
// is off never counts against an email, and a restart begins its three days again.
type FirstFailures { by_key: Map<Text, MonotonicTime> = Map() }

shared port Failing = FirstFailures { note, forget }

// Returns when the email first failed, which may be `now`.
fn FirstFailures.note(edit self, key: Str, now: MonotonicTime) -> MonotonicTime {
  @by_key.get_or_insert(key, now)
}

fn FirstFailures.forget(edit self, key: Str) { _ = @by_key.swap_remove(key) }

pub fn add_sender(edit router: http.Router<Text>) {
  database.background(edit router, operator => {
    with Failing = FirstFailures {} {
      Emails {}.run(
        database,
        :one_peer,
        attempt,
        (state, tx, ticket, answer) => record(edit state, edit tx, ticket, operator, answer),
        // The queue would give up by the date, so `attempt` decides instead.
        jobs.Options { give_up: :not_ever, try_timeout: mail.try_timeout },
      )
    }
  })
}

// Queues the digest's next email. Call this in the change that saves its outcome.
pub fn queue_email(edit tx: Tx, ticket: Ticket) {
  Emails {}.add(edit tx, ticket.researcher, ticket)
}

type Answer = accepted | undeliverable | no_longer_wanted

// A failure is tried again, until the relay refuses the email or its time has run out.
fn attempt(job: jobs.Job<Ticket>) -> Answer {
  claim if succeeds and result is :accepted { send_next(ticket: job.value) returned :accepted }

  answer = send_next(job.value, job.idempotency_key) catch e {
    now = Clock.monotonic()
    first_failed_at = Failing.note(job.idempotency_key, now)
    if now - first_failed_at < give_up_after { fail e }
    undeliverable(e)
  }

  Failing.forget(job.idempotency_key)
  answer
}

fn undeliverable(reason: error.Error) -> Answer {
  Log.line("gave up emailing a digest's outcome: {reason}")
  :undeliverable
}

fn send_next(ticket: Ticket, key: Str) -> Answer {
  // It sends this ticket's message, to the address of this ticket's researcher.
  claim before outbox.try_send(_, _, sent) {
    any next_message(_, asked) returned some(made) { asked == ticket and made == sent }
  }

  claim before outbox.try_send(to, _, _) {
    any saved_state.Database<State>.members(_) returned members {
      members.get(ticket.researcher) is some(member)
        and smtp.Address.parse_international(member.name.lower_ascii()) == some(to)
    }
  }

  claim (succeeds and result is :accepted) == (outbox.try_send returned :done(_))

  message = store.read_state(database.state(), state => next_message(state, ticket))
    else return :no_longer_wanted
  researcher = database.members().get(ticket.researcher) else return :no_longer_wanted

  // Their sign-up code went to this spelling, and a host may give Ann@ another mailbox than ann@.
  address = smtp.Address.parse_international(researcher.name.lower_ascii())
    else panic("a researcher's name is an email address")

  verdict = outbox.try_send(address, key, message)
  if verdict is :give_up(reason, _) { return undeliverable(reason) }
  jobs.require_sent(verdict)
  :accepted
}

fn record(edit state: State, edit tx: Tx, ticket: Ticket, operator: Operator, answer: Answer) {
  // An email is counted exactly when the relay has accepted it, and a refusal is never hidden.
  claim if succeeds and access.digest_for(old state, ticket) is some(was) {
    access.digest_for(state, ticket) is some(now)
      and now.emails_sent == was.emails_sent + (if answer is :accepted { 1 } else { 0 })
      and (answer is not :undeliverable or now.delivery is :undeliverable)
  }

  // While there's more to send, there's a job to send it.
  claim if succeeds and answer is :accepted and access.digest_for(state, ticket) is some(now) {
    now.delivery is :sent or queue_email(ticket: ticket) called
  }

  var digest = access.digest_for(state, ticket) else return
  match answer {
    :no_longer_wanted => return
    :undeliverable => digest.delivery = :undeliverable
    :accepted => {
      digest.emails_sent += 1
      if digest.outcome is some(:done(report)) and digest.emails_sent < report.parts.size {
        queue_email(edit tx, ticket)
      } else {
        digest.delivery = :sent
      }
    }
  }

  tx.act_for(operator, ticket.researcher)
  if digest.delivery is not :pending { copies.remove_all(edit state, ticket) }
  state.digests.put(ticket.key(), Private(ticket.researcher, digest))
}

// Returns none if the digest has been deleted.
fn next_message(state: State, ticket: Ticket) -> Message? {
  digest = try access.digest_for(state, ticket)
  match (digest.outcome else panic("an email is queued with the outcome")) {
    :done(report) => {
      part = report.parts[digest.emails_sent]
      rows = copies.read(state, ticket, :matches, part.start, part.end)
      results_message(ticket.name, digest, report, rows)
    }
    :failed(failure) => failure_message(ticket.name, failure)
  }
}

// Each part begins with the header, so that it can be opened alone.
fn results_message(name: Str, digest: Digest, report: Report, rows: [u8]) -> Message {
  (number, total) = (digest.emails_sent + 1, report.parts.size)
  (label, suffix) = if total == 1 {
    ("", "")
  } else {
    (" (part {number} of {total})", "-part{number}")
  }

  Message {
    subject: "Digest {name}: {report.counts.matches.with_noun("match", "matches")}{label}",
    text: results_text(name, digest.settings, report.counts),
    attachments: [
      smtp.Attachment {
        name: "{name}{suffix}.csv",
        media_type: "text/csv",
        bytes: concat([digest.settings.header(), rows]),
      },
    ],
  }
}

fn results_text(name: Str, settings: search.Settings, counts: search.Counts) -> Text {
  chemistry = settings.chemistry
  """
    Your digest {name} is done. Its matches are attached.

    Ion: {chemistry.ion.label}
    Fixed modifications: {listed(chemistry.fixed)}
    Variable modifications: {listed(chemistry.variable)}
    Variable modifications on one peptide: at most {chemistry.shift_limit}
    Missed cleavages: at most {settings.missed_cleavages}
    Tolerance: {settings.tolerance.text().without_trailing_zeros()} ppm
    Proteins: {counts.proteins}
    Peptides: {counts.peptides}
    Peptides that have a B, an X or a Z, and so can't match: {counts.ambiguous_peptides}
    Matches: {counts.matches}

    Positions count from 1. {about_masses(chemistry)}
    Your masses were matched as you uploaded them, before any rounding.

    """
}

fn listed(list: [Modification]) -> Text {
  if list.is_empty() { "none" } else { modifications.labels(list).join(", ") }
}

fn about_masses(chemistry: Chemistry) -> Text {
  if chemistry.is_plain() {
    return """
      Masses are neutral and monoisotopic, in microdaltons.
      observed_uda is your mass, rounded to the nearest microdalton.
      An error is observed_uda less the peptide's mass.
      """
  }

  proton = match chemistry.ion {
    :neutral => ""
    :protonated => " and a proton"
  }

  """
    Masses are monoisotopic, in microdaltons.
    mass_uda is the peptide's neutral mass, without modifications.
    expected_uda is that plus the row's modifications{proton}, and is {chemistry.ion.label}.
    observed_uda is your mass, rounded to the nearest microdalton, and was taken to be {chemistry.ion.label}.
    An error is observed_uda less expected_uda.
    """
}

fn failure_message(name: Str, failure: Failure) -> Message {
  advice = match failure {
    :too_many_matches =>
      "it has too many matches. Try a lower tolerance, or fewer proteins or masses."
    :over_quota => "you have no room left for its results. Delete some other digests."
    :unreadable_upload(refusal) =>
      "the server no longer accepts one of its files. Download it, and correct this:\n\n{refusal}"
  }

  text = """
    Your digest {name} failed, because {advice}

    When you submit it again, give it another name, or delete this one first.

    """
  Message { subject: "Digest {name} failed", text }
}
