// Emails a finished digest's outcome to its researcher, one part of the results at a time.
import error
import smtp
import server/http
import server/jobs
import server/mail
import server/private_rows { Private }
import server/saved_state { Operator, Tx }
import server/store
import ./access { Ticket }
import ./copies
import ./outbox { Message }
import ./retries { Retries }
import ./state { State, database }
import ./wording

data Emails {}

Emails is jobs.Queue {
  name = "emails"
  Value = Ticket
}

pub fn add_sender(edit router: http.Router<Text>) {
  database.background(edit router, operator => {
    with Retries = retries.FirstFailures() {
      Emails {}.run(
        database,
        :one_peer,
        attempt,
        (state, tx, ticket, answer) => record(edit state, edit tx, ticket, operator, answer),
        // The queue would give up by the date, so `attempt` decides instead.
        jobs.Options { give_up: :not_ever, try_timeout: mail.try_timeout },
      )
    }
  })
}

// Queues the digest's next email. Call this in the change that saves its outcome.
pub fn queue_email(edit tx: Tx, ticket: Ticket) {
  Emails {}.add(edit tx, ticket.researcher, ticket)
}

type Answer = accepted | undeliverable | no_longer_wanted

// A failure is tried again, until the relay refuses the email or its time has run out.
fn attempt(job: jobs.Job<Ticket>) -> Answer {
  claim if succeeds and result is :accepted { send_next(ticket: job.value) returned :accepted }

  answer = send_next(job.value, job.idempotency_key) catch e {
    if Retries.note_failure(job.idempotency_key, Clock.monotonic()) is :try_again { fail e }
    undeliverable(e)
  }

  Retries.forget(job.idempotency_key)
  answer
}

fn undeliverable(reason: error.Error) -> Answer {
  Log.line("gave up emailing a digest's outcome: {reason}")
  :undeliverable
}

fn send_next(ticket: Ticket, key: Str) -> Answer {
  // It sends this ticket's message, to the address of this ticket's researcher.
  claim before outbox.try_send(_, _, sent) {
    any next_message(_, asked) returned some(made) { asked == ticket and made == sent }
  }

  claim before outbox.try_send(to, _, _) {
    any saved_state.Database<State>.members(_) returned members {
      members.get(ticket.researcher) is some(member)
        and smtp.Address.parse_international(member.name.lower_ascii()) == some(to)
    }
  }

  claim (succeeds and result is :accepted) == (outbox.try_send returned :done(_))

  message = store.read_state(database.state(), state => next_message(state, ticket))
    else return :no_longer_wanted
  researcher = database.members().get(ticket.researcher) else return :no_longer_wanted

  // Their sign-up code went to this spelling, and a host may give Ann@ another mailbox than ann@.
  address = smtp.Address.parse_international(researcher.name.lower_ascii())
    else panic("a researcher's name is an email address")

  verdict = outbox.try_send(address, key, message)
  if verdict is :give_up(reason, _) { return undeliverable(reason) }
  jobs.require_sent(verdict)
  :accepted
}

fn record(edit state: State, edit tx: Tx, ticket: Ticket, operator: Operator, answer: Answer) {
  // An email is counted exactly when the relay has accepted it, and a refusal is never hidden.
  claim if succeeds and access.digest_for(old state, ticket) is some(was) {
    access.digest_for(state, ticket) is some(now)
      and now.emails_sent == was.emails_sent + (if answer is :accepted { 1 } else { 0 })
      and (answer is not :undeliverable or now.delivery is :undeliverable)
  }

  // While there's more to send, there's a job to send it.
  claim if succeeds and answer is :accepted and access.digest_for(state, ticket) is some(now) {
    now.delivery is :sent or queue_email(ticket: ticket) called
  }

  var digest = access.digest_for(state, ticket) else return
  match answer {
    :no_longer_wanted => return
    :undeliverable => digest.delivery = :undeliverable
    :accepted => {
      digest.emails_sent += 1
      if digest.outcome is some(:done(report)) and digest.emails_sent < report.parts.size {
        queue_email(edit tx, ticket)
      } else {
        digest.delivery = :sent
      }
    }
  }

  tx.act_for(operator, ticket.researcher)
  if digest.delivery is not :pending { copies.remove_all(edit state, ticket) }
  state.digests.put(ticket.key(), Private(ticket.researcher, digest))
}

// Returns none if the digest has been deleted.
fn next_message(state: State, ticket: Ticket) -> Message? {
  digest = try access.digest_for(state, ticket)
  match (digest.outcome else panic("an email is queued with the outcome")) {
    :done(report) => {
      part = report.parts[digest.emails_sent]
      rows = copies.read(state, ticket, :matches, part.start, part.end)
      wording.results_message(ticket.name, digest, report, rows)
    }
    :failed(failure) => wording.failure_message(ticket.name, failure)
  }
}
