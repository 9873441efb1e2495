// Sends email through the operator's SMTP relay.
import settings
import smtp
import server/jobs
import server/mail

// The operator's settings for email, which main provides as a `settings.Given`.
pub data Options { sender: smtp.Address }

pub fn read_options() -> Options {
  sender = settings.parsed("MAIL_FROM", text => smtp.Address.parse(text), "an email address")
    else fail settings.invalid("MAIL_FROM", "it isn't set")
  Options { sender }
}

pub fn relay() -> mail.Relay {
  without_login = mail.relay("SMTP")
  if settings.has("SMTP_LOGIN") {
    without_login.with_login_from_env("SMTP_LOGIN")
  } else {
    without_login
  }
}

pub data Message { subject: Text, text: Text }

// Makes one attempt, for a job to repeat. Mailboxes hide a second email that has the same `key`,
// unless it's "".
pub fn send(to: smtp.Address, key: Str, take message: Message) {
  sender = settings.Given<Options>.get().sender
  jobs.require_sent(mail.try_send(key, smtp.Mail {
    sender: smtp.Mailbox { name: "Peptide Digest Mass Matcher", address: sender },
    to: [smtp.Mailbox { name: "", address: to }],
    subject: message.subject,
    text: message.text,
  }))
}
