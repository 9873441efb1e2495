// Sends email through the operator's SMTP relay.
import error
import settings
import smtp
import server/mail
import ./deployment

pub fn relay() -> mail.Relay {
  without_login = mail.relay("SMTP")
  if settings.has("SMTP_LOGIN") {
    without_login.with_login_from_env("SMTP_LOGIN")
  } else {
    without_login
  }
}

pub data Message { subject: Text, text: Text, attachments: List<smtp.Attachment> = [] }

// Makes one attempt, for a job to repeat. Mailboxes hide a second email that has the same `key`,
// unless it's "".
pub fn try_send(to: smtp.Address, key: Str, take message: Message) -> error.Verdict<Text> {
  // It goes to that address alone, with all of its attachments.
  claim before mail.try_send(_, email) {
    email.to.size == 1
      and email.to[0].address == to
      and email.cc.is_empty()
      and email.bcc.is_empty()
      and email.attachments == (old message).attachments
  }

  claim if result is :done(_) { mail.try_send returned :done(_) }

  sender = deployment.get().sender
  mail.try_send(key, smtp.Mail {
    sender: smtp.Mailbox { name: "Peptide Digest Mass Matcher", address: sender },
    to: [smtp.Mailbox { name: "", address: to }],
    subject: message.subject,
    text: message.text,
    attachments: message.attachments,
  })
}
