// What the server's operator chooses, in environment variables.
import settings
import smtp

pub data Deployment {
  sender: smtp.Address,
  max_attachment_bytes: Size,
  max_results_bytes: Size,
  quota_bytes: Size,
}

pub fn read() -> Deployment {
  sender = settings.parsed("MAIL_FROM", text => smtp.Address.parse(text), "an email address")
    else fail settings.invalid("MAIL_FROM", "it isn't set")
  Deployment {
    sender,
    // The least has room for the longest unmodified row. The default is under 10 MB in base64.
    max_attachment_bytes: settings.int("MAX_ATTACHMENT_BYTES", 30_000, 1_000_000_000)
      else 7_000_000,
    // Their working copy is saved in one change, which can be at most 64 MiB.
    max_results_bytes: settings.int("MAX_RESULTS_BYTES", 1_000, 60_000_000) else 60_000_000,
    quota_bytes: settings.int("QUOTA_BYTES", 1_000, 1 << 50) else 1_000_000_000,
  }
}

// Returns what main read.
pub fn get() -> Deployment { settings.Given<Deployment>.get() }
