// How long an email that keeps failing is tried for.

const give_up_after = 72h

// When each pending email first failed, by its job's key. This isn't saved, so time when the server
// is off never counts against an email, and a restart begins its three days again.
pub type FirstFailures { by_key: Map<Text, MonotonicTime> }

pub shared port Retries = FirstFailures { note_failure, forget }

pub fn FirstFailures.new() -> FirstFailures { FirstFailures { by_key: Map() } }

pub type Next = try_again | give_up

pub fn FirstFailures.note_failure(edit self, key: Str, now: MonotonicTime) -> Next {
  first_failed_at = @by_key.get_or_insert(key, now)
  if now - first_failed_at < give_up_after { :try_again } else { :give_up }
}

// Call this once the email is no longer pending.
pub fn FirstFailures.forget(edit self, key: Str) { _ = @by_key.swap_remove(key) }
