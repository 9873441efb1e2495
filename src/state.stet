// The stored data, and the rules that every change to it follows.
import server/attachments { File }
import server/private_rows { Private }
import server/saved_state { Tx }
import server/store
import ./access
import ./parts { Part }
import ./search

const max_digests_per_researcher = 10_000

// One researcher's request to digest some proteins.
pub data Digest {
  id: Text,  // This tells it from a deleted digest that had the same name.
  submitted_at: Moment,
  settings: search.Settings,
  sequences: File,
  masses: File,
  outcome: Outcome? = none,  // It has none while it waits.
  emails_sent: Size = 0,
  delivery: Delivery = :pending,
}

fn Digest.as_submitted(self) -> Digest {
  Digest { ..self, outcome: none, emails_sent: 0, delivery: :pending }
}

// Results take an email for each part, and anything else takes one.
fn Digest.emails_due(self) -> Size {
  if @outcome is some(:done(report)) { report.parts.size } else { 1 }
}

pub type Outcome = done(Report) | failed(Failure)
pub type Delivery = pending | sent | undeliverable

// `refusal` is what the reply to an upload of the digest's files would have said.
pub type Failure = too_many_matches | over_quota | unreadable_upload(refusal: Text)

// `file` lists the matches, as CSV. Each of its `parts` goes in one email.
pub data Report { file: File, counts: search.Counts, parts: List<Part> }

// A piece of a file's working copy (see copies.stet). Its key is its digest's, then the kind of
// file, and then its number.
pub data Chunk { bytes: List<u8> }
pub type ChunkKey = (Text, Text, Text, Int)

// A digest's key is its researcher's id, and the name that they gave it.
pub type State {
  pub digests: store.Table<(Text, Text), Private<Digest>> = store.Table(),
  pub chunks: store.Table<ChunkKey, Private<Chunk>, store.OnDisk> = store.Table(),
}

pub State is store.Tables

pub const database = saved_state.Database<State>.new()

// Deletes a batch of the rows of a researcher who has left, and returns whether to go on. The
// library calls it as that researcher. Digests go first, since a job expects its digest's copies to
// be there.
pub fn State.remove_member(edit self, edit tx: Tx, _member_id: Str) -> Bool {
  State { digests: _, chunks: _ } = self  // A new table won't compile until it's listed here.
  not @digests.remove_range(:under(tx.user_id), limit: 1_000).is_empty()
    or not @chunks.remove_range(:under(tx.user_id), limit: 200).is_empty()
}

// Whether `rule` holds of each digest that a change saves, as it was and as it is now. A new one
// was as it's submitted. A change can only save its own researcher's, so this reads no others.
fn all_edits(before: State, after: State, tx: Tx, rule: fn(Digest, Digest) -> Bool) -> Bool {
  viewer = access.writer_for(tx)
  after.digests.all_changes(before.digests, (_, old_row, new_row) => {
    now = access.read_digest(viewer, new_row else return true) else return true
    was = old_row else return rule(now.as_submitted(), now)
    rule(access.read_digest(viewer, was) else return true, now)
  })
}

pub State is saved_state.Stored {
  keeps_members = true
  keeps_jobs = true
  keeps_files = true

  fn rules(before: State, after: State, edit tx: Tx) {
    State { digests, chunks } = after  // A new table won't compile until it's listed here.

    only_own = digests.all_changes(before.digests, ((owner, _), _, _) => owner == tx.user_id)
    kept_only_own = tx.keeps_rule("a researcher can change only their own digests", only_own)
    proved require kept_only_own

    // A digest's owner decides who can read it.
    true_owner = digests.all_new_values(before.digests, row => row.owner, id => id == tx.user_id)
    kept_true_owner =
      tx.keeps_rule("a digest belongs to the researcher who submitted it", true_owner)
    proved require kept_true_owner

    own_chunks = chunks.all_changes(before.chunks, ((owner, _, _, _), _, new) => {
      owner == tx.user_id and (new?.owner else owner) == owner
    })

    kept_own_chunks =
      tx.keeps_rule("a researcher can change only their own working copies", own_chunks)
    proved require kept_own_chunks

    request_is_fixed =
      all_edits(before, after, tx, (was, now) => now.as_submitted() == was.as_submitted())
    kept_request =
      tx.keeps_rule("a digest keeps the settings and files that it was given", request_is_fixed)
    proved require kept_request

    outcome_is_fixed =
      all_edits(before, after, tx, (was, now) => was.outcome is none or now.outcome == was.outcome)
    kept_outcome = tx.keeps_rule("a digest's outcome is saved only once", outcome_is_fixed)
    proved require kept_outcome

    no_part_skipped =
      all_edits(before, after, tx, (was, now) => 0 <= now.emails_sent - was.emails_sent <= 1)
    kept_order = tx.keeps_rule("a digest's emails are counted one at a time", no_part_skipped)
    proved require kept_order

    sent_whole = all_edits(before, after, tx, (was, now) => {
      was.delivery is :sent or now.delivery is not :sent or now.emails_sent >= now.emails_due()
    })

    kept_sent_whole = tx.keeps_rule("a digest is only sent once all of its emails are", sent_whole)
    proved require kept_sent_whole

    count = digests.count_under(tx.user_id)
    tx.guard_rule(
      "a researcher has at most 10,000 digests",
      count <= max_digests_per_researcher or count <= before.digests.count_under(tx.user_id),
      message: "You have too many digests. Delete some first.",
    )
  }
}
