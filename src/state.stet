// The stored data, and the rules that every change to it follows.
import server/attachments { File }
import server/private_rows { Private }
import server/saved_state { Tx }
import server/store
import ./parts { Part }
import ./search

const max_digests_per_researcher = 10_000

// One researcher's request to digest some proteins.
pub data Digest {
  id: Text,  // This tells it from a deleted digest that had the same name.
  submitted_at: Moment,
  settings: search.Settings,
  sequences: File,
  masses: File,
  outcome: Outcome? = none,  // It has none while it waits.
  emails_sent: Size = 0,
  delivery: Delivery = :pending,
}

pub type Outcome = done(Report) | failed(Failure)
pub type Failure = too_many_matches | over_quota
pub type Delivery = pending | sent | undeliverable

// `file` lists the matches, as CSV. Each of its `parts` goes in one email.
pub data Report { file: File, counts: search.Counts, parts: List<Part> }

// A piece of a file's working copy (see copies.stet). Its key is its digest's, then the kind of
// file, and then its number.
pub data Chunk { bytes: List<u8> }
pub type ChunkKey = (Text, Text, Text, Int)

// A digest's key is its researcher's id, and the name that they gave it.
pub type State {
  pub digests: store.Table<(Text, Text), Private<Digest>> = store.Table(),
  pub chunks: store.Table<ChunkKey, Private<Chunk>, store.OnDisk> = store.Table(),
}

pub State is store.Tables

pub const database = saved_state.Database<State>.new()

// Deletes a batch of the rows of a researcher who has left, and returns whether to go on. The
// library calls it as that researcher. Digests go first, since a job expects its digest's copies to
// be there.
pub fn State.remove_member(edit self, edit tx: Tx, _member_id: Str) -> Bool {
  State { digests: _, chunks: _ } = self  // A new table won't compile until it's listed here.
  not @digests.remove_range(:under(tx.user_id), limit: 1_000).is_empty()
    or not @chunks.remove_range(:under(tx.user_id), limit: 200).is_empty()
}

pub State is saved_state.Stored {
  keeps_members = true
  keeps_jobs = true
  keeps_files = true

  fn rules(before: State, after: State, edit tx: Tx) {
    State { digests, chunks } = after  // A new table won't compile until it's listed here.

    only_own = digests.all_changes(before.digests, ((owner, _), _, _) => owner == tx.user_id)
    kept_only_own = tx.keeps_rule("a researcher can change only their own digests", only_own)
    proved require kept_only_own

    // A digest's owner decides who can read it.
    true_owner = digests.all_new_values(before.digests, row => row.owner, id => id == tx.user_id)
    kept_true_owner =
      tx.keeps_rule("a digest belongs to the researcher who submitted it", true_owner)
    proved require kept_true_owner

    own_chunks = chunks.all_changes(before.chunks, ((owner, _, _, _), _, new) => {
      owner == tx.user_id and (new?.owner else owner) == owner
    })

    kept_own_chunks =
      tx.keeps_rule("a researcher can change only their own working copies", own_chunks)
    proved require kept_own_chunks

    count = digests.count_under(tx.user_id)
    tx.guard_rule(
      "a researcher has at most 10,000 digests",
      count <= max_digests_per_researcher or count <= before.digests.count_under(tx.user_id),
      message: "You have too many digests. Delete some first.",
    )
  }
}
