// These tests break each rule in `State.rules` on purpose. The routes never do, so nothing else
// would notice if a rule were weakened or removed.
import ./access
import ./forms { Chemistry }

fn new_digest() -> Digest {
  Digest {
    id: "1",
    submitted_at: Moment.epoch(),
    settings: search.Settings { missed_cleavages: 0, tolerance: 10 },
    sequences: attachments.fake_file(),
    masses: attachments.fake_file(),
  }
}

fn add_digest(edit state: State, owner: Str, name: Str) {
  state.digests.put((owner, name), Private(owner, new_digest()))
}

// Returns whether the rules let `user_id` make this edit, when Ann has one digest, called "gel".
fn is_allowed(user_id: Str, make_edit: fn(edit State)) -> Bool {
  var before = State {}
  add_digest(edit before, "ann", "gel")
  var after = copy before, tx = saved_state.fake_tx(user_id, Moment.epoch())
  make_edit(edit after)
  saved_state.run_rules(before, after, edit tx)
  tx.broken_rule is none
}

test "a researcher can change only their own digests" {
  expect is_allowed("ann", state => state.digests.remove(("ann", "gel")))
  expect not is_allowed("bo", state => state.digests.remove(("ann", "gel")))
  expect not is_allowed("bo", state => add_digest(edit state, "ann", "blot"))
}

test "a digest belongs to the researcher who submitted it" {
  digest = Private("ann", new_digest())
  expect not is_allowed("bo", state => state.digests.insert(("bo", "gel"), digest))
}

test "a researcher can change only their own working copies" {
  key = ("ann", "gel", "masses", 0)
  expect is_allowed("ann", state => state.chunks.put(key, Private("ann", Chunk { bytes: [] })))
  expect not is_allowed("bo", state => state.chunks.put(key, Private("ann", Chunk { bytes: [] })))
  expect not is_allowed("ann", state => state.chunks.put(key, Private("bo", Chunk { bytes: [] })))
}

// Returns whether the rules let Ann's digest go from `was` to `now`.
fn may_become(was: Digest?, now: Digest) -> Bool {
  var before = State {}, tx = saved_state.fake_tx("ann", Moment.epoch())
  if was is some(digest) { before.digests.put(("ann", "gel"), Private("ann", digest)) }
  var after = copy before
  after.digests.put(("ann", "gel"), Private("ann", now))
  saved_state.run_rules(before, after, edit tx)
  tx.broken_rule is none
}

// Its results have three parts.
fn done_digest(emails_sent: Size = 0, delivery: Delivery = :pending) -> Digest {
  parts = [0, 10, 20].map(start => Part { start, end: start + 10 })
  report = Report { file: attachments.fake_file(), counts: search.Counts {}, parts }
  Digest { ..new_digest(), outcome: :done(report), emails_sent, delivery }
}

test "a digest keeps the settings that it was given" {
  settings = each(
    search.Settings { missed_cleavages: 1, tolerance: 10 },
    search.Settings { missed_cleavages: 0, tolerance: 10.001 },
    search.Settings {
      missed_cleavages: 0,
      tolerance: 10,
      chemistry: Chemistry { ion: :protonated },
    },
  )
  expect may_become(new_digest(), done_digest())
  expect not may_become(new_digest(), Digest { ..done_digest(), settings })
}

test "a digest's outcome is saved only once" {
  failed = Digest { ..new_digest(), outcome: :failed(:over_quota) }
  expect may_become(new_digest(), failed)
  expect not may_become(done_digest(), failed)
  expect not may_become(done_digest(), new_digest())
}

test "a digest's emails are counted one at a time" {
  count: Size = each(0..=3)
  expect may_become(done_digest(1), done_digest(count)) == (count is 1 | 2)
}

test "a digest is only sent once all of its emails are" {
  expect may_become(done_digest(2), done_digest(3, :sent))
  expect may_become(done_digest(1), done_digest(1, :undeliverable))
  expect not may_become(done_digest(1), done_digest(each(1, 2), :sent))
  expect not may_become(none, Digest { ..new_digest(), delivery: :sent })
}

test "a researcher has at most 10,000 digests" {
  expect is_allowed("ann", state => for i in 1..10_000 { add_digest(edit state, "ann", "{i}") })
  expect not is_allowed("ann", state => for i in 0..10_000 { add_digest(edit state, "ann", "{i}") })
}

test "a job's ticket isn't good for a later digest of the same name" {
  var state = State {}
  add_digest(edit state, "ann", "gel")
  viewer = access.writer_for(saved_state.fake_tx("ann", Moment.epoch()))
  ticket = viewer.ticket("gel", new_digest())
  expect access.digest_for(state, ticket) is not none
  state.digests.put(("ann", "gel"), Private("ann", Digest { ..new_digest(), id: "2" }))
  expect access.digest_for(state, ticket) is none
}

test "a removed researcher's digests are deleted, and nobody else's are" {
  var state = State {}, tx = saved_state.fake_tx("ann", Moment.epoch())
  for owner in ["ann", "bo"] {
    add_digest(edit state, owner, "gel")
    for number in 0..500 {
      state.chunks.put((owner, "gel", "masses", number), Private(owner, Chunk { bytes: [] }))
    }
  }

  while state.remove_member(edit tx, "ann") {}
  expect state.chunks.size() == 500 and state.chunks.count_under("bo") == 500
  expect state.digests.size() == 1 and state.digests.has(("bo", "gel"))
}
