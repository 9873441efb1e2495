// These tests break each rule in `State.rules` on purpose. The routes never do, so nothing else
// would notice if a rule were weakened or removed.
import ./access

fn new_digest() -> Digest {
  Digest {
    id: "1",
    submitted_at: Moment.epoch(),
    settings: search.Settings { missed_cleavages: 0, tolerance: 10 },
    sequences: attachments.fake_file(),
    masses: attachments.fake_file(),
  }
}

fn add_digest(edit state: State, owner: Str, name: Str) {
  state.digests.put((owner, name), Private(owner, new_digest()))
}

// Returns whether the rules let `user_id` make this edit, when Ann has one digest, called "gel".
fn is_allowed(user_id: Str, make_edit: fn(edit State)) -> Bool {
  var before = State {}
  add_digest(edit before, "ann", "gel")
  var after = copy before, tx = saved_state.fake_tx(user_id, Moment.epoch())
  make_edit(edit after)
  saved_state.run_rules(before, after, edit tx)
  tx.broken_rule is none
}

test "a researcher can change only their own digests" {
  expect is_allowed("ann", state => state.digests.remove(("ann", "gel")))
  expect not is_allowed("bo", state => state.digests.remove(("ann", "gel")))
  expect not is_allowed("bo", state => add_digest(edit state, "ann", "blot"))
}

test "a digest belongs to the researcher who submitted it" {
  digest = Private("ann", new_digest())
  expect not is_allowed("bo", state => state.digests.insert(("bo", "gel"), digest))
}

test "a researcher can change only their own working copies" {
  key = ("ann", "gel", "masses", 0)
  expect is_allowed("ann", state => state.chunks.put(key, Private("ann", Chunk { bytes: [] })))
  expect not is_allowed("bo", state => state.chunks.put(key, Private("ann", Chunk { bytes: [] })))
  expect not is_allowed("ann", state => state.chunks.put(key, Private("bo", Chunk { bytes: [] })))
}

test "a researcher has at most 10,000 digests" {
  expect is_allowed("ann", state => for i in 1..10_000 { add_digest(edit state, "ann", "{i}") })
  expect not is_allowed("ann", state => for i in 0..10_000 { add_digest(edit state, "ann", "{i}") })
}

test "a job's ticket isn't good for a later digest of the same name" {
  var state = State {}
  add_digest(edit state, "ann", "gel")
  viewer = access.writer_for(saved_state.fake_tx("ann", Moment.epoch()))
  ticket = viewer.ticket("gel", new_digest())
  expect access.digest_for(state, ticket) is not none
  state.digests.put(("ann", "gel"), Private("ann", Digest { ..new_digest(), id: "2" }))
  expect access.digest_for(state, ticket) is none
}

test "a removed researcher's digests are deleted, and nobody else's are" {
  var state = State {}, tx = saved_state.fake_tx("ann", Moment.epoch())
  for owner in ["ann", "bo"] {
    add_digest(edit state, owner, "gel")
    for number in 0..500 {
      state.chunks.put((owner, "gel", "masses", number), Private(owner, Chunk { bytes: [] }))
    }
  }

  while state.remove_member(edit tx, "ann") {}
  expect state.chunks.size() == 500 and state.chunks.count_under("bo") == 500
  expect state.digests.size() == 1 and state.digests.has(("bo", "gel"))
}
