// Proves that a researcher can't learn of another's digests by name. Nothing calls this code.
part of digests

type Answer = found(Digest) | refused(error.Error)

fn answer_to(state: State, caller: SignedIn<Text>, name: Str) -> Answer {
  viewer = access.viewer_for(caller)
  :found(look_up(state, viewer, name) catch refusal { return :refused(refusal) })
}

// Adding, changing or removing someone else's digest makes no difference to what a caller finds
// under any name, or to how they're refused.
pub fn others_digests_change_no_lookup(
  edit state: State,
  caller: SignedIn<Text>,
  name: Str,
  other_key: (Text, Text),
  other_row: Private<Digest>?,
) -> ProofOnly<Bool> fails nothing {
  claim result

  if other_key.0 == caller.id { return proof_only(true) }
  before = answer_to(state, caller, name)
  if other_row is some(row) {
    state.digests.put(other_key, row)
  } else {
    state.digests.remove(other_key)
  }

  after = answer_to(state, caller, name)
  proof_only(identical(before, after))
}
