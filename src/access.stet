// Who may see what: a researcher sees their own digests, and nobody else does. Other modules look
// inside a row only through these functions.
import server/http
import server/private_rows { Private, Reader }
import server/saved_state { Tx }
import ./state { Digest, State }

// Who is asking. The field is private, so that a handler can't read a row itself.
pub check Viewer { reader: Reader }

pub fn viewer_for(caller: http.SignedIn<Text>) -> Viewer {
  claim result.reader.owner == caller.id

  Viewer { reader: private_rows.read_as(caller.id) }
}

// Who a change is for, which a handler can't set.
pub fn writer_for(tx: Tx) -> Viewer {
  claim result.reader.owner == tx.user_id

  Viewer { reader: private_rows.read_as(tx.user_id) }
}

pub fn Viewer.researcher(self) -> Str { @reader.owner }

pub fn Viewer.key(self, name: Str) -> (Text, Text) { (@researcher(), name) }

// Returns none if the digest is someone else's.
pub fn read_digest(viewer: Viewer, stored: Private<Digest>) -> Digest? {
  claim if result is not none { stored.owner == viewer.reader.owner }

  stored.read(viewer.reader)
}

// Returns the viewer's own digest of this name.
pub fn find_digest(state: State, viewer: Viewer, name: Str) -> Digest? {
  read_digest(viewer, try state.digests.get(viewer.key(name)))
}
