// Who may see what: a researcher sees their own digests, and nobody else does. Other modules look
// inside a row only through these functions.
import json { Json }
import server/http
import server/private_rows { Private, Reader }
import server/saved_state { Tx }
import ./state { Chunk, ChunkKey, Digest, State }

// Who is asking. The field is private, so that a handler can't read a row itself.
pub check Viewer { reader: Reader }

pub fn viewer_for(caller: http.SignedIn<Text>) -> Viewer {
  claim result.reader.owner == caller.id

  Viewer { reader: private_rows.read_as(caller.id) }
}

// Who a change is for, which a handler can't set.
pub fn writer_for(tx: Tx) -> Viewer {
  claim result.reader.owner == tx.user_id

  Viewer { reader: private_rows.read_as(tx.user_id) }
}

pub fn Viewer.researcher(self) -> Str { @reader.owner }

pub fn Viewer.key(self, name: Str) -> (Text, Text) { (@researcher(), name) }

// Returns none if the digest is someone else's.
pub fn read_digest(viewer: Viewer, stored: Private<Digest>) -> Digest? {
  claim if result is not none { stored.owner == viewer.reader.owner }

  stored.read(viewer.reader)
}

// Returns the viewer's own digest of this name.
pub fn find_digest(state: State, viewer: Viewer, name: Str) -> Digest? {
  read_digest(viewer, try state.digests.get(viewer.key(name)))
}

// What a job holds, so that it can work on one digest when its researcher isn't there.
pub type Ticket { pub readonly researcher: Text, pub readonly name: Text, id: Text }
pub Ticket is Json { is_saved = true }

pub fn Viewer.ticket(self, name: Str, digest: Digest) -> Ticket {
  Ticket { researcher: @researcher(), name, id: digest.id }
}

pub fn Ticket.key(self) -> (Text, Text) { (@researcher, @name) }

pub fn Ticket.chunk_key(self, kind: Str, number: Int) -> ChunkKey {
  (@researcher, @name, kind, number)
}

fn Ticket.viewer(self) -> Viewer {
  claim result.reader.owner == @researcher

  Viewer { reader: private_rows.read_as(@researcher) }
}

// Returns none if the digest has been deleted, even if another now has its name.
pub fn digest_for(state: State, ticket: Ticket) -> Digest? {
  claim if result is some(digest) { digest.id == ticket.id }

  digest = try find_digest(state, ticket.viewer(), ticket.name)
  if digest.id == ticket.id { digest } else { none }
}

pub fn chunk_for(state: State, ticket: Ticket, kind: Str, number: Int) -> Chunk? {
  stored = try state.chunks.get(ticket.chunk_key(kind, number))
  stored.read(ticket.viewer().reader)
}
