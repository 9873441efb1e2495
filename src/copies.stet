// Working copies of a digest's files. An attachment can only be sent as a download, so a job reads
// one of these instead. Each is saved in the change that queues its job, and is removed once no job
// needs it.
import server/private_rows { Private }
import ./access { Ticket }
import ./state { Chunk, State }

pub type Kind = sequences | masses | matches

const chunk_bytes = 65_536

pub fn save(edit state: State, ticket: Ticket, kind: Kind, bytes: [u8]) {
  for number in 0..bytes.size.ceil_div(chunk_bytes) {
    chunk = Chunk { bytes: bytes[number * chunk_bytes..].first_items(chunk_bytes) }
    state.chunks.insert(ticket.chunk_key(kind.name, number), Private(ticket.researcher, chunk))
  }
}

// Returns the bytes `start..end`. First check, in the same `state`, that the digest is still there.
pub fn read(state: State, ticket: Ticket, kind: Kind, start: Size, end: Size) -> List<u8> {
  var bytes = List<u8>()
  bytes.reserve(end - start)
  for number in start / chunk_bytes..end.ceil_div(chunk_bytes) {
    chunk = access.chunk_for(state, ticket, kind.name, number)
      else panic("a copy is kept while a job needs it")
    offset = number * chunk_bytes
    bytes.extend(chunk.bytes[max(start - offset, 0)..min(end - offset, chunk_bytes)])
  }

  bytes
}

pub fn remove_all(edit state: State, ticket: Ticket) {
  _ = state.chunks.remove_range(:under(ticket.key()))
}
