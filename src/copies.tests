import json

fn ticket_for(researcher: Str, name: Str) -> Ticket {
  json.decode<Ticket>(
    json.object().put("researcher", researcher).put("name", name).put("id", "1").finish()
  )
}

test "any part of a copy reads back, on each side of a chunk's edge" {
  (ticket, size) = (ticket_for("ann", "gel"), each(2 * chunk_bytes, 2 * chunk_bytes + 1))
  bytes = List.filled_by(size, at => u8(at % 251))
  var state = State {}
  save(edit state, ticket, :matches, bytes)

  edges = [0, 1, chunk_bytes - 1, chunk_bytes, chunk_bytes + 1, size - 1, size]
  for at, start in edges {
    for end in edges[at..] {
      expect read(state, ticket, :matches, start, end) == bytes[start..end]
    }
  }
}

test "removing a digest's copies leaves the others" {
  tickets = [ticket_for("ann", "gel"), ticket_for("ann", "gel2"), ticket_for("bo", "gel")]
  var state = State {}
  for ticket in tickets {
    for kind in Kind.all { save(edit state, ticket, kind, "ab") }
  }

  remove_all(edit state, tickets[0])
  expect state.chunks.size() == 6 and read(state, tickets[1], :matches, 0, 2) == "ab".bytes
}
