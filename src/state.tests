const ann = Player { room: "hall", name: "ann" }
const bob = Player { room: "hall", name: "bob" }

test "nothing is kept of a room that everyone has left" {
  var state = State {}, tx = Tx.for_test()
  for player in [ann, bob] { state.join(edit tx, player) }
  for player in [ann, ann, bob] { state.leave(edit tx, player) }
  expect state.rooms.is_empty() and state.outboxes.is_empty()
}

test "an outbox that nobody empties stops growing, and ends its connection" {
  var state = State {}, tx = Tx.for_test()
  state.join(edit tx, ann)
  for _ in 0..1000 {
    state.join(edit tx, bob)
    state.leave(edit tx, bob)
  }

  outbox = state.take_outbox(ann)
  expect outbox.is_last and outbox.text.ends_with(".\nbye: you fell too far behind.\n")
  expect outbox.text.size < max_outbox_size + 100
}
