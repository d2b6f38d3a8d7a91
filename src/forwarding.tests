// Tests what forwarding costs, and that a reply has no say over a message that is sent on.

test "forwarding costs what saying the text would, even if its readers weren't saved" {
  var state = State {}
  text = "undeclared liabilities"
  _ = state.send(:ann, :hers, text)
  if each(false, true) { state.audiences.clear() }

  // With one passage, a message costs two entries for each reader.
  total = 2 * 2 + 5 * 2
  expect state.forward(test_rooms(), total - 1, "ann", 1, "joint") fails Rejection.over_quota
  expect state.forward(test_rooms(), total, "ann", 1, "joint") == :sent(2)
  expect state.spent.all().to_list() == [("ann", total)]
}

// ## Replies

// A reply that repeats part of the hearsay. It can have other words around it, or another figure.
data Echo { piece: Piece, is_from_bea: Bool, frame: Frame, has_point: Bool }

fn Echo.text(self) -> Text {
  repeated = if @has_point { @piece.text().replace("00", "0.0") } else { @piece.text() }
  "{@frame.before}{repeated}{@frame.after}"
}

// Al says the hearsay to Bea and Mia, and they reply in any of their rooms. Returns whose approval
// it then takes for one of the three to send it on.
fn needed_after(echoes: [(Echo, u8)], text: Str, sender: Person, is_forwarded: Bool) -> List<Name> {
  var state = State {}
  state.release(:al, :lawyers, text)
  for (echo, choice) in echoes {
    replier: Person = if echo.is_from_bea { :bea } else { :mia }
    own_rooms = Room.all.filter(room => room.has(replier) and room != :joint)
    state.release(replier, own_rooms[choice % own_rooms.size], echo.text())
  }

  if not is_forwarded { return state.needed_for(sender, :joint, text) }
  :held(number) = state.forward(test_rooms(), ample_quota, "al", 1, "joint") else return []
  state.awaited(sender, number)
}

// Rule 15.
test "however its readers have repeated a message, only its author has a say over it" (
  echoes: List<(Echo, u8)>,
) {
  expect needed_after(echoes, hearsay, :al, true).is_empty()
  expect needed_after(echoes, hearsay, each(Person.al, :bea, :mia), false) == ["al"]
}

test "a reply to a short message gets no say over it" (start: u8, is_from_bea: Bool) {
  text = "Take 500,000 for it now"
  var state = State {}
  state.release(:al, :lawyers, text)
  state.release(if is_from_bea { :bea } else { :mia }, :lawyers, text[1 + start % 6..])
  expect state.forward(test_rooms(), ample_quota, "al", 1, "joint") == :sent(3)
}
