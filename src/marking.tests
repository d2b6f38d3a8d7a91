// Tests what secrets cost, how many there can be, and how their terms are shown.

// Ann's message 1 has a figure. It costs two entries, and so does marking it.
fn state_with_a_figure() -> State {
  var state = State {}
  _ = state.send(:ann, :hers, "450,000")
  state
}

fn State.mark_the_figure(edit self, quota: Int = ample_quota) -> Int {
  @mark(test_rooms(), quota, "ann", 1, term("450000"))
}

test "marking costs an entry for each reader, and ending a secret is free" {
  var state = state_with_a_figure()
  expect state.mark_the_figure(3) fails Rejection.over_quota
  expect state.mark_the_figure(4) == 2
  expect state.mark_the_figure(5) fails Rejection.over_quota

  state.ignore("al", 2)
  state.lift("ann", 2)
  expect state.spent.all().to_list() == [("ann", 4)]
}

test "a secret costs as much as a passage, but only if it holds the message" {
  var state = state_with_a_figure()
  for _ in 0..2 { _ = state.mark_the_figure() }

  (room, cost) = each((Room.hers, 2), (Room.joint, 5 * 3))
  expect state.send(:al, room, "450,000", quota: cost - 1) fails Rejection.over_quota
  _ = state.send(:al, room, "450,000", quota: cost)
}

test "a person can own 100 secrets, whatever anybody else owns" {
  var state = state_with_a_figure()
  _ = state.send(:al, :hers, "Jersey")
  for _ in 0..100 {
    _ = state.mark(test_rooms(), ample_quota, "al", 2, term("Jersey"))
    _ = state.mark_the_figure()
  }

  expect state.mark_the_figure(each(0, ample_quota)) fails Rejection.too_many

  // It takes a lift to make room for another. Secret 4 is the first of Ann's.
  state.ignore("al", 4)
  expect state.mark_the_figure() fails Rejection.too_many
  state.lift("ann", 4)
  _ = state.mark_the_figure()

  state.audiences.clear()
  expect state.mark_the_figure() fails Rejection.outdated
}

test "a message that was saved without its readers can't be marked" {
  var state = state_with_a_figure()
  state.audiences.clear()
  expect state.mark_the_figure(each(0, ample_quota)) fails Rejection.outdated
}

// Each has the letters of "Tom", but not as whole words.
table Decoy  | text: Str {
  across     | "to move"
  at_end     | "an atom"
  at_start   | "tomorrow"
  inside     | "automatic"
  accented   | "e\u{301}tom"
  soft_break | "tom\u{ad}ato"
}

table Mention | text: Str    | shown: Str {
  plain       | "Tom"        | "Tom"
  owning      | "(TOM's)"    | "TOM"
  spaced      | "t.o. m"     | "t.o. m"
  accented    | "Tom\u{301}" | "Tom\u{301}"
}

test "a term is shown where it first stands as whole words, whatever else has its letters" (
  decoys: List<Decoy>,
  marked: Mention,
  used: Mention,
  later: Mention,
) {
  before = decoys.map(decoy => decoy.text).join(" ")
  var state = State {}
  text = "{before} {marked.text} {later.text}"
  _ = state.send(:ann, :hers, text)
  _ = state.mark(test_rooms(), ample_quota, "ann", 1, term("tom"))

  // The letters between the decoys keep this from being a quote.
  others = decoys.map(decoy => "{decoy.text} x").join(" ")
  reply = "{others} {used.text} x {later.text}"
  _ = state.send(:al, :joint, reply)
  expect state.inbox(:al).last() == :notice(:held("joint", ["ann"], [used.shown]))
  expect state.inbox(:ann)[1..] == [
    :notice(:secret("hers", "ann", [marked.shown])),
    :notice(:ask("joint", "al", ["bea", "bob", "mia"], [marked.shown])),
  ]
}
