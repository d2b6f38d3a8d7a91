const offer = "the lowest I would accept"

type Records {
  sightings: Sightings = Sightings(),
  trails: Trails = Trails(),
  inboxes: Inboxes = Inboxes(),
}

fn draft(seen: Records, sender: Name, audience: List<Name>) -> Draft {
  message = Message { room: "room", sender, text: offer }
  Draft(seen.sightings, seen.trails, seen.inboxes, Secrets(), message, audience)
}

// Sends the offer, with every author's approval.
fn send(edit seen: Records, sender: Name, audience: List<Name>) {
  var sent = draft(seen, sender, audience)
  for credit in sent.unapproved() { sent.approve(credit.author) }

  room = rooms.parse("room: {audience.join(" ")}", audience.map(name => "{name}"))
  for reader in audience {
    number = seen.inboxes.deliver(reader, sent, proof_only(room))
    sent.leave_trail(edit seen.trails, seen.sightings, reader, number)
    sent.record_for(edit seen.sightings, reader, number)
  }
}

// Says who would have to approve the offer, and for which new readers.
fn needs(seen: Records, sender: Name, audience: List<Name>) -> List<Text> {
  draft(seen, sender, audience)
    .unapproved()
    .map(credit => "{credit.author} for {credit.new_readers.join(" ")}")
}

test "a quote needs approval just if it has new readers, even if it's the sender's own" {
  var seen = Records {}
  send(edit seen, "al", ["al", "ann", "mia"])

  sender: Name = each("al", "ann")
  expect needs(seen, sender, ["al", "ann"]).is_empty()
  expect needs(seen, sender, ["al", "ann", "bea", "bob"]) == ["al for bea bob"]
}

test "somebody who hasn't seen the words is free to use them" {
  var seen = Records {}
  send(edit seen, "al", ["al", "ann"])
  expect needs(seen, "bob", ["ann", "bob", "mia"]).is_empty()
}

test "a passage keeps its author when it's passed on" {
  var seen = Records {}
  send(edit seen, "al", ["al", "ann"])
  send(edit seen, "ann", ["ann", "mia"])
  expect needs(seen, "mia", ["bob", "mia"]) == ["al for bob"]
  expect needs(seen, "mia", ["al", "ann", "mia"]).is_empty()
}

test "two authors of the same words both have to approve, and neither learns of the other" {
  var seen = Records {}
  send(edit seen, "ann", ["ann", "mia"])
  send(edit seen, "bob", ["bob", "mia"])
  expect needs(seen, "mia", ["ann", "bob", "mia"]) == ["ann for bob", "bob for ann"]

  var both = draft(seen, "mia", ["ann", "bob", "mia"])
  both.approve("ann")
  both.approve("mia")
  expect not both.is_cleared()
  both.approve("bob")
  expect both.is_cleared()
}

test "words that everybody has heard are free, and don't reveal who said them in private" {
  var seen = Records {}
  send(edit seen, "al", ["al", "ann"])
  send(edit seen, "bob", ["ann", "bob"])
  expect needs(seen, "ann", ["ann", "bob"]).is_empty()

  send(edit seen, "ann", ["ann", "bob"])
  expect needs(seen, "bob", ["bob", "mia"]) == ["bob for mia"]
}
