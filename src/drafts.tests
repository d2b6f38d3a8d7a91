import ./showing

const offer = "the lowest I would accept"

type Tables {
  sightings: Sightings = Sightings(),
  trails: Trails = Trails(),
  inboxes: Inboxes = Inboxes(),
}

fn draft(tables: Tables, sender: Name, audience: List<Name>, text: Str = offer) -> Draft {
  message = Message { room: "room", sender, text }
  Draft(
    Records(sender, tables.inboxes, tables.sightings, tables.trails),
    Secrets(),
    message,
    audience,
  )
}

// Sends the offer, with every author's approval.
fn send(edit tables: Tables, sender: Name, audience: List<Name>, text: Str = offer) {
  deliver(edit tables, draft(tables, sender, audience, text))
}

fn deliver(edit tables: Tables, take sent: Draft) {
  audience = copy sent.audience
  for author in sent.awaited_authors() { sent.approve(author) }

  room = rooms.parse("room: {audience.join(" ")}", audience.map(name => "{name}"))
  for reader in audience {
    number = tables.inboxes.deliver(reader, sent, proof_only(room))
    sent.leave_trail(edit tables.trails, tables.sightings, reader, number)
    sent.record_for(edit tables.sightings, reader, number)
  }
}

// Says who would have to approve the offer, and for which new readers.
fn needs(tables: Tables, sender: Name, audience: List<Name>, text: Str = offer) -> List<Text> {
  reasons = draft(tables, sender, audience, text).unapproved()
  Set.of(reasons.map(reason => "{reason.author()} for {reason.new_readers().join(" ")}")).keys()
}

test "a quote needs approval just if it has new readers, even if it's the sender's own" {
  var tables = Tables {}
  send(edit tables, "al", ["al", "ann", "mia"])

  sender: Name = each("al", "ann")
  expect needs(tables, sender, ["al", "ann"]).is_empty()
  expect needs(tables, sender, ["al", "ann", "bea", "bob"]) == ["al for bea bob"]
}

test "somebody who hasn't seen the words is free to use them" {
  var tables = Tables {}
  send(edit tables, "al", ["al", "ann"])
  expect needs(tables, "bob", ["ann", "bob", "mia"]).is_empty()
}

test "a passage keeps its author when it's passed on" {
  var tables = Tables {}
  send(edit tables, "al", ["al", "ann"])
  send(edit tables, "ann", ["ann", "mia"])
  expect needs(tables, "mia", ["bob", "mia"]) == ["al for bob"]
  expect needs(tables, "mia", ["al", "ann", "mia"]).is_empty()
}

test "two authors of the same words both have to approve, and neither learns of the other" {
  var tables = Tables {}
  send(edit tables, "ann", ["ann", "mia"])
  send(edit tables, "bob", ["bob", "mia"])
  expect needs(tables, "mia", ["ann", "bob", "mia"]) == ["ann for bob", "bob for ann"]

  var both = draft(tables, "mia", ["ann", "bob", "mia"])
  both.approve("ann")
  both.approve("mia")
  expect not both.is_cleared()
  both.approve("bob")
  expect both.is_cleared()
}

test "words that everybody has heard are free, and don't reveal who said them in private" {
  var tables = Tables {}
  send(edit tables, "al", ["al", "ann"])
  send(edit tables, "bob", ["ann", "bob"])
  expect needs(tables, "ann", ["ann", "bob"]).is_empty()

  send(edit tables, "ann", ["ann", "bob"])
  expect needs(tables, "bob", ["bob", "mia"]) == ["bob for mia"]
}

// ## Legacy data

// Returns just what a draft had before format 4.
fn legacy_draft(tables: Tables, sender: Name, audience: List<Name>, text: Str) -> Draft {
  Draft { message, credits, .. } = draft(tables, sender, audience, text)
  saved = credits.map(it => Credit {
    passage: it.passage,
    author: it.author,
    new_readers: it.new_readers,
  })

  Draft { message, audience, credits: saved }
}

fn send_legacy(edit tables: Tables, sender: Name, audience: List<Name>, text: Str) {
  deliver(edit tables, legacy_draft(tables, sender, audience, text))
}

const side: List<Name> = ["al", "ann"]
const joint: List<Name> = ["al", "ann", "bea", "bob"]

test "a legacy public figure doesn't free a new private one" {
  var tables = Tables {}
  send_legacy(edit tables, "ann", joint, "I can pay 2.5% of the pension")
  for figure in ["25", "2.5"] {
    send(edit tables, "ann", side, "I can pay {figure}% of the pension")
  }

  expect needs(tables, "al", joint, "I can pay 25% of the pension") == ["ann for bea bob"]
  expect needs(tables, "al", joint, "I can pay 2.5% of the pension").is_empty()
}

test "legacy public halves don't free a new private sentence, but a legacy copy does" {
  var tables = Tables {}
  send_legacy(edit tables, "bob", joint, "I refuse to let him have the children at Christmas")
  send_legacy(edit tables, "bob", joint, "I am willing to let him have the children at Easter")
  (text, needed) = each(
    ("I am willing to let him have the children at Christmas", 1),
    ("I am willing to let him have the children", 0),
  )
  send(edit tables, "ann", side, text)
  expect needs(tables, "al", joint, text) == List.filled(needed, "ann for bea bob")
}

test "a legacy draft doesn't wait for a reply, and its readers still add up" {
  var tables = Tables {}
  text = "Ann will take 500,000 for the house"
  send_legacy(edit tables, "al", side, text)
  send_legacy(edit tables, "ann", side, "500,000 for the house?")
  send(edit tables, "al", ["al", "bea"], text)
  expect needs(tables, "al", joint, text) == ["al for bob"]
}

test "a legacy hold's ask shows the quoted figure, though its credits have none" {
  var tables = Tables {}
  text = "I can pay 2.5% of the pension"
  send_legacy(edit tables, "ann", side, text)
  held = legacy_draft(tables, "al", joint, "She said {text.upper_ascii()}")

  anns = Records("ann", tables.inboxes, tables.sightings, tables.trails)
  expect showing.ask_notice(anns, held) == :ask("room", "al", ["bea", "bob"], [text])
}
