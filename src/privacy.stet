// Proves that a sender can't find out what the other side said. Nothing calls this code.
part of state

// Whether the person has the same inbox, records, open secrets and quota left in both states.
// Everything else may differ.
pub spec fn State.looks_same_to(self, other: State, person: Name) -> Bool {
  @inboxes.of(person) == other.inboxes.of(person)
    and @seen.is_same_for(other.seen, person)
    and @trails.is_same_for(other.trails, person)
    and @secrets.is_same_for(other.secrets, person)
    and @spent.row(person) == other.spent.row(person)
}

// Whether this state still looks like the earlier one to everybody who has been sent nothing since.
pub spec fn State.spares_outsiders(self, earlier: State) -> Bool {
  every person: Name {
    @inboxes.of(person).size > earlier.inboxes.of(person).size or @looks_same_to(earlier, person)
  }
}

type Reply = accepted(Receipt) | rejected(Rejection)

fn State.reply_to(edit self, rooms: Rooms, quota: Int, message: Message, origin: Origin) -> Reply {
  :accepted(@say(rooms, quota, message, origin) catch reason { return :rejected(reason) })
}

// **No probing.** If two states look the same to a sender, their message gets the same reply in
// both, and the states still look the same afterward, with the same new events and quota.
pub fn others_words_change_nothing(
  edit a: State,
  edit b: State,
  rooms: Rooms,
  quota: Int,
  message: Message,
  origin: Origin,
) -> ProofOnly<Bool> fails nothing {
  proved require a.looks_same_to(b, message.sender)
  claim result

  proof if rooms.members_for(message.sender, message.room) is some(audience) {
    same_draft(a, b, message, audience, origin)
    same_ask(a, b, message.sender, a.draft_of(message, audience, origin))
  }

  reply_in_a = a.reply_to(rooms, quota, message, origin)
  reply_in_b = b.reply_to(rooms, quota, message, origin)
  prove reply_in_a == reply_in_b
  prove a.inboxes.of(message.sender) == b.inboxes.of(message.sender)
  prove a.seen.is_same_for(b.seen, message.sender)
  proof_only(reply_in_a == reply_in_b and a.looks_same_to(b, message.sender))
}

fn State.reply_to_forward(
  edit self,
  rooms: Rooms,
  quota: Int,
  sender: Name,
  number: Int,
  room: Name,
) -> Reply {
  :accepted(@forward(rooms, quota, sender, number, room) catch reason { return :rejected(reason) })
}

// **Nor by forwarding,** whichever number they try.
pub fn others_words_change_no_forward(
  edit a: State,
  edit b: State,
  rooms: Rooms,
  quota: Int,
  sender: Name,
  number: Int,
  room: Name,
) -> ProofOnly<Bool> fails nothing {
  proved require a.looks_same_to(b, sender)
  claim result

  proof if rooms.members_for(sender, room) is some(audience)
      and a.inboxes.message(sender, number) is some(chosen) {
    message = Message { room, sender, text: chosen.text }
    same_draft(a, b, message, audience, :forwarded)
    same_ask(a, b, sender, a.draft_of(message, audience, :forwarded))
  }

  reply_in_a = a.reply_to_forward(rooms, quota, sender, number, room)
  reply_in_b = b.reply_to_forward(rooms, quota, sender, number, room)
  prove reply_in_a == reply_in_b
  prove a.spent.row(sender) == b.spent.row(sender)
  prove a.inboxes.of(sender) == b.inboxes.of(sender)
  prove a.seen.is_same_for(b.seen, sender)
  proof_only(reply_in_a == reply_in_b and a.looks_same_to(b, sender))
}

proof fn same_draft(a: State, b: State, message: Message, audience: List<Name>, origin: Origin) {
  require a.looks_same_to(b, message.sender)
  claim if a.draft_of(message, audience, origin) returns in_a
      and b.draft_of(message, audience, origin) returns in_b {
    identical(in_a, in_b)
  }

  drafts.ignores_what_others_saw(
    a.seen, b.seen, a.trails, b.trails, a.inboxes, b.inboxes, a.secrets, b.secrets, message,
    audience,
  )
}

proof fn same_ask(a: State, b: State, author: Name, draft: Draft) {
  require a.looks_same_to(b, author)
  claim if a.ask_notice(author, draft) returns in_a and b.ask_notice(author, draft) returns in_b {
    in_a == in_b
  }
}
