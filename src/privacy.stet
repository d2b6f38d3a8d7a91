// Proves that a sender can't find out what the other side said. Nothing calls this code.
part of state

// Whether the person has the same inbox, records, open secrets and quota left in both states.
// Everything else may differ.
pub spec fn State.looks_same_to(self, other: State, person: Name) -> Bool {
  @inboxes.of(person) == other.inboxes.of(person)
    and @sightings.is_same_for(other.sightings, person)
    and @trails.is_same_for(other.trails, person)
    and @secrets.is_same_for(other.secrets, person)
    and @spent.row(person) == other.spent.row(person)
}

// Whether this state still looks like the earlier one to everybody who has been sent nothing since.
pub spec fn State.spares_outsiders(self, earlier: State) -> Bool {
  every person: Name {
    @inboxes.of(person).size > earlier.inboxes.of(person).size or @looks_same_to(earlier, person)
  }
}

proof fn charging_spares_outsiders(earlier: State, charged: State, later: State, sender: Name) {
  require identical(charged, State { ..earlier, spent: charged.spent })
  require charged.spent.differs_only_at(earlier.spent, sender)
  require later.spares_outsiders(charged)
  require later.inboxes.of(sender).size > earlier.inboxes.of(sender).size
  claim later.spares_outsiders(earlier)
}

type Reply = accepted(Receipt) | rejected(Rejection)

fn State.reply_to(edit self, rooms: Rooms, quota: Int, message: Message, origin: Origin) -> Reply {
  claim @has_replied(old self, result, rooms, quota, message, origin)

  :accepted(@say(rooms, quota, message, origin) catch reason { return :rejected(reason) })
}

// Whether the reply, and all that its sender can see, are what their message's draft makes them.
spec fn State.has_replied(
  self,
  earlier: State,
  reply: Reply,
  rooms: Rooms,
  quota: Int,
  message: Message,
  origin: Origin,
) -> Bool {
  opaque
  if rooms.members_for(message.sender, message.room) is some(members) {
    earlier.draft_of(message, members, origin) returns _
      and @has_answered(earlier, reply, quota, earlier.draft_of(message, members, origin))
  } else {
    reply == :rejected(:no_room) and @looks_same_to(earlier, message.sender)
  }
}

spec fn State.has_answered(self, earlier: State, reply: Reply, quota: Int, draft: Draft) -> Bool {
  opaque
  own = draft.message.sender
  total = earlier.spent_by(own) + draft.cost()
  if draft.cost() > 100_000 {
    return reply == :rejected(:too_long) and @looks_same_to(earlier, own)
  }

  if total > quota {
    return reply == :rejected(:over_quota) and @looks_same_to(earlier, own)
  }

  :accepted(receipt) = reply else return false
  @spent.row(own) is some(spent)
    and spent == total
    and identical(@secrets, earlier.secrets)
    and match receipt {
      :sent(number) => draft.is_cleared()
        and number == earlier.inboxes.of(own).size + 1
        and @inboxes.of(own) == earlier.inboxes.of(own) + [some(:message(draft.message))]
        and draft.is_recorded(earlier.sightings, @sightings, own, number)
        and draft.has_left_trail(earlier.trails, @trails, earlier.sightings, own, number)
      :held(number) => not draft.is_cleared()
        and number == earlier.inboxes.of(own).size + 1
        and @has_told_sender(earlier, draft, number)
        and identical(@sightings, earlier.sightings)
        and identical(@trails, earlier.trails)
    }
}

// **No probing.** If two states look the same to a sender, their message gets the same reply in
// both, and the states still look the same afterward, with the same new events and quota.
pub fn others_words_change_nothing(
  edit a: State,
  edit b: State,
  rooms: Rooms,
  quota: Int,
  message: Message,
  origin: Origin,
) -> ProofOnly<Bool> fails nothing {
  proved require a.looks_same_to(b, message.sender)
  claim result

  spec before = (a, b)
  replies = (a.reply_to(rooms, quota, message, origin), b.reply_to(rooms, quota, message, origin))
  proof same_reply(before, (a, b), replies, rooms, quota, message, origin)
  proof_only(replies.0 == replies.1 and a.looks_same_to(b, message.sender))
}

fn State.reply_to_forward(
  edit self,
  rooms: Rooms,
  quota: Int,
  sender: Name,
  number: Int,
  room: Name,
) -> Reply {
  claim if (old @inboxes).message(sender, number) is some(chosen) and chosen.sender == sender {
    @has_replied(
      old self,
      result,
      rooms,
      quota,
      Message { room, sender, text: chosen.text },
      :forwarded,
    )
  } else {
    identical(self, old self)
      and result
        == :rejected(if rooms.members_for(sender, room) is none { :no_room } else { :not_found })
  }

  :accepted(@forward(rooms, quota, sender, number, room) catch reason { return :rejected(reason) })
}

// **Nor by forwarding,** whichever number they try.
pub fn others_words_change_no_forward(
  edit a: State,
  edit b: State,
  rooms: Rooms,
  quota: Int,
  sender: Name,
  number: Int,
  room: Name,
) -> ProofOnly<Bool> fails nothing {
  proved require a.looks_same_to(b, sender)
  claim result

  spec before = (a, b)
  prove a.inboxes.message(sender, number) == b.inboxes.message(sender, number)
  replies = (
    a.reply_to_forward(rooms, quota, sender, number, room),
    b.reply_to_forward(rooms, quota, sender, number, room),
  )
  proof if before.0.inboxes.message(sender, number) is some(chosen) and chosen.sender == sender {
    same_reply(
      before,
      (a, b),
      replies,
      rooms,
      quota,
      Message { room, sender, text: chosen.text },
      :forwarded,
    )
  }

  proof_only(replies.0 == replies.1 and a.looks_same_to(b, sender))
}

proof fn same_reply(
  before: (State, State),
  after: (State, State),
  replies: (Reply, Reply),
  rooms: Rooms,
  quota: Int,
  message: Message,
  origin: Origin,
) {
  require before.0.looks_same_to(before.1, message.sender)
  require after.0.has_replied(before.0, replies.0, rooms, quota, message, origin)
  require after.1.has_replied(before.1, replies.1, rooms, quota, message, origin)
  claim replies.0 == replies.1 and after.0.looks_same_to(after.1, message.sender)

  if rooms.members_for(message.sender, message.room) is some(members) {
    same_draft(before.0, before.1, message, members, origin)
    same_answer(before, after, replies, quota, before.0.draft_of(message, members, origin))
  }
}

proof fn same_answer(
  before: (State, State),
  after: (State, State),
  replies: (Reply, Reply),
  quota: Int,
  draft: Draft,
) {
  require before.0.looks_same_to(before.1, draft.message.sender)
  require after.0.has_answered(before.0, replies.0, quota, draft)
  require after.1.has_answered(before.1, replies.1, quota, draft)
  claim replies.0 == replies.1 and after.0.looks_same_to(after.1, draft.message.sender)

  own = draft.message.sender
  unfold after.0.has_answered(before.0, replies.0, quota, draft)
  unfold after.1.has_answered(before.1, replies.1, quota, draft)
  same_ask(before.0, before.1, own, draft)
  if replies.0 is :accepted(:sent(number)) {
    drafts.leaves_same_trail(
      draft,
      (before.0.trails, before.1.trails),
      (after.0.trails, after.1.trails),
      (before.0.sightings, before.1.sightings),
      own,
      number,
    )
  }
}

proof fn same_draft(a: State, b: State, message: Message, audience: List<Name>, origin: Origin) {
  require a.looks_same_to(b, message.sender)
  claim if a.draft_of(message, audience, origin) returns in_a
      and b.draft_of(message, audience, origin) returns in_b {
    identical(in_a, in_b)
  }

  own = message.sender
  drafts.ignores_what_others_saw(
    a.records_of(own),
    b.records_of(own),
    a.secrets,
    b.secrets,
    message,
    audience,
  )
}

proof fn same_ask(a: State, b: State, author: Name, draft: Draft) {
  require a.looks_same_to(b, author)
  claim if a.ask_notice(author, draft) returns in_a and b.ask_notice(author, draft) returns in_b {
    in_a == in_b
  }

  showing.same_ask(a.records_of(author), b.records_of(author), draft)
}
