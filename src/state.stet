// The saved data, and the commands that change it. Each one edits a draft of the State, which is
// discarded if the command is rejected.
part forwarding, marking, validity, privacy

import server/saved_state
import server/store
import ./drafts { Draft, Message }
import ./inboxes { Inboxes, Notice, Outcome }
import ./passages { Passage, Term }
import ./records { Records }
import ./rejection { Rejection }
import ./rooms { Name, Rooms }
import ./secrets { Secret, Secrets }
import ./showing { held_notice }
import ./sightings { Sightings }
import ./trails { Trails }

// Everybody else waits while a message is saved. The longest text, with no spaces and in the
// largest room, costs about two thirds of this.
const max_message_cost = 100_000

// A person, and the number of an event in their inbox.
type EventKey = (Name, Int)

// `open_asks` has the number of each ask that its author has yet to answer. An author who isn't in
// it has either approved, or not been asked.
data Hold { draft: Draft, open_asks: Map<Name, Int> }
data Ask { hold: EventKey }

// Whether the person sent the hold with that key, or has an ask about it to answer.
spec fn State.is_involved(self, person: Name, key: EventKey) -> Bool {
  person == key.0 or (@holds.row(key) is some(hold) and hold.open_asks.has(person))
}

pub type State {
  pub readonly inboxes: Inboxes = Inboxes(),
  sightings: Sightings = Sightings(),
  trails: Trails = Trails(),
  pub readonly secrets: Secrets = Secrets(),
  spent: store.Table<Name, Int> = store.Table(),  // what each person's commands have cost so far

  // Each message's readers, under the key of its sender's copy. Messages that were sent before
  // format 3 (saved/0003) have no row.
  audiences: store.Table<EventKey, List<Name>> = store.Table(),

  // These have only what's still open, under the key of the notice that announced it.
  holds: store.Table<EventKey, Hold> = store.Table(),
  asks: store.Table<EventKey, Ask> = store.Table(),
}

pub State is store.Tables { sightings as "seen" }

pub const database = saved_state.Database<State>.new()

pub State is saved_state.Stored {
  fn rules(before: State, after: State, edit tx: saved_state.Tx) {
    inboxes_only_grow = after.inboxes.only_grew_since(before.inboxes)
    kept_inboxes =
      tx.keeps_rule("what a person was sent is never changed or removed", inboxes_only_grow)
    proved require kept_inboxes
  }
}

fn State.records_of(self, person: Name) -> Records {
  Records(person, @inboxes, @sightings, @trails)
}

// ## Sending

// Each has the number of the event that the sender gets.
pub type Receipt = sent(Int) | held(Int)

// Whether the sender has typed a message, or has chosen one of their own to forward.
pub type Origin = typed | forwarded

pub fn State.say(
  edit self,
  rooms: Rooms,
  quota: Int,
  message: Message,
  origin: Origin = :typed,
) -> Receipt {
  // **Only a room's members can write to it.**
  claim (fails Rejection.no_room) == (rooms.members_for(message.sender, message.room) is none)

  // **A member's message is accepted** unless it costs too much. It's sent at once, and recorded,
  // unless somebody has to approve it.
  claim if rooms.members_for(message.sender, message.room) is some(members)
      and (old self).draft_of(message, members, origin) returns draft {
    succeeds
        == (draft.cost() <= 100_000 and (old self).spent_by(message.sender) + draft.cost() <= quota)
      and if succeeds {
        @spent_by(message.sender) == (old self).spent_by(message.sender) + draft.cost()
          and match result {
            :sent(_) => draft.is_cleared() and @has_recorded(draft)
            :held(number) =>
              not draft.is_cleared() and @holds.row((message.sender, number))?.draft == draft
          }
      }
  }

  // **Only they get the message,** and each of them gets it once.
  claim if succeeds and result is :sent(_) {
    rooms.members_for(message.sender, message.room) is some(members)
      and @inboxes.adds(old @inboxes, :message(message), members)
  }

  // **Private words wait for their author.** If a member has never been sent a passage that the
  // sender has seen, a message with its letters is held until each of its authors approves,
  // unless it's an echo. Only the sender of a forwarded message can have approved already.
  claim every passage: Passage {
    every author: Name {
      if succeeds
          and (old self).is_valid()
          and (old self).would_reveal(rooms, message, passage, author)
          and (origin is :typed or author != message.sender) {
        result is :held(number)
          and @holds.row((message.sender, number)) is some(hold)
          and hold.draft.message == message
          and hold.draft.is_for_members(rooms)
          and hold.draft.awaits(author)
      }
    }
  }

  // **A secret waits for its owner,** if the sender has it open and its term would leave its
  // circle.
  claim every secret: Secret {
    if succeeds
        and rooms.members_for(message.sender, message.room) is some(members)
        and (old @secrets).forbids(message.sender, secret, message.text, members) {
      result is :held(number)
        and @holds.row((message.sender, number)) is some(hold)
        and hold.draft.message == message
        and hold.draft.audience == members
        and hold.draft.awaits(secret.owner)
    }
  }

  claim before Inboxes.notify(_, addressee, notice) {
    if notice is :held(_, _, _) { addressee == message.sender }
  }

  claim before Inboxes.notify(_, _, notice) { notice is not :secret(_, _, _) }

  // **Nobody else hears of a held message,** unless their approval alone would deliver it to them.
  claim before Inboxes.notify(_, addressee, _) {
    addressee == message.sender
      or (rooms.members_for(message.sender, message.room) is some(members)
        and (old self).draft_of(message, members, origin).is_up_to(addressee, []))
  }

  // What the sender is told of a hold depends on nobody's records but their own.
  claim if succeeds
      and result is :held(number)
      and @holds.row((message.sender, number)) is some(hold) {
    @has_told_sender(old self, hold.draft, number)
  }

  // No other hold changes, and each ask that's opened is about this one.
  claim if succeeds {
    match result {
      :sent(_) => identical(@holds, old @holds) and identical(@asks, old @asks)
      :held(number) => @opens_hold(old self, (message.sender, number))
    }
  }

  claim if succeeds and (old self).is_valid() { @is_valid() }
  claim if succeeds { @spares_outsiders(old self) }
  claim if succeeds { @inboxes.keeps_rows_of(old @inboxes) }

  audience = rooms.members_for(message.sender, message.room) else fail Rejection.no_room
  draft = @draft_of(message, audience, origin)
  prove every passage: Passage {
    every author: Name {
      if @is_valid()
          and @would_reveal(rooms, message, passage, author)
          and (origin is :typed or author != message.sender) {
        draft.awaits(author)
      }
    }
  } by {
    old_news_was_sent(self, message.sender, passage, draft.audience)
  }

  prove every secret: Secret {
    if @secrets.forbids(message.sender, secret, message.text, audience) {
      draft.awaits(secret.owner)
    }
  }

  @charge(message.sender, draft.cost(), quota)
  spec charged = self
  receipt: Receipt = if draft.is_cleared() {
    @deliver(rooms, draft)
    :sent(@inboxes.latest(message.sender))
  } else {
    :held(@hold(draft))
  }

  proof charging_spares_outsiders(old self, charged, self, message.sender)
  receipt
}

// Choosing a message to forward is its sender's approval, and nobody else's. It isn't even theirs
// if one of their own secrets holds the message, since they may have mistyped its number.
fn State.draft_of(self, message: Message, audience: List<Name>, origin: Origin) -> Draft {
  claim Draft(@records_of(message.sender), @secrets, message, audience) returns _
  spec as_said = Draft(@records_of(message.sender), @secrets, message, audience)
  claim if origin is :forwarded
      and as_said.awaits(message.sender)
      and not @would_expose_own_secret(message, audience) {
    result.adds_approval(as_said, message.sender)
  } else {
    identical(result, as_said)
  }

  var draft = Draft(@records_of(message.sender), @secrets, message, audience)
  sender = message.sender
  if origin is :forwarded
      and draft.awaited_authors().has(sender)
      and not draft.exposures.any(exposure => exposure.secret.owner == sender) {
    draft.approve(sender)
  }

  draft
}

spec fn State.would_expose_own_secret(self, message: Message, audience: [Name]) -> Bool {
  any secret: Secret {
    secret.owner == message.sender
      and @secrets.forbids(message.sender, secret, message.text, audience)
  }
}

// Whether the message has the author's passage, not as an echo, and would reach somebody else whose
// inbox doesn't.
spec fn State.would_reveal(
  self,
  rooms: Rooms,
  message: Message,
  passage: Passage,
  author: Name,
) -> Bool {
  passage.is_in(message.text)
    and rooms.members_for(message.sender, message.room) is some(members)
    and (any member in members { member != author and not @inboxes.was_sent(member, passage) })
    and @sightings.sources(message.sender, passage) is some(sources)
    and @sightings.first_message(message.sender, passage) is some(first)
    and any source in sources {
      source.author == author
        and not drafts.may_be_echo(
          @records_of(message.sender),
          message.text,
          members,
          author,
          max(source.since, first),
        )
    }
}

spec fn State.spent_by(self, sender: Name) -> Int { @spent.row(sender) else 0 }

// Whether each of the draft's readers has each of its own passages on record, with its author.
spec fn State.has_recorded(self, draft: Draft) -> Bool {
  every reader in draft.audience {
    every credit in draft.credits {
      if credit.is_passed_on {
        @sightings.knows_author(reader, credit.passage, credit.author)
      }
    }
  }
}

spec fn State.opens_hold(self, earlier: State, key: EventKey) -> Bool {
  earlier.holds.row(key) is none
    and @holds.differs_only_at(earlier.holds, key)
    and @opens_asks(earlier, key)
}

// Whether each new ask is for that hold, and has the number of a new notice to its author.
spec fn State.opens_asks(self, earlier: State, hold: EventKey) -> Bool {
  every key: EventKey {
    if @asks.row(key) is some(ask) and earlier.asks.row(key) != some(ask) {
      ask.hold == hold
        and earlier.inboxes.of(key.0).size < key.1 <= @inboxes.of(key.0).size
        and @inboxes.of(key.0)[key.1 - 1] is some(:notice(:ask(_, _, _, _)))
    }
  }
}

// A held message is paid for at once, so that an approval is never refused for the sender's quota.
fn State.charge(edit self, sender: Name, cost: Int, quota: Int) {
  if cost > max_message_cost { fail Rejection.too_long }
  total = (@spent.get(sender) else 0) + cost
  if total > quota { fail Rejection.over_quota }
  @spent.put(sender, total)
}

fn State.deliver(edit self, rooms: Rooms, draft: Draft) {
  proved require draft.is_cleared() and draft.is_for_members(rooms)

  // Each member gets the message once, and nobody else gets anything.
  claim @inboxes.adds(old @inboxes, :message(draft.message), draft.audience)
  claim @inboxes.keeps_rows_of(old @inboxes)

  // Their records get its passages, and nobody else's change.
  claim @has_recorded(draft)
  claim every person: Name {
    if draft.audience.has(person) {
      draft.is_recorded(old @sightings, @sightings, person, @inboxes.of(person).size)
        and draft.has_left_trail(
          old @trails,
          @trails,
          old @sightings,
          person,
          @inboxes.of(person).size,
        )
    } else {
      @sightings.is_same_for(old @sightings, person) and @trails.is_same_for(old @trails, person)
    }
  }

  // Its sender can mark it later, for just these readers.
  spec own = draft.message.sender
  claim any key: EventKey {
    key.0 == own and key.1 == @inboxes.of(own).size and @audiences.row(key) == draft.audience
  }

  claim if (old self).is_valid() and draft.rests_on(old @inboxes) { @is_valid() }
  claim @spares_outsiders(old self)

  for at, reader in draft.audience {
    invariant every person: Name {
      if draft.audience[..at].has(person) {
        draft.is_recorded(old @sightings, @sightings, person, @inboxes.of(person).size)
      } else {
        @sightings.is_same_for(old @sightings, person)
      }
    }

    invariant every person: Name {
      if draft.audience[..at].has(person) {
        draft.has_left_trail(old @trails, @trails, old @sightings, person, @inboxes.of(person).size)
      } else {
        @trails.is_same_for(old @trails, person)
      }
    }

    invariant @sightings.keeps_authors_of(old @sightings)
      and draft.explains_readers(old @sightings, @sightings)
    invariant if (old self).is_valid() and draft.rests_on(old @inboxes) {
      has_true_rows(@sightings, @inboxes)
    }

    invariant @inboxes.adds(old @inboxes, :message(draft.message), draft.audience[..at])

    number = @inboxes.deliver(reader, draft, proof_only(rooms))
    draft.leave_trail(edit @trails, @sightings, reader, number)
    draft.record_for(edit @sightings, reader, number)
  }

  sender = draft.message.sender
  @audiences.put((sender, @inboxes.latest(sender)), draft.audience)
}

// Tells the sender, asks whoever needn't be named, and returns the hold's number.
fn State.hold(edit self, take draft: Draft) -> Int {
  claim @opens_hold(old self, (draft.message.sender, result))
  claim result == (old @inboxes).of(draft.message.sender).size + 1
  claim @inboxes.keeps_rows_of(old @inboxes)
  claim @holds.row((draft.message.sender, result)) is some(hold)
    and identical(hold.draft, draft)
    and every author: Name {
      hold.open_asks.has(author) == is_asked_at_once(draft, author)
    }

  claim @has_told_sender(old self, draft, result)
  claim if (old self).is_valid() and draft.rests_on(old @inboxes) { @is_valid() }
  claim @spares_outsiders(old self)

  sender = draft.message.sender
  own_ask = if draft.awaited_authors().has(sender) { @ask_notice(sender, draft) } else { none }
  number = @inboxes.notify(sender, held_notice(draft))
  key = (sender, number)
  var hold = Hold { draft, open_asks: Map() }
  if own_ask is some(notice) { @open_ask(key, edit hold, sender, notice) }
  @ask_last_author(key, edit hold)

  unasked = hold.unasked_authors()
  if not unasked.is_empty() { _ = @inboxes.notify(sender, :unasked(number, unasked)) }
  @holds.insert(key, hold)
  number
}

// Whether the sender's new events are just the notices of the draft's hold, which has that number.
spec fn State.has_told_sender(self, earlier: State, draft: Draft, number: Int) -> Bool {
  own = draft.message.sender
  left = draft.awaited_authors().filter(author => not is_asked_at_once(draft, author))
  (if draft.awaits(own) { earlier.ask_notice(own, draft) returns _ })
    and @inboxes.of(own)
      == earlier.inboxes.of(own)
        + [some(:notice(held_notice(draft)))]
        + (if draft.awaits(own) { [some(:notice(earlier.ask_notice(own, draft)))] } else { [] })
        + (if left.is_empty() { [] } else { [some(:notice(:unasked(number, left)))] })
}

spec fn is_asked_at_once(draft: Draft, author: Name) -> Bool {
  (author == draft.message.sender and draft.awaits(author)) or draft.is_up_to(author, [])
}

// ## Asking

// An ask tells its author which of their words were used, and they may have planted those as a
// guess at the other side's. So it's up to the sender who is asked, and when.
pub fn State.request(edit self, rooms: Rooms, sender: Name, hold_number: Int, author: Name) {
  // **Nobody new hears of the message** but the author whom its sender has named.
  claim before Inboxes.notify(_, addressee, _) {
    addressee == author or (old self).is_involved(addressee, (sender, hold_number))
  }

  claim before Inboxes.notify(_, _, notice) { notice is :ask(_, _, _, _) | :closed(_, _) }

  // **An author who is named has an ask to answer,** if the room is as it was.
  spec named = (sender, hold_number)
  claim if (old @holds).row(named) is some(earlier)
      and earlier.draft.awaits(author)
      and earlier.draft.is_for_members(rooms) {
    succeeds and @holds.row(named) is some(hold) and hold.open_asks.has(author)
  }

  // **Naming them approves nothing,** and involves nobody else. No other hold changes.
  claim @holds.differs_only_at(old @holds, named) and @opens_asks(old self, named)
  claim if @holds.row(named) is some(hold) {
    (old @holds).row(named) is some(earlier)
      and identical(hold.draft, earlier.draft)
      and every other: Name {
        other == author or hold.open_asks.has(other) == earlier.open_asks.has(other)
      }
  }

  claim if (old self).is_valid() { @is_valid() }
  claim @spares_outsiders(old self)
  claim @inboxes.keeps_rows_of(old @inboxes)

  key = (sender, hold_number)
  var hold = @holds.get(key) else fail Rejection.not_open
  if hold.has_asked(author) { return }
  if not hold.draft.awaited_authors().has(author) { fail Rejection.not_open }
  if hold.draft.is_outdated(rooms) { return @close_hold(key, hold, :outdated) }

  @ask(key, edit hold, author)
  @holds.put(key, hold)
}

// A member whose approval is the only one missing needn't be named, since they could read the whole
// message by giving it.
fn State.ask_last_author(edit self, key: EventKey, edit hold: Hold) {
  claim identical(hold.draft, old hold.draft)
  claim every author: Name {
    hold.open_asks.has(author)
      == ((old hold).open_asks.has(author) or hold.draft.is_up_to(author, []))
  }

  claim every person: Name {
    (old hold).open_asks.has(person) != hold.open_asks.has(person)
      or @inboxes.of(person) == (old @inboxes).of(person)
  }

  claim @only_asks(old self, key)

  [author] = hold.draft.awaited_authors() else return
  if hold.draft.audience.has(author) and not hold.has_asked(author) { @ask(key, edit hold, author) }
}

fn Hold.has_asked(self, author: Name) -> Bool {
  @open_asks.has(author) or @draft.approved_by.has(author)
}

spec fn Hold.needs_ask(self, author: Name) -> Bool {
  @draft.awaits(author) and not @open_asks.has(author)
}

fn Hold.unasked_authors(self) -> List<Name> {
  @draft.awaited_authors().filter(author => not @has_asked(author))
}

fn State.ask(edit self, key: EventKey, edit hold: Hold, author: Name) {
  proved require hold.needs_ask(author)

  @open_ask(key, edit hold, author, @ask_notice(author, hold.draft))
}

fn State.open_ask(edit self, key: EventKey, edit hold: Hold, author: Name, take notice: Notice) {
  // **Nobody is asked twice,** or about a message that doesn't need their approval.
  proved require hold.needs_ask(author)
  proved require notice is :ask(_, _, _, _) and @inboxes.has_words_of(author, notice)
  claim @inboxes.adds(old @inboxes, :notice(notice), [author])
  claim identical(hold.draft, old hold.draft)
  claim every other: Name {
    hold.open_asks.has(other) == (other == author or (old hold).open_asks.has(other))
  }

  claim @only_asks(old self, key)

  number = @inboxes.notify(author, notice)
  @asks.insert((author, number), Ask { hold: key })
  hold.open_asks[author] = number
}

// Whether nothing has changed, apart from new events and asks about that hold.
spec fn State.only_asks(self, earlier: State, hold: EventKey) -> Bool {
  @inboxes.keeps_rows_of(earlier.inboxes)
    and @inboxes.extends(earlier.inboxes)
    and @opens_asks(earlier, hold)
    and identical(@sightings, earlier.sightings)
    and identical(@trails, earlier.trails)
    and identical(@secrets, earlier.secrets)
    and identical(@spent, earlier.spent)
    and identical(@audiences, earlier.audiences)
    and identical(@holds, earlier.holds)
}

fn State.ask_notice(self, author: Name, draft: Draft) -> Notice {
  claim result is :ask(_, _, _, _) and @inboxes.has_words_of(author, result)

  showing.ask_notice(@records_of(author), draft)
}

// ## Answering

// The message is sent once its last author approves.
pub fn State.approve(edit self, rooms: Rooms, author: Name, ask_number: Int) {
  // **An approval is for one message.** It's marked for this author, on the message that they were
  // asked about. No other message is sent or changed.
  spec asked = (old @asks).row((author, ask_number))
  claim before Inboxes.deliver(_, _, draft, _) {
    asked is some(ask)
      and (old @holds).row(ask.hold) is some(earlier)
      and draft.adds_approval(earlier.draft, author)
  }

  claim every key: EventKey {
    if @holds.row(key) is some(hold) {
      (old @holds).row(key) is some(earlier)
        and (identical(hold, earlier)
          or (asked?.hold == key and hold.draft.adds_approval(earlier.draft, author)))
    }
  }

  // **The last approval sends the message,** if its room is as it was.
  claim if asked is some(ask)
      and (old @holds).row(ask.hold) is some(earlier)
      and earlier.draft.is_for_members(rooms)
      and every other: Name { other == author or not earlier.draft.awaits(other) } {
    State.deliver called
  }

  // An earlier one leaves it held.
  claim if asked is some(ask)
      and (old @holds).row(ask.hold) is some(earlier)
      and earlier.draft.is_for_members(rooms)
      and any other: Name { other != author and earlier.draft.awaits(other) } {
    @holds.row(ask.hold) is not none
  }

  // **Nobody new hears of it,** unless their approval alone would now deliver it to them.
  claim before Inboxes.notify(_, addressee, _) {
    asked is some(ask)
      and (old @holds).row(ask.hold) is some(earlier)
      and ((old self).is_involved(addressee, ask.hold)
        or (earlier.draft.is_for_members(rooms) and earlier.draft.is_up_to(addressee, [author])))
  }

  claim before Inboxes.notify(_, _, notice) { notice is :ask(_, _, _, _) | :closed(_, _) }

  // **Such a member is then asked,** about this message. Nobody else gains an ask.
  claim if asked is some(ask) and @holds.row(ask.hold) is some(hold) {
    @opens_asks(old self, ask.hold)
      and (old @holds).row(ask.hold) is some(earlier)
      and every other: Name {
        hold.open_asks.has(other)
          == (other != author and (earlier.open_asks.has(other) or hold.draft.is_up_to(other, [])))
      }
  }

  claim fails == (asked is none)
  claim if (old self).is_valid() { @is_valid() }
  claim @spares_outsiders(old self)
  claim @inboxes.keeps_rows_of(old @inboxes)

  key = @hold_for_ask(author, ask_number)
  var hold = @open_hold(key)
  if hold.draft.is_outdated(rooms) { return @close_hold(key, hold, :outdated) }

  @close_ask(edit hold, author, :approved)
  hold.draft.approve(author)
  if not hold.draft.is_cleared() {
    @ask_last_author(key, edit hold)
    return @holds.put(key, hold)
  }

  @close_hold(key, hold, :released)
  prove if (old self).is_valid() { @is_valid() and hold.draft.rests_on(@inboxes) } by {
    prove (old self).is_valid() == false or hold.draft.rests_on(old @inboxes)
    stays_valid(old self, self)
    still_rests_on(hold.draft, old @inboxes, @inboxes)
  }

  @deliver(rooms, hold.draft)
}

pub fn State.refuse(edit self, author: Name, ask_number: Int) {
  // **A refused message is gone,** so no approval can send it. No other hold changes.
  spec asked = (old @asks).row((author, ask_number))
  claim fails == (asked is none)
  claim if asked is some(ask) { @ends_hold(old self, ask.hold) }

  // Nobody new hears of it.
  claim before Inboxes.notify(_, addressee, _) {
    asked is some(ask) and (old self).is_involved(addressee, ask.hold)
  }

  claim if (old self).is_valid() { @is_valid() }
  claim @spares_outsiders(old self)
  claim @inboxes.keeps_rows_of(old @inboxes)

  key = @hold_for_ask(author, ask_number)
  var hold = @open_hold(key)
  @close_ask(edit hold, author, :refused)
  @close_hold(key, hold, :refused)
}

pub fn State.withdraw(edit self, sender: Name, hold_number: Int) {
  // **So is one that's withdrawn.**
  claim fails == ((old @holds).row((sender, hold_number)) is none)
  claim if succeeds { @ends_hold(old self, (sender, hold_number)) }
  claim before Inboxes.notify(_, addressee, _) {
    (old self).is_involved(addressee, (sender, hold_number))
  }

  claim if (old self).is_valid() { @is_valid() }
  claim @spares_outsiders(old self)
  claim @inboxes.keeps_rows_of(old @inboxes)

  hold = @holds.get((sender, hold_number)) else fail Rejection.not_open
  @close_hold((sender, hold_number), hold, :withdrawn)
}

spec fn State.ends_hold(self, earlier: State, key: EventKey) -> Bool {
  @holds.row(key) is none and @holds.differs_only_at(earlier.holds, key)
}

fn State.hold_for_ask(self, author: Name, ask_number: Int) -> EventKey {
  ask = @asks.get((author, ask_number)) else fail Rejection.not_open
  ask.hold
}

fn State.open_hold(self, key: EventKey) -> Hold { @holds.get(key) else panic("the hold is open") }

fn State.close_ask(edit self, edit hold: Hold, author: Name, outcome: Outcome) {
  number = hold.open_asks.swap_remove(author) else panic("the author's ask is open")
  @end_ask(author, number, outcome)
}

fn State.end_ask(edit self, author: Name, number: Int, outcome: Outcome) {
  @asks.remove((author, number))
  _ = @inboxes.notify(author, :closed(number, outcome))
}

// Authors who haven't answered aren't told why it ended, since they may not know of each other.
fn State.close_hold(edit self, key: EventKey, hold: Hold, outcome: Outcome) {
  claim @inboxes.keeps_rows_of(old @inboxes) and @inboxes.extends(old @inboxes)
  claim @ends_hold(old self, key)

  for author, ask_number in hold.open_asks { @end_ask(author, ask_number, :dropped) }

  (sender, number) = key
  @holds.remove(key)
  _ = @inboxes.notify(sender, :closed(number, outcome))
}
