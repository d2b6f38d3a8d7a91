// Everything that each person has been sent, in order. Each inbox numbers its own events from 1,
// since the gaps in a shared count would show how much is said in other rooms.
import server/store
import ./drafts { Draft, Message }
import ./passages { Passage }
import ./rooms { Name, Rooms }

pub type Event = message(Message) | notice(Notice)

// What the broker itself tells a person.
pub type Notice =
  // Your message is waiting for these authors.
  | held(room: Name, authors: List<Name>, excerpts: List<Text>)
  // May these new readers see your words?
  | ask(room: Name, sender: Name, new_readers: List<Name>, excerpts: List<Text>)
  // Your `held`, `ask` or `secret` with that number is over.
  | closed(number: Int, outcome: Outcome)
  // These authors of your `held` with that number haven't been asked.
  | unasked(hold: Int, authors: List<Name>)
  // The owner has marked these words, in a message to that room, as a secret.
  | secret(room: Name, owner: Name, excerpts: List<Text>)

pub type Outcome =
  | released   // Every author approved, and the message was sent.
  | approved   // You approved it.
  | refused    // An author refused it. Only they and the sender are told so.
  | withdrawn  // You took your message back.
  | outdated   // Your message wasn't sent, because its room's members have changed.
  | dropped    // The message won't be sent, so you needn't answer.
  | lifted     // The secret's owner has ended it.
  | ignored    // You have closed the secret for yourself.

pub type Inboxes { events: store.Table<(Name, Int), Event> = store.Table() }
pub Inboxes is store.Tables

pub fn Inboxes.new() -> Inboxes { Inboxes {} }

// The person's events, in order.
pub spec fn Inboxes.of(self, person: Name) -> List<Event?> {
  opaque
  range_list(0, @events.count_in(:under(person))).map(at => @event(person, at + 1))
}

spec fn Inboxes.event(self, person: Name, number: Int) -> Event? {
  if 1 <= number <= Int.max_value() { @events.row((person, number)) } else { none }
}

// Whether these are the earlier inboxes, with the event added for each of the people.
pub spec fn Inboxes.adds(self, earlier: Inboxes, event: Event, people: [Name]) -> Bool {
  every person: Name {
    @of(person)
      == if people.has(person) { earlier.of(person) + [some(event)] } else { earlier.of(person) }
  }
}

// Whether the person's event with that number is a message that has the passage.
pub spec fn Inboxes.has_at(self, person: Name, number: Int, passage: Passage) -> Bool {
  @of(person).get(number - 1) is some(some(:message(message))) and passage.is_in(message.text)
}

// Whether the person has been sent a message that has the passage.
pub spec fn Inboxes.was_sent(self, person: Name, passage: Passage) -> Bool {
  any number in 1..=@of(person).size { @has_at(person, number, passage) }
}

pub spec fn Inboxes.has_message(self, person: Name, message: Message) -> Bool {
  @of(person).has(some(:message(message)))
}

// Whether each excerpt of an ask is part of a message in the person's inbox.
pub spec fn Inboxes.has_words_of(self, person: Name, notice: Notice) -> Bool {
  if notice is :ask(_, _, _, excerpts) {
    every excerpt in excerpts { has_excerpt(@of(person), excerpt) }
  }
}

pub spec fn has_excerpt(events: [Event?], excerpt: Str) -> Bool {
  any event in events {
    event is some(:message(message)) and passages.is_excerpt(excerpt, message.text)
  }
}

pub spec fn Inboxes.extends(self, earlier: Inboxes) -> Bool {
  every person: Name { earlier.of(person).is_prefix_of(@of(person)) }
}

// The number of the person's latest event, or 0 if there's none.
pub fn Inboxes.latest(self, person: Name) -> Int {
  claim result == @of(person).size

  @events.count_under(person)
}

pub fn Inboxes.get(self, person: Name, number: Int) -> Event? {
  claim if 1 <= number <= @of(person).size { result == @of(person)[number - 1] }

  @events.get((person, number))
}

// Returns none unless the person's event with that number is a message.
pub fn Inboxes.message(self, person: Name, number: Int) -> Message? {
  claim result
    == if @of(person).get(number - 1) is some(some(:message(message))) {
      some(message)
    } else {
      none
    }

  if not 1 <= number <= @latest(person) { return none }
  if @get(person, number) is some(:message(message)) { message } else { none }
}

// Returns the number and the text of each message that the person has sent.
pub fn Inboxes.sent_by(self, person: Name) -> List<(Int, Text)> {
  numbers_to(@latest(person))
    .map(number => text_from(person, number, @message(person, number)))
    .filter_map(found => found)
}

fn numbers_to(last: Int) -> List<Int> { List.filled_by(last, at => at + 1) }

fn text_from(sender: Name, number: Int, found: Message?) -> (Int, Text)? {
  message = try found
  if message.sender == sender { (number, message.text) } else { none }
}

// This is the only way for a message to reach anybody. It returns the number of the reader's copy.
pub fn Inboxes.deliver(edit self, reader: Name, draft: Draft, rooms: ProofOnly<Rooms>) -> Int {
  proved require draft.is_cleared() and draft.audience.has(reader)
  proved require draft.is_for_members(rooms)
  claim @adds(old self, :message(draft.message), [reader]) and result == @of(reader).size
  claim @keeps_rows_of(old self)

  @add(reader, :message(draft.message))
}

// Returns the notice's number.
pub fn Inboxes.notify(edit self, person: Name, take notice: Notice) -> Int {
  // **An ask shows only words that the person has been sent already.**
  proved require @has_words_of(person, notice)
  claim @adds(old self, :notice(notice), [person]) and result == @of(person).size
  claim @keeps_rows_of(old self)

  @add(person, :notice(notice))
}

fn Inboxes.add(edit self, person: Name, take event: Event) -> Int {
  claim @adds(old self, event, [person]) and result == @of(person).size
  claim @keeps_rows_of(old self)

  number = @latest(person) + 1
  spec before = self
  spec added = event
  @events.insert((person, number), event)
  prove @of(person) == before.of(person) + [some(added)] by { unfold @of(person) }

  prove every other: Name {
    if other != person { @of(other) == before.of(other) }
  } by {
    prove @events.count_in(:under(other)) == before.events.count_in(:under(other))
    unfold @of(other)
  }

  number
}

pub spec fn Inboxes.keeps_rows_of(self, before: Inboxes) -> Bool {
  @events.has_same_origin(before.events) and every key: (Name, Int) {
    if before.events.row(key) is some(event) { identical(@events.row(key), some(event)) }
  }
}

pub fn Inboxes.only_grew_since(self, before: Inboxes) -> Bool {
  @events.all_old_rows(before.events, _ => false)
}
