// Everything that each person has been sent, in order. Each inbox numbers its own events from 1,
// since the gaps in a shared count would show how much is said in other rooms.
import server/store
import ./drafts { Draft, Message }
import ./rooms { Name, Rooms }

pub type Event = message(Message) | notice(Notice)

// What the broker itself tells a person.
pub type Notice =
  // Your message is waiting for these authors.
  | held(room: Name, authors: List<Name>, excerpts: List<Text>)
  // May these new readers see your words?
  | ask(room: Name, sender: Name, new_readers: List<Name>, excerpts: List<Text>)
  // Your `held` or `ask` with that number is over.
  | closed(number: Int, outcome: Outcome)

pub type Outcome =
  | released   // Every author approved, and the message was sent.
  | approved   // You approved it.
  | refused    // An author refused it. Only they and the sender are told so.
  | withdrawn  // You took your message back.
  | outdated   // Your message wasn't sent, because its room's members have changed.
  | dropped    // The message won't be sent, so you needn't answer.

pub type Inboxes { events: store.Table<(Name, Int), Event> = store.Table() }
pub Inboxes is store.Tables

pub fn Inboxes.new() -> Inboxes { Inboxes {} }

// The number of the person's latest event, or 0 if there's none.
pub fn Inboxes.latest(self, person: Name) -> Int { @events.count_under(person) }

pub fn Inboxes.get(self, person: Name, number: Int) -> Event? { @events.get((person, number)) }

// This is the only way for a message to reach anybody. It returns the number of the reader's copy.
pub fn Inboxes.deliver(edit self, reader: Name, draft: Draft, rooms: ProofOnly<Rooms>) -> Int {
  proved require draft.is_cleared() and draft.audience.has(reader)
  proved require draft.is_for_members(rooms)

  @add(reader, :message(draft.message))
}

// Returns the notice's number.
pub fn Inboxes.notify(edit self, person: Name, take notice: Notice) -> Int {
  @add(person, :notice(notice))
}

fn Inboxes.add(edit self, person: Name, take event: Event) -> Int {
  number = @latest(person) + 1
  @events.insert((person, number), event)
  number
}

pub fn Inboxes.only_grew_since(self, before: Inboxes) -> Bool {
  @events.all_old_rows(before.events, _ => false)
}
