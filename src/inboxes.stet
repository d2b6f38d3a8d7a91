// Everything that each person has been sent, in order. Each inbox numbers its own events from 1,
// since the gaps in a shared count would show how much is said in other rooms.
import server/store
import ./drafts { Message }
import ./rooms { Name }

pub type Event = message(Message)

pub type Inboxes { events: store.Table<(Name, Int), Event> = store.Table() }
pub Inboxes is store.Tables

pub fn Inboxes.new() -> Inboxes { Inboxes {} }

// The number of the person's latest event, or 0 if there's none.
pub fn Inboxes.latest(self, person: Name) -> Int { @events.count_under(person) }

pub fn Inboxes.get(self, person: Name, number: Int) -> Event? { @events.get((person, number)) }

// Returns the event's number.
pub fn Inboxes.add(edit self, person: Name, take event: Event) -> Int {
  number = @latest(person) + 1
  @events.insert((person, number), event)
  number
}

pub fn Inboxes.only_grew_since(self, before: Inboxes) -> Bool {
  @events.all_old_rows(before.events, _ => false)
}
