// The saved data, and the commands that change it. Each one edits a draft, which is discarded if
// the command is rejected.
import server/saved_state
import server/store
import ./drafts { Message }
import ./inboxes { Inboxes }
import ./rejection { Rejection }
import ./rooms { Name, Rooms }

pub type State { pub readonly inboxes: Inboxes = Inboxes() }
pub State is store.Tables

pub const database = saved_state.Database<State>.new()

pub State is saved_state.Stored {
  fn rules(before: State, after: State, edit tx: saved_state.Tx) {
    inboxes_only_grow = after.inboxes.only_grew_since(before.inboxes)
    tx.guard_rule("what a person was sent is never changed or removed", inboxes_only_grow)
  }
}

// Returns the number of the sender's own copy.
pub fn State.say(edit self, rooms: Rooms, message: Message) -> Int {
  members = rooms.members_for(message.sender, message.room) else fail Rejection.no_room
  for member in members { _ = @inboxes.add(member, :message(message)) }

  @inboxes.latest(message.sender)
}
