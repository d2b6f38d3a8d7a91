// The command that sends one's own message again.
part of state

// Sends the text of the sender's message with that number to the room, as a new message.
pub fn State.forward(
  edit self,
  rooms: Rooms,
  quota: Int,
  sender: Name,
  number: Int,
  room: Name,
) -> Receipt {
  // **You can only forward your own message, and only to a room that you're in.**
  spec audience = rooms.members_for(sender, room)
  spec chosen = (old @inboxes).message(sender, number)
  claim (fails Rejection.no_room) == (audience is none)
  claim (fails Rejection.not_found) == (audience is not none and chosen?.sender != sender)

  // **Each member gets exactly its text,** in a message that names only the new room.
  claim if succeeds {
    audience is some(members) and chosen is some(earlier) and match result {
      :sent(_) => @inboxes.adds(old @inboxes, :message(Message { ..earlier, room }), members)
      :held(held) => @holds.row((sender, held))?.draft.message == Message { ..earlier, room }
    }
  }

  // **It costs what a SAY would, and goes at once,** unless somebody else has to approve it, or
  // one of the sender's own secrets holds it.
  claim if audience is some(members)
      and chosen is some(earlier)
      and earlier.sender == sender
      and Draft(
        (old self).records_of(sender),
        old @secrets,
        Message { ..earlier, room },
        members,
      ) returns as_said {
    succeeds
        == (as_said.cost() <= 100_000 and (old self).spent_by(sender) + as_said.cost() <= quota)
      and if succeeds {
        @spent_by(sender) == (old self).spent_by(sender) + as_said.cost()
          and (result is :held(_))
            == ((old self).would_expose_own_secret(as_said.message, members)
              or any other: Name { other != sender and as_said.awaits(other) })
      }
  }

  // In all else it's a SAY, whose claims say who may be notified.
  claim never uses Inboxes.notify except [State.say]
  claim before State.say(_, _, _, message, _) {
    chosen is some(earlier) and earlier.sender == sender and message == Message { ..earlier, room }
  }

  claim if succeeds and (old self).is_valid() { @is_valid() }
  claim if succeeds { @spares_outsiders(old self) }
  claim if succeeds { @inboxes.keeps_rows_of(old @inboxes) }

  if rooms.members_for(sender, room) is none { fail Rejection.no_room }
  original = @inboxes.message(sender, number) else fail Rejection.not_found
  if original.sender != sender { fail Rejection.not_found }

  @say(rooms, quota, Message { room, sender, text: original.text }, :forwarded)
}
