// The command that sends one's own message again.
part of state

// Sends the text of the sender's message with that number to the room, as a new message.
pub fn State.forward(
  edit self,
  rooms: Rooms,
  quota: Int,
  sender: Name,
  number: Int,
  room: Name,
) -> Receipt {
  if rooms.members_for(sender, room) is none { fail Rejection.no_room }
  original = @inboxes.message(sender, number) else fail Rejection.not_found
  if original.sender != sender { fail Rejection.not_found }

  @say(rooms, quota, Message { room, sender, text: original.text }, :forwarded)
}
