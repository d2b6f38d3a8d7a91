// The commands that start and end a secret.
part of state

const max_owned_secrets = 100

// Makes a term in the owner's message with that number a secret among the message's readers, and
// returns the number of the owner's notice.
pub fn State.mark(
  edit self,
  rooms: Rooms,
  quota: Int,
  owner: Name,
  marked_in: Int,
  term: Passage,
) -> Int {
  message = @inboxes.message(owner, marked_in) else fail Rejection.not_found
  if message.sender != owner or not passages.found_in(message.text, [term]).has(term) {
    fail Rejection.not_found
  }

  circle = @audiences.get((owner, marked_in)) else fail Rejection.outdated
  if rooms.members_for(owner, message.room) != some(circle) { fail Rejection.outdated }
  if @secrets.count_owned(owner) >= max_owned_secrets { fail Rejection.too_many }
  @charge(owner, circle.size, quota)

  secret = Secret { owner, number: @inboxes.latest(owner) + 1, marked_in, term, circle }
  @announce(secret, :secret(message.room, owner, passages.excerpts(message.text, [term])))
  secret.number
}

fn State.announce(edit self, secret: Secret, notice: Notice) {
  for reader in secret.circle {
    number = @inboxes.notify(reader, notice)
    @secrets.open(reader, number, secret)
  }
}
