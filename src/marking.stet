// The commands that start and end a secret.
part of state

const max_owned_secrets = 100

// Makes a term in the owner's message with that number a secret among the message's readers, and
// returns the number of the owner's notice.
pub fn State.mark(
  edit self,
  rooms: Rooms,
  quota: Int,
  owner: Name,
  marked_in: Int,
  term: Passage,
) -> Int {
  message = @inboxes.message(owner, marked_in) else fail Rejection.not_found
  if message.sender != owner or not passages.found_in(message.text, [term]).has(term) {
    fail Rejection.not_found
  }

  circle = @audiences.get((owner, marked_in)) else fail Rejection.outdated
  if rooms.members_for(owner, message.room) != some(circle) { fail Rejection.outdated }
  if @secrets.count_owned(owner) >= max_owned_secrets { fail Rejection.too_many }
  @charge(owner, circle.size, quota)

  secret = Secret { owner, number: @inboxes.latest(owner) + 1, marked_in, term, circle }
  @announce(secret, :secret(message.room, owner, passages.excerpts(message.text, [term])))
  secret.number
}

fn State.announce(edit self, secret: Secret, notice: Notice) {
  for reader in secret.circle {
    number = @inboxes.notify(reader, notice)
    @secrets.open(reader, number, secret)
  }
}

// Ends the owner's secret for everybody.
pub fn State.lift(edit self, owner: Name, number: Int) {
  secret = @secrets.get(owner, number) else fail Rejection.not_open
  if secret.owner != owner { fail Rejection.not_open }

  for person in secret.circle {
    if @secrets.number_of(person, secret) is some(own) { @close_secret(person, own, :lifted) }
  }
}

// Closes somebody else's secret for this person alone, so that nobody can be gagged. Its owner may
// have planted it as a guess, so they aren't told.
pub fn State.ignore(edit self, person: Name, number: Int) {
  secret = @secrets.get(person, number) else fail Rejection.not_open
  if secret.owner == person { fail Rejection.not_open }

  @close_secret(person, number, :ignored)
}

fn State.close_secret(edit self, person: Name, number: Int, outcome: Outcome) {
  @secrets.close(person, number)
  _ = @inboxes.notify(person, :closed(number, outcome))
}
