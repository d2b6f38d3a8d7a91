// The commands that start and end a secret.
part of state

const max_owned_secrets = 100

// Makes a term in the owner's message with that number a secret among the message's readers, and
// returns the number of the owner's notice.
pub fn State.mark(
  edit self,
  rooms: Rooms,
  quota: Int,
  owner: Name,
  marked_in: Int,
  term: Term,
) -> Int {
  // **You can mark a term in your own message,** if its room is as it was and you're within the
  // limits.
  spec marked = (old @inboxes).message(owner, marked_in)
  claim succeeds
    == (marked is some(message)
      and message.sender == owner
      and term.is_in(message.text)
      and rooms.members_for(owner, message.room) is some(members)
      and (old @audiences).row((owner, marked_in)) == members
      and (old @secrets).count_owned(owner) < 100
      and members.size <= 100_000
      and (old self).spent_by(owner) + members.size <= quota)

  // **Each member then has the secret open,** and they are its circle. No other secret changes.
  claim if succeeds {
    marked is some(message)
      and rooms.members_for(owner, message.room) is some(circle)
      and @inboxes.of(owner).last() is some(some(:notice(notice)))
      and @has_announced(
        old self,
        Secret { owner, number: result, marked_in, term, circle },
        notice,
        circle,
      )
  }

  // **Nobody is told of it who wasn't sent the message.**
  claim before Inboxes.notify(_, addressee, _) {
    if (old self).is_valid() {
      marked is some(message) and (old @inboxes).has_message(addressee, message)
    }
  }

  // Nor is anybody who has left its room.
  claim before Inboxes.notify(_, addressee, notice) {
    notice is :secret(room, named, _)
      and named == owner
      and rooms.members_for(owner, room) is some(members)
      and members.has(addressee)
  }

  claim if (old self).is_valid() { @is_valid() }
  claim @spares_outsiders(old self)
  claim @inboxes.keeps_rows_of(old @inboxes)

  message = @inboxes.message(owner, marked_in) else fail Rejection.not_found
  if message.sender != owner or not passages.found_in(message.text, [term]).has(term) {
    fail Rejection.not_found
  }

  circle = @audiences.get((owner, marked_in)) else fail Rejection.outdated
  if rooms.members_for(owner, message.room) != some(circle) { fail Rejection.outdated }
  if @secrets.count_owned(owner) >= max_owned_secrets { fail Rejection.too_many }
  @charge(owner, circle.size, quota)

  secret = Secret { owner, number: @inboxes.latest(owner) + 1, marked_in, term, circle }
  @announce(secret, :secret(message.room, owner, passages.excerpts(message.text, [], [term])))
  secret.number
}

fn State.announce(edit self, secret: Secret, notice: Notice) {
  proved require notice is :secret(_, _, _) and secret.circle.all_distinct(person => person)
  claim @has_announced(old self, secret, notice, secret.circle)

  for at, reader in secret.circle {
    invariant @has_announced(old self, secret, notice, secret.circle[..at])

    number = @inboxes.notify(reader, notice)
    @secrets.open(reader, number, secret)
  }
}

// Whether each of the people has been sent the notice, and has the secret open under its number.
// Nobody's other secrets have changed.
spec fn State.has_announced(
  self,
  earlier: State,
  secret: Secret,
  notice: Notice,
  people: [Name],
) -> Bool {
  @inboxes.adds(earlier.inboxes, :notice(notice), people)
    and @inboxes.keeps_rows_of(earlier.inboxes)
    and every key: EventKey {
      if people.has(key.0) and key.1 == @inboxes.of(key.0).size {
        earlier.secrets.at(key) is none and @secrets.at(key) == secret
      } else {
        @secrets.at(key) == earlier.secrets.at(key)
      }
    }
}

// Ends the owner's secret for everybody.
pub fn State.lift(edit self, owner: Name, number: Int) {
  // **Only its owner can lift a secret.** It closes no other.
  spec lifted = (old @secrets).at((owner, number))
  claim succeeds == (lifted?.owner == owner)
  claim every key: EventKey {
    @secrets.at(key) == (old @secrets).at(key)
      or (succeeds and @secrets.at(key) is none and (old @secrets).at(key) == lifted)
  }

  // Only those who have it open are told.
  claim before Inboxes.notify(_, addressee, notice) {
    notice is :closed(own, :lifted) and (old @secrets).at((addressee, own)) == lifted
  }

  claim if (old self).is_valid() { @is_valid() }
  claim @spares_outsiders(old self)
  claim @inboxes.keeps_rows_of(old @inboxes)

  secret = @secrets.get(owner, number) else fail Rejection.not_open
  if secret.owner != owner { fail Rejection.not_open }

  for person in secret.circle {
    invariant every key: EventKey {
      @secrets.at(key) == (old @secrets).at(key)
        or (@secrets.at(key) is none and (old @secrets).at(key) == secret)
    }

    if @secrets.number_of(person, secret) is some(own) { @close_secret(person, own, :lifted) }
  }
}

// Closes somebody else's secret for this person alone. Its owner may have planted it as a guess, so
// they aren't told, though they can mark the term again.
pub fn State.ignore(edit self, person: Name, number: Int) {
  // **It closes for them alone,** and nobody else is told.
  claim succeeds == ((old @secrets).at((person, number)) is some(secret) and secret.owner != person)
  claim every key: EventKey {
    @secrets.at(key)
      == if succeeds and key == (person, number) { none } else { (old @secrets).at(key) }
  }

  claim before Inboxes.notify(_, addressee, notice) {
    addressee == person and notice == :closed(number, :ignored)
  }

  claim if (old self).is_valid() { @is_valid() }
  claim @spares_outsiders(old self)
  claim @inboxes.keeps_rows_of(old @inboxes)

  secret = @secrets.get(person, number) else fail Rejection.not_open
  if secret.owner == person { fail Rejection.not_open }

  @close_secret(person, number, :ignored)
}

fn State.close_secret(edit self, person: Name, number: Int, outcome: Outcome) {
  @secrets.close(person, number)
  _ = @inboxes.notify(person, :closed(number, outcome))
}
