// Tests that private words stay private, and that nobody can find them out by probing. The rules'
// numbers are those in NOTES.md.
import ./inboxes { Event }
import ./protocol

// Returns all that the person has been told and charged.
fn State.all_known_to(self, person: Person) -> List<Text> {
  @inbox(person).map(event => protocol.format_event(1, event))
    + ["spent {@spent.get(person.id()) else 0}"]
}

// ## Made-up mediations

// These are checked against a plain log. It knows the phrases that each message is made of, so it
// uses none of the broker's matching. Each sender names all of a hold's authors at once.

// Each phrase is exactly one passage, since it takes both of its words to make 20 letters.
table Phrase | spoken: Str              | shouted: Str {
  boat       | "catamarans surrendered" | "CATAMARANS, SURRENDERED"
  debt       | "undeclared liabilities" | "UNDECLARED-LIABILITIES"
}

type Topic = one(Phrase) | both
type Action = say(Topic, is_shouted: Bool) | approve | refuse | withdraw | approve_everything

// `choice` picks one of the person's rooms, asks or holds.
data Step { person: Person, choice: u8, action: Action }

// One phrase of a post. `heard_from` is who wrote it, if the sender had seen it before.
data Part { phrase: Phrase, heard_from: List<Person> }

data Post {
  message: Message,
  sender: Person,
  room: Room,
  parts: List<Part>,
  number: Int = 0,
  asks: List<(Person, Int)> = [],
  approvers: List<Person> = [],
}

type Mediation {
  state: State = State {},
  held: List<Post> = [],
  sent: List<Post> = [],
  posts: Int = 0,
}

// Returns whoever wrote the phrase that the person first saw, however it reached them, and anybody
// else who came up with it in front of them.
fn Mediation.heard_from(self, person: Person, phrase: Phrase) -> List<Person> {
  var authors = List<Person>()
  for post in @sent.filter(post => post.room.has(person)) {
    part = post.parts.first_where(part => part.phrase == phrase) else continue
    if authors.is_empty() { authors.extend(part.heard_from) }
    if part.heard_from.is_empty() { authors.push(post.sender) }
  }

  authors
}

fn Mediation.say(edit self, sender: Person, room: Room, phrases: [Phrase], is_shouted: Bool) {
  // The filler keeps the words around a phrase from making a passage that's ever repeated.
  @posts += 1
  filler = "x{@posts}x"
  spelled = phrases.map(phrase => "{if is_shouted { phrase.shouted } else { phrase.spoken }}")
  text = "{filler} {spelled.join(" {filler} ")} {filler}"
  message = message_of(sender, room, text)
  parts = phrases.map(phrase => Part { phrase, heard_from: @heard_from(sender, phrase) })
  var post = Post { message, sender, room, parts }

  sizes = Person.all.map(person => @state.inbox(person).size)
  :held(number) = @state.send(sender, room, text) else return @note_sent(post)

  // A message isn't held for words that are new to its sender, or that the room has heard.
  expect parts.any(part => not part.heard_from.is_empty() and not @was_said_in(room, part.phrase))

  post.number = number
  some(:notice(:held(_, authors, _))) =
    @state.inboxes.get(sender.id(), number) else panic("the sender wasn't told")
  for author in authors { @state.request(test_rooms(), sender.id(), number, author) }

  for person in Person.all {
    inbox = @state.inbox(person)
    for at in sizes[Int(person)]..inbox.size {
      :notice(:ask(_, _, _, excerpts)) = inbox[at] else continue
      for excerpt in excerpts { expect @has_written(person, excerpt) }
      post.asks.push((person, at + 1))
    }
  }

  @held.push(post)
}

fn Mediation.was_said_in(self, room: Room, phrase: Phrase) -> Bool {
  @sent.any(post => post.room == room and post.parts.any(part => part.phrase == phrase))
}

// Rule 4: an author is shown just a phrase that they came up with, in a spelling that they've seen.
fn Mediation.has_written(self, person: Person, excerpt: Str) -> Bool {
  phrase = Phrase.all.first_where(each => excerpt == each.spoken or excerpt == each.shouted)
    else return false
  @sent.any(post => post.sender == person and post.parts.has(Part { phrase, heard_from: [] }))
    and @sent.any(post => post.room.has(person) and post.message.text.contains(excerpt))
}

// Rule 1: if a quote reaches somebody who has never seen it, its authors approved that message.
fn Mediation.note_sent(edit self, take post: Post) {
  readers = Person.all.filter(person => post.room.has(person))
  for part in post.parts {
    if readers.any(reader => @heard_from(reader, part.phrase).is_empty()) {
      expect part.heard_from.all(author => post.approvers.has(author))
    }
  }

  @sent.push(post)
}

fn Mediation.approve(edit self, at: Int, author: Person) {
  edit post = @held[at]
  ask = post.asks.find_where(ask => ask.0 == author) else panic("they weren't asked")
  @state.approve(test_rooms(), author.id(), post.asks.remove(ask).1)
  post.approvers.push(author)
  if post.asks.is_empty() { @note_sent(@held.remove(at)) }
}

fn Mediation.take_step(edit self, step: Step) {
  Step { person, choice, action } = step
  match action {
    :say(topic, is_shouted) => {
      own_rooms = Room.all.filter(room => room.has(person))
      phrases: List<Phrase> = if topic is :one(phrase) { [phrase] } else { copy Phrase.all }
      @say(person, own_rooms[choice % own_rooms.size], phrases, is_shouted)
    }
    :approve => {
      at = @held.find_where(post => post.asks.any(ask => ask.0 == person)) else return
      @approve(at, person)
    }
    :refuse => {
      at = @held.find_where(post => post.asks.any(ask => ask.0 == person)) else return
      for (author, number) in @held.remove(at).asks {
        if author == person { @state.refuse(person.id(), number) }
      }
    }
    :withdraw => {
      at = @held.find_where(post => post.sender == person) else return
      @state.withdraw(person.id(), @held.remove(at).number)
    }
    :approve_everything => while not @held.is_empty() { @approve(0, @held[0].asks[0].0) }
  }
}

fn mediate(steps: [Step]) -> Mediation {
  var mediation = Mediation {}
  for step in steps { mediation.take_step(step) }

  mediation
}

test "in any mediation, quotes reach new readers only with approval" (steps: List<Step>) {
  mediation = mediate(steps)

  // Rule 5: each person has exactly the messages that were sent to their rooms.
  for person in Person.all {
    received = mediation.state.inbox(person).filter_map(event => {
      if event is :message(message) { message } else { none }
    })

    expect received
      == mediation.sent.filter(post => post.room.has(person)).map(post => post.message)
  }

  expect mediation.state.holds.size() == mediation.held.size
  expect mediation.state.asks.size() == mediation.held.sum(post => post.asks.size)
}

// Returns what Ann is told when she tries a phrase in a room. Her hold's number is counted from
// this message, since she may have been asked about her own words before it.
fn probe(take state: State, room: Room, phrase: Phrase) -> List<Event> {
  before = state.inbox(:ann).size
  _ = state.send(:ann, room, phrase.spoken)
  state.inbox(:ann)[before..].map(event => match event {
    :notice(:unasked(hold, authors)) => Event.notice(:unasked(hold - before, authors))
    else => event
  })
}

fn expect_secrets_kept(steps: [Step], secrets: [(Person, Room, Phrase)]) {
  var quiet = mediate(steps)
  quiet.take_step(Step { person: :ann, choice: 0, action: :approve_everything })

  var talkative = copy quiet
  for (sender, room, phrase) in secrets {
    if room.has(sender) and not room.has(:ann) { talkative.say(sender, room, [phrase], false) }
  }

  talkative.take_step(Step { person: :ann, choice: 0, action: :approve_everything })
  for room in [Room.joint, :hers, :left] {
    for phrase in Phrase.all {
      expect probe(copy quiet.state, room, phrase) == probe(copy talkative.state, room, phrase)
    }
  }
}

// Rule 3.
test "Ann can't tell what has been said in rooms that she isn't in" (
  steps: List<Step>,
  secrets: List<(Person, Room, Phrase)>,
) {
  expect_secrets_kept(steps, secrets)
}

test "Ann can't tell what has been said in a room that she has released her words to" {
  steps = [
    Step { person: :ann, choice: 2, action: :say(:both, false) },
    Step { person: :al, choice: 1, action: :say(:both, false) },
  ]
  expect_secrets_kept(steps, [(:mia, :lawyers, :debt)])
}

// ## Secrets

// Returns what Bea is told when she tries a text in each of her rooms, marks it there, and tries to
// end every secret. Al has sent it to her, and Ann has released it if it was held.
fn beas_probes(text: Str, is_secret: Bool) -> List<Text> {
  var state = State {}
  _ = state.send(:ann, :hers, text)
  if is_secret {
    _ = state.mark(test_rooms(), ample_quota, "ann", 1, term(text))
  }

  if state.send(:al, :lawyers, "Try {text}") is :held(number) {
    state.request(test_rooms(), "al", number, "ann")
    state.approve(test_rooms(), "ann", state.inboxes.latest("ann"))
  }

  var replies = List<Text>()
  for number in 1..=3 {
    state.ignore("bea", number) catch reason { replies.push(reason.name) }
    state.lift("bea", number) catch reason { replies.push(reason.name) }
  }

  for room in Room.all.filter(room => room.has(:bea)) {
    if state.send(:bea, room, text) is :sent(number) {
      _ = state.mark(test_rooms(), ample_quota, "bea", number, term(text))
    }
  }

  replies + state.all_known_to(:bea)
}

// Rule 10. The longer term is a passage too.
test "somebody outside the circle can't tell that a term is secret, even after a release" {
  text = each("450,000", "undeclared liabilities")
  expect beas_probes(text, true) == beas_probes(text, false)
}

// ## What a release tells its readers

// Returns all that Bea is told and charged when she tries each piece, and then the whole hearsay.
// Al has sent it to her, after its pieces were said in private.
fn beas_tries(is_planted: Bool, speaker: Person, private: [Piece], tries: [Piece]) -> List<Text> {
  var state = State {}
  for piece in private { state.release(speaker, :hers, piece.text()) }
  if is_planted { state.release(:bea, :lawyers, hearsay) }
  state.release(:al, :lawyers, hearsay)

  for text in tries.map(piece => piece.text()) + [hearsay] {
    _ = state.needed_for(:bea, :his, text)
  }

  state.all_known_to(:bea)
}

// Rule 13. In none of these did Ann write any of the released message's passages.
test "a released message's readers learn nothing of what else was said in private" (
  pieces: List<Piece>,
) {
  short = pieces.filter(piece => piece.text().replace(" ", "").size < 20)
  (is_planted, speaker, private) = each(
    (false, Person.al, copy pieces),
    (true, Person.ann, copy pieces),
    (false, Person.ann, short),
  )

  expect beas_tries(is_planted, speaker, private, pieces)
    == beas_tries(is_planted, speaker, [], pieces)
}

// Rule 1.
test "a released passage needs its author to go further, however it was spaced" (
  piece: Piece,
  word: WordLength,
) {
  if piece.text().replace(" ", "").size < 20 { return }
  respaced = Piece { start: 0, size: 40, word }.text() + Piece { start: 40, size: 40, word }.text()

  var state = State {}
  state.release(:ann, :hers, piece.text())
  state.release(:al, :lawyers, respaced)
  expect state.needed_for(:bea, :his, respaced).has("ann")
}
