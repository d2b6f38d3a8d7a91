// These tests run made-up mediations, and check the rules in NOTES.md against a plain log. They
// know the phrases that each message is made of, so they use none of the broker's matching. Each
// sender names all of a hold's authors at once.
import random
import ./inboxes { Event }
import ./model
import ./protocol

const ample_quota = 1_000_000

type Person = ann | al | bob | bea | mia

table Room | members: Str {
  joint    | "ann al bob bea mia"
  hers     | "ann al"
  his      | "bob bea"
  left     | "ann mia"
  right    | "bob mia"
  lawyers  | "al bea mia"
}

// Each phrase is exactly one passage, since it takes both of its words to make 20 letters.
table Phrase | spoken: Str              | shouted: Str {
  boat       | "catamarans surrendered" | "CATAMARANS, SURRENDERED"
  debt       | "undeclared liabilities" | "UNDECLARED-LIABILITIES"
}

type Topic = one(Phrase) | both
type Action = say(Topic, is_shouted: Bool) | approve | refuse | withdraw | approve_everything

// `choice` picks one of the person's rooms, asks or holds.
data Step { person: Person, choice: u8, action: Action }

fn Person.id(self) -> Name { Name.of(@name) else panic("a bad name") }

fn Room.id(self) -> Name { Name.of(@name) else panic("a bad name") }

fn Room.has(self, person: Person) -> Bool { @members.words().has(person.name) }

fn test_rooms() -> Rooms {
  lines = Room.all.map(room => "{room.name}: {room.members}")
  rooms.parse(lines.join("\n"), Person.all.map(person => "{person.name}"))
}

fn State.inbox(self, person: Person) -> List<Event> {
  List.filled_by(@inboxes.latest(person.id()), index => {
    @inboxes.get(person.id(), index + 1) else panic("an inbox has a gap")
  })
}

// One phrase of a post. `heard_from` is who wrote it, if the sender had seen it before.
data Use { phrase: Phrase, heard_from: List<Person> }

data Post {
  message: Message,
  sender: Person,
  room: Room,
  parts: List<Use>,
  number: Int = 0,
  asks: List<(Person, Int)> = [],
  approvers: List<Person> = [],
}

type Mediation {
  state: State = State {},
  held: List<Post> = [],
  sent: List<Post> = [],
  posts: Int = 0,
}

// Returns whoever wrote the phrase that the person first saw, however it reached them, and anybody
// else who came up with it in front of them.
fn Mediation.heard_from(self, person: Person, phrase: Phrase) -> List<Person> {
  var authors = List<Person>()
  for post in @sent.filter(post => post.room.has(person)) {
    part = post.parts.first_where(part => part.phrase == phrase) else continue
    if authors.is_empty() { authors.extend(part.heard_from) }
    if part.heard_from.is_empty() { authors.push(post.sender) }
  }

  authors
}

fn Mediation.say(edit self, sender: Person, room: Room, phrases: [Phrase], is_shouted: Bool) {
  // The filler keeps the words around a phrase from making a passage that's ever repeated.
  @posts += 1
  filler = "x{@posts}x"
  spelled = phrases.map(phrase => "{if is_shouted { phrase.shouted } else { phrase.spoken }}")
  text = "{filler} {spelled.join(" {filler} ")} {filler}"
  message = Message { room: room.id(), sender: sender.id(), text }
  parts = phrases.map(phrase => Use { phrase, heard_from: @heard_from(sender, phrase) })
  var post = Post { message, sender, room, parts }

  sizes = Person.all.map(person => @state.inbox(person).size)
  :held(number) = @state.say(test_rooms(), ample_quota, message) else return @note_sent(post)

  // A message isn't held for words that are new to its sender, or that the room has heard.
  expect parts.any(part => not part.heard_from.is_empty() and not @was_said_in(room, part.phrase))

  post.number = number
  some(:notice(:held(_, authors, _))) =
    @state.inboxes.get(sender.id(), number) else panic("the sender wasn't told")
  for author in authors { @state.request(test_rooms(), sender.id(), number, author) }

  for person in Person.all {
    inbox = @state.inbox(person)
    for at in sizes[Int(person)]..inbox.size {
      :notice(:ask(_, _, _, excerpts)) = inbox[at] else continue
      for excerpt in excerpts { expect @has_written(person, excerpt) }
      post.asks.push((person, at + 1))
    }
  }

  @held.push(post)
}

fn Mediation.was_said_in(self, room: Room, phrase: Phrase) -> Bool {
  @sent.any(post => post.room == room and post.parts.any(part => part.phrase == phrase))
}

// Rule 4: an author is shown just a phrase that they came up with, in a spelling that they've seen.
fn Mediation.has_written(self, person: Person, excerpt: Str) -> Bool {
  phrase = Phrase.all.first_where(each => excerpt == each.spoken or excerpt == each.shouted)
    else return false
  @sent.any(post => post.sender == person and post.parts.has(Use { phrase, heard_from: [] }))
    and @sent.any(post => post.room.has(person) and post.message.text.contains(excerpt))
}

// Rule 1: if a quote reaches somebody who has never seen it, its authors approved that message.
fn Mediation.note_sent(edit self, take post: Post) {
  readers = Person.all.filter(person => post.room.has(person))
  for part in post.parts {
    if readers.any(reader => @heard_from(reader, part.phrase).is_empty()) {
      expect part.heard_from.all(author => post.approvers.has(author))
    }
  }

  @sent.push(post)
}

fn Mediation.approve(edit self, at: Int, author: Person) {
  edit post = @held[at]
  ask = post.asks.find_where(ask => ask.0 == author) else panic("they weren't asked")
  @state.approve(test_rooms(), author.id(), post.asks.remove(ask).1)
  post.approvers.push(author)
  if post.asks.is_empty() { @note_sent(@held.remove(at)) }
}

fn Mediation.take_step(edit self, step: Step) {
  Step { person, choice, action } = step
  match action {
    :say(topic, is_shouted) => {
      own_rooms = Room.all.filter(room => room.has(person))
      phrases: List<Phrase> = if topic is :one(phrase) { [phrase] } else { copy Phrase.all }
      @say(person, own_rooms[choice % own_rooms.size], phrases, is_shouted)
    }
    :approve => {
      at = @held.find_where(post => post.asks.any(ask => ask.0 == person)) else return
      @approve(at, person)
    }
    :refuse => {
      at = @held.find_where(post => post.asks.any(ask => ask.0 == person)) else return
      for (author, number) in @held.remove(at).asks {
        if author == person { @state.refuse(person.id(), number) }
      }
    }
    :withdraw => {
      at = @held.find_where(post => post.sender == person) else return
      @state.withdraw(person.id(), @held.remove(at).number)
    }
    :approve_everything => while not @held.is_empty() { @approve(0, @held[0].asks[0].0) }
  }
}

fn mediate(steps: [Step]) -> Mediation {
  var mediation = Mediation {}
  for step in steps { mediation.take_step(step) }

  mediation
}

test "in any mediation, quotes reach new readers only with approval" (steps: List<Step>) {
  mediation = mediate(steps)

  // Rule 5: each person has exactly the messages that were sent to their rooms.
  for person in Person.all {
    received = mediation.state.inbox(person).filter_map(event => {
      if event is :message(message) { message } else { none }
    })

    expect received
      == mediation.sent.filter(post => post.room.has(person)).map(post => post.message)
  }

  expect mediation.state.holds.size() == mediation.held.size
  expect mediation.state.asks.size() == mediation.held.sum(post => post.asks.size)
}

// Returns what Ann is told when she tries a phrase in a room. Her hold's number is counted from
// this message, since she may have been asked about her own words before it.
fn probe(take state: State, room: Room, phrase: Phrase) -> List<Event> {
  before = state.inbox(:ann).size
  _ = state.say(test_rooms(), ample_quota, Message {
    room: room.id(),
    sender: "ann",
    text: phrase.spoken,
  })

  state.inbox(:ann)[before..].map(event => match event {
    :notice(:unasked(hold, authors)) => Event.notice(:unasked(hold - before, authors))
    else => event
  })
}

fn expect_secrets_kept(steps: [Step], secrets: [(Person, Room, Phrase)]) {
  var quiet = mediate(steps)
  quiet.take_step(Step { person: :ann, choice: 0, action: :approve_everything })

  var talkative = copy quiet
  for (sender, room, phrase) in secrets {
    if room.has(sender) and not room.has(:ann) { talkative.say(sender, room, [phrase], false) }
  }

  talkative.take_step(Step { person: :ann, choice: 0, action: :approve_everything })
  for room in [Room.joint, :hers, :left] {
    for phrase in Phrase.all {
      expect probe(copy quiet.state, room, phrase) == probe(copy talkative.state, room, phrase)
    }
  }
}

// Rule 3.
test "Ann can't tell what has been said in rooms that she isn't in" (
  steps: List<Step>,
  secrets: List<(Person, Room, Phrase)>,
) {
  expect_secrets_kept(steps, secrets)
}

test "Ann can't tell what has been said in a room that she has released her words to" {
  steps = [
    Step { person: :ann, choice: 2, action: :say(:both, false) },
    Step { person: :al, choice: 1, action: :say(:both, false) },
  ]
  expect_secrets_kept(steps, [(:mia, :lawyers, :debt)])
}

test "a message with too many passages is rejected, whatever the quota" {
  var state = State {}
  state.charge("ann", 100_000, ample_quota)
  expect state.charge("ann", 100_001, ample_quota) fails Rejection.too_long
}

// ## Sentences

type Margin = Int where 1 <= it <= 30
type Overlap = Int where 6 <= it <= 12
type Turn = head | tail | whole

// How a sentence is put in a message.
table Frame | before: Str        | after: Str {
  bare      | ""                 | ""
  sentences | "Listen to this. " | ". Tell nobody"
  clause    | "She told me "     | " last night"
}

// Bob says the head and the tail of a sentence in the joint room, and perhaps all of it. Ann says
// it in private at any point, and Al then quotes her. It may have abbreviations.
test "a private sentence is held just if the room hasn't had it in one piece, however long it is" (
  sizes: (Margin, Overlap, Margin),
  turns: List<Turn>,
  position: u8,
  stops: (u8?, u8?),
  frames: (Frame, Frame),
) {
  // Otherwise it's part of a sentence in both, which README.md gives as a limit.
  if frames == (:clause, :clause) { return }

  (head, middle, tail) = sizes
  var rng = random.new(1)
  var words = List.filled_by(head + middle + tail, _ => {
    List.filled_by(5, _ => "{Char(u8('a' + rng.below(26)))}").join("")
  })

  for stop in [stops.0, stops.1] {
    if stop is some(at) { words[at % words.size].push('.') }
  }

  sentence = words.join(" ")
  var texts = (turns + [Turn.head, :tail]).map(turn => match turn {
    :head => "{words[..head + middle].join(" ")} or not"
    :tail => "Never {words[head..].join(" ")}"
    :whole => "I think {sentence} at least"
  })

  private_at = position % (texts.size + 1)
  texts.insert(private_at, "{frames.0.before}{sentence}{frames.0.after}")
  var state = State {}
  for at, text in texts {
    if at == private_at {
      state.release(:ann, :hers, text)
    } else {
      state.release(:bob, :joint, text)
    }
  }

  // These letters keep Ann's other words from being quoted.
  before = frames.1.before.replace(" ", "x ").replace(".x", "x.")
  quote = "{before}{sentence}{frames.1.after.replace(" ", " x")}"
  expect state.tell(:al, :joint, quote) == if turns.has(:whole) { [] } else { ["ann"] }
}

// ## Figures

// Two of these are the same figure just if they have the same `value`.
table Figure | text: Str    | value: Str {
  whole      | "1250"       | "1250"
  grouped    | "1,250"      | "1250"
  dotted     | "1.250"      | "1250"
  spaced     | "12 50"      | "1250"
  pence      | "12.50"      | "12.50"
  comma      | "12,50"      | "12.50"
  clock      | "12:50"      | "12.50"
  padded     | "12 . 50"    | "12.50"
  wide       | "１２．５０" | "12.50"
  tenths     | "125.0"      | "125.0"
  both       | "1.2/50"     | "1.2.50"
}

type WordCount = Int where 0 <= it <= 8

// Returns an offer with that many words before the figure, and the rest of 8 after it.
fn offer_of(figure: Figure, before: WordCount) -> Text {
  words = "I could possibly pay her a monthly sum".words().list()
  (words[..before] + [figure.text] + words[before..]).join(" ")
}

// Sends a message, and returns whose approval it needs.
fn State.tell(edit self, sender: Person, room: Room, text: Str) -> List<Name> {
  message = Message { room: room.id(), sender: sender.id(), text }
  :held(number) = @say(test_rooms(), ample_quota, message) else return []
  @awaited(sender, number)
}

fn State.awaited(self, sender: Person, number: Int) -> List<Name> {
  awaited_authors(@open_hold((sender.id(), number)).draft)
}

fn State.last_ask(self, person: Person) -> Text {
  some(:notice(:ask(_, _, _, excerpts))) = @inbox(person).last() else panic("they weren't asked")
  excerpts.join(" … ")
}

test "words with a private figure are held, unless they have one that the room has had" (
  public: Figure,
  private: Figure,
  quoted: Figure,
  before: WordCount,
  is_private_first: Bool,
) {
  var state = State {}
  if is_private_first { _ = state.tell(:ann, :hers, offer_of(private, before)) }
  _ = state.tell(:bob, :joint, offer_of(public, before))
  if not is_private_first { _ = state.tell(:ann, :hers, offer_of(private, before)) }

  authors = state.tell(:al, :joint, offer_of(quoted, before))
  if public.value != private.value and public.value != quoted.value { expect authors == ["ann"] }
  if public == private { expect authors.is_empty() }
}

test "an author who wrote several figures is shown the one that was quoted, and no other" (
  written: List<Figure>,
  quoted: Figure,
  before: WordCount,
  position: u8,
) {
  var figures = written.filter(figure => figure.value != quoted.value)
  figures.insert(position % (figures.size + 1), quoted)
  var state = State {}
  for figure in figures { _ = state.tell(:ann, :hers, offer_of(figure, before)) }

  expect state.tell(:al, :joint, offer_of(quoted, before)) == ["ann"]
  shown = state.last_ask(:ann)
  expect shown.contains(quoted.text)
  expect shown.split_text(" … ").all(part => offer_of(quoted, before).contains(part))
}

// ## Secrets

fn term(text: Str) -> Passage { passages.term_of(text) else panic("it isn't a term") }

// Ann's message 1 has a figure. It costs two entries, and so does marking it.
fn state_with_a_figure() -> State {
  var state = State {}
  _ = state.say(test_rooms(), ample_quota, Message { room: "hers", sender: "ann", text: "450,000" })
  state
}

fn State.mark_the_figure(edit self, quota: Int = ample_quota) -> Int {
  @mark(test_rooms(), quota, "ann", 1, term("450000"))
}

test "marking costs an entry for each reader, and ending a secret is free" {
  var state = state_with_a_figure()
  expect state.mark_the_figure(3) fails Rejection.over_quota
  expect state.mark_the_figure(4) == 2
  expect state.mark_the_figure(5) fails Rejection.over_quota

  state.ignore("al", 2)
  state.lift("ann", 2)
  expect state.spent.all().to_list() == [("ann", 4)]
}

test "a secret costs as much as a passage, but only if it holds the message" {
  var state = state_with_a_figure()
  for _ in 0..2 { _ = state.mark_the_figure() }

  (room, cost) = each((Room.hers, 2), (Room.joint, 5 * 3))
  message = Message { room: room.id(), sender: "al", text: "450,000" }
  expect state.say(test_rooms(), cost - 1, message) fails Rejection.over_quota
  _ = state.say(test_rooms(), cost, message)
}

test "a person can own 100 secrets, whatever anybody else owns" {
  var state = state_with_a_figure()
  _ = state.say(test_rooms(), ample_quota, Message { room: "hers", sender: "al", text: "Jersey" })
  for _ in 0..100 {
    _ = state.mark(test_rooms(), ample_quota, "al", 2, term("Jersey"))
    _ = state.mark_the_figure()
  }

  expect state.mark_the_figure(each(0, ample_quota)) fails Rejection.too_many

  // It takes a lift to make room for another. Secret 4 is the first of Ann's.
  state.ignore("al", 4)
  expect state.mark_the_figure() fails Rejection.too_many
  state.lift("ann", 4)
  _ = state.mark_the_figure()

  state.audiences.clear()
  expect state.mark_the_figure() fails Rejection.outdated
}

test "a message that was saved without its readers can't be marked" {
  var state = state_with_a_figure()
  state.audiences.clear()
  expect state.mark_the_figure(each(0, ample_quota)) fails Rejection.outdated
}

// Each has the letters of "Tom", but not as whole words.
table Decoy  | text: Str {
  across     | "to move"
  at_end     | "an atom"
  at_start   | "tomorrow"
  inside     | "automatic"
  accented   | "e\u{301}tom"
  soft_break | "tom\u{ad}ato"
}

table Mention | text: Str    | shown: Str {
  plain       | "Tom"        | "Tom"
  owning      | "(TOM's)"    | "TOM"
  spaced      | "t.o. m"     | "t.o. m"
  accented    | "Tom\u{301}" | "Tom\u{301}"
}

test "a term is shown where it first stands as whole words, whatever else has its letters" (
  decoys: List<Decoy>,
  marked: Mention,
  used: Mention,
  later: Mention,
) {
  before = decoys.map(decoy => decoy.text).join(" ")
  var state = State {}
  text = "{before} {marked.text} {later.text}"
  _ = state.say(test_rooms(), ample_quota, Message { room: "hers", sender: "ann", text })
  _ = state.mark(test_rooms(), ample_quota, "ann", 1, term("tom"))

  // The letters between the decoys keep this from being a quote.
  others = decoys.map(decoy => "{decoy.text} x").join(" ")
  reply = "{others} {used.text} x {later.text}"
  _ = state.say(test_rooms(), ample_quota, Message { room: "joint", sender: "al", text: reply })
  expect state.inbox(:al).last() == :notice(:held("joint", ["ann"], [used.shown]))
  expect state.inbox(:ann)[1..] == [
    :notice(:secret("hers", "ann", [marked.shown])),
    :notice(:ask("joint", "al", ["bea", "bob", "mia"], [marked.shown])),
  ]
}

// Returns what Bea is told when she tries a text in each of her rooms, marks it there, and tries to
// end every secret. Al has sent it to her, and Ann has released it if it was held.
fn beas_probes(text: Str, is_secret: Bool) -> List<Text> {
  var state = State {}
  _ = state.say(test_rooms(), ample_quota, Message { room: "hers", sender: "ann", text })
  if is_secret {
    _ = state.mark(test_rooms(), ample_quota, "ann", 1, term(text))
  }

  hint = Message { room: "lawyers", sender: "al", text: "Try {text}" }
  if state.say(test_rooms(), ample_quota, hint) is :held(number) {
    state.request(test_rooms(), "al", number, "ann")
    state.approve(test_rooms(), "ann", state.inboxes.latest("ann"))
  }

  var replies = List<Text>()
  for number in 1..=3 {
    state.ignore("bea", number) catch reason { replies.push(reason.name) }
    state.lift("bea", number) catch reason { replies.push(reason.name) }
  }

  for room in Room.all.filter(room => room.has(:bea)) {
    message = Message { room: room.id(), sender: "bea", text }
    if state.say(test_rooms(), ample_quota, message) is :sent(number) {
      _ = state.mark(test_rooms(), ample_quota, "bea", number, term(text))
    }
  }

  events = state.inbox(:bea).map(event => protocol.format_event(1, event))
  replies + events + ["spent {state.spent.get("bea") else 0}"]
}

// Rule 10. The longer term is a passage too.
test "somebody outside the circle can't tell that a term is secret, even after a release" {
  text = each("450,000", "undeclared liabilities")
  expect beas_probes(text, true) == beas_probes(text, false)
}

// ## Forwarding

test "forwarding costs what saying the text would, even if its readers weren't saved" {
  var state = State {}
  text = Phrase.debt.spoken
  _ = state.say(test_rooms(), ample_quota, Message { room: "hers", sender: "ann", text })
  if each(false, true) { state.audiences.clear() }

  // With one passage, a message costs two entries for each reader.
  total = 2 * 2 + 5 * 2
  expect state.forward(test_rooms(), total - 1, "ann", 1, "joint") fails Rejection.over_quota
  expect state.forward(test_rooms(), total, "ann", 1, "joint") == :sent(2)
  expect state.spent.all().to_list() == [("ann", total)]
}

// ## What a release tells its readers

const hearsay =
  "Nobody has said that she can pay 400,000 or that she won't take 450,000 for the house"

type Start = Int where 0 <= it <= 45
type PieceLength = Int where 12 <= it <= 40
type WordLength = Int where 2 <= it <= 13

// Some of the hearsay's letters, in words of another length.
data Piece { start: Start, size: PieceLength, word: WordLength }

fn Piece.text(self) -> Text {
  letters = model.letters(hearsay)[@start..].first_bytes(@size)
  letters.bytes.chunks(@word).map(word => word.utf8_lossy()).join(" ")
}

// Sends a message, and has each of its authors approve if it's held.
fn State.release(edit self, sender: Person, room: Room, text: Str) {
  message = Message { room: room.id(), sender: sender.id(), text }
  :held(number) = @say(test_rooms(), ample_quota, message) else return
  while @holds.get((sender.id(), number)) is some(hold) {
    author = awaited_authors(hold.draft)[0]
    @request(test_rooms(), sender.id(), number, author)
    @approve(test_rooms(), author, @open_hold((sender.id(), number)).open_asks[author])
  }
}

// Returns all that Bea is told and charged when she tries each piece, and then the whole hearsay.
// Al has sent it to her, after its pieces were said in private.
fn beas_tries(is_planted: Bool, speaker: Person, private: [Piece], tries: [Piece]) -> List<Text> {
  var state = State {}
  for piece in private { state.release(speaker, :hers, piece.text()) }
  if is_planted { state.release(:bea, :lawyers, hearsay) }
  state.release(:al, :lawyers, hearsay)

  for text in tries.map(piece => piece.text()) + [hearsay] { _ = state.tell(:bea, :his, text) }
  state.inbox(:bea).map(event => protocol.format_event(1, event))
    + ["spent {state.spent.get("bea") else 0}"]
}

// Rule 13. In none of these did Ann write any of the released message's passages.
test "a released message's readers learn nothing of what else was said in private" (
  pieces: List<Piece>,
) {
  short = pieces.filter(piece => piece.text().replace(" ", "").size < 20)
  (is_planted, speaker, private) = each(
    (false, Person.al, copy pieces),
    (true, Person.ann, copy pieces),
    (false, Person.ann, short),
  )

  expect beas_tries(is_planted, speaker, private, pieces)
    == beas_tries(is_planted, speaker, [], pieces)
}

// Rule 1.
test "a released passage needs its author to go further, however it was spaced" (
  piece: Piece,
  word: WordLength,
) {
  if piece.text().replace(" ", "").size < 20 { return }
  respaced = Piece { start: 0, size: 40, word }.text() + Piece { start: 40, size: 40, word }.text()

  var state = State {}
  state.release(:ann, :hers, piece.text())
  state.release(:al, :lawyers, respaced)
  expect state.tell(:bea, :his, respaced).has("ann")
}

// ## Replies

// A reply that repeats part of the hearsay. It can have other words around it, or another figure.
data Echo { piece: Piece, is_from_bea: Bool, frame: Frame, has_point: Bool }

fn Echo.text(self) -> Text {
  repeated = if @has_point { @piece.text().replace("00", "0.0") } else { @piece.text() }
  "{@frame.before}{repeated}{@frame.after}"
}

// Al says the hearsay to Bea and Mia, and they reply in any of their rooms. Returns whose approval
// it then takes for one of the three to send it on.
fn needed_after(echoes: [(Echo, u8)], text: Str, sender: Person, is_forwarded: Bool) -> List<Name> {
  var state = State {}
  state.release(:al, :lawyers, text)
  for (echo, choice) in echoes {
    replier: Person = if echo.is_from_bea { :bea } else { :mia }
    own_rooms = Room.all.filter(room => room.has(replier) and room != :joint)
    state.release(replier, own_rooms[choice % own_rooms.size], echo.text())
  }

  if not is_forwarded { return state.tell(sender, :joint, text) }
  :held(number) = state.forward(test_rooms(), ample_quota, "al", 1, "joint") else return []
  state.awaited(sender, number)
}

// Rule 15.
test "however its readers have repeated a message, only its author has a say over it" (
  echoes: List<(Echo, u8)>,
) {
  expect needed_after(echoes, hearsay, :al, true).is_empty()
  expect needed_after(echoes, hearsay, each(Person.al, :bea, :mia), false) == ["al"]
}

test "a reply to a short message gets no say over it" (start: u8, is_from_bea: Bool) {
  text = "Take 500,000 for it now"
  var state = State {}
  state.release(:al, :lawyers, text)
  state.release(if is_from_bea { :bea } else { :mia }, :lawyers, text[1 + start % 6..])
  expect state.forward(test_rooms(), ample_quota, "al", 1, "joint") == :sent(3)
}

// ## Storage

fn State.event_bytes(self) -> Int {
  Person.all.flat_map(person => @inbox(person)).sum(event => protocol.format_event(1, event).size)
}

// Ann sends the text, and her quota has to pay for the events that anybody gets.
fn State.expect_paid_for(edit self, room: Room, text: Str) {
  bytes = @event_bytes()
  entries = @spent.get("ann") else 0
  _ = @say(test_rooms(), ample_quota, Message { room: room.id(), sender: "ann", text })
  expect @event_bytes() - bytes <= 400 * ((@spent.get("ann") else 0) - entries)
}

table Filler | text: Str {
  space      | " "
  stop       | "!"
  emoji      | "😢"
  accent     | "\u{301}"
  invisible  | "\u{200b}"
}

type PieceSize = Int where 12 <= it <= 31
type Padding = Int where 0 <= it <= 200

// Ann sends overlapping pieces of a text, with some filler between their letters, and then quotes
// them all at once.
test "however a text is spaced and quoted, its events take at most 400 bytes for each entry" (
  size: PieceSize,
  filler: Filler,
  padding: Padding,
  has_wide_letters: Bool,
) {
  var rng = random.new(1), state = State {}
  first = if has_wide_letters { 0x2_0000 } else { Int('a') }
  letters = List.filled_by(size + 20, _ => {
    "{Char.of(u32(first + rng.below(26))) else panic("it's a letter")}"
  })

  for at in 0..=20 {
    piece = letters[at..at + size].join(filler.text.repeat(padding))
    state.expect_paid_for(:hers, piece.first_bytes(4_000))
  }

  state.expect_paid_for(:left, letters.join(""))
}

test "events take at most 400 bytes for each entry if secrets hold a message, and 800 for a mark" (
  filler: Filler,
  padding: Padding,
  has_wide_letters: Bool,
) {
  var state = State {}
  first = if has_wide_letters { 0x2_0000 } else { Int('a') }
  letters = List.filled_by(30, at => "{Char.of(u32(first + at % 26)) else panic("it's a letter")}")
  text = letters.join("\u{301}".repeat(8) + filler.text.repeat(padding))
  state.expect_paid_for(:hers, text)

  bytes = state.event_bytes()
  for _ in 0..100 {
    _ = state.mark(test_rooms(), ample_quota, "ann", 1, term(text))
  }

  expect state.event_bytes() - bytes <= 800 * 2 * 100

  state.expect_paid_for(:left, letters.join(""))
}
