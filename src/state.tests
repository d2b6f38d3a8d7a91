// These tests call the State's commands directly, with no server, so they can try many generated
// texts. The helpers at the top are shared with forwarding.tests, marking.tests and privacy.tests.
import random
import ./inboxes { Event }
import ./model
import ./protocol

// ## People and rooms

const ample_quota = 1_000_000
type Person = ann | al | bob | bea | mia

table Room | members: Str {
  joint    | "ann al bob bea mia"
  hers     | "ann al"
  his      | "bob bea"
  left     | "ann mia"
  right    | "bob mia"
  lawyers  | "al bea mia"
}

fn Person.id(self) -> Name { Name.of(@name) else panic("a bad name") }

fn Room.id(self) -> Name { Name.of(@name) else panic("a bad name") }

fn Room.has(self, person: Person) -> Bool { @members.words().has(person.name) }

fn test_rooms() -> Rooms {
  lines = Room.all.map(room => "{room.name}: {room.members}")
  rooms.parse(lines.join("\n"), Person.all.map(person => "{person.name}"))
}

// ## Sending

fn message_of(sender: Person, room: Room, text: Str) -> Message {
  Message { room: room.id(), sender: sender.id(), text }
}

fn State.send(
  edit self,
  sender: Person,
  room: Room,
  text: Str,
  quota: Int = ample_quota,
) -> Receipt {
  @say(test_rooms(), quota, message_of(sender, room, text))
}

// Sends a message, and returns whose approval it needs.
fn State.needed_for(edit self, sender: Person, room: Room, text: Str) -> List<Name> {
  :held(number) = @send(sender, room, text) else return []
  @awaited(sender, number)
}

fn State.awaited(self, sender: Person, number: Int) -> List<Name> {
  @open_hold((sender.id(), number)).draft.awaited_authors()
}

// Sends a message, and has each of its authors approve if it's held.
fn State.release(edit self, sender: Person, room: Room, text: Str) {
  :held(number) = @send(sender, room, text) else return
  while @holds.get((sender.id(), number)) is some(hold) {
    author = hold.draft.awaited_authors()[0]
    @request(test_rooms(), sender.id(), number, author)
    @approve(test_rooms(), author, @open_hold((sender.id(), number)).open_asks[author])
  }
}

fn State.inbox(self, person: Person) -> List<Event> {
  List.filled_by(@inboxes.latest(person.id()), index => {
    @inboxes.get(person.id(), index + 1) else panic("an inbox has a gap")
  })
}

// ## Texts

fn term(text: Str) -> Term { passages.term_of(text) else panic("it isn't a term") }

// How a sentence is put in a message.
table Frame | before: Str        | after: Str {
  bare      | ""                 | ""
  sentences | "Listen to this. " | ". Tell nobody"
  clause    | "She told me "     | " last night"
}

const hearsay =
  "Nobody has said that she can pay 400,000 or that she won't take 450,000 for the house"

type Start = Int where 0 <= it <= 45
type PieceLength = Int where 12 <= it <= 40
type WordLength = Int where 2 <= it <= 13

// Some of the hearsay's letters, in words of another length.
data Piece { start: Start, size: PieceLength, word: WordLength }

fn Piece.text(self) -> Text {
  letters = model.letters(hearsay)[@start..].first_bytes(@size)
  letters.bytes.chunks(@word).map(word => word.utf8_lossy()).join(" ")
}

// ## Sentences

type Margin = Int where 1 <= it <= 30
type Overlap = Int where 6 <= it <= 12
type Turn = head | tail | whole

// Bob says the head and the tail of a sentence in the joint room, and perhaps all of it. Ann says
// it in private at any point, and Al then quotes her. It may have abbreviations.
test "a private sentence is held just if the room hasn't had it in one piece, however long it is" (
  sizes: (Margin, Overlap, Margin),
  turns: List<Turn>,
  position: u8,
  stops: (u8?, u8?),
  frames: (Frame, Frame),
) {
  // Otherwise it's part of a sentence in both, which README.md gives as a limit.
  if frames == (:clause, :clause) { return }

  (head, middle, tail) = sizes
  var rng = random.new(1)
  var words = List.filled_by(head + middle + tail, _ => {
    List.filled_by(5, _ => "{Char(u8('a' + rng.below(26)))}").join("")
  })

  for stop in [stops.0, stops.1] {
    if stop is some(at) { words[at % words.size].push('.') }
  }

  sentence = words.join(" ")
  var texts = (turns + [Turn.head, :tail]).map(turn => match turn {
    :head => "{words[..head + middle].join(" ")} or not"
    :tail => "Never {words[head..].join(" ")}"
    :whole => "I think {sentence} at least"
  })

  private_at = position % (texts.size + 1)
  texts.insert(private_at, "{frames.0.before}{sentence}{frames.0.after}")
  var state = State {}
  for at, text in texts {
    if at == private_at {
      state.release(:ann, :hers, text)
    } else {
      state.release(:bob, :joint, text)
    }
  }

  // These letters keep Ann's other words from being quoted.
  before = frames.1.before.replace(" ", "x ").replace(".x", "x.")
  quote = "{before}{sentence}{frames.1.after.replace(" ", " x")}"
  expect state.needed_for(:al, :joint, quote) == if turns.has(:whole) { [] } else { ["ann"] }
}

// ## Figures

// Two of these are the same figure just if they have the same `value`.
table Figure | text: Str    | value: Str {
  whole      | "1250"       | "1250"
  grouped    | "1,250"      | "1250"
  dotted     | "1.250"      | "1250"
  spaced     | "12 50"      | "1250"
  pence      | "12.50"      | "12.50"
  comma      | "12,50"      | "12.50"
  clock      | "12:50"      | "12.50"
  padded     | "12 . 50"    | "12.50"
  wide       | "１２．５０" | "12.50"
  tenths     | "125.0"      | "125.0"
  both       | "1.2/50"     | "1.2.50"
}

type WordCount = Int where 0 <= it <= 8

// Returns an offer with that many words before the figure, and the rest of 8 after it.
fn offer_of(figure: Figure, before: WordCount) -> Text {
  words = "I could possibly pay her a monthly sum".words().list()
  (words[..before] + [figure.text] + words[before..]).join(" ")
}

fn State.last_ask(self, person: Person) -> Text {
  some(:notice(:ask(_, _, _, excerpts))) = @inbox(person).last() else panic("they weren't asked")
  excerpts.join(" … ")
}

test "words with a private figure are held, unless they have one that the room has had" (
  public: Figure,
  private: Figure,
  quoted: Figure,
  before: WordCount,
  is_private_first: Bool,
) {
  var state = State {}
  if is_private_first { _ = state.needed_for(:ann, :hers, offer_of(private, before)) }
  _ = state.needed_for(:bob, :joint, offer_of(public, before))
  if not is_private_first { _ = state.needed_for(:ann, :hers, offer_of(private, before)) }

  authors = state.needed_for(:al, :joint, offer_of(quoted, before))
  if public.value != private.value and public.value != quoted.value { expect authors == ["ann"] }
  if public == private { expect authors.is_empty() }
}

test "an author who wrote several figures is shown the one that was quoted, and no other" (
  written: List<Figure>,
  quoted: Figure,
  before: WordCount,
  position: u8,
) {
  var figures = written.filter(figure => figure.value != quoted.value)
  figures.insert(position % (figures.size + 1), quoted)
  var state = State {}
  for figure in figures { _ = state.needed_for(:ann, :hers, offer_of(figure, before)) }

  expect state.needed_for(:al, :joint, offer_of(quoted, before)) == ["ann"]
  shown = state.last_ask(:ann)
  expect shown.contains(quoted.text)
  expect shown.split_text(" … ").all(part => offer_of(quoted, before).contains(part))
}

// ## Costs

test "a message with too many passages is rejected, whatever the quota" {
  var state = State {}
  state.charge("ann", 100_000, ample_quota)
  expect state.charge("ann", 100_001, ample_quota) fails Rejection.too_long
}

fn State.event_bytes(self) -> Int {
  Person.all.flat_map(person => @inbox(person)).sum(event => protocol.format_event(1, event).size)
}

// Ann sends the text, and her quota has to pay for the events that anybody gets.
fn State.expect_paid_for(edit self, room: Room, text: Str) {
  bytes = @event_bytes()
  entries = @spent.get("ann") else 0
  _ = @send(:ann, room, text)
  expect @event_bytes() - bytes <= 400 * ((@spent.get("ann") else 0) - entries)
}

table Filler | text: Str {
  space      | " "
  stop       | "!"
  emoji      | "😢"
  accent     | "\u{301}"
  invisible  | "\u{200b}"
}

type PieceSize = Int where 12 <= it <= 31
type Padding = Int where 0 <= it <= 200

// Ann sends overlapping pieces of a text, with some filler between their letters, and then quotes
// them all at once.
test "however a text is spaced and quoted, its events take at most 400 bytes for each entry" (
  size: PieceSize,
  filler: Filler,
  padding: Padding,
  has_wide_letters: Bool,
) {
  var rng = random.new(1), state = State {}
  first = if has_wide_letters { 0x2_0000 } else { Int('a') }
  letters = List.filled_by(size + 20, _ => {
    "{Char.of(u32(first + rng.below(26))) else panic("it's a letter")}"
  })

  for at in 0..=20 {
    piece = letters[at..at + size].join(filler.text.repeat(padding))
    state.expect_paid_for(:hers, piece.first_bytes(4_000))
  }

  state.expect_paid_for(:left, letters.join(""))
}

test "events take at most 400 bytes for each entry if secrets hold a message, and 800 for a mark" (
  filler: Filler,
  padding: Padding,
  has_wide_letters: Bool,
) {
  var state = State {}
  first = if has_wide_letters { 0x2_0000 } else { Int('a') }
  letters = List.filled_by(30, at => "{Char.of(u32(first + at % 26)) else panic("it's a letter")}")
  text = letters.join("\u{301}".repeat(8) + filler.text.repeat(padding))
  state.expect_paid_for(:hers, text)

  bytes = state.event_bytes()
  for _ in 0..100 {
    _ = state.mark(test_rooms(), ample_quota, "ann", 1, term(text))
  }

  expect state.event_bytes() - bytes <= 800 * 2 * 100

  state.expect_paid_for(:left, letters.join(""))
}
