// Generated mediations, in which every reply and event is compared with a plain broker's.
import random
import server/scenarios { power_loss, send_sigterm }
import ../model
import ./helpers {
  history, later_rooms_file, people, rooms_file, send, shared_rooms_file, start_with_quota,
  swapped_rooms_file, token, with_server,
}

with scenarios

// People talk by picking words from here, so they sometimes come up with the same ones.
const story = """
  The relationship between grandparents and children matters. I hid the boat money. She has made
  two counterproposals in a year, and I would go to 450,000 if we keep the flat in Lisbon. Tell no
  one at all. My brother signed for the undeclared liabilities last spring. I paid Dr. Smith cash.
  It was 1.5 million at 10:30 on day 2. 3 of us agreed: it is all gone.He knows it was 15 million
  """

type Spelling = as_is | shouted | run_together | regrouped | refigured

fn respelled(text: Str, spelling: Spelling) -> Text {
  match spelling {
    :as_is => text
    :shouted => text.upper_ascii().replace(" ", ", ")
    :run_together => model.letters(text)
    :regrouped => model.letters(text).bytes.chunks(7).map(part => part.utf8_lossy()).join(" ")
    :refigured => text.replace("1.5", "1 5").replace("15", "1,5").replace("450,000", "45.0000")
  }
}

type Mediation { broker: model.Broker, rng: random.Rng }

fn rooms_in(file: Str) -> List<model.Room> {
  file.lines().map(line => {
    (name, members) = line.cut(':')
    model.Room { name, members: (members else "").words().map(word => "{word}").sorted() }
  })
}

fn Mediation.pick<T: Copy>(edit self, choices: [T]) -> T { choices[@rng.below(choices.size)] }

fn Mediation.some_words(edit self, text: Str) -> Text {
  words = text.words().list()
  words[@rng.below(words.size)..].first_items(2 + @rng.below(8)).join(" ")
}

// Halves overlap, so that a room can have all of a message's runs without having had the message.
fn Mediation.half_of(edit self, text: Str) -> Text {
  words = text.words().list()
  if @rng.below(2) == 0 {
    words.first_items(max(words.size - 1, 1)).join(" ")
  } else {
    words.last_items(max(words.size - 1, 1)).join(" ")
  }
}

// Returns some words of the story, or of a message that the person has been sent. A quote may be
// cut off in the middle of a word.
fn Mediation.phrase(edit self, person: Str) -> Text {
  texts = @broker.texts_sent_to(person)
  if texts.is_empty() or @rng.below(3) == 0 { return @some_words(story) }
  original = @pick(texts)
  quote = match @rng.below(4) {
    0 => original
    1 => @some_words(original)
    2 => @half_of(original)
    else => "{original.last_bytes(15 + @rng.below(25)).trim()}"
  }

  respelled(quote.first_bytes(70).trim(), @pick(Spelling.all))
}

// Sends a command on a new connection, and expects the model's reply and events.
fn Mediation.expect_reply(
  edit self,
  person: Str,
  line: Str,
  in_model: fn(edit model.Broker) -> Text,
) {
  known = @broker.history(person).size
  reply = in_model(edit @broker)
  expected = ["OK {person}", reply] + @broker.history(person)[known..]
  expect send("client", "HELLO {token(person)} {known}\n{line}") == expected.join("\n")
  scenarios.close("client")
}

fn Mediation.say_something(edit self) {
  room = @pick(copy @broker.rooms)
  sender = @pick(if @rng.below(20) == 0 { people } else { room.members })
  var text = @phrase(sender)
  for _ in 0..@rng.below(3) {
    text.add("{@pick([" ", " ", ". ", ".", ":"])}{@phrase(sender)}")
  }

  @expect_reply(sender, "SAY {room.name} {text}", broker => broker.say(sender, room.name, text))
}

fn Mediation.forward_a_message(edit self) {
  (sender, number) = @pick_open(@broker.sent_messages())
  rooms = copy @broker.rooms
  own = rooms.filter(room => room.members.has(sender))
  room = @pick(if own.is_empty() or @rng.below(10) == 0 { rooms } else { own }).name
  @expect_reply(sender, "FORWARD {number} {room}", broker => broker.forward(sender, number, room))
}

// Returns one of those that are open, or now and then anybody's number for anything.
fn Mediation.pick_open(edit self, open: [(Text, Int)]) -> (Text, Int) {
  if not open.is_empty() and @rng.below(8) != 0 { return @pick(open) }
  person = @pick(people)
  (person, @rng.below(@broker.history(person).size + 2))
}

fn Mediation.name_an_author(edit self) {
  (sender, hold) = @pick_open(@broker.open_holds())
  authors = @broker.authors_of(sender, hold) else people
  author = @pick(if @rng.below(8) == 0 { people } else { authors })
  @expect_reply(sender, "REQUEST {hold} {author}", broker => broker.request(sender, hold, author))
}

// The term is a common one, so that several secrets share it, or else any piece of the message.
fn Mediation.mark_a_term(edit self) {
  (owner, number) = @pick_open(@broker.sent_messages().last_items(6))
  text = @broker.text_of(owner, number) else "the boat"
  term: Text = match @rng.below(3) {
    0 => @pick(["the", "AND", "t h e"])
    1 => text[@rng.below(text.size)..].first_bytes(3 + @rng.below(4))
    else => text[@rng.below(text.size)..].first_bytes(3 + @rng.below(45))
  }

  @expect_reply(owner, "MARK {number} {term}", broker => broker.mark(owner, number, term))
}

fn Mediation.restart(edit self) {
  (path, file) = @pick([
    ("rooms.txt", rooms_file),
    ("swapped.txt", swapped_rooms_file[..]),
    ("later.txt", later_rooms_file),
    ("shared.txt", shared_rooms_file),
  ])
  if @rng.below(2) == 0 { power_loss() } else { send_sigterm() }
  start_with_quota(path, @broker.quota)
  @broker.rooms = rooms_in(file)
}

fn Mediation.take_step(edit self) {
  match @rng.below(34) {
    0 => @restart()
    1 => {
      (person, hold) = @pick_open(@broker.open_holds())
      @expect_reply(person, "WITHDRAW {hold}", broker => broker.withdraw(person, hold))
    }
    2 => {
      (person, ask) = @pick_open(@broker.open_asks())
      @expect_reply(person, "REFUSE {ask}", broker => broker.refuse(person, ask))
    }
    3..=9 => {
      (person, ask) = @pick_open(@broker.open_asks())
      @expect_reply(person, "APPROVE {ask}", broker => broker.approve(person, ask))
    }
    10..=13 => @name_an_author()
    14..=17 => @mark_a_term()
    18 => {
      (person, secret) = @pick_open(@broker.open_secrets())
      @expect_reply(person, "LIFT {secret}", broker => broker.lift(person, secret))
    }
    19 => {
      (person, secret) = @pick_open(@broker.open_secrets())
      @expect_reply(person, "IGNORE {secret}", broker => broker.ignore(person, secret))
    }
    20..=23 => @forward_a_message()
    else => @say_something()
  }
}

test "in any mediation, everybody is told just what a plain broker would tell them" (
  seed: u32,
  has_small_quota: Bool,
) {
  set_time_limit(120s)
  with_server(() => {
    quota = if has_small_quota { 500 } else { 2_000_000 }
    var mediation = Mediation {
      broker: model.Broker(rooms_in(rooms_file), quota),
      rng: random.new(seed),
    }

    mediation.restart()
    for _ in 0..204 { mediation.take_step() }

    for person in people + ["cy"] {
      expect history(person) == mediation.broker.history(person).join("\n")
    }
  })
}
