// Parses the lines that clients send, and formats what they get back. README.md lists both.
import ./inboxes { Event }
import ./passages { Term }
import ./rejection { Rejection }
import ./rooms { Name }

const max_message_size = 4_000
pub const max_line_size = max_message_size + 100

// `last_seen` is the number of the last event that the client has already.
pub data Hello { token: Text, last_seen: Int }

pub type Command = rooms | change(Change)

// A command that changes the saved data.
pub type Change =
  | say(room: Name, text: Text)
  | forward(message: Int, room: Name)
  | request(hold: Int, author: Name)
  | approve(ask: Int)
  | refuse(ask: Int)
  | withdraw(hold: Int)
  | mark(message: Int, term: Term)
  | lift(secret: Int)
  | ignore(secret: Int)

pub fn parse_hello(line: [u8]) -> Hello {
  text = line.utf8() else fail Rejection.unknown
  match text.words().list() {
    ["HELLO", token] => Hello { token, last_seen: 0 }
    ["HELLO", token, number] => Hello { token, last_seen: parse_number(number) }
    else => fail Rejection.unknown
  }
}

pub fn parse_command(line: [u8]) -> Command {
  (verb, rest) = line.cut(' ')
  if verb.utf8() != "ROOMS" { return :change(parse_change(verb, rest)) }
  if rest is not none { fail Rejection.bad }
  :rooms
}

fn parse_change(verb: [u8], rest: [u8]?) -> Change {
  match verb.utf8() {
    some("SAY") => parse_say(parse_arguments(rest))
    some("FORWARD") => parse_forward(parse_arguments(rest))
    some("REQUEST") => parse_request(parse_arguments(rest))
    some("APPROVE") => :approve(parse_number(parse_arguments(rest)))
    some("REFUSE") => :refuse(parse_number(parse_arguments(rest)))
    some("WITHDRAW") => :withdraw(parse_number(parse_arguments(rest)))
    some("MARK") => parse_mark(parse_arguments(rest))
    some("LIFT") => :lift(parse_number(parse_arguments(rest)))
    some("IGNORE") => :ignore(parse_number(parse_arguments(rest)))
    else => fail Rejection.unknown
  }
}

fn parse_arguments(bytes: [u8]?) -> Str { bytes?.utf8() else fail Rejection.bad }

fn parse_number(word: Str) -> Int { word.parse_digits(10) else fail Rejection.bad }

fn parse_say(arguments: Str) -> Change {
  (room, rest) = arguments.cut(' ')
  text = rest else fail Rejection.bad
  if text.size > max_message_size { fail Rejection.too_long }

  // With a control character, such as CR, a message could pass for somebody else's.
  is_unsafe = text.chars.any(c => c != '\t' and c.is_unsafe_to_print())
  if is_unsafe or text.is_blank() { fail Rejection.bad }
  :say(Name.of(room) else fail Rejection.no_room, text)
}

fn parse_forward(arguments: Str) -> Change {
  [number, room] = arguments.split(' ').list() else fail Rejection.bad
  if room.is_blank() { fail Rejection.bad }
  :forward(parse_number(number), Name.of(room) else fail Rejection.no_room)
}

fn parse_request(arguments: Str) -> Change {
  (number, rest) = arguments.cut(' ')
  name = rest else fail Rejection.bad
  :request(parse_number(number), Name.of(name) else fail Rejection.bad)
}

fn parse_mark(arguments: Str) -> Change {
  (number, rest) = arguments.cut(' ')
  text = rest else fail Rejection.bad
  :mark(parse_number(number), passages.term_of(text) else fail Rejection.bad)
}

pub fn format_rooms(rooms: [(Name, List<Name>)]) -> Text {
  rooms.map(((room, members)) => " {room}={members.join(",")}").join("")
}

pub fn format_event(number: Int, event: Event) -> Text {
  match event {
    :message(message) => "MESSAGE {number} {message.room} {message.sender} {message.text}"
    :notice(:held(room, authors, excerpts)) =>
      "HELD {number} {room} {authors.join(",")} {excerpts.join(" … ")}"
    :notice(:ask(room, sender, new_readers, excerpts)) =>
      "ASK {number} {room} {sender} {new_readers.join(",")} {excerpts.join(" … ")}"
    :notice(:closed(opened, outcome)) => "CLOSED {number} {opened} {outcome.name}"
    :notice(:unasked(hold, authors)) => "UNASKED {number} {hold} {authors.join(",")}"
    :notice(:secret(room, owner, excerpts)) =>
      "SECRET {number} {room} {owner} {excerpts.join(" … ")}"
  }
}
