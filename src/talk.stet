// Handles one connection. Replies and events are only sent once they're safely on disk.
import error
import net
import server/auth_throttle
import server/config
import server/listener
import server/rules
import ./drafts { Draft, Message }
import ./inboxes { Inboxes }
import ./protocol { Change, Command }
import ./rejection { Rejection }
import ./rooms { Name, Rooms }
import ./seats { Seats }
import ./state { Receipt, State, database }

pub const options: listener.Options = listener.Options {
  request_read_timeout: 30s,
  shutdown_timeout: 4s,
}

// What the operator has chosen.
pub data Setup { rooms: Rooms, tokens: config.Tokens, quota: Int }

pub fn handle_connection(edit connection: listener.Connection, setup: Setup) {
  // A connection acts and reads only as the person whose token it sent.
  claim before answer(_, asker, _) { is_signed_in(asker) }
  claim before run(_, actor, _) { is_signed_in(actor) }
  claim before send_events(_, reader, _) { is_signed_in(reader) }
  claim never uses protocol.format_event except [send_events]

  (person, last_seen) = sign_in(edit connection, setup.tokens) catch Rejection(reason) {
    return connection.send("ERR {reason.name}\n")
  }

  _seat = Seats.reserve(person) else return connection.send("ERR busy\n")
  connection.send("OK {person}\n")
  connection.idle_timeout = forever  // A member may only listen. TCP keepalive drops a dead one.
  var last_sent = last_seen
  loop {
    last_sent = send_events(edit connection, person, last_sent)
    line = read_line_or_news(edit connection, person, last_sent) else continue
    reply = answer(protocol.parse_command(line), person, setup) catch e {
      match e {
        // This may be the second line of a paste, so the lines after it mustn't run as commands.
        Rejection(:unknown) => return connection.send("ERR unknown\n")
        Rejection(reason) => "ERR {reason.name}"
        error.Error(failure) => {
          Log.line("can't save a change: {failure}")
          if failure.had_no_effect() { "ERR not_saved" } else { "ERR maybe_saved" }
        }
      }
    }

    connection.send("{reply}\n")
  }
}

spec fn is_signed_in(person: Name) -> Bool {
  any auth_throttle.verify_token_text(_, _, _) returned verdict {
    verdict is :valid(name) and name == person
  }
}

// Returns the client's name, and the number of the last event that it has already.
fn sign_in(edit connection: listener.Connection, tokens: config.Tokens) -> (Name, Int) {
  connection.mark_idle()
  hello = protocol.parse_hello(connection.read_line(protocol.max_line_size))
  person = match auth_throttle.verify_token_text(connection.socket, hello.token, tokens) {
    :valid(name) => Name.of(name) else panic("main has checked the names")
    :invalid => fail Rejection.denied
    :try_later => fail Rejection.try_later
  }

  if hello.last_seen > database.state().inboxes.latest(person) { fail Rejection.ahead }
  (person, hello.last_seen)
}

// Sends the person's events that come after `last_sent`, and returns the number of the last one.
// They're read from the store, so a slow client holds up nobody, and needs no outbox.
fn send_events(edit connection: listener.Connection, person: Name, last_sent: Int) -> Int {
  claim before Inboxes.get(_, owner, _) { owner == person }

  latest = database.state().inboxes.latest(person)
  for number in last_sent + 1..=latest {
    event = database.state().inboxes.get(person, number) else panic("an inbox has no gaps")
    connection.send("{protocol.format_event(number, event)}\n")
  }

  latest
}

// Returns none if the person gets a new event before a line arrives.
fn read_line_or_news(
  edit connection: listener.Connection,
  person: Name,
  last_sent: Int,
) -> List<u8>? {
  news = database.watch(state => state.inboxes.get(person, last_sent + 1) is not none) catch _ {
    fail listener.EndReason.aborted
  }

  connection.mark_idle()  // A shutdown doesn't wait for a connection that is between requests.
  connection.read_line_or(protocol.max_line_size, news.key, () => news.is_due())
}

// Returns the reply.
fn answer(command: Command, person: Name, setup: Setup) -> Text {
  match command {
    :rooms => "OK{protocol.format_rooms(setup.rooms.joined_by(person))}"
    :change(change) => run(change, person, setup)
  }
}

// Makes the change and saves it, and returns the reply.
fn run(change: Change, person: Name, setup: Setup) -> Text {
  // **Nobody speaks or answers for somebody else.** And only an APPROVE or a FORWARD approves
  // anything.
  claim before State.say(_, _, _, message, origin) {
    message.sender == person and match origin {
      :typed => change == :say(message.room, message.text)
      :forwarded => change is :forward(_, room) and room == message.room
    }
  }

  claim before State.forward(_, _, _, sender, message, room) {
    sender == person and change == :forward(message, room)
  }

  claim before State.request(_, _, sender, hold, author) {
    sender == person and change == :request(hold, author)
  }

  claim before State.approve(_, _, author, ask) { author == person and change == :approve(ask) }
  claim before Draft.approve(draft, author) {
    author == person
      and (change is :approve(_) or (change is :forward(_, _) and draft.message.sender == person))
  }

  claim before State.refuse(_, author, ask) { author == person and change == :refuse(ask) }
  claim before State.withdraw(_, sender, hold) { sender == person and change == :withdraw(hold) }
  claim before State.mark(_, _, _, owner, message, term) {
    owner == person and change == :mark(message, term)
  }

  claim before State.lift(_, owner, secret) { owner == person and change == :lift(secret) }
  claim before State.ignore(_, reader, secret) { reader == person and change == :ignore(secret) }

  // **A HELD has words that haven't been released,** so it only goes to whoever just sent them.
  claim before Inboxes.notify(_, addressee, notice) {
    if notice is :held(_, _, _) {
      addressee == person and change is :say(_, _) | :forward(_, _)
    }
  }

  // Only its owner's MARK tells anybody of a secret.
  claim before Inboxes.notify(_, _, notice) {
    if notice is :secret(_, owner, _) { owner == person and change is :mark(_, _) }
  }

  // The members that a message goes to are those in the operator's file.
  claim before Inboxes.deliver(_, _, _, rooms) { identical(rooms, setup.rooms) }

  database.change(rules.no_caller(), (state, _) => apply(edit state, change, person, setup))
}

fn apply(edit state: State, change: Change, person: Name, setup: Setup) -> Text {
  // **A secret stays as it was marked until it's lifted or ignored,** whatever is said or released.
  claim if succeeds and change is not :mark(_, _) | :lift(_) | :ignore(_) {
    identical(state.secrets, old state.secrets)
  }

  claim if succeeds { state.inboxes.keeps_rows_of(old state.inboxes) }
  claim before Inboxes.deliver(_, _, _, rooms) { identical(rooms, setup.rooms) }

  Setup { rooms, quota, .. } = setup
  match change {
    :say(room, text) =>
      return reply_for(state.say(rooms, quota, Message { room, sender: person, text }))
    :forward(message, room) => return reply_for(state.forward(rooms, quota, person, message, room))
    :request(hold, author) => state.request(rooms, person, hold, author)
    :approve(ask) => state.approve(rooms, person, ask)
    :refuse(ask) => state.refuse(person, ask)
    :withdraw(hold) => state.withdraw(person, hold)
    :mark(message, term) => return "OK secret {state.mark(rooms, quota, person, message, term)}"
    :lift(secret) => state.lift(person, secret)
    :ignore(secret) => state.ignore(person, secret)
  }

  "OK"
}

fn reply_for(receipt: Receipt) -> Text {
  match receipt {
    :sent(number) => "OK sent {number}"
    :held(number) => "OK held {number}"
  }
}

// The listener calls this whenever a connection ends, unless handle_connection returned normally.
pub fn send_goodbye(socket: net.Conn, reason: listener.EndReason) {
  match reason {
    :full => _ = Net.write(socket, "ERR busy\n")
    :too_long => _ = Net.write(socket, "ERR too_long\n")
    :draining | :idle | :stopped(_) | :closed | :aborted => {}
  }
}
