// The tests in this folder are scenes, which run the real main on a simulated network, disk and
// clock. These helpers start it, and talk to it as a client would.
import server/scenarios { send_sigterm, start, write_bytes }
import ../main

// ## People and rooms

// Al is Ann's lawyer, Bea is Bob's, and Mia is the mediator.
pub const people: List<Text> = ["ann", "al", "bob", "bea", "mia"]

pub const rooms_file = """
  joint: ann al bob bea mia
  ann-side: ann al
  bob-side: bob bea
  ann-caucus: ann mia
  bob-caucus: bob mia
  """

// Later, Mia joins Ann's side room, and Bea leaves the joint room.
pub const later_rooms_file = """
  joint: ann al bob mia
  ann-side: ann al mia
  """

// Or else a new lawyer, Cy, takes Bea's place, and each room is as large as it was.
pub const swapped_rooms_file = rooms_file.replace("bea", "cy")

// Here the two sides also share rooms that don't have everybody.
pub const shared_rooms_file = """
  joint: ann al bob bea
  ann-side: ann al
  bob-side: bob bea
  lawyers: al bea
  couple: ann bob
  """

// ## The server

pub fn token(person: Str) -> Text { "a-long-token-for-{person}" }

fn settings(rooms_path: Str) -> List<Text> {
  tokens = (people + ["cy", "amy"]).map(person => "{person}:{token(person)}").join(",")
  ["TOKENS={tokens}", "--listen=127.0.0.1:8090", "--rooms={rooms_path}", "--data=data"]
}

pub fn with_server(scene: fn()) {
  scenarios.run(
    main.main,
    settings: settings("rooms.txt").map(setting => setting[..]),
    files: [
      ("rooms.txt", rooms_file),
      ("later.txt", later_rooms_file),
      ("swapped.txt", swapped_rooms_file),
      ("shared.txt", shared_rooms_file),
      ("wider.txt", shared_rooms_file.replace("lawyers: al bea", "lawyers: al bea bob")),
      ("with-amy.txt", shared_rooms_file.replace("ann-side: ann al", "ann-side: ann al amy")),
    ],
    scene,
  )
}

pub fn with_shared_rooms(scene: fn()) {
  with_server(() => {
    restart_with("shared.txt")
    sign_in(["ann", "al", "bob", "bea"])
    scene()
  })
}

pub fn restart_with(rooms_path: Str) {
  send_sigterm()
  start(settings(rooms_path).map(setting => setting[..]))
}

pub fn start_with_quota(rooms_path: Str, quota: Int) {
  start((settings(rooms_path) + ["--quota={quota}"]).map(setting => setting[..]))
}

// Gives each of the four a new connection, and reads the events that they've had so far.
pub fn restart_and_resume(rooms_path: Str) {
  restart_with(rooms_path)
  for name in ["ann", "al", "bob", "bea"] {
    scenarios.close(name)
    expect send(name, "HELLO {token(name)}").starts_with("OK {name}")
  }
}

// ## Clients

// Sends a line on the named connection, which stays open, and returns the lines that arrive.
pub fn send(connection: Str, line: Str) -> Text {
  write_bytes(connection, "{line}\n", 10s).bytes().utf8_lossy().trim_end()
}

pub fn receive(connection: Str) -> Text {
  write_bytes(connection, "", 1s).bytes().utf8_lossy().trim_end()
}

// Opens a connection for each of them, under their own name.
pub fn sign_in(names: [Str]) {
  for name in names { expect send(name, "HELLO {token(name)}") == "OK {name}" }
}

// Sends a command, and returns just its reply.
pub fn reply_to(person: Str, line: Str) -> Text {
  _ = receive(person)
  send(person, line).lines()[0]
}

// Sends messages that nobody has to approve.
pub fn say_all(messages: [(Str, Str)]) {
  for (person, rest) in messages { expect reply_to(person, "SAY {rest}").starts_with("OK sent") }
}

// ## What a person has been sent

// Returns all of the person's events, which it reads on a new connection.
pub fn history(person: Str) -> Text {
  reply = send("history", "HELLO {token(person)}")
  scenarios.close("history")
  (reply.strip_prefix("OK {person}") else panic("the sign-in failed")).trim_start()
}

pub fn last_event(person: Str) -> Text { history(person).lines().last() else "" }

pub fn has_only_messages(person: Str) -> Bool {
  history(person).lines().all(event => event.starts_with("MESSAGE"))
}

pub fn expect_no_news(names: [Str]) {
  for name in names { expect receive(name) == "" }
}
