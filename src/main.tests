// These tests run the real main on a simulated network, disk and clock.
import random
import tasks
import server/scenarios { checkpoint, power_loss, send_sigterm, set_disk_fault, start, write_bytes }
import ./model

with scenarios

// Al is Ann's lawyer, Bea is Bob's, and Mia is the mediator.
const people: List<Text> = ["ann", "al", "bob", "bea", "mia"]
const rooms_file = """
  joint: ann al bob bea mia
  ann-side: ann al
  bob-side: bob bea
  ann-caucus: ann mia
  bob-caucus: bob mia
  """

// Later, Mia joins Ann's side room, and Bea leaves the joint room.
const later_rooms_file = """
  joint: ann al bob mia
  ann-side: ann al mia
  """

// Or else a new lawyer, Cy, takes Bea's place, and each room is as large as it was.
const swapped_rooms_file = rooms_file.replace("bea", "cy")

// Here the two sides also share rooms that don't have everybody.
const shared_rooms_file = """
  joint: ann al bob bea
  ann-side: ann al
  bob-side: bob bea
  lawyers: al bea
  couple: ann bob
  """

fn token(person: Str) -> Text { "a-long-token-for-{person}" }

fn settings(rooms_path: Str) -> List<Text> {
  tokens = (people + ["cy", "amy"]).map(person => "{person}:{token(person)}").join(",")
  ["TOKENS={tokens}", "--listen=127.0.0.1:8090", "--rooms={rooms_path}", "--data=data"]
}

fn with_server(scene: fn()) {
  scenarios.run(
    main,
    settings: settings("rooms.txt").map(setting => setting[..]),
    files: [
      ("rooms.txt", rooms_file),
      ("later.txt", later_rooms_file),
      ("swapped.txt", swapped_rooms_file),
      ("shared.txt", shared_rooms_file),
      ("wider.txt", shared_rooms_file.replace("lawyers: al bea", "lawyers: al bea bob")),
      ("with-amy.txt", shared_rooms_file.replace("ann-side: ann al", "ann-side: ann al amy")),
    ],
    scene,
  )
}

// Sends a line on the named connection, which stays open, and returns the lines that arrive.
fn send(connection: Str, line: Str) -> Text {
  write_bytes(connection, "{line}\n", 10s).bytes().utf8_lossy().trim_end()
}

fn receive(connection: Str) -> Text {
  write_bytes(connection, "", 1s).bytes().utf8_lossy().trim_end()
}

// Opens a connection for each of them, under their own name.
fn sign_in(names: [Str]) {
  for name in names { expect send(name, "HELLO {token(name)}") == "OK {name}" }
}

// Returns all of the person's events, which it reads on a new connection.
fn history(person: Str) -> Text {
  reply = send("history", "HELLO {token(person)}")
  scenarios.close("history")
  (reply.strip_prefix("OK {person}") else panic("the sign-in failed")).trim_start()
}

test "a message is copied to the room's members, and to nobody else" {
  with_server(() => {
    sign_in(["ann", "al", "bob"])
    expect send("ann", "SAY ann-side Hi, Al.") == "OK sent 1\nMESSAGE 1 ann-side ann Hi, Al."
    expect send("bob", "SAY joint Hello") == "OK sent 1\nMESSAGE 1 joint bob Hello"
    expect receive("al") == "MESSAGE 1 ann-side ann Hi, Al.\nMESSAGE 2 joint bob Hello"
    expect history("mia") == "MESSAGE 1 joint bob Hello"
  })
}

test "somebody else's room looks like one that doesn't exist" {
  with_server(() => {
    sign_in(["bob"])
    expect send("bob", "SAY ann-side Hello") == "ERR no_room"
    expect send("bob", "SAY attic Hello") == "ERR no_room"
    expect history("ann") == ""
  })
}

test "a person can list just their own rooms" {
  with_server(() => {
    sign_in(["bob"])
    expect send("bob", "ROOMS") == "OK joint=al,ann,bea,bob,mia bob-side=bea,bob bob-caucus=bob,mia"
  })
}

test "a client that reconnects gets just the events that it missed" {
  with_server(() => {
    sign_in(["ann"])
    for text in ["One", "Two"] { _ = send("ann", "SAY joint {text}") }

    expect send("phone", "HELLO {token("bob")} 1") == "OK bob\nMESSAGE 2 joint ann Two"
    expect send("laptop", "HELLO {token("bob")} 2") == "OK bob"
    expect send("tablet", "HELLO {token("bob")} 3") == "ERR ahead"

    _ = send("ann", "SAY joint Three")
    for device in ["phone", "laptop"] { expect receive(device) == "MESSAGE 3 joint ann Three" }
  })
}

test "a client has to begin with its token" {
  with_server(() => {
    (first_line, expected) = each(("HELLO ann", "ERR denied\n"), ("SAY joint Hi", "ERR unknown\n"))
    reply = write_bytes("stranger", "{first_line}\nHELLO {token("ann")}\nSAY joint Hi\n", 1s)
    expect reply.bytes() == expected.bytes and reply.is_closed()
    expect history("ann") == ""
  })
}

test "a token that's nearly right is refused" {
  with_server(() => {
    guess = each(token("an"), token("anna"), token("ann").upper_ascii(), "ann:{token("ann")}")
    expect send("stranger", "HELLO {guess}") == "ERR denied"
  })
}

test "a line that isn't a command, or is far too long, closes the connection" {
  with_server(() => {
    sign_in(["ann"])
    (line, expected) = each(("Dear Ann,", "ERR unknown\n"), ("x".repeat(5_000), "ERR too_long\n"))
    reply = write_bytes("ann", "{line}\nSAY joint Hi\n", 1s)
    expect reply.bytes() == expected.bytes and reply.is_closed()
    expect history("ann") == ""
  })
}

test "members see messages that are sent at once in the same order" {
  with_server(() => {
    sign_in(["ann", "bob", "mia"])
    _ = simulate(only: [], () => tasks.map(["ann", "bob"], name => send(name, "SAY joint Hi")))
    seen = receive("mia")
    expect seen.lines().size == 2 and people.all(person => history(person) == seen)
  })
}

test "a confirmed message survives a power failure, and one that can't be saved isn't sent" {
  with_server(() => {
    sign_in(["ann"])
    expect send("ann", "SAY joint One").starts_with("OK sent 1")
    set_disk_fault(:full)
    expect send("ann", "SAY joint Two") == "ERR not_saved"
    set_disk_fault(:ok)

    power_loss()
    start([])
    expect history("bob") == "MESSAGE 1 joint ann One"
  })
}

test "a shutdown doesn't wait for a member who is only listening" {
  with_server(() => {
    sign_in(["ann"])
    since = checkpoint()
    send_sigterm()
    expect since.exit_codes() == [0]
    expect checkpoint().at - since.at < 1000
  })
}

// ## Connections

// The ways in which a connection can end.
type Ending = hung_up | hung_up_in_a_line | not_a_command | line_too_long
type Visit = arrive | arrive_ahead | leave(Ending)

fn end_connection(connection: Str, ending: Ending) {
  match ending {
    :hung_up => {}
    :hung_up_in_a_line => _ = write_bytes(connection, "SAY joint I will", 1s)
    :not_a_command => expect send(connection, "Goodbye") == "ERR unknown"
    :line_too_long => expect send(connection, "x".repeat(5_000)) == "ERR too_long"
  }

  scenarios.close(connection)
  scenarios.wait(1s)
}

test "a person is let in just if they have under 8 connections, whatever anybody else has" (
  visits: List<(Bool, Visit)>,
) {
  with_server(() => {
    var open = Map<Text, List<Text>>()
    for at, (is_bob, visit) in List.filled(7, (true, Visit.arrive)) + visits {
      person = if is_bob { "bob" } else { "ann" }
      connection = "connection-{at}"
      edit own = open.get_or_insert(person, [])
      match visit {
        :arrive => {
          has_room = own.size < 8
          expect send(connection, "HELLO {token(person)}")
            == if has_room { "OK {person}" } else { "ERR busy" }
          if has_room { own.push(connection) }
        }
        :arrive_ahead => expect send(connection, "HELLO {token(person)} 1") == "ERR ahead"
        :leave(ending) => if own.pop() is some(latest) { end_connection(latest, ending) }
      }
    }

    for _, connections in open {
      for connection in connections { expect send(connection, "ROOMS").starts_with("OK joint") }
    }
  })
}

test "nor do more get in by arriving at once" {
  with_server(() => {
    replies = simulate(only: [], () => {
      tasks.map_index(10, at => send("connection-{at}", "HELLO {token("bob")}"))
    })

    expect replies.count(reply => reply == "OK bob") == 8
    expect replies.count(reply => reply == "ERR busy") == 2
  })
}

// ## Quotes

// Al advises Ann in private, and she quotes him in the joint room. Event 2 is her hold, and his
// ask.
fn hold_a_quote() {
  sign_in(["ann", "al"])
  _ = send("al", "SAY ann-side Between us, don't go below 450,000 for the house. He can pay.")
  _ = receive("ann")
  expect send("ann", "SAY joint Al says DONT go be low 450.000 for-the-house!")
    == "OK held 2\nHELD 2 joint al DONT go be low 450.000 for-the-house"
  expect receive("al") == "ASK 2 joint ann bea,bob,mia don't go below 450,000 for the house"
}

const released = "MESSAGE 1 joint ann Al says DONT go be low 450.000 for-the-house!"

test "a quote is held until its author approves, and is then free in that room" {
  with_server(() => {
    hold_a_quote()
    expect history("bob") == ""

    expect send("al", "APPROVE 2").starts_with("OK\nCLOSED 3 2 approved\nMESSAGE 4 joint ann")
    expect receive("ann").starts_with("CLOSED 3 2 released\nMESSAGE 4 joint ann")
    expect history("bob") == released

    expect send("al", "APPROVE 2") == "ERR not_open"
    expect send("ann", "SAY joint Again: don't go below 450,000 for the house")
      .starts_with("OK sent")
    expect send("ann", "SAY joint 450,000 for the house. He can pay").starts_with("OK held")
  })
}

test "only the author can answer, and only the sender can withdraw" {
  with_server(() => {
    hold_a_quote()
    sign_in(["bob"])
    for name in ["ann", "bob"] {
      for answer in ["APPROVE 2", "REFUSE 2"] { expect send(name, answer) == "ERR not_open" }
    }

    for name in ["al", "bob"] { expect send(name, "WITHDRAW 2") == "ERR not_open" }

    expect history("bob") == ""
  })
}

test "your own words are held if you paste them into the wrong room" {
  with_server(() => {
    sign_in(["ann"])
    _ = send("ann", "SAY ann-side I had an affair.")
    expect send("ann", "SAY joint I had an affair.") == """
      OK held 2
      HELD 2 joint ann I had an affair
      ASK 3 joint ann bea,bob,mia I had an affair
      """
    expect history("bob") == ""
  })
}

test "a short sentence is held even if it has an abbreviation" {
  with_server(() => {
    sentence = each("I paid Dr. Smith cash", "I have U.S. accounts", "I slept with Mr. Jones")
    sign_in(["ann", "al"])
    _ = send("ann", "SAY ann-side {sentence}. Please keep that to yourself.")
    _ = receive("al")
    expect send("al", "SAY joint {sentence}.") == "OK held 2\nHELD 2 joint ann {sentence}"
    expect receive("ann") == "ASK 2 joint al bea,bob,mia {sentence}"
  })
}

test "a right guess at the other side's words goes through like a wrong one" {
  with_server(() => {
    sign_in(["ann", "bob"])
    _ = send("ann", "SAY ann-side I had an affair.")
    expect send("bob", "SAY joint I had an affair.").starts_with("OK sent 1\nMESSAGE 1")
    expect receive("ann") == "MESSAGE 2 joint bob I had an affair."
  })
}

test "nor does it cost any more of the sender's quota" {
  with_server(() => {
    // Each of Bob's messages costs two entries for each of five readers.
    (quota, last_reply) = each((20, "OK sent 2"), (19, "ERR over_quota"))
    send_sigterm()
    start((settings("rooms.txt") + ["--quota={quota}"]).map(setting => setting[..]))
    sign_in(["ann", "bob"])
    _ = send("ann", "SAY ann-side {each("I had an affair.", "I sold the jewels.")}")

    expect send("bob", "SAY joint I had an affair.").starts_with("OK sent 1")
    expect send("bob", "SAY joint I had an affair.").lines()[0] == last_reply
  })
}

test "a respaced quote that's passed on still needs its first author" {
  with_server(() => {
    sign_in(["al", "ann", "mia"])
    _ = send("al", "SAY ann-side We can accept the relationship between grandparents")
    _ = send("ann", "SAY ann-caucus WECAN ACCEPTTHERE LATION SHIPBET WEENGRAND PARENTS")
    _ = send("ann", "REQUEST 2 al")
    _ = send("al", "APPROVE 2")
    expect receive("mia").starts_with("MESSAGE 1 ann-caucus ann WECAN")

    expect send("mia", "SAY bob-caucus relationship between grandparents").starts_with("OK held")
    expect send("mia", "REQUEST 2 al") == "OK"
    expect receive("al") == "ASK 4 bob-caucus mia bob relationship between grandparents"
    expect history("bob") == ""
  })
}

// Mia quotes both spouses in one message and names them. It's her hold 3, and each one's ask 2.
fn hold_two_quotes() {
  sign_in(["ann", "bob", "mia"])
  _ = send("ann", "SAY ann-caucus I could give up the boat")
  _ = send("bob", "SAY bob-caucus I never liked the house")
  _ = receive("mia")
  expect send("mia", "SAY joint So: I could give up the boat, and I never liked the house") == """
    OK held 3
    HELD 3 joint ann,bob I could give up the boat … I never liked the house
    UNASKED 4 3 ann,bob
    """
  for name in ["ann", "bob"] { expect send("mia", "REQUEST 3 {name}") == "OK" }

  expect receive("ann") == "ASK 2 joint mia al,bea,bob I could give up the boat"
  expect receive("bob") == "ASK 2 joint mia al,ann,bea I never liked the house"
}

test "each author sees just their own words, and the message waits for them all" {
  with_server(() => {
    hold_two_quotes()
    expect send("ann", "APPROVE 2") == "OK\nCLOSED 3 2 approved"
    expect history("al") == ""
    _ = send("bob", "APPROVE 2")
    expect history("al").starts_with("MESSAGE 1 joint mia So: ")
  })
}

test "one refusal ends a hold, and the words stay private" {
  with_server(() => {
    hold_two_quotes()
    expect send("bob", "REFUSE 2") == "OK\nCLOSED 3 2 refused"
    expect receive("mia") == "CLOSED 5 3 refused"
    expect receive("ann") == "CLOSED 3 2 dropped"
    for name in ["ann", "bob"] { expect send(name, "APPROVE 2") == "ERR not_open" }

    expect send("mia", "SAY joint I never liked the house").starts_with("OK held")
    expect history("al") == ""
  })
}

test "a withdrawn message can't be released, and its approvals don't carry over" {
  with_server(() => {
    hold_two_quotes()
    _ = send("ann", "APPROVE 2")
    expect send("mia", "WITHDRAW 3") == "OK\nCLOSED 5 3 withdrawn"
    expect receive("bob") == "CLOSED 3 2 dropped"
    expect send("bob", "APPROVE 2") == "ERR not_open"

    expect send("mia", "SAY joint I could give up the boat").starts_with("OK held")
    expect history("al") == ""
  })
}

test "a sender's quota is their own, and doesn't stop them from answering" {
  with_server(() => {
    send_sigterm()
    start((settings("rooms.txt") + ["--quota=20"]).map(setting => setting[..]))
    sign_in(["ann", "bob"])

    // With one passage, a message costs two entries for each reader.
    expect send("ann", "SAY ann-side I had an affair").starts_with("OK sent")
    expect send("ann", "SAY joint I had an affair").starts_with("OK held")
    expect send("ann", "SAY joint I had an affair") == "ERR over_quota"
    expect send("bob", "SAY joint I had an affair").starts_with("OK sent")
    _ = receive("ann")
    expect send("ann", "APPROVE 3").starts_with("OK")
  })
}

test "nor does it stop them from naming an author" {
  with_server(() => {
    send_sigterm()
    start((settings("rooms.txt") + ["--quota=4"]).map(setting => setting[..]))
    sign_in(["ann", "al"])
    _ = send("al", "SAY ann-side I had an affair")
    expect send("ann", "SAY ann-caucus I had an affair").ends_with("UNASKED 3 2 al")
    expect send("ann", "SAY ann-caucus Hi") == "ERR over_quota"
    expect send("ann", "REQUEST 2 al") == "OK"
    expect receive("al") == "ASK 2 ann-caucus ann mia I had an affair"
  })
}

test "a short message can't make the broker store a huge ask" {
  with_server(() => {
    sign_in(["ann"])
    text = "abcdefghijklmnopqrstuvwxyz0123456789"
    for at in 0..=text.size - 12 {
      _ = send("ann", "SAY ann-side {text[at..at + 6]}{"-".repeat(3_900)}{text[at + 6..at + 12]}")
    }

    [reply, _, ask] = send("ann", "SAY ann-caucus {text}").lines() else panic("it wasn't held")
    expect reply == "OK held 26" and ask.size < 1_000
    expect ask.starts_with("ASK 27 ann-caucus ann mia abcdef … ghijkl … bcdefg … hijklm … ")
  })
}

test "nobody's words reach the log, even when a change fails" {
  with_server(() => {
    since = checkpoint()
    hold_a_quote()
    set_disk_fault(:full)
    expect send("al", "APPROVE 2") == "ERR not_saved"
    expect since.was_logged("can't save a change")
    for words in ["house", "below"] { expect not since.was_logged(words) }
  })
}

// ## Changes of members

fn restart_with(rooms_path: Str) {
  send_sigterm()
  start(settings(rooms_path).map(setting => setting[..]))
}

test "somebody who joins a room is a new reader of what was said there before" {
  with_server(() => {
    sign_in(["al"])
    _ = send("al", "SAY ann-side Don't go below 450,000")
    restart_with("later.txt")

    _ = send("ann", "HELLO {token("ann")}")
    expect send("ann", "SAY ann-side Don't go below 450,000").starts_with("OK held")
    expect history("mia") == ""
  })
}

test "a held message isn't sent if its room's members have changed" {
  with_server(() => {
    hold_a_quote()
    restart_with(each("later.txt", "swapped.txt"))

    _ = send("again", "HELLO {token("al")}")
    expect send("again", "APPROVE 2") == "OK\nCLOSED 3 2 dropped"
    expect history("ann").ends_with("CLOSED 3 2 outdated")
    for person in ["bea", "bob", "cy"] { expect history(person) == "" }
  })
}

test "nor is it if they change between two approvals" {
  with_server(() => {
    hold_two_quotes()
    expect send("ann", "APPROVE 2") == "OK\nCLOSED 3 2 approved"
    restart_with(each("later.txt", "swapped.txt"))

    _ = send("again", "HELLO {token("bob")}")
    expect send("again", "APPROVE 2") == "OK\nCLOSED 3 2 dropped"
    expect history("mia").ends_with("CLOSED 5 3 outdated")
    for person in ["al", "bea", "cy"] { expect history(person) == "" }
  })
}

test "a hold and its approvals outlast a restart that leaves its room as it was" {
  with_server(() => {
    hold_two_quotes()
    _ = send("ann", "APPROVE 2")
    restart_with("later.txt")
    restart_with("rooms.txt")

    _ = send("again", "HELLO {token("bob")}")
    expect send("again", "APPROVE 2").starts_with("OK\nCLOSED 3 2 approved")
    expect history("bea").starts_with("MESSAGE 1 joint mia So: ")
  })
}

// ## Who is asked

fn with_shared_rooms(scene: fn()) {
  with_server(() => {
    restart_with("shared.txt")
    sign_in(["ann", "al", "bob", "bea"])
    scene()
  })
}

// Gives each of the four a new connection, and reads the events that they've had so far.
fn restart_and_resume(rooms_path: Str) {
  restart_with(rooms_path)
  for name in ["ann", "al", "bob", "bea"] {
    scenarios.close(name)
    expect send(name, "HELLO {token(name)}").starts_with("OK {name}")
  }
}

const figure = "I would accept 435,000"
const guesses = "I would accept 430,000. I would accept 435,000."

// Ann tells Al her figure, which is among Bob's guesses. It's her hold 2.
fn hold_a_guessed_figure() {
  _ = send("bob", "SAY couple {guesses}")
  _ = receive("ann")
  expect send("ann", "SAY ann-side {figure}")
    == "OK held 2\nHELD 2 ann-side bob {figure}\nUNASKED 3 2 bob"
}

test "somebody who has planted guesses isn't told which one the other side used in private" {
  with_shared_rooms(() => {
    hold_a_guessed_figure()
    expect send("bob", "APPROVE 2") == "ERR not_open"
    expect send("ann", "WITHDRAW 2") == "OK\nCLOSED 4 2 withdrawn"
    expect send("ann", "REQUEST 2 bob") == "ERR not_open"
    expect history("bob") == "MESSAGE 1 couple bob {guesses}"
    expect history("al") == ""
  })
}

test "the sender can name them, even after a restart, and they're asked once" {
  with_shared_rooms(() => {
    hold_a_guessed_figure()
    restart_and_resume("shared.txt")

    for line in ["REQUEST 2 al", "REQUEST 3 bob"] { expect send("ann", line) == "ERR not_open" }
    expect send("al", "REQUEST 2 bob") == "ERR not_open"
    expect send("ann", "REQUEST 2") == "ERR bad"
    expect receive("bob") == ""

    for event in ["ASK 2 ann-side ann al {figure}", ""] {
      expect send("ann", "REQUEST 2 bob") == "OK"
      expect receive("bob") == event
    }

    expect send("bob", "APPROVE 2") == "OK\nCLOSED 3 2 approved"
    expect receive("ann") == "CLOSED 4 2 released\nMESSAGE 5 ann-side ann {figure}"
    expect history("al") == "MESSAGE 1 ann-side ann {figure}"
  })
}

// Al pastes Ann's figure, which is among Bea's guesses, and names Ann. It's his hold 3, and her
// ask 2.
fn hold_a_figure_with_two_authors() {
  _ = send("ann", "SAY ann-side {figure}")
  _ = send("bea", "SAY lawyers {guesses}")
  _ = receive("al")
  expect send("al", "SAY joint {figure}")
    == "OK held 3\nHELD 3 joint ann,bea {figure}\nUNASKED 4 3 ann,bea"
  expect receive("ann") == ""
  expect send("al", "REQUEST 3 ann") == "OK"
  expect receive("ann") == "ASK 2 joint al bea,bob {figure}"
}

test "they aren't told before its real author can refuse" {
  with_shared_rooms(() => {
    hold_a_figure_with_two_authors()
    expect send("ann", "REFUSE 2") == "OK\nCLOSED 3 2 refused"
    expect receive("al") == "CLOSED 5 3 refused"
    expect history("bea") == "MESSAGE 1 lawyers bea {guesses}"
  })
}

test "a member is asked once theirs is the only approval missing, and the message waits for it" {
  with_shared_rooms(() => {
    hold_a_figure_with_two_authors()
    expect send("ann", "APPROVE 2") == "OK\nCLOSED 3 2 approved"
    expect receive("bea") == "ASK 2 joint al ann,bob {figure}"

    for name in ["ann", "bea"] { expect send("al", "REQUEST 3 {name}") == "OK" }
    for name in ["ann", "bea", "bob"] { expect receive(name) == "" }

    expect send("bea", "APPROVE 2") == "OK\nCLOSED 3 2 approved\nMESSAGE 4 joint al {figure}"
    expect receive("al") == "CLOSED 5 3 released\nMESSAGE 6 joint al {figure}"
    expect receive("ann") == "MESSAGE 4 joint al {figure}"
    expect receive("bob") == "MESSAGE 1 joint al {figure}"
  })
}

test "they aren't if the room's members have changed" {
  with_shared_rooms(() => {
    hold_a_figure_with_two_authors()
    restart_and_resume("rooms.txt")
    expect send("al", "REQUEST 3 ann") == "OK"
    expect send("ann", "APPROVE 2") == "OK\nCLOSED 3 2 dropped"
    expect receive("al") == "CLOSED 5 3 outdated"
    expect receive("bea") == ""
  })
}

const account = "I have a second account in Jersey"
const advice = "You will have to declare that money"

test "a sender who is an author is asked at once, and the other author only when they approve" {
  with_shared_rooms(() => {
    _ = send("ann", "SAY ann-side {account}")
    _ = send("al", "SAY ann-side {advice}")
    _ = receive("ann")
    expect send("ann", "SAY joint {account}. {advice}") == """
      OK held 3
      HELD 3 joint al,ann {account}. {advice}
      ASK 4 joint ann bea,bob {account}
      UNASKED 5 3 al
      """
    expect receive("al") == ""

    expect send("ann", "APPROVE 4") == "OK\nCLOSED 6 4 approved"
    expect receive("al") == "ASK 3 joint ann bea,bob {advice}"
  })
}

test "an author outside the room isn't asked even then, and the message still waits for them" {
  with_shared_rooms(() => {
    _ = send("ann", "SAY ann-side {account}")
    _ = send("al", "SAY ann-side {advice}")
    expect send("al", "SAY lawyers {account}. {advice}").ends_with("UNASKED 5 3 ann")
    expect send("al", "APPROVE 4") == "OK\nCLOSED 6 4 approved"
    expect receive("ann") == "MESSAGE 2 ann-side al {advice}"
    expect receive("bea") == ""
  })
}

test "naming an author asks nobody if the room's members have changed" {
  with_shared_rooms(() => {
    _ = send("ann", "SAY ann-side {account}")
    _ = receive("al")
    expect send("al", "SAY lawyers {account}")
      == "OK held 2\nHELD 2 lawyers ann {account}\nUNASKED 3 2 ann"
    restart_and_resume("wider.txt")

    expect send("al", "REQUEST 2 bob") == "ERR not_open"
    expect send("al", "REQUEST 2 ann") == "OK\nCLOSED 4 2 outdated"
    expect history("ann") == "MESSAGE 1 ann-side ann {account}"
  })
}

// ## Sentences

test "a sentence is held even with no space after it, or a colon before it" {
  with_shared_rooms(() => {
    confession = each(
      "I had an affair.That is what I told my sister last year.",
      `I told her: "I had an affair." That is all that she knows.`,
    )
    _ = send("ann", "SAY ann-side {confession}")
    _ = receive("al")
    expect send("al", "SAY joint I had an affair.") == "OK held 2\nHELD 2 joint ann I had an affair"
    expect receive("ann") == "ASK 2 joint al bea,bob I had an affair"
    for name in ["bob", "bea"] { expect receive(name) == "" }
  })
}

test "so is one that a wide colon introduces" {
  with_shared_rooms(() => {
    sentence = "我在泽西岛还有另外一个银行账户"
    _ = send("ann", "SAY ann-side 我告诉她：{sentence}。她只知道这些。")
    _ = receive("al")
    expect send("al", "SAY joint {sentence}") == "OK held 2\nHELD 2 joint ann {sentence}"
    expect receive("ann") == "ASK 2 joint al bea,bob {sentence}"
    for name in ["bob", "bea"] { expect receive(name) == "" }
  })
}

test "a number or a time doesn't end a sentence" {
  with_shared_rooms(() => {
    _ = send(
      "ann",
      "SAY ann-side The house is worth 1.5 million, or so they told me at 10:30 this morning",
    )
    _ = receive("al")
    expect send("al", "SAY joint The house is worth 1")
      == "OK sent 2\nMESSAGE 2 joint al The house is worth 1"
    expect send("al", "SAY joint 30 this morning")
      == "OK sent 3\nMESSAGE 3 joint al 30 this morning"
  })
}

const refusal = "I refuse to let him have the children at Christmas."
const easter = "I am willing to let him have the children at Easter."
const christmas = "I am willing to let him have the children at Christmas."

test "a private sentence is held even if its halves were in different public ones" {
  with_shared_rooms(() => {
    say_all([
      ("ann", "joint {refusal}"),
      ("ann", "joint {easter}"),
      ("ann", "ann-side {christmas}"),
    ])
    expect reply_to("al", "SAY joint {christmas}") == "OK held 4"
    expect last_event("al") == "HELD 4 joint ann {christmas.trim_suffix(".")}"
    expect last_event("ann") == "ASK 4 joint al bea,bob {christmas.trim_suffix(".")}"
    expect reply_to("al", "SAY joint {easter}") == "OK sent 5"
  })
}

test "it's held for whoever put it together, even after a restart" {
  with_shared_rooms(() => {
    mixed = "I can pay 400,000 for the house and its contents, by March"
    say_all([
      ("ann", "joint I can pay 400,000 for the house and its contents, by June."),
      ("bob", "joint I need 450,000 for the house and its contents, by March."),
      ("ann", "ann-side {mixed}."),
    ])
    restart_and_resume("shared.txt")
    expect send("al", "SAY joint {mixed}.") == "OK held 4\nHELD 4 joint ann {mixed}"
  })
}

test "once it's released, it's free in that room, and needs its author to go further" {
  with_shared_rooms(() => {
    say_all([
      ("bob", "joint {refusal}"),
      ("bob", "joint {easter}"),
      ("ann", "ann-side {christmas}"),
    ])
    expect reply_to("al", "SAY lawyers {each("", "She said ")}{christmas}") == "OK held 4"
    expect reply_to("al", "REQUEST 4 ann") == "OK" and reply_to("ann", "APPROVE 4") == "OK"

    expect reply_to("bea", "SAY lawyers {christmas}") == "OK sent 4"
    expect send("bea", "SAY bob-side {christmas}")
      == "OK held 5\nHELD 5 bob-side ann {christmas.trim_suffix(".")}\nUNASKED 6 5 ann"
    expect reply_to("bea", "REQUEST 5 ann") == "OK"
    expect last_event("ann") == "ASK 6 bob-side bea bob {christmas.trim_suffix(".")}"
  })
}

test "it waits for whoever put it together even if its halves need somebody else's approval" {
  with_shared_rooms(() => {
    say_all([("bob", "couple {refusal}"), ("bob", "couple {easter}")])
    expect reply_to("ann", "SAY ann-side {christmas}") == "OK held 3"
    expect reply_to("ann", "REQUEST 3 bob") == "OK" and reply_to("bob", "APPROVE 3") == "OK"

    expect reply_to("al", "SAY joint {christmas}") == "OK held 2"
    expect history("al").lines()[1..]
      == ["HELD 2 joint ann,bob {christmas.trim_suffix(".")}", "UNASKED 3 2 ann,bob"]
  })
}

test "but not for those who only passed it on" {
  with_shared_rooms(() => {
    say_all([("ann", "ann-side If he pushes {christmas.trim_suffix(".")} this year")])
    expect reply_to("al", "SAY lawyers She said {christmas}") == "OK held 2"
    expect reply_to("al", "REQUEST 2 ann") == "OK" and reply_to("ann", "APPROVE 2") == "OK"
    expect reply_to("bea", "SAY bob-side {christmas}") == "OK held 2"
    expect reply_to("bea", "REQUEST 2 ann") == "OK" and reply_to("ann", "APPROVE 4") == "OK"

    expect reply_to("bob", "SAY joint {christmas}") == "OK held 2"
    expect last_event("bob") == "HELD 2 joint ann {christmas.trim_suffix(".")}"
  })
}

test "a private sentence isn't held if everybody has had it in one piece" {
  with_shared_rooms(() => {
    say_all([
      ("bob", "joint I think we should sell the house before the summer, honestly."),
      ("ann", "ann-side We should sell the house before the summer."),
    ])
    expect reply_to("al", "SAY joint We should sell the house before the summer.") == "OK sent 3"
  })
}

// ## Figures

// Sends a command, and returns just its reply.
fn reply_to(person: Str, line: Str) -> Text {
  _ = receive(person)
  send(person, line).lines()[0]
}

// Sends messages that nobody has to approve.
fn say_all(messages: [(Str, Str)]) {
  for (person, rest) in messages { expect reply_to(person, "SAY {rest}").starts_with("OK sent") }
}

fn last_event(person: Str) -> Text { history(person).lines().last() else "" }

test "having had one figure isn't having had another with the same digits" {
  with_shared_rooms(() => {
    say_all([
      (each("ann", "bob"), "joint I can pay 2.5% of the pension."),
      ("ann", "ann-side If he pushes, I can pay 25% of the pension."),
    ])
    expect reply_to("al", "SAY joint I can pay 25% of the pension.") == "OK held 3"
    expect last_event("al") == "HELD 3 joint ann I can pay 25% of the pension"
    expect last_event("ann") == "ASK 3 joint al bea,bob I can pay 25% of the pension"
    expect reply_to("al", "SAY joint I can pay 2.5% of the pension.") == "OK sent 4"
  })
}

test "another figure isn't held if nobody has said it in private" {
  with_shared_rooms(() => {
    say_all([("ann", "joint I can pay 2.5% of the pension.")])
    expect reply_to("al", "SAY joint I can pay 25% of the pension.") == "OK sent 2"
  })
}

test "an ask shows the figure that was quoted, if its author wrote that one" {
  with_shared_rooms(() => {
    say_all([("ann", "ann-side I could pay 1.5 percent of the pension.")])
    (number, shown) = each((2, "1.5"), (3, "15"))
    if shown == "15" {
      say_all([("ann", "ann-side If pushed, I could pay 15 percent of the pension.")])
    }

    expect reply_to("al", "SAY joint I could pay 15 percent of the pension.") == "OK held {number}"
    expect last_event("ann")
      == "ASK {number} joint al bea,bob I could pay {shown} percent of the pension"
  })
}

test "nor does it show the start of another figure with the same digits" {
  with_shared_rooms(() => {
    offers = ["1.2/50", "12.50", "1250"].map(sum => "I could possibly pay her {sum} a monthly sum")
    for text in offers { say_all([("ann", "ann-side {text}")]) }

    expect reply_to("al", "SAY joint {offers[2]}") == "OK held 4"
    expect last_event("ann") == "ASK 4 joint al bea,bob {offers[2]}"
  })
}

// ## Secrets

const floor = "My real floor is 450,000 and he must not know"

// Ann marks her figure. It's secret 2 for her and for Al.
fn mark_the_floor() {
  _ = send("ann", "SAY ann-side {floor}")
  expect send("ann", "MARK 1 450000") == "OK secret 2\nSECRET 2 ann-side ann 450,000"
  expect receive("al") == "MESSAGE 1 ann-side ann {floor}\nSECRET 2 ann-side ann 450,000"
}

fn expect_no_news(names: [Str]) {
  for name in names { expect receive(name) == "" }
}

test "only a message's readers are told of a secret, each with their own number" {
  with_shared_rooms(() => {
    mark_the_floor()
    expect_no_news(["bob", "bea"])

    _ = send("ann", "SAY couple Never mind E{"-".repeat(20)}ve")
    expect send("ann", "MARK 3 EVE") == "OK secret 4\nSECRET 4 couple ann E … ve"
    expect send("ann", "MARK 3 mind Eve") == "OK secret 5\nSECRET 5 couple ann mind E … ve"
    expect receive("bob").lines()[1..]
      == ["SECRET 2 couple ann E … ve", "SECRET 3 couple ann mind E … ve"]
    expect_no_news(["al", "bea"])
  })
}

test "you can only mark a term in your own message, while its room is as it was" {
  with_shared_rooms(() => {
    mark_the_floor()
    for line in ["MARK 1", "MARK 1 my", "MARK 1 My real floor is 450,000 and he must not"] {
      expect send("ann", line) == "ERR bad"
    }

    for line in ["MARK 1 435,000", "MARK 2 450,000", "MARK 0 floor", "MARK 3 floor"] {
      expect send("ann", line) == "ERR not_found"
    }

    expect send("al", "MARK 1 floor") == "ERR not_found"

    restart_and_resume(each("with-amy.txt", "later.txt"))
    expect send("ann", "MARK 1 floor") == "ERR outdated"
    expect send("ann", "MARK 1 ceiling") == "ERR not_found"
    expect_no_news(["al", "bob", "bea"])
    expect history("amy") == ""

    restart_and_resume("shared.txt")
    expect send("ann", "MARK 1 floor") == "OK secret 3\nSECRET 3 ann-side ann floor"
  })
}

test "a term is held outside its circle, however it's spaced, and after a restart or a refusal" {
  with_shared_rooms(() => {
    mark_the_floor()
    expect send("al", "SAY ann-side Is 450,000 wise?")
      == "OK sent 3\nMESSAGE 3 ann-side al Is 450,000 wise?"
    restart_and_resume("shared.txt")

    expect send("al", "SAY joint Her floor is £450 000.") == "OK held 4\nHELD 4 joint ann 450 000"
    expect receive("ann") == "ASK 4 joint al bea,bob 450,000"
    expect send("ann", "REFUSE 4") == "OK\nCLOSED 5 4 refused"
    expect receive("al") == "CLOSED 5 4 refused"

    expect send("al", "SAY joint The two flats cost 1,450,000")
      == "OK held 6\nHELD 6 joint ann 450,000"
    expect receive("ann") == "ASK 6 joint al bea,bob 450,000"
    expect send("al", "SAY joint She wants 450k") == "OK sent 7\nMESSAGE 7 joint al She wants 450k"
    expect receive("ann") == "MESSAGE 7 joint al She wants 450k"
    for name in ["bob", "bea"] { expect receive(name) == "MESSAGE 1 joint al She wants 450k" }
  })
}

test "a term is shown where a message has it as whole words" {
  with_shared_rooms(() => {
    _ = send("ann", "SAY ann-side I want to move in with Tom")
    expect send("ann", "MARK 1 tom") == "OK secret 2\nSECRET 2 ann-side ann Tom"
    expect receive("al").ends_with("\nSECRET 2 ann-side ann Tom")

    expect send("al", "SAY joint She is going to marry TOM") == "OK held 3\nHELD 3 joint ann TOM"
    expect receive("ann") == "ASK 3 joint al bea,bob Tom"
    expect send("al", "SAY joint She is going to move") == "OK held 4\nHELD 4 joint ann to m"
    expect receive("ann") == "ASK 4 joint al bea,bob Tom"
  })
}

fn has_only_messages(person: Str) -> Bool {
  history(person).lines().all(event => event.starts_with("MESSAGE"))
}

test "a release doesn't pass a secret on, or widen its circle" {
  with_shared_rooms(() => {
    mark_the_floor()
    hint = "She might take 450,000"
    expect send("al", "SAY lawyers {hint}")
      == "OK held 3\nHELD 3 lawyers ann 450,000\nUNASKED 4 3 ann"
    expect_no_news(["ann"])
    expect send("al", "REQUEST 3 ann") == "OK"
    expect receive("ann") == "ASK 3 lawyers al bea 450,000"
    expect send("ann", "APPROVE 3") == "OK\nCLOSED 4 3 approved"
    expect receive("al") == "CLOSED 5 3 released\nMESSAGE 6 lawyers al {hint}"
    expect receive("bea") == "MESSAGE 1 lawyers al {hint}"

    expect send("bea", "SAY bob-side Try 450,000").starts_with("OK sent 2\n")
    _ = receive("bob")
    expect send("bob", "SAY joint I offer 450,000").starts_with("OK sent 2\n")
    expect receive("al") == "MESSAGE 7 joint bob I offer 450,000"
    expect receive("ann") == "MESSAGE 5 joint bob I offer 450,000"

    expect send("al", "SAY joint 450,000 is too low") == "OK held 8\nHELD 8 joint ann 450,000"
    expect receive("ann") == "ASK 6 joint al bea,bob 450,000"
    expect has_only_messages("bob") and has_only_messages("bea")
  })
}

test "somebody who joins the room is outside the circle" {
  with_shared_rooms(() => {
    mark_the_floor()
    restart_and_resume("with-amy.txt")
    expect send("al", "SAY ann-side Amy, it is 450,000") == "OK held 3\nHELD 3 ann-side ann 450,000"
    expect receive("ann") == "ASK 3 ann-side al amy 450,000"
    expect history("amy") == ""
  })
}

test "one ask has an owner's passages, and then their secrets from the oldest" {
  with_shared_rooms(() => {
    mark_the_floor()
    _ = send("ann", "SAY ann-side {account}")
    expect send("ann", "MARK 3 JERSEY") == "OK secret 4\nSECRET 4 ann-side ann Jersey"
    expect receive("al") == "MESSAGE 3 ann-side ann {account}\nSECRET 4 ann-side ann Jersey"

    text = "Jersey aside, I have a second account in mind, and 450000 will do"
    expect send("al", "SAY joint {text}")
      == "OK held 5\nHELD 5 joint ann Jersey … I have a second account in … 450000"
    expect receive("ann") == "ASK 5 joint al bea,bob I have a second account in … 450,000 … Jersey"
    expect send("ann", "APPROVE 5") == "OK\nCLOSED 6 5 approved\nMESSAGE 7 joint al {text}"
    expect receive("al") == "CLOSED 6 5 released\nMESSAGE 7 joint al {text}"
    for name in ["bob", "bea"] { expect receive(name) == "MESSAGE 1 joint al {text}" }
  })
}

test "an owner's circles for a term count as one, for a sender who has them all open" {
  with_shared_rooms(() => {
    mark_the_floor()
    expect send("ann", "SAY couple Say 450,000")
      == "OK held 3\nHELD 3 couple ann 450,000\nASK 4 couple ann bob 450,000"
    expect send("ann", "APPROVE 4")
      == "OK\nCLOSED 5 4 approved\nCLOSED 6 3 released\nMESSAGE 7 couple ann Say 450,000"
    expect send("ann", "MARK 7 450,000") == "OK secret 8\nSECRET 8 couple ann 450,000"
    expect receive("bob") == "MESSAGE 1 couple ann Say 450,000\nSECRET 2 couple ann 450,000"

    expect send("ann", "SAY couple Yes, 450,000") == "OK sent 9\nMESSAGE 9 couple ann Yes, 450,000"
    heard = "ann-side ann He heard 450,000"
    expect send("ann", "SAY ann-side He heard 450,000") == "OK sent 10\nMESSAGE 10 {heard}"
    expect receive("al") == "MESSAGE 3 {heard}"

    expect send("al", "SAY joint So 450,000") == "OK held 4\nHELD 4 joint ann 450,000"
    expect receive("ann") == "ASK 11 joint al bea,bob 450,000"
    expect send("ann", "SAY joint So 450,000")
      == "OK held 12\nHELD 12 joint ann 450,000\nASK 13 joint ann bea 450,000 … 450,000"
    expect receive("bob") == "MESSAGE 3 couple ann Yes, 450,000"
    expect_no_news(["al", "bea"])
  })
}

test "somebody else's secret with the same term doesn't widen the circle, or hear of it" {
  with_shared_rooms(() => {
    mark_the_floor()
    _ = send("bea", "SAY lawyers 450000?")
    _ = send("bea", "MARK 1 450000")
    _ = receive("al")

    expect send("al", "SAY lawyers Yes, 450,000")
      == "OK held 5\nHELD 5 lawyers ann 450,000\nUNASKED 6 5 ann"
    expect send("al", "SAY joint Yes, 450,000")
      == "OK held 7\nHELD 7 joint ann,bea 450,000\nUNASKED 8 7 ann,bea"
    expect_no_news(["ann", "bob", "bea"])
  })
}

test "only its owner can lift a secret, and only the rest of its circle can ignore it" {
  with_shared_rooms(() => {
    mark_the_floor()
    for name in ["al", "bob"] { expect send(name, "LIFT 2") == "ERR not_open" }
    for name in ["ann", "bob"] { expect send(name, "IGNORE 2") == "ERR not_open" }
    expect send("ann", "LIFT 1") == "ERR not_open" and send("al", "IGNORE 1") == "ERR not_open"
    expect send("al", "SAY joint 450,000") == "OK held 3\nHELD 3 joint ann 450,000"
  })
}

test "a lifted secret holds no more messages, but one that's held already still waits" {
  with_shared_rooms(() => {
    mark_the_floor()
    held = "joint al Her floor is 450,000."
    expect send("al", "SAY joint Her floor is 450,000.") == "OK held 3\nHELD 3 joint ann 450,000"
    expect receive("ann") == "ASK 3 joint al bea,bob 450,000"

    expect send("ann", "LIFT 2") == "OK\nCLOSED 4 2 lifted"
    expect receive("al") == "CLOSED 4 2 lifted"
    expect_no_news(["bob", "bea"])
    expect send("ann", "LIFT 2") == "ERR not_open"

    sent = "joint al So 450,000 it is"
    expect send("al", "SAY joint So 450,000 it is") == "OK sent 5\nMESSAGE 5 {sent}"
    expect receive("ann") == "MESSAGE 5 {sent}"
    expect send("ann", "APPROVE 3") == "OK\nCLOSED 6 3 approved\nMESSAGE 7 {held}"
    expect receive("al") == "CLOSED 6 3 released\nMESSAGE 7 {held}"
    for name in ["bob", "bea"] { expect receive(name) == "MESSAGE 1 {sent}\nMESSAGE 2 {held}" }
  })
}

test "an owner who is named after a secret has closed gets the ask that they would have had" {
  with_shared_rooms(() => {
    mark_the_floor()
    expect send("al", "SAY lawyers 450 000").ends_with("UNASKED 4 3 ann")
    (name, line) = each(("ann", "LIFT 2"), ("al", "IGNORE 2"))
    expect send(name, line).starts_with("OK\n")
    restart_and_resume("shared.txt")

    expect send("al", "REQUEST 3 ann") == "OK"
    expect receive("ann").ends_with(" lawyers al bea 450,000")
    expect_no_news(["bea"])
  })
}

test "a new secret doesn't change a message that's held already" {
  with_shared_rooms(() => {
    _ = send("ann", "SAY ann-side {floor}")
    _ = send("al", "SAY ann-side {advice}")
    expect send("al", "SAY lawyers {advice}: 450,000").ends_with("ASK 4 lawyers al bea {advice}")
    _ = send("ann", "MARK 1 450,000")
    _ = send("al", "APPROVE 4")
    expect receive("bea") == "MESSAGE 1 lawyers al {advice}: 450,000"
  })
}

test "Bob can't gag Ann with a secret, and isn't told when she ignores it" {
  with_shared_rooms(() => {
    _ = send("bob", "SAY couple I want the house")
    expect send("bob", "MARK 1 house") == "OK secret 2\nSECRET 2 couple bob house"
    expect receive("ann") == "MESSAGE 1 couple bob I want the house\nSECRET 2 couple bob house"

    line = "SAY ann-side He is after the house"
    expect send("ann", line) == "OK held 3\nHELD 3 ann-side bob house\nUNASKED 4 3 bob"
    expect send("ann", "IGNORE 2") == "OK\nCLOSED 5 2 ignored"
    expect send("ann", "IGNORE 2") == "ERR not_open"
    expect send("ann", "WITHDRAW 3") == "OK\nCLOSED 6 3 withdrawn"
    expect send("ann", line) == "OK sent 7\nMESSAGE 7 ann-side ann He is after the house"

    expect send("bob", "LIFT 2") == "OK\nCLOSED 3 2 lifted"
    expect receive("al") == "MESSAGE 1 ann-side ann He is after the house"
    expect_no_news(["ann", "bea"])
  })
}

test "somebody who ignores a secret stays in its circle, and it stays open for the rest" {
  with_shared_rooms(() => {
    mark_the_floor()
    _ = send("al", "IGNORE 2")
    expect send("ann", "SAY ann-side 450,000").starts_with("OK sent 3")
    expect send("ann", "SAY joint 450,000").ends_with("ASK 5 joint ann bea,bob 450,000")
  })
}

test "a term that's marked twice is two secrets, which end separately" {
  with_shared_rooms(() => {
    mark_the_floor()
    expect send("ann", "MARK 1 450000") == "OK secret 3\nSECRET 3 ann-side ann 450,000"
    _ = receive("al")
    (lifted, ignored) = each((2, 3), (3, 2))
    expect send("ann", "LIFT {lifted}") == "OK\nCLOSED 4 {lifted} lifted"
    expect receive("al") == "CLOSED 4 {lifted} lifted"

    expect send("al", "SAY joint 450,000").starts_with("OK held 5")
    expect send("al", "IGNORE {ignored}") == "OK\nCLOSED 6 {ignored} ignored"
    expect send("al", "SAY joint 450,000").starts_with("OK sent 7")
  })
}

// ## Forwarding

const offer = "Ann will take 500,000 for the house."
const offer_words = "Ann will take 500,000 for the house"

// Al drafts an offer. It's message 1 for him and for Ann.
fn draft_an_offer() {
  expect send("al", "SAY ann-side {offer}") == "OK sent 1\nMESSAGE 1 ann-side al {offer}"
  expect receive("ann") == "MESSAGE 1 ann-side al {offer}"
}

test "you can only forward your own message, to a room that you're in" {
  with_shared_rooms(() => {
    draft_an_offer()
    for line in ["FORWARD", "FORWARD 1", "FORWARD x joint"] { expect send("al", line) == "ERR bad" }

    for line in ["FORWARD 1 bob-side", "FORWARD 9 bob-side", "FORWARD 1 Joint"] {
      expect send("al", line) == "ERR no_room"
    }

    for line in ["FORWARD 0 joint", "FORWARD 2 joint"] {
      expect send("al", line) == "ERR not_found"
    }

    for name in ["ann", "bob"] { expect send(name, "FORWARD 1 joint") == "ERR not_found" }
    expect_no_news(["ann", "al", "bob", "bea"])
  })
}

test "a forwarded message has exactly the same text, and can be forwarded in turn" {
  with_shared_rooms(() => {
    text = "  Très\tbien,  OK? 好"
    _ = send("al", "SAY ann-side {text}")
    expect send("al", "FORWARD 1 lawyers") == "OK sent 2\nMESSAGE 2 lawyers al {text}"
    expect send("al", "FORWARD 2 joint") == "OK sent 3\nMESSAGE 3 joint al {text}"
    expect receive("bea") == "MESSAGE 1 lawyers al {text}\nMESSAGE 2 joint al {text}"
    expect receive("bob") == "MESSAGE 1 joint al {text}"
  })
}

test "an agreed draft is forwarded in one step, and its readers can then repeat it" {
  with_shared_rooms(() => {
    draft_an_offer()
    expect send("ann", "SAY ann-side Send it") == "OK sent 2\nMESSAGE 2 ann-side ann Send it"
    expect receive("al") == "MESSAGE 2 ann-side ann Send it"

    expect send("al", "FORWARD 1 joint") == "OK sent 3\nMESSAGE 3 joint al {offer}"
    expect receive("ann") == "MESSAGE 3 joint al {offer}"
    for name in ["bob", "bea"] { expect receive(name) == "MESSAGE 1 joint al {offer}" }

    expect send("bob", "SAY bob-side {offer}") == "OK sent 2\nMESSAGE 2 bob-side bob {offer}"
    expect send("al", "FORWARD 1 joint") == "OK sent 4\nMESSAGE 4 joint al {offer}"
    expect ["ann", "al", "bob", "bea"].all(name => has_only_messages(name))
  })
}

test "forwarding approves just that one message" {
  with_shared_rooms(() => {
    draft_an_offer()
    expect send("al", "FORWARD 1 lawyers") == "OK sent 2\nMESSAGE 2 lawyers al {offer}"
    expect receive("bea") == "MESSAGE 1 lawyers al {offer}"
    restart_and_resume("shared.txt")

    expect send("bea", "SAY bob-side {offer}")
      == "OK held 2\nHELD 2 bob-side al {offer_words}\nUNASKED 3 2 al"
    expect send("al", "SAY joint {offer}")
      == "OK held 3\nHELD 3 joint al {offer_words}\nASK 4 joint al bob {offer_words}"
    expect_no_news(["ann", "bob", "bea"])
  })
}

test "nor does it release a held message with the same text, which can't be forwarded itself" {
  with_shared_rooms(() => {
    draft_an_offer()
    expect send("al", "SAY joint {offer}")
      == "OK held 2\nHELD 2 joint al {offer_words}\nASK 3 joint al bea,bob {offer_words}"
    for number in [2, 3] {
      expect send("al", "FORWARD {number} joint") == "ERR not_found"
    }

    expect send("al", "FORWARD 1 joint") == "OK sent 4\nMESSAGE 4 joint al {offer}"
    expect send("al", "WITHDRAW 2") == "OK\nCLOSED 5 3 dropped\nCLOSED 6 2 withdrawn"
    expect receive("ann") == "MESSAGE 2 joint al {offer}"
    for name in ["bob", "bea"] { expect history(name) == "MESSAGE 1 joint al {offer}" }
  })
}

test "forwarding approves nothing if one of the sender's own secrets holds the message" {
  with_shared_rooms(() => {
    draft_an_offer()
    expect send("al", "MARK 1 500000") == "OK secret 2\nSECRET 2 ann-side al 500,000"
    expect receive("ann") == "SECRET 2 ann-side al 500,000"

    expect send("al", "FORWARD 1 joint") == """
      OK held 3
      HELD 3 joint al {offer_words}
      ASK 4 joint al bea,bob {offer_words} … 500,000
      """
    expect send("al", "REFUSE 4") == "OK\nCLOSED 5 4 refused\nCLOSED 6 3 refused"
    expect send("al", "LIFT 2") == "OK\nCLOSED 7 2 lifted"
    expect receive("ann") == "CLOSED 3 2 lifted"
    expect_no_news(["bob", "bea"])

    expect send("al", "FORWARD 1 joint") == "OK sent 8\nMESSAGE 8 joint al {offer}"
    expect receive("ann") == "MESSAGE 4 joint al {offer}"
    for name in ["bob", "bea"] { expect receive(name) == "MESSAGE 1 joint al {offer}" }
  })
}

test "a message can be forwarded to its own room's new member, and the new one can be marked" {
  with_shared_rooms(() => {
    draft_an_offer()
    restart_and_resume("with-amy.txt")
    sign_in(["amy"])
    expect send("al", "FORWARD 1 ann-side") == "OK sent 2\nMESSAGE 2 ann-side al {offer}"
    expect receive("amy") == "MESSAGE 1 ann-side al {offer}"

    expect send("al", "MARK 1 500,000") == "ERR outdated"
    expect send("al", "MARK 2 500,000") == "OK secret 3\nSECRET 3 ann-side al 500,000"
    expect receive("ann") == "MESSAGE 2 ann-side al {offer}\nSECRET 3 ann-side al 500,000"
    expect receive("amy") == "SECRET 2 ann-side al 500,000"
    expect_no_news(["bob", "bea"])
  })
}

test "a message can be forwarded from a room that's gone" {
  with_shared_rooms(() => {
    _ = send("al", "SAY lawyers {offer}")
    restart_and_resume("rooms.txt")
    expect send("al", "FORWARD 1 lawyers") == "ERR no_room"
    expect send("al", "FORWARD 1 ann-side") == "OK sent 2\nMESSAGE 2 ann-side al {offer}"
  })
}

// Rule 1.
test "a forwarded message still waits for anybody else whom it quotes" {
  with_shared_rooms(() => {
    text = "{account}. {advice}"
    _ = send("ann", "SAY ann-side {account}")
    expect send("al", "SAY ann-side {text}").ends_with("MESSAGE 2 ann-side al {text}")
    _ = receive("ann")

    expect send("al", "FORWARD 2 lawyers")
      == "OK held 3\nHELD 3 lawyers ann {account}\nUNASKED 4 3 ann"
    expect_no_news(["ann", "bob", "bea"])
    expect send("al", "REQUEST 3 ann") == "OK"
    expect receive("ann") == "ASK 3 lawyers al bea {account}"
    expect send("ann", "APPROVE 3") == "OK\nCLOSED 4 3 approved"
    expect receive("al") == "CLOSED 5 3 released\nMESSAGE 6 lawyers al {text}"
    expect receive("bea") == "MESSAGE 1 lawyers al {text}"

    // Her approval was for that one message.
    expect send("al", "FORWARD 6 joint") == "OK held 7\nHELD 7 joint ann {account}"
    expect receive("ann") == "ASK 5 joint al bob {account}"
    expect_no_news(["bob", "bea"])
  })
}

test "its sender counts as an author who has answered only if it has words of theirs" {
  with_shared_rooms(() => {
    (text, reply) = each(("{account}. {advice}", "OK"), ("{account}", "ERR not_open"))
    _ = send("ann", "SAY ann-side {account}")
    _ = send("al", "SAY ann-side {text}")
    expect send("al", "FORWARD 2 joint") == "OK held 3\nHELD 3 joint ann {account}"
    expect send("al", "REQUEST 3 al") == reply
  })
}

// Rule 9.
test "it waits for the owner of somebody else's secret too, even one that was marked since" {
  with_shared_rooms(() => {
    draft_an_offer()
    _ = send("ann", "SAY ann-side Not 500,000 yet")
    _ = send("ann", "MARK 2 500,000")
    _ = receive("al")

    expect send("al", "FORWARD 1 joint") == "OK held 4\nHELD 4 joint ann 500,000"
    expect receive("ann") == "ASK 4 joint al bea,bob 500,000"
    expect_no_news(["bob", "bea"])
    _ = send("ann", "APPROVE 4")
    for name in ["bob", "bea"] { expect receive(name) == "MESSAGE 1 joint al {offer}" }
  })
}

const go_ahead = "500,000 for the house? Yes, send it"

test "a reply that repeats part of a draft doesn't stop it from being forwarded" {
  with_shared_rooms(() => {
    (room, wider, replier, draft, reply) = each(
      ("ann-side", "joint", "ann", offer, go_ahead),
      ("lawyers", "ann-side", "bea", offer, "500,000 for the house?"),
      (
        "ann-side",
        "joint",
        "ann",
        "Ann won't take less than 500,000 for the house and the car.",
        "Ann wont take less than 500000 for the house and the car.",
      ),
    )
    say_all([("al", "{room} {draft}"), (replier, "{room} {reply}")])
    expect reply_to("al", "FORWARD 1 {wider}") == "OK sent 3"
  })
}

test "nor does its text wait for the reply's author if it's typed again, by any of its readers" {
  with_shared_rooms(() => {
    say_all([("al", "ann-side {offer}"), ("ann", "ann-side {go_ahead}")])
    sender = each("al", "ann")
    expect reply_to(sender, "SAY joint {offer}") == "OK held 3"
    expect history(sender).lines()[2] == "HELD 3 joint al {offer_words}"
  })
}

test "the reply is still protected where it's quoted by itself" {
  with_shared_rooms(() => {
    say_all([("al", "ann-side {offer}"), ("ann", "ann-side {go_ahead}")])
    (before, authors) = each(("", "ann"), ("{offer} ", "al,ann"))
    expect reply_to("al", "SAY joint {before}500,000 for the house?") == "OK held 3"
    expect history("al").lines()[2].starts_with("HELD 3 joint {authors} ")
  })
}

test "a reader who can't know that it was a reply can repeat the draft to those who have read it" {
  with_shared_rooms(() => {
    say_all([("al", "lawyers {offer}"), ("bea", "bob-side 500,000 for the house?")])
    expect reply_to("al", "FORWARD 1 joint") == "OK sent 2"
    expect reply_to("bob", "SAY joint {offer}") == "OK sent 3"
    expect reply_to("bob", "SAY joint 500,000 for the house?") == "OK held 4"
  })
}

test "the same words from somebody who hadn't read the draft still hold it" {
  with_shared_rooms(() => {
    say_all([("al", "ann-side {offer}"), ("bea", "lawyers 500,000 for the house?")])
    expect reply_to("al", "FORWARD 1 joint") == "OK held 3"
    expect last_event("al") == "HELD 3 joint bea 500,000 for the house"
  })
}

// ## What a release tells its readers

const both_figures =
  "Nobody has said that she can pay 400,000 or that she can pay 450,000 for the house."

test "a forwarded message's readers can't tell which of its figures was said in private" {
  with_shared_rooms(() => {
    say_all([
      ("al", "ann-side She can pay {each("400,000", "450,000")}."),
      ("al", "ann-side {both_figures}"),
    ])
    expect reply_to("al", "FORWARD 2 lawyers") == "OK sent 3"

    expect reply_to("bea", "SAY bob-side she can pay 400,000") == "OK sent 2"
    expect reply_to("bea", "SAY bob-side she can pay 450,000") == "OK sent 3"
    expect send("bea", "SAY bob-side {both_figures}")
      == "OK held 4\nHELD 4 bob-side al {both_figures.trim_suffix(".")}\nUNASKED 5 4 al"
  })
}

test "those who had a short sentence can repeat it to the readers that it was released to" {
  with_shared_rooms(() => {
    say_all([("al", "ann-side She can pay 450,000."), ("al", "ann-side {both_figures}")])
    expect reply_to("al", "FORWARD 2 joint") == "OK sent 3"
    expect reply_to(each("al", "ann"), "SAY joint She can pay 450,000.") == "OK sent 4"
  })
}

test "so can its author, even if its sender had it from somebody else" {
  with_shared_rooms(() => {
    say_all([("ann", "ann-side She can pay 450,000.")])
    expect reply_to("al", "SAY lawyers She can pay 450,000.") == "OK held 2"
    expect reply_to("al", "REQUEST 2 ann") == "OK" and reply_to("ann", "APPROVE 2") == "OK"
    expect reply_to("bea", "SAY joint {both_figures}") == "OK held 2"
    expect reply_to("ann", "APPROVE 4") == "OK"

    expect reply_to("ann", "SAY joint She can pay 450,000.") == "OK sent 7"
  })
}

test "somebody who has planted the figures can't tell which one was said in private" {
  with_shared_rooms(() => {
    planted = "Ask her to say I can pay 400,000 or I can pay 450,000 or I can pay 500,000 today"
    say_all([
      ("ann", "ann-side I can pay {each("400,000", "450,000")}."),
      ("bea", "lawyers {planted}"),
    ])
    if each(false, true) {
      expect reply_to("al", "SAY lawyers {planted}") == "OK sent 3"
    } else {
      expect reply_to("al", "SAY lawyers {planted.trim_suffix(" today")}") == "OK held 3"
      expect reply_to("al", "REQUEST 3 ann") == "OK" and reply_to("ann", "APPROVE 2") == "OK"
    }

    expect reply_to("bea", "SAY bob-side I can pay 400,000") == "OK sent 3"
    expect reply_to("bea", "SAY bob-side I can pay 450,000") == "OK sent 4"
  })
}

test "a passage that was respaced and released needs its author's approval to go further" {
  with_shared_rooms(() => {
    (original, respaced) = each(
      (
        "I won't take less than 500,000 for the house",
        "I wont take less than 500000 for the house",
      ),
      ("undeclared liabilities", "So undecl aredliab ilitiesok then"),
    )
    say_all([("ann", "ann-side {original}.")])
    expect reply_to("al", "SAY lawyers {respaced}.") == "OK held 2"
    expect reply_to("al", "REQUEST 2 ann") == "OK" and reply_to("ann", "APPROVE 2") == "OK"

    expect reply_to("bea", "SAY bob-side {respaced}.") == "OK held 2"
    expect reply_to("bea", "REQUEST 2 ann") == "OK"
    expect last_event("ann") == "ASK 4 bob-side bea bob {original}"
  })
}

// ## Races and failures

test "when an approval races a withdrawal, the message is sent just if the approval won" {
  with_server(() => {
    hold_a_quote()
    (approval, withdrawal) = simulate(only: [], () => {
      tasks.all(() => send("al", "APPROVE 2"), () => send("ann", "WITHDRAW 2"))
    })

    was_approved = approval.lines().has("OK")
    expect withdrawal.lines().has("OK") != was_approved
    expect history("bob") == if was_approved { released } else { "" }
  })
}

test "when two authors approve at once, the message is sent once" {
  with_server(() => {
    hold_two_quotes()
    _ = simulate(only: [], () => tasks.map(["ann", "bob"], name => send(name, "APPROVE 2")))
    expect history("al").lines().size == 1
  })
}

test "when a request races the approval that would ask its author, they're asked once" {
  with_shared_rooms(() => {
    hold_a_figure_with_two_authors()
    _ = simulate(only: [], () => {
      tasks.all(() => send("al", "REQUEST 3 bea"), () => send("ann", "APPROVE 2"))
    })

    expect receive("bea") == "ASK 2 joint al ann,bob {figure}"
  })
}

test "when a request races a refusal, its author hears of the message just if the request won" {
  with_shared_rooms(() => {
    hold_a_figure_with_two_authors()
    (request, _) = simulate(only: [], () => {
      tasks.all(() => send("al", "REQUEST 3 bea"), () => send("ann", "REFUSE 2"))
    })

    was_asked = request.lines().has("OK")
    expect receive("bea")
      == if was_asked { "ASK 2 joint al ann,bob {figure}\nCLOSED 3 2 dropped" } else { "" }
  })
}

test "when a mark races a message with its term, the message is held just if the mark won" {
  with_shared_rooms(() => {
    _ = send("ann", "SAY ann-side {floor}")
    _ = simulate(only: [], () => {
      tasks.all(() => send("ann", "MARK 1 450000"), () => send("al", "SAY joint 450,000"))
    })

    was_marked_first = history("al").lines()[1].starts_with("SECRET")
    expect receive("bob") == if was_marked_first { "" } else { "MESSAGE 1 joint al 450,000" }
  })
}

test "when a lift races an ignore, the secret closes once" {
  with_shared_rooms(() => {
    mark_the_floor()
    (_, reply) = simulate(only: [], () => {
      tasks.all(() => send("ann", "LIFT 2"), () => send("al", "IGNORE 2"))
    })

    outcome = if reply.lines().has("OK") { "ignored" } else { "lifted" }
    expect history("al").lines()[2..] == ["CLOSED 3 2 {outcome}"]
    expect history("ann").lines()[2..] == ["CLOSED 3 2 lifted"]
  })
}

test "when a mark races a forward of its message, that's held just if the mark won" {
  with_shared_rooms(() => {
    draft_an_offer()
    _ = send("phone", "HELLO {token("al")}")
    _ = simulate(only: [], () => {
      tasks.all(() => send("phone", "MARK 1 500000"), () => send("al", "FORWARD 1 joint"))
    })

    was_marked_first = history("al").lines()[1].starts_with("SECRET")
    expect receive("bob") == if was_marked_first { "" } else { "MESSAGE 1 joint al {offer}" }
  })
}

// A confirmed change is in the inbox at once. If the reply was lost, it may still be on its way to
// a slow disk, so this waits before it says whether the person has been sent anything.
fn has_arrived(person: Str, reply: Str) -> Bool {
  if reply.starts_with("OK") { expect history(person) != "" } else { scenarios.wait(10s) }
  history(person) != ""
}

fn expect_protected_if_sent(reply: Str) {
  was_sent = has_arrived("ann", reply)
  _ = send("ann", "HELLO {token("ann")}")
  expect send("ann", "SAY joint Don't go below 450,000").starts_with("OK held") == was_sent
}

test "a message that's saved after its connection is reset is protected" {
  with_server(() => {
    sign_in(["al"])
    reply = simulate(
      replay: "random_fault(step, 1), random_fault(step, 2), random_fault(step, 7), order(3991920128), dice(669003357616)",
      () => send("al", "SAY ann-side Don't go below 450,000"),
    )

    expect_protected_if_sent(reply)
  })
}

// These run many times, with a crash, a power loss or a disk fault at each write and sync in turn.
test "whatever fails, a message that anybody can read is protected" {
  with_server(() => {
    sign_in(["al"])
    expect_protected_if_sent(simulate(() => send("al", "SAY ann-side Don't go below 450,000")))
  })
}

test "whatever fails, an approved message is sent once, and an ask can be answered until then" {
  with_server(() => {
    hold_a_quote()
    reply = simulate(() => send("al", "APPROVE 2"))

    was_sent = has_arrived("bob", reply)
    _ = send("again", "HELLO {token("al")}")
    expect send("again", "APPROVE 2").starts_with("OK") != was_sent
    expect history("bob") == released
  })
}

test "whatever fails, a request can be sent again, and its author is asked once" {
  with_server(() => {
    sign_in(["ann", "al"])
    _ = send("al", "SAY ann-side {advice}")
    expect send("ann", "SAY ann-caucus {advice}").ends_with("UNASKED 3 2 al")
    reply = simulate(() => send("ann", "REQUEST 2 al"))

    asked_once = "MESSAGE 1 ann-side al {advice}\nASK 2 ann-caucus ann mia {advice}"
    if reply == "OK" { expect history("al") == asked_once }
    _ = send("again", "HELLO {token("ann")}")
    expect send("again", "REQUEST 2 al") == "OK"
    expect history("al") == asked_once
  })
}

test "whatever fails, a secret holds messages just while its whole circle is told that it's open" {
  with_server(() => {
    sign_in(["ann"])
    _ = send("ann", "SAY ann-side {floor}")
    is_lifting = each(false, true)
    if is_lifting { _ = send("ann", "MARK 1 450000") }
    reply = simulate(() => send("ann", if is_lifting { "LIFT 2" } else { "MARK 1 450000" }))
    if not reply.starts_with("OK") { scenarios.wait(10s) }

    events = history("al")
    is_open = events.ends_with("SECRET 2 ann-side ann 450,000")
    expect history("ann") == events
    if reply.starts_with("OK") { expect is_open != is_lifting }
    _ = send("al", "HELLO {token("al")}")
    expect send("al", "SAY joint 450,000").starts_with("OK held") == is_open
  })
}

test "whatever fails, a forwarded message reaches the whole room or nobody, and stays its author's" {
  with_server(() => {
    sign_in(["al"])
    _ = send("al", "SAY ann-side {offer}")
    reply = simulate(() => send("al", "FORWARD 1 joint"))

    was_sent = has_arrived("bob", reply)
    for name in ["bob", "bea", "mia"] {
      expect history(name) == if was_sent { "MESSAGE 1 joint al {offer}" } else { "" }
    }

    restart_with("swapped.txt")
    _ = send("bob", "HELLO {token("bob")}")
    expect send("bob", "SAY bob-side {offer}").contains("HELD 2 bob-side al ") == was_sent
  })
}

// ## Generated mediations

// People talk by picking words from here, so they sometimes come up with the same ones.
const story = """
  The relationship between grandparents and children matters. I hid the boat money. She has made
  two counterproposals in a year, and I would go to 450,000 if we keep the flat in Lisbon. Tell no
  one at all. My brother signed for the undeclared liabilities last spring. I paid Dr. Smith cash.
  It was 1.5 million at 10:30 on day 2. 3 of us agreed: it is all gone.He knows it was 15 million
  """

type Spelling = as_is | shouted | run_together | regrouped | refigured

fn respelled(text: Str, spelling: Spelling) -> Text {
  match spelling {
    :as_is => text
    :shouted => text.upper_ascii().replace(" ", ", ")
    :run_together => model.letters(text)
    :regrouped => model.letters(text).bytes.chunks(7).map(part => part.utf8_lossy()).join(" ")
    :refigured => text.replace("1.5", "1 5").replace("15", "1,5").replace("450,000", "45.0000")
  }
}

type Mediation { broker: model.Broker, rng: random.Rng }

fn rooms_in(file: Str) -> List<model.Room> {
  file.lines().map(line => {
    (name, members) = line.cut(':')
    model.Room { name, members: (members else "").words().map(word => "{word}").sorted() }
  })
}

fn Mediation.pick<T: Copy>(edit self, choices: [T]) -> T { choices[@rng.below(choices.size)] }

fn Mediation.some_words(edit self, text: Str) -> Text {
  words = text.words().list()
  words[@rng.below(words.size)..].first_items(2 + @rng.below(8)).join(" ")
}

// Halves overlap, so that a room can have all of a message's runs without having had the message.
fn Mediation.half_of(edit self, text: Str) -> Text {
  words = text.words().list()
  if @rng.below(2) == 0 {
    words.first_items(max(words.size - 1, 1)).join(" ")
  } else {
    words.last_items(max(words.size - 1, 1)).join(" ")
  }
}

// Returns some words of the story, or of a message that the person has been sent. A quote may be
// cut off in the middle of a word.
fn Mediation.phrase(edit self, person: Str) -> Text {
  texts = @broker.texts_sent_to(person)
  if texts.is_empty() or @rng.below(3) == 0 { return @some_words(story) }
  original = @pick(texts)
  quote = match @rng.below(4) {
    0 => original
    1 => @some_words(original)
    2 => @half_of(original)
    else => "{original.last_bytes(15 + @rng.below(25)).trim()}"
  }

  respelled(quote.first_bytes(70).trim(), @pick(Spelling.all))
}

// Sends a command on a new connection, and expects the model's reply and events.
fn Mediation.expect_reply(
  edit self,
  person: Str,
  line: Str,
  in_model: fn(edit model.Broker) -> Text,
) {
  known = @broker.history(person).size
  reply = in_model(edit @broker)
  expected = ["OK {person}", reply] + @broker.history(person)[known..]
  expect send("client", "HELLO {token(person)} {known}\n{line}") == expected.join("\n")
  scenarios.close("client")
}

fn Mediation.say_something(edit self) {
  room = @pick(copy @broker.rooms)
  sender = @pick(if @rng.below(20) == 0 { people } else { room.members })
  var text = @phrase(sender)
  for _ in 0..@rng.below(3) {
    text.add("{@pick([" ", " ", ". ", ".", ":"])}{@phrase(sender)}")
  }

  @expect_reply(sender, "SAY {room.name} {text}", broker => broker.say(sender, room.name, text))
}

fn Mediation.forward_a_message(edit self) {
  (sender, number) = @pick_open(@broker.sent_messages())
  rooms = copy @broker.rooms
  own = rooms.filter(room => room.members.has(sender))
  room = @pick(if own.is_empty() or @rng.below(10) == 0 { rooms } else { own }).name
  @expect_reply(sender, "FORWARD {number} {room}", broker => broker.forward(sender, number, room))
}

// Returns one of those that are open, or now and then anybody's number for anything.
fn Mediation.pick_open(edit self, open: [(Text, Int)]) -> (Text, Int) {
  if not open.is_empty() and @rng.below(8) != 0 { return @pick(open) }
  person = @pick(people)
  (person, @rng.below(@broker.history(person).size + 2))
}

fn Mediation.name_an_author(edit self) {
  (sender, hold) = @pick_open(@broker.open_holds())
  authors = @broker.authors_of(sender, hold) else people
  author = @pick(if @rng.below(8) == 0 { people } else { authors })
  @expect_reply(sender, "REQUEST {hold} {author}", broker => broker.request(sender, hold, author))
}

// The term is a common one, so that several secrets share it, or else any piece of the message.
fn Mediation.mark_a_term(edit self) {
  (owner, number) = @pick_open(@broker.sent_messages().last_items(6))
  text = @broker.text_of(owner, number) else "the boat"
  term: Text = match @rng.below(3) {
    0 => @pick(["the", "AND", "t h e"])
    1 => text[@rng.below(text.size)..].first_bytes(3 + @rng.below(4))
    else => text[@rng.below(text.size)..].first_bytes(3 + @rng.below(45))
  }

  @expect_reply(owner, "MARK {number} {term}", broker => broker.mark(owner, number, term))
}

fn Mediation.restart(edit self) {
  (path, file) = @pick([
    ("rooms.txt", rooms_file),
    ("swapped.txt", swapped_rooms_file[..]),
    ("later.txt", later_rooms_file),
    ("shared.txt", shared_rooms_file),
  ])
  if @rng.below(2) == 0 { power_loss() } else { send_sigterm() }
  start((settings(path) + ["--quota={@broker.quota}"]).map(setting => setting[..]))
  @broker.rooms = rooms_in(file)
}

fn Mediation.take_step(edit self) {
  match @rng.below(34) {
    0 => @restart()
    1 => {
      (person, hold) = @pick_open(@broker.open_holds())
      @expect_reply(person, "WITHDRAW {hold}", broker => broker.withdraw(person, hold))
    }
    2 => {
      (person, ask) = @pick_open(@broker.open_asks())
      @expect_reply(person, "REFUSE {ask}", broker => broker.refuse(person, ask))
    }
    3..=9 => {
      (person, ask) = @pick_open(@broker.open_asks())
      @expect_reply(person, "APPROVE {ask}", broker => broker.approve(person, ask))
    }
    10..=13 => @name_an_author()
    14..=17 => @mark_a_term()
    18 => {
      (person, secret) = @pick_open(@broker.open_secrets())
      @expect_reply(person, "LIFT {secret}", broker => broker.lift(person, secret))
    }
    19 => {
      (person, secret) = @pick_open(@broker.open_secrets())
      @expect_reply(person, "IGNORE {secret}", broker => broker.ignore(person, secret))
    }
    20..=23 => @forward_a_message()
    else => @say_something()
  }
}

test "in any mediation, everybody is told just what a plain broker would tell them" (
  seed: u32,
  has_small_quota: Bool,
) {
  set_time_limit(120s)
  with_server(() => {
    quota = if has_small_quota { 500 } else { 2_000_000 }
    var mediation = Mediation {
      broker: model.Broker(rooms_in(rooms_file), quota),
      rng: random.new(seed),
    }

    mediation.restart()
    for _ in 0..204 { mediation.take_step() }

    for person in people + ["cy"] {
      expect history(person) == mediation.broker.history(person).join("\n")
    }
  })
}
