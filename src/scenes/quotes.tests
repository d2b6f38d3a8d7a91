// A quote is held until its authors answer, and its sender pays for it.
import server/scenarios { send_sigterm }
import ./helpers { history, receive, send, sign_in, start_with_quota, with_server }
import ./stories { hold_a_quote, hold_two_quotes, released }

with scenarios

test "a quote is held until its author approves, and is then free in that room" {
  with_server(() => {
    hold_a_quote()
    expect history("bob") == ""

    expect send("al", "APPROVE 2").starts_with("OK\nCLOSED 3 2 approved\nMESSAGE 4 joint ann")
    expect receive("ann").starts_with("CLOSED 3 2 released\nMESSAGE 4 joint ann")
    expect history("bob") == released

    expect send("al", "APPROVE 2") == "ERR not_open"
    expect send("ann", "SAY joint Again: don't go below 450,000 for the house")
      .starts_with("OK sent")
    expect send("ann", "SAY joint 450,000 for the house. He can pay").starts_with("OK held")
  })
}

test "only the author can answer, and only the sender can withdraw" {
  with_server(() => {
    hold_a_quote()
    sign_in(["bob"])
    for name in ["ann", "bob"] {
      for answer in ["APPROVE 2", "REFUSE 2"] { expect send(name, answer) == "ERR not_open" }
    }

    for name in ["al", "bob"] { expect send(name, "WITHDRAW 2") == "ERR not_open" }

    expect history("bob") == ""
  })
}

test "your own words are held if you paste them into the wrong room" {
  with_server(() => {
    sign_in(["ann"])
    _ = send("ann", "SAY ann-side I had an affair.")
    expect send("ann", "SAY joint I had an affair.") == """
      OK held 2
      HELD 2 joint ann I had an affair
      ASK 3 joint ann bea,bob,mia I had an affair
      """
    expect history("bob") == ""
  })
}

test "a short sentence is held even if it has an abbreviation" {
  with_server(() => {
    sentence = each("I paid Dr. Smith cash", "I have U.S. accounts", "I slept with Mr. Jones")
    sign_in(["ann", "al"])
    _ = send("ann", "SAY ann-side {sentence}. Please keep that to yourself.")
    _ = receive("al")
    expect send("al", "SAY joint {sentence}.") == "OK held 2\nHELD 2 joint ann {sentence}"
    expect receive("ann") == "ASK 2 joint al bea,bob,mia {sentence}"
  })
}

test "a right guess at the other side's words goes through like a wrong one" {
  with_server(() => {
    sign_in(["ann", "bob"])
    _ = send("ann", "SAY ann-side I had an affair.")
    expect send("bob", "SAY joint I had an affair.").starts_with("OK sent 1\nMESSAGE 1")
    expect receive("ann") == "MESSAGE 2 joint bob I had an affair."
  })
}

test "a right guess at the other side's words costs no more quota than a wrong one" {
  with_server(() => {
    // Each of Bob's messages costs two entries for each of five readers.
    (quota, last_reply) = each((20, "OK sent 2"), (19, "ERR over_quota"))
    send_sigterm()
    start_with_quota("rooms.txt", quota)
    sign_in(["ann", "bob"])
    _ = send("ann", "SAY ann-side {each("I had an affair.", "I sold the jewels.")}")

    expect send("bob", "SAY joint I had an affair.").starts_with("OK sent 1")
    expect send("bob", "SAY joint I had an affair.").lines()[0] == last_reply
  })
}

test "a respaced quote that's passed on still needs its first author" {
  with_server(() => {
    sign_in(["al", "ann", "mia"])
    _ = send("al", "SAY ann-side We can accept the relationship between grandparents")
    _ = send("ann", "SAY ann-caucus WECAN ACCEPTTHERE LATION SHIPBET WEENGRAND PARENTS")
    _ = send("ann", "REQUEST 2 al")
    _ = send("al", "APPROVE 2")
    expect receive("mia").starts_with("MESSAGE 1 ann-caucus ann WECAN")

    expect send("mia", "SAY bob-caucus relationship between grandparents").starts_with("OK held")
    expect send("mia", "REQUEST 2 al") == "OK"
    expect receive("al") == "ASK 4 bob-caucus mia bob relationship between grandparents"
    expect history("bob") == ""
  })
}

test "each author sees just their own words, and the message waits for them all" {
  with_server(() => {
    hold_two_quotes()
    expect send("ann", "APPROVE 2") == "OK\nCLOSED 3 2 approved"
    expect history("al") == ""
    _ = send("bob", "APPROVE 2")
    expect history("al").starts_with("MESSAGE 1 joint mia So: ")
  })
}

test "one refusal ends a hold, and the words stay private" {
  with_server(() => {
    hold_two_quotes()
    expect send("bob", "REFUSE 2") == "OK\nCLOSED 3 2 refused"
    expect receive("mia") == "CLOSED 5 3 refused"
    expect receive("ann") == "CLOSED 3 2 dropped"
    for name in ["ann", "bob"] { expect send(name, "APPROVE 2") == "ERR not_open" }

    expect send("mia", "SAY joint I never liked the house").starts_with("OK held")
    expect history("al") == ""
  })
}

test "a withdrawn message can't be released, and its approvals don't carry over" {
  with_server(() => {
    hold_two_quotes()
    _ = send("ann", "APPROVE 2")
    expect send("mia", "WITHDRAW 3") == "OK\nCLOSED 5 3 withdrawn"
    expect receive("bob") == "CLOSED 3 2 dropped"
    expect send("bob", "APPROVE 2") == "ERR not_open"

    expect send("mia", "SAY joint I could give up the boat").starts_with("OK held")
    expect history("al") == ""
  })
}

test "a sender's quota is their own, and doesn't stop them from answering" {
  with_server(() => {
    send_sigterm()
    start_with_quota("rooms.txt", 20)
    sign_in(["ann", "bob"])

    // With one passage, a message costs two entries for each reader.
    expect send("ann", "SAY ann-side I had an affair").starts_with("OK sent")
    expect send("ann", "SAY joint I had an affair").starts_with("OK held")
    expect send("ann", "SAY joint I had an affair") == "ERR over_quota"
    expect send("bob", "SAY joint I had an affair").starts_with("OK sent")
    _ = receive("ann")
    expect send("ann", "APPROVE 3").starts_with("OK")
  })
}

test "a spent quota doesn't stop a sender from naming an author" {
  with_server(() => {
    send_sigterm()
    start_with_quota("rooms.txt", 4)
    sign_in(["ann", "al"])
    _ = send("al", "SAY ann-side I had an affair")
    expect send("ann", "SAY ann-caucus I had an affair").ends_with("UNASKED 3 2 al")
    expect send("ann", "SAY ann-caucus Hi") == "ERR over_quota"
    expect send("ann", "REQUEST 2 al") == "OK"
    expect receive("al") == "ASK 2 ann-caucus ann mia I had an affair"
  })
}

test "a short message can't make the broker store a huge ask" {
  with_server(() => {
    sign_in(["ann"])
    text = "abcdefghijklmnopqrstuvwxyz0123456789"
    for at in 0..=text.size - 12 {
      _ = send("ann", "SAY ann-side {text[at..at + 6]}{"-".repeat(3_900)}{text[at + 6..at + 12]}")
    }

    [reply, _, ask] = send("ann", "SAY ann-caucus {text}").lines() else panic("it wasn't held")
    expect reply == "OK held 26" and ask.size < 1_000
    expect ask.starts_with("ASK 27 ann-caucus ann mia abcdef … ghijkl … bcdefg … hijklm … ")
  })
}
