// Terms are marked, hold messages, and are lifted or ignored.
import server/scenarios
import ./helpers {
  expect_no_news, has_only_messages, history, last_event, receive, reply_to, restart_and_resume,
  say_all, send, with_shared_rooms,
}
import ./stories { account, advice, floor, mark_the_floor }

with scenarios

test "only a message's readers are told of a secret, each with their own number" {
  with_shared_rooms(() => {
    mark_the_floor()
    expect_no_news(["bob", "bea"])

    _ = send("ann", "SAY couple Never mind E{"-".repeat(20)}ve")
    expect send("ann", "MARK 3 EVE") == "OK secret 4\nSECRET 4 couple ann E … ve"
    expect send("ann", "MARK 3 mind Eve") == "OK secret 5\nSECRET 5 couple ann mind E … ve"
    expect receive("bob").lines()[1..]
      == ["SECRET 2 couple ann E … ve", "SECRET 3 couple ann mind E … ve"]
    expect_no_news(["al", "bea"])
  })
}

test "you can only mark a term in your own message, while its room is as it was" {
  with_shared_rooms(() => {
    mark_the_floor()
    for line in ["MARK 1", "MARK 1 my", "MARK 1 My real floor is 450,000 and he must not"] {
      expect send("ann", line) == "ERR bad"
    }

    for line in ["MARK 1 435,000", "MARK 2 450,000", "MARK 0 floor", "MARK 3 floor"] {
      expect send("ann", line) == "ERR not_found"
    }

    expect send("al", "MARK 1 floor") == "ERR not_found"

    restart_and_resume(each("with-amy.txt", "later.txt"))
    expect send("ann", "MARK 1 floor") == "ERR outdated"
    expect send("ann", "MARK 1 ceiling") == "ERR not_found"
    expect_no_news(["al", "bob", "bea"])
    expect history("amy") == ""

    restart_and_resume("shared.txt")
    expect send("ann", "MARK 1 floor") == "OK secret 3\nSECRET 3 ann-side ann floor"
  })
}

test "a term is held outside its circle, however it's spaced, and after a restart or a refusal" {
  with_shared_rooms(() => {
    mark_the_floor()
    expect send("al", "SAY ann-side Is 450,000 wise?")
      == "OK sent 3\nMESSAGE 3 ann-side al Is 450,000 wise?"
    restart_and_resume("shared.txt")

    expect send("al", "SAY joint Her floor is £450 000.") == "OK held 4\nHELD 4 joint ann 450 000"
    expect receive("ann") == "ASK 4 joint al bea,bob 450,000"
    expect send("ann", "REFUSE 4") == "OK\nCLOSED 5 4 refused"
    expect receive("al") == "CLOSED 5 4 refused"

    expect send("al", "SAY joint The two flats cost 1,450,000")
      == "OK held 6\nHELD 6 joint ann 450,000"
    expect receive("ann") == "ASK 6 joint al bea,bob 450,000"
    expect send("al", "SAY joint She wants 450k") == "OK sent 7\nMESSAGE 7 joint al She wants 450k"
    expect receive("ann") == "MESSAGE 7 joint al She wants 450k"
    for name in ["bob", "bea"] { expect receive(name) == "MESSAGE 1 joint al She wants 450k" }
  })
}

test "a term is shown where a message has it as whole words" {
  with_shared_rooms(() => {
    _ = send("ann", "SAY ann-side I want to move in with Tom")
    expect send("ann", "MARK 1 tom") == "OK secret 2\nSECRET 2 ann-side ann Tom"
    expect receive("al").ends_with("\nSECRET 2 ann-side ann Tom")

    expect send("al", "SAY joint She is going to marry TOM") == "OK held 3\nHELD 3 joint ann TOM"
    expect receive("ann") == "ASK 3 joint al bea,bob Tom"
    expect send("al", "SAY joint She is going to move") == "OK held 4\nHELD 4 joint ann to m"
    expect receive("ann") == "ASK 4 joint al bea,bob Tom"
  })
}

test "a release doesn't pass a secret on, or widen its circle" {
  with_shared_rooms(() => {
    mark_the_floor()
    hint = "She might take 450,000"
    expect send("al", "SAY lawyers {hint}")
      == "OK held 3\nHELD 3 lawyers ann 450,000\nUNASKED 4 3 ann"
    expect_no_news(["ann"])
    expect send("al", "REQUEST 3 ann") == "OK"
    expect receive("ann") == "ASK 3 lawyers al bea 450,000"
    expect send("ann", "APPROVE 3") == "OK\nCLOSED 4 3 approved"
    expect receive("al") == "CLOSED 5 3 released\nMESSAGE 6 lawyers al {hint}"
    expect receive("bea") == "MESSAGE 1 lawyers al {hint}"

    expect send("bea", "SAY bob-side Try 450,000").starts_with("OK sent 2\n")
    _ = receive("bob")
    expect send("bob", "SAY joint I offer 450,000").starts_with("OK sent 2\n")
    expect receive("al") == "MESSAGE 7 joint bob I offer 450,000"
    expect receive("ann") == "MESSAGE 5 joint bob I offer 450,000"

    expect send("al", "SAY joint 450,000 is too low") == "OK held 8\nHELD 8 joint ann 450,000"
    expect receive("ann") == "ASK 6 joint al bea,bob 450,000"
    expect has_only_messages("bob") and has_only_messages("bea")
  })
}

test "somebody who joins a room is outside the circle of a secret that was marked there" {
  with_shared_rooms(() => {
    mark_the_floor()
    restart_and_resume("with-amy.txt")
    expect send("al", "SAY ann-side Amy, it is 450,000") == "OK held 3\nHELD 3 ann-side ann 450,000"
    expect receive("ann") == "ASK 3 ann-side al amy 450,000"
    expect history("amy") == ""
  })
}

test "one ask has an owner's passages, and then their secrets from the oldest" {
  with_shared_rooms(() => {
    mark_the_floor()
    _ = send("ann", "SAY ann-side {account}")
    expect send("ann", "MARK 3 JERSEY") == "OK secret 4\nSECRET 4 ann-side ann Jersey"
    expect receive("al") == "MESSAGE 3 ann-side ann {account}\nSECRET 4 ann-side ann Jersey"

    text = "Jersey aside, I have a second account in mind, and 450000 will do"
    expect send("al", "SAY joint {text}")
      == "OK held 5\nHELD 5 joint ann Jersey … I have a second account in … 450000"
    expect receive("ann") == "ASK 5 joint al bea,bob I have a second account in … 450,000 … Jersey"
    expect send("ann", "APPROVE 5") == "OK\nCLOSED 6 5 approved\nMESSAGE 7 joint al {text}"
    expect receive("al") == "CLOSED 6 5 released\nMESSAGE 7 joint al {text}"
    for name in ["bob", "bea"] { expect receive(name) == "MESSAGE 1 joint al {text}" }
  })
}

test "an owner's circles for a term count as one, for a sender who has them all open" {
  with_shared_rooms(() => {
    mark_the_floor()
    expect send("ann", "SAY couple Say 450,000")
      == "OK held 3\nHELD 3 couple ann 450,000\nASK 4 couple ann bob 450,000"
    expect send("ann", "APPROVE 4")
      == "OK\nCLOSED 5 4 approved\nCLOSED 6 3 released\nMESSAGE 7 couple ann Say 450,000"
    expect send("ann", "MARK 7 450,000") == "OK secret 8\nSECRET 8 couple ann 450,000"
    expect receive("bob") == "MESSAGE 1 couple ann Say 450,000\nSECRET 2 couple ann 450,000"

    expect send("ann", "SAY couple Yes, 450,000") == "OK sent 9\nMESSAGE 9 couple ann Yes, 450,000"
    heard = "ann-side ann He heard 450,000"
    expect send("ann", "SAY ann-side He heard 450,000") == "OK sent 10\nMESSAGE 10 {heard}"
    expect receive("al") == "MESSAGE 3 {heard}"

    expect send("al", "SAY joint So 450,000") == "OK held 4\nHELD 4 joint ann 450,000"
    expect receive("ann") == "ASK 11 joint al bea,bob 450,000"
    expect send("ann", "SAY joint So 450,000")
      == "OK held 12\nHELD 12 joint ann 450,000\nASK 13 joint ann bea 450,000 … 450,000"
    expect receive("bob") == "MESSAGE 3 couple ann Yes, 450,000"
    expect_no_news(["al", "bea"])
  })
}

test "somebody else's secret with the same term doesn't widen the circle, or hear of it" {
  with_shared_rooms(() => {
    mark_the_floor()
    _ = send("bea", "SAY lawyers 450000?")
    _ = send("bea", "MARK 1 450000")
    _ = receive("al")

    expect send("al", "SAY lawyers Yes, 450,000")
      == "OK held 5\nHELD 5 lawyers ann 450,000\nUNASKED 6 5 ann"
    expect send("al", "SAY joint Yes, 450,000")
      == "OK held 7\nHELD 7 joint ann,bea 450,000\nUNASKED 8 7 ann,bea"
    expect_no_news(["ann", "bob", "bea"])
  })
}

test "only its owner can lift a secret, and only the rest of its circle can ignore it" {
  with_shared_rooms(() => {
    mark_the_floor()
    for name in ["al", "bob"] { expect send(name, "LIFT 2") == "ERR not_open" }
    for name in ["ann", "bob"] { expect send(name, "IGNORE 2") == "ERR not_open" }
    expect send("ann", "LIFT 1") == "ERR not_open" and send("al", "IGNORE 1") == "ERR not_open"
    expect send("al", "SAY joint 450,000") == "OK held 3\nHELD 3 joint ann 450,000"
  })
}

test "a lifted secret holds no more messages, but one that's held already still waits" {
  with_shared_rooms(() => {
    mark_the_floor()
    held = "joint al Her floor is 450,000."
    expect send("al", "SAY joint Her floor is 450,000.") == "OK held 3\nHELD 3 joint ann 450,000"
    expect receive("ann") == "ASK 3 joint al bea,bob 450,000"

    expect send("ann", "LIFT 2") == "OK\nCLOSED 4 2 lifted"
    expect receive("al") == "CLOSED 4 2 lifted"
    expect_no_news(["bob", "bea"])
    expect send("ann", "LIFT 2") == "ERR not_open"

    sent = "joint al So 450,000 it is"
    expect send("al", "SAY joint So 450,000 it is") == "OK sent 5\nMESSAGE 5 {sent}"
    expect receive("ann") == "MESSAGE 5 {sent}"
    expect send("ann", "APPROVE 3") == "OK\nCLOSED 6 3 approved\nMESSAGE 7 {held}"
    expect receive("al") == "CLOSED 6 3 released\nMESSAGE 7 {held}"
    for name in ["bob", "bea"] { expect receive(name) == "MESSAGE 1 {sent}\nMESSAGE 2 {held}" }
  })
}

test "an owner who is named after a secret has closed gets the ask that they would have had" {
  with_shared_rooms(() => {
    mark_the_floor()
    expect send("al", "SAY lawyers 450 000").ends_with("UNASKED 4 3 ann")
    (name, line) = each(("ann", "LIFT 2"), ("al", "IGNORE 2"))
    expect send(name, line).starts_with("OK\n")
    restart_and_resume("shared.txt")

    expect send("al", "REQUEST 3 ann") == "OK"
    expect receive("ann").ends_with(" lawyers al bea 450,000")
    expect_no_news(["bea"])
  })
}

test "a new secret doesn't change a message that's held already" {
  with_shared_rooms(() => {
    _ = send("ann", "SAY ann-side {floor}")
    _ = send("al", "SAY ann-side {advice}")
    expect send("al", "SAY lawyers {advice}: 450,000").ends_with("ASK 4 lawyers al bea {advice}")
    _ = send("ann", "MARK 1 450,000")
    _ = send("al", "APPROVE 4")
    expect receive("bea") == "MESSAGE 1 lawyers al {advice}: 450,000"
  })
}

test "Ann can ignore a secret of Bob's that holds her message, and he isn't told" {
  with_shared_rooms(() => {
    _ = send("bob", "SAY couple I want the house")
    expect send("bob", "MARK 1 house") == "OK secret 2\nSECRET 2 couple bob house"
    expect receive("ann") == "MESSAGE 1 couple bob I want the house\nSECRET 2 couple bob house"

    line = "SAY ann-side He is after the house"
    expect send("ann", line) == "OK held 3\nHELD 3 ann-side bob house\nUNASKED 4 3 bob"
    expect send("ann", "IGNORE 2") == "OK\nCLOSED 5 2 ignored"
    expect send("ann", "IGNORE 2") == "ERR not_open"
    expect send("ann", "WITHDRAW 3") == "OK\nCLOSED 6 3 withdrawn"
    expect send("ann", line) == "OK sent 7\nMESSAGE 7 ann-side ann He is after the house"

    expect send("bob", "LIFT 2") == "OK\nCLOSED 3 2 lifted"
    expect receive("al") == "MESSAGE 1 ann-side ann He is after the house"
    expect_no_news(["ann", "bea"])
  })
}

test "somebody who ignores a secret stays in its circle, and it stays open for the rest" {
  with_shared_rooms(() => {
    mark_the_floor()
    _ = send("al", "IGNORE 2")
    expect send("ann", "SAY ann-side 450,000").starts_with("OK sent 3")
    expect send("ann", "SAY joint 450,000").ends_with("ASK 5 joint ann bea,bob 450,000")
  })
}

test "a term that's marked twice is two secrets, which end separately" {
  with_shared_rooms(() => {
    mark_the_floor()
    expect send("ann", "MARK 1 450000") == "OK secret 3\nSECRET 3 ann-side ann 450,000"
    _ = receive("al")
    (lifted, ignored) = each((2, 3), (3, 2))
    expect send("ann", "LIFT {lifted}") == "OK\nCLOSED 4 {lifted} lifted"
    expect receive("al") == "CLOSED 4 {lifted} lifted"

    expect send("al", "SAY joint 450,000").starts_with("OK held 5")
    expect send("al", "IGNORE {ignored}") == "OK\nCLOSED 6 {ignored} ignored"
    expect send("al", "SAY joint 450,000").starts_with("OK sent 7")
  })
}

test "one ask has a sentence and a secret, and only the secret holds the same text again" {
  with_shared_rooms(() => {
    sentence = "I am willing to let Tom have the children at Christmas"
    say_all([
      ("bob", "joint I refuse to let Tom have the children at Christmas."),
      ("bob", "joint I am willing to let Tom have the children at Easter."),
      ("ann", "ann-side {sentence}."),
    ])
    expect reply_to("ann", "MARK 3 tom") == "OK secret 4"
    expect reply_to("al", "SAY joint {sentence}.") == "OK held 5"
    expect last_event("ann") == "ASK 5 joint al bea,bob {sentence} … Tom"

    expect reply_to("ann", "APPROVE 5") == "OK"
    expect reply_to("al", "SAY joint {sentence}.") == "OK held 8"
    expect last_event("al") == "HELD 8 joint ann Tom"
  })
}
