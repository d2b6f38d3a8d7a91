// A sender forwards one of their own messages.
import server/scenarios
import ./helpers {
  expect_no_news, has_only_messages, history, last_event, receive, reply_to, restart_and_resume,
  say_all, send, sign_in, with_shared_rooms,
}
import ./stories { account, advice, draft_an_offer, offer, offer_words }

with scenarios

test "you can only forward your own message, to a room that you're in" {
  with_shared_rooms(() => {
    draft_an_offer()
    for line in ["FORWARD", "FORWARD 1", "FORWARD x joint"] { expect send("al", line) == "ERR bad" }

    for line in ["FORWARD 1 bob-side", "FORWARD 9 bob-side", "FORWARD 1 Joint"] {
      expect send("al", line) == "ERR no_room"
    }

    for line in ["FORWARD 0 joint", "FORWARD 2 joint"] {
      expect send("al", line) == "ERR not_found"
    }

    for name in ["ann", "bob"] { expect send(name, "FORWARD 1 joint") == "ERR not_found" }
    expect_no_news(["ann", "al", "bob", "bea"])
  })
}

test "a forwarded message has exactly the same text, and can be forwarded in turn" {
  with_shared_rooms(() => {
    text = "  Très\tbien,  OK? 好"
    _ = send("al", "SAY ann-side {text}")
    expect send("al", "FORWARD 1 lawyers") == "OK sent 2\nMESSAGE 2 lawyers al {text}"
    expect send("al", "FORWARD 2 joint") == "OK sent 3\nMESSAGE 3 joint al {text}"
    expect receive("bea") == "MESSAGE 1 lawyers al {text}\nMESSAGE 2 joint al {text}"
    expect receive("bob") == "MESSAGE 1 joint al {text}"
  })
}

test "an agreed draft is forwarded in one step, and its readers can then repeat it" {
  with_shared_rooms(() => {
    draft_an_offer()
    expect send("ann", "SAY ann-side Send it") == "OK sent 2\nMESSAGE 2 ann-side ann Send it"
    expect receive("al") == "MESSAGE 2 ann-side ann Send it"

    expect send("al", "FORWARD 1 joint") == "OK sent 3\nMESSAGE 3 joint al {offer}"
    expect receive("ann") == "MESSAGE 3 joint al {offer}"
    for name in ["bob", "bea"] { expect receive(name) == "MESSAGE 1 joint al {offer}" }

    expect send("bob", "SAY bob-side {offer}") == "OK sent 2\nMESSAGE 2 bob-side bob {offer}"
    expect send("al", "FORWARD 1 joint") == "OK sent 4\nMESSAGE 4 joint al {offer}"
    expect ["ann", "al", "bob", "bea"].all(name => has_only_messages(name))
  })
}

test "forwarding approves just that one message" {
  with_shared_rooms(() => {
    draft_an_offer()
    expect send("al", "FORWARD 1 lawyers") == "OK sent 2\nMESSAGE 2 lawyers al {offer}"
    expect receive("bea") == "MESSAGE 1 lawyers al {offer}"
    restart_and_resume("shared.txt")

    expect send("bea", "SAY bob-side {offer}")
      == "OK held 2\nHELD 2 bob-side al {offer_words}\nUNASKED 3 2 al"
    expect send("al", "SAY joint {offer}")
      == "OK held 3\nHELD 3 joint al {offer_words}\nASK 4 joint al bob {offer_words}"
    expect_no_news(["ann", "bob", "bea"])
  })
}

test "forwarding releases no held message with the same text, and a held one can't be forwarded" {
  with_shared_rooms(() => {
    draft_an_offer()
    expect send("al", "SAY joint {offer}")
      == "OK held 2\nHELD 2 joint al {offer_words}\nASK 3 joint al bea,bob {offer_words}"
    for number in [2, 3] {
      expect send("al", "FORWARD {number} joint") == "ERR not_found"
    }

    expect send("al", "FORWARD 1 joint") == "OK sent 4\nMESSAGE 4 joint al {offer}"
    expect send("al", "WITHDRAW 2") == "OK\nCLOSED 5 3 dropped\nCLOSED 6 2 withdrawn"
    expect receive("ann") == "MESSAGE 2 joint al {offer}"
    for name in ["bob", "bea"] { expect history(name) == "MESSAGE 1 joint al {offer}" }
  })
}

test "forwarding approves nothing if one of the sender's own secrets holds the message" {
  with_shared_rooms(() => {
    draft_an_offer()
    expect send("al", "MARK 1 500000") == "OK secret 2\nSECRET 2 ann-side al 500,000"
    expect receive("ann") == "SECRET 2 ann-side al 500,000"

    expect send("al", "FORWARD 1 joint") == """
      OK held 3
      HELD 3 joint al {offer_words}
      ASK 4 joint al bea,bob {offer_words} … 500,000
      """
    expect send("al", "REFUSE 4") == "OK\nCLOSED 5 4 refused\nCLOSED 6 3 refused"
    expect send("al", "LIFT 2") == "OK\nCLOSED 7 2 lifted"
    expect receive("ann") == "CLOSED 3 2 lifted"
    expect_no_news(["bob", "bea"])

    expect send("al", "FORWARD 1 joint") == "OK sent 8\nMESSAGE 8 joint al {offer}"
    expect receive("ann") == "MESSAGE 4 joint al {offer}"
    for name in ["bob", "bea"] { expect receive(name) == "MESSAGE 1 joint al {offer}" }
  })
}

test "a message can be forwarded to its own room's new member, and the new one can be marked" {
  with_shared_rooms(() => {
    draft_an_offer()
    restart_and_resume("with-amy.txt")
    sign_in(["amy"])
    expect send("al", "FORWARD 1 ann-side") == "OK sent 2\nMESSAGE 2 ann-side al {offer}"
    expect receive("amy") == "MESSAGE 1 ann-side al {offer}"

    expect send("al", "MARK 1 500,000") == "ERR outdated"
    expect send("al", "MARK 2 500,000") == "OK secret 3\nSECRET 3 ann-side al 500,000"
    expect receive("ann") == "MESSAGE 2 ann-side al {offer}\nSECRET 3 ann-side al 500,000"
    expect receive("amy") == "SECRET 2 ann-side al 500,000"
    expect_no_news(["bob", "bea"])
  })
}

test "a message can be forwarded from a room that's gone" {
  with_shared_rooms(() => {
    _ = send("al", "SAY lawyers {offer}")
    restart_and_resume("rooms.txt")
    expect send("al", "FORWARD 1 lawyers") == "ERR no_room"
    expect send("al", "FORWARD 1 ann-side") == "OK sent 2\nMESSAGE 2 ann-side al {offer}"
  })
}

// Rule 1.
test "a forwarded message still waits for anybody else whom it quotes" {
  with_shared_rooms(() => {
    text = "{account}. {advice}"
    _ = send("ann", "SAY ann-side {account}")
    expect send("al", "SAY ann-side {text}").ends_with("MESSAGE 2 ann-side al {text}")
    _ = receive("ann")

    expect send("al", "FORWARD 2 lawyers")
      == "OK held 3\nHELD 3 lawyers ann {account}\nUNASKED 4 3 ann"
    expect_no_news(["ann", "bob", "bea"])
    expect send("al", "REQUEST 3 ann") == "OK"
    expect receive("ann") == "ASK 3 lawyers al bea {account}"
    expect send("ann", "APPROVE 3") == "OK\nCLOSED 4 3 approved"
    expect receive("al") == "CLOSED 5 3 released\nMESSAGE 6 lawyers al {text}"
    expect receive("bea") == "MESSAGE 1 lawyers al {text}"

    // Her approval was for that one message.
    expect send("al", "FORWARD 6 joint") == "OK held 7\nHELD 7 joint ann {account}"
    expect receive("ann") == "ASK 5 joint al bob {account}"
    expect_no_news(["bob", "bea"])
  })
}

test "a forward's sender counts as an author who has answered only if it has words of theirs" {
  with_shared_rooms(() => {
    (text, reply) = each(("{account}. {advice}", "OK"), ("{account}", "ERR not_open"))
    _ = send("ann", "SAY ann-side {account}")
    _ = send("al", "SAY ann-side {text}")
    expect send("al", "FORWARD 2 joint") == "OK held 3\nHELD 3 joint ann {account}"
    expect send("al", "REQUEST 3 al") == reply
  })
}

// Rule 9.
test "a forwarded message waits for the owner of somebody else's secret, even one marked since" {
  with_shared_rooms(() => {
    draft_an_offer()
    _ = send("ann", "SAY ann-side Not 500,000 yet")
    _ = send("ann", "MARK 2 500,000")
    _ = receive("al")

    expect send("al", "FORWARD 1 joint") == "OK held 4\nHELD 4 joint ann 500,000"
    expect receive("ann") == "ASK 4 joint al bea,bob 500,000"
    expect_no_news(["bob", "bea"])
    _ = send("ann", "APPROVE 4")
    for name in ["bob", "bea"] { expect receive(name) == "MESSAGE 1 joint al {offer}" }
  })
}

test "a counteroffer is held for its own figure until its author has forwarded it" {
  with_shared_rooms(() => {
    terms = "Ann keeps the house and pays Bob 180,000 by 30 June. Bob keeps his pension."
    say_all([("al", "ann-side {terms}"), ("ann", "ann-side Bob keeps his pension? All of it?")])
    expect reply_to("al", "FORWARD 1 joint") == "OK sent 3"

    say_all([("bea", "bob-side {terms.replace("180,000", "220,000")}")])
    counter = "SAY joint Ann keeps the house and pays Bob 220,000 by 30 June."
    expect reply_to("bob", counter) == "OK held 3"
    expect last_event("bob") == "HELD 3 joint bea the house and pays Bob 220,000 by 30 June"
    expect reply_to("bob", "WITHDRAW 3") == "OK"
    expect reply_to("bea", "FORWARD 2 joint") == "OK sent 5"
    expect reply_to("bob", counter) == "OK sent 6"
  })
}
