// Which authors of a held message are asked, and when.
import server/scenarios
import ./helpers { history, receive, restart_and_resume, send, with_shared_rooms }
import ./stories { account, advice, figure, guesses, hold_a_figure_with_two_authors }

with scenarios

// Ann tells Al her figure, which is among Bob's guesses. It's her hold 2.
fn hold_a_guessed_figure() {
  _ = send("bob", "SAY couple {guesses}")
  _ = receive("ann")
  expect send("ann", "SAY ann-side {figure}")
    == "OK held 2\nHELD 2 ann-side bob {figure}\nUNASKED 3 2 bob"
}

test "somebody who has planted guesses isn't told which one the other side used in private" {
  with_shared_rooms(() => {
    hold_a_guessed_figure()
    expect send("bob", "APPROVE 2") == "ERR not_open"
    expect send("ann", "WITHDRAW 2") == "OK\nCLOSED 4 2 withdrawn"
    expect send("ann", "REQUEST 2 bob") == "ERR not_open"
    expect history("bob") == "MESSAGE 1 couple bob {guesses}"
    expect history("al") == ""
  })
}

test "a sender can name an author, even after a restart, and that author is asked once" {
  with_shared_rooms(() => {
    hold_a_guessed_figure()
    restart_and_resume("shared.txt")

    for line in ["REQUEST 2 al", "REQUEST 3 bob"] { expect send("ann", line) == "ERR not_open" }
    expect send("al", "REQUEST 2 bob") == "ERR not_open"
    expect send("ann", "REQUEST 2") == "ERR bad"
    expect receive("bob") == ""

    for event in ["ASK 2 ann-side ann al {figure}", ""] {
      expect send("ann", "REQUEST 2 bob") == "OK"
      expect receive("bob") == event
    }

    expect send("bob", "APPROVE 2") == "OK\nCLOSED 3 2 approved"
    expect receive("ann") == "CLOSED 4 2 released\nMESSAGE 5 ann-side ann {figure}"
    expect history("al") == "MESSAGE 1 ann-side ann {figure}"
  })
}

test "somebody who has planted a figure isn't told of it before its real author can refuse" {
  with_shared_rooms(() => {
    hold_a_figure_with_two_authors()
    expect send("ann", "REFUSE 2") == "OK\nCLOSED 3 2 refused"
    expect receive("al") == "CLOSED 5 3 refused"
    expect history("bea") == "MESSAGE 1 lawyers bea {guesses}"
  })
}

test "a member is asked once theirs is the only approval missing, and the message waits for it" {
  with_shared_rooms(() => {
    hold_a_figure_with_two_authors()
    expect send("ann", "APPROVE 2") == "OK\nCLOSED 3 2 approved"
    expect receive("bea") == "ASK 2 joint al ann,bob {figure}"

    for name in ["ann", "bea"] { expect send("al", "REQUEST 3 {name}") == "OK" }
    for name in ["ann", "bea", "bob"] { expect receive(name) == "" }

    expect send("bea", "APPROVE 2") == "OK\nCLOSED 3 2 approved\nMESSAGE 4 joint al {figure}"
    expect receive("al") == "CLOSED 5 3 released\nMESSAGE 6 joint al {figure}"
    expect receive("ann") == "MESSAGE 4 joint al {figure}"
    expect receive("bob") == "MESSAGE 1 joint al {figure}"
  })
}

test "the last author isn't asked if the room's members have changed" {
  with_shared_rooms(() => {
    hold_a_figure_with_two_authors()
    restart_and_resume("rooms.txt")
    expect send("al", "REQUEST 3 ann") == "OK"
    expect send("ann", "APPROVE 2") == "OK\nCLOSED 3 2 dropped"
    expect receive("al") == "CLOSED 5 3 outdated"
    expect receive("bea") == ""
  })
}

test "a sender who is an author is asked at once, and the other author only when they approve" {
  with_shared_rooms(() => {
    _ = send("ann", "SAY ann-side {account}")
    _ = send("al", "SAY ann-side {advice}")
    _ = receive("ann")
    expect send("ann", "SAY joint {account}. {advice}") == """
      OK held 3
      HELD 3 joint al,ann {account}. {advice}
      ASK 4 joint ann bea,bob {account}
      UNASKED 5 3 al
      """
    expect receive("al") == ""

    expect send("ann", "APPROVE 4") == "OK\nCLOSED 6 4 approved"
    expect receive("al") == "ASK 3 joint ann bea,bob {advice}"
  })
}

test "a last author who is outside the room isn't asked, and the message still waits for them" {
  with_shared_rooms(() => {
    _ = send("ann", "SAY ann-side {account}")
    _ = send("al", "SAY ann-side {advice}")
    expect send("al", "SAY lawyers {account}. {advice}").ends_with("UNASKED 5 3 ann")
    expect send("al", "APPROVE 4") == "OK\nCLOSED 6 4 approved"
    expect receive("ann") == "MESSAGE 2 ann-side al {advice}"
    expect receive("bea") == ""
  })
}

test "naming an author asks nobody if the room's members have changed" {
  with_shared_rooms(() => {
    _ = send("ann", "SAY ann-side {account}")
    _ = receive("al")
    expect send("al", "SAY lawyers {account}")
      == "OK held 2\nHELD 2 lawyers ann {account}\nUNASKED 3 2 ann"
    restart_and_resume("wider.txt")

    expect send("al", "REQUEST 2 bob") == "ERR not_open"
    expect send("al", "REQUEST 2 ann") == "OK\nCLOSED 4 2 outdated"
    expect history("ann") == "MESSAGE 1 ann-side ann {account}"
  })
}
