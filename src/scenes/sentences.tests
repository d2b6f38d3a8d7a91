// Where a sentence ends, and how it's compared in one piece.
import server/scenarios
import ./helpers {
  history, last_event, receive, reply_to, restart_and_resume, say_all, send, with_shared_rooms,
}

with scenarios

const refusal = "I refuse to let him have the children at Christmas."
const easter = "I am willing to let him have the children at Easter."
const christmas = "I am willing to let him have the children at Christmas."

test "a sentence is held even with no space after it, or a colon before it" {
  with_shared_rooms(() => {
    confession = each(
      "I had an affair.That is what I told my sister last year.",
      `I told her: "I had an affair." That is all that she knows.`,
    )
    _ = send("ann", "SAY ann-side {confession}")
    _ = receive("al")
    expect send("al", "SAY joint I had an affair.") == "OK held 2\nHELD 2 joint ann I had an affair"
    expect receive("ann") == "ASK 2 joint al bea,bob I had an affair"
    for name in ["bob", "bea"] { expect receive(name) == "" }
  })
}

test "a sentence that a wide colon introduces is held" {
  with_shared_rooms(() => {
    sentence = "我在泽西岛还有另外一个银行账户"
    _ = send("ann", "SAY ann-side 我告诉她：{sentence}。她只知道这些。")
    _ = receive("al")
    expect send("al", "SAY joint {sentence}") == "OK held 2\nHELD 2 joint ann {sentence}"
    expect receive("ann") == "ASK 2 joint al bea,bob {sentence}"
    for name in ["bob", "bea"] { expect receive(name) == "" }
  })
}

test "a number or a time doesn't end a sentence" {
  with_shared_rooms(() => {
    _ = send(
      "ann",
      "SAY ann-side The house is worth 1.5 million, or so they told me at 10:30 this morning",
    )
    _ = receive("al")
    expect send("al", "SAY joint The house is worth 1")
      == "OK sent 2\nMESSAGE 2 joint al The house is worth 1"
    expect send("al", "SAY joint 30 this morning")
      == "OK sent 3\nMESSAGE 3 joint al 30 this morning"
  })
}

test "a private sentence is held even if its halves were in different public ones" {
  with_shared_rooms(() => {
    say_all([
      ("ann", "joint {refusal}"),
      ("ann", "joint {easter}"),
      ("ann", "ann-side {christmas}"),
    ])
    expect reply_to("al", "SAY joint {christmas}") == "OK held 4"
    expect last_event("al") == "HELD 4 joint ann {christmas.trim_suffix(".")}"
    expect last_event("ann") == "ASK 4 joint al bea,bob {christmas.trim_suffix(".")}"
    expect reply_to("al", "SAY joint {easter}") == "OK sent 5"
  })
}

test "a sentence made of public halves is held for whoever put it together, even after a restart" {
  with_shared_rooms(() => {
    mixed = "I can pay 400,000 for the house and its contents, by March"
    say_all([
      ("ann", "joint I can pay 400,000 for the house and its contents, by June."),
      ("bob", "joint I need 450,000 for the house and its contents, by March."),
      ("ann", "ann-side {mixed}."),
    ])
    restart_and_resume("shared.txt")
    expect send("al", "SAY joint {mixed}.") == "OK held 4\nHELD 4 joint ann {mixed}"
  })
}

test "a released sentence is free in that room, and needs its author to go further" {
  with_shared_rooms(() => {
    say_all([
      ("bob", "joint {refusal}"),
      ("bob", "joint {easter}"),
      ("ann", "ann-side {christmas}"),
    ])
    expect reply_to("al", "SAY lawyers {each("", "She said ")}{christmas}") == "OK held 4"
    expect reply_to("al", "REQUEST 4 ann") == "OK" and reply_to("ann", "APPROVE 4") == "OK"

    expect reply_to("bea", "SAY lawyers {christmas}") == "OK sent 4"
    expect send("bea", "SAY bob-side {christmas}")
      == "OK held 5\nHELD 5 bob-side ann {christmas.trim_suffix(".")}\nUNASKED 6 5 ann"
    expect reply_to("bea", "REQUEST 5 ann") == "OK"
    expect last_event("ann") == "ASK 6 bob-side bea bob {christmas.trim_suffix(".")}"
  })
}

test "a sentence waits for whoever put it together, even if its halves are somebody else's" {
  with_shared_rooms(() => {
    say_all([("bob", "couple {refusal}"), ("bob", "couple {easter}")])
    expect reply_to("ann", "SAY ann-side {christmas}") == "OK held 3"
    expect reply_to("ann", "REQUEST 3 bob") == "OK" and reply_to("bob", "APPROVE 3") == "OK"

    expect reply_to("al", "SAY joint {christmas}") == "OK held 2"
    expect history("al").lines()[1..]
      == ["HELD 2 joint ann,bob {christmas.trim_suffix(".")}", "UNASKED 3 2 ann,bob"]
  })
}

test "a sentence doesn't wait for those who only passed it on" {
  with_shared_rooms(() => {
    say_all([("ann", "ann-side If he pushes {christmas.trim_suffix(".")} this year")])
    expect reply_to("al", "SAY lawyers She said {christmas}") == "OK held 2"
    expect reply_to("al", "REQUEST 2 ann") == "OK" and reply_to("ann", "APPROVE 2") == "OK"
    expect reply_to("bea", "SAY bob-side {christmas}") == "OK held 2"
    expect reply_to("bea", "REQUEST 2 ann") == "OK" and reply_to("ann", "APPROVE 4") == "OK"

    expect reply_to("bob", "SAY joint {christmas}") == "OK held 2"
    expect last_event("bob") == "HELD 2 joint ann {christmas.trim_suffix(".")}"
  })
}

test "a private sentence isn't held if everybody has had it in one piece" {
  with_shared_rooms(() => {
    say_all([
      ("bob", "joint I think we should sell the house before the summer, honestly."),
      ("ann", "ann-side We should sell the house before the summer."),
    ])
    expect reply_to("al", "SAY joint We should sell the house before the summer.") == "OK sent 3"
  })
}

test "a semicolon ends no sentence" {
  with_shared_rooms(() => {
    say_all([("ann", "ann-side Please keep this quiet; I had an affair; it is over")])
    expect reply_to("al", "SAY joint I had an affair") == "OK sent 2"
    expect reply_to("al", "SAY joint I had an affair, it is over") == "OK held 3"
    expect last_event("ann") == "ASK 3 joint al bea,bob I had an affair; it is over"
  })
}
