// A reply that repeats part of a message gets no say over it.
import server/scenarios
import ./helpers { history, last_event, receive, reply_to, say_all, send, with_shared_rooms }
import ./stories { offer, offer_words }

with scenarios

const go_ahead = "500,000 for the house? Yes, send it"

test "a reply that repeats part of a draft doesn't stop it from being forwarded" {
  with_shared_rooms(() => {
    (room, wider, replier, draft, reply) = each(
      ("ann-side", "joint", "ann", offer, go_ahead),
      ("lawyers", "ann-side", "bea", offer, "500,000 for the house?"),
      (
        "ann-side",
        "joint",
        "ann",
        "Ann won't take less than 500,000 for the house and the car.",
        "Ann wont take less than 500000 for the house and the car.",
      ),
    )
    say_all([("al", "{room} {draft}"), (replier, "{room} {reply}")])
    expect reply_to("al", "FORWARD 1 {wider}") == "OK sent 3"
  })
}

test "a draft that any of its readers types again doesn't wait for a reply's author" {
  with_shared_rooms(() => {
    say_all([("al", "ann-side {offer}"), ("ann", "ann-side {go_ahead}")])
    sender = each("al", "ann")
    expect reply_to(sender, "SAY joint {offer}") == "OK held 3"
    expect history(sender).lines()[2] == "HELD 3 joint al {offer_words}"
  })
}

test "a reply is still protected where it's quoted by itself" {
  with_shared_rooms(() => {
    say_all([("al", "ann-side {offer}"), ("ann", "ann-side {go_ahead}")])
    (before, authors) = each(("", "ann"), ("{offer} ", "al,ann"))
    expect reply_to("al", "SAY joint {before}500,000 for the house?") == "OK held 3"
    expect history("al").lines()[2].starts_with("HELD 3 joint {authors} ")
  })
}

test "a reader who saw a reply before its draft can repeat the draft to those who have read it" {
  with_shared_rooms(() => {
    say_all([("al", "lawyers {offer}"), ("bea", "bob-side 500,000 for the house?")])
    expect reply_to("al", "FORWARD 1 joint") == "OK sent 2"
    expect reply_to("bob", "SAY joint {offer}") == "OK sent 3"
    expect reply_to("bob", "SAY joint 500,000 for the house?") == "OK held 4"
  })
}

test "a draft is still held by the same words from somebody who hadn't read it" {
  with_shared_rooms(() => {
    say_all([("al", "ann-side {offer}"), ("bea", "lawyers 500,000 for the house?")])
    expect reply_to("al", "FORWARD 1 joint") == "OK held 3"
    expect last_event("al") == "HELD 3 joint bea 500,000 for the house"
  })
}

test "a reply keeps its say over a quote of just part of the draft" {
  with_shared_rooms(() => {
    say_all([("al", "ann-side {offer} She keeps the car."), ("ann", "ann-side {go_ahead}")])
    expect reply_to("al", "SAY joint {offer}") == "OK held 3"
    expect history("al").lines()[2] == "HELD 3 joint al,ann {offer_words}"
    expect reply_to("al", "FORWARD 1 joint") == "OK sent 6"
  })
}

// Rule 15's exception.
test "a reply holds a draft if the sender saw it first, and can't tell that it was a reply" {
  with_shared_rooms(() => {
    say_all([("al", "lawyers {offer}"), ("bea", "bob-side 500,000 for the house?")])
    expect reply_to("bea", "SAY bob-side {offer}") == "OK held 3"
    expect reply_to("bea", "REQUEST 3 al") == "OK" and reply_to("al", "APPROVE 2") == "OK"

    _ = receive("bob")
    expect send("bob", "SAY couple {offer}")
      == "OK held 3\nHELD 3 couple al,bea {offer_words}\nUNASKED 4 3 al,bea"
  })
}
