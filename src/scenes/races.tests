// Several people act at once.
import tasks
import server/scenarios
import ./helpers { history, people, receive, send, sign_in, token, with_server, with_shared_rooms }
import ./stories {
  draft_an_offer, figure, floor, hold_a_figure_with_two_authors, hold_a_quote, hold_two_quotes,
  mark_the_floor, offer, released,
}

with scenarios

test "members see messages that are sent at once in the same order" {
  with_server(() => {
    sign_in(["ann", "bob", "mia"])
    _ = simulate(only: [], () => tasks.map(["ann", "bob"], name => send(name, "SAY joint Hi")))
    seen = receive("mia")
    expect seen.lines().size == 2 and people.all(person => history(person) == seen)
  })
}

test "when an approval races a withdrawal, the message is sent just if the approval won" {
  with_server(() => {
    hold_a_quote()
    (approval, withdrawal) = simulate(only: [], () => {
      tasks.all(() => send("al", "APPROVE 2"), () => send("ann", "WITHDRAW 2"))
    })

    was_approved = approval.lines().has("OK")
    expect withdrawal.lines().has("OK") != was_approved
    expect history("bob") == if was_approved { released } else { "" }
  })
}

test "when two authors approve at once, the message is sent once" {
  with_server(() => {
    hold_two_quotes()
    _ = simulate(only: [], () => tasks.map(["ann", "bob"], name => send(name, "APPROVE 2")))
    expect history("al").lines().size == 1
  })
}

test "when a request races the approval that would ask its author, they're asked once" {
  with_shared_rooms(() => {
    hold_a_figure_with_two_authors()
    _ = simulate(only: [], () => {
      tasks.all(() => send("al", "REQUEST 3 bea"), () => send("ann", "APPROVE 2"))
    })

    expect receive("bea") == "ASK 2 joint al ann,bob {figure}"
  })
}

test "when a request races a refusal, its author hears of the message just if the request won" {
  with_shared_rooms(() => {
    hold_a_figure_with_two_authors()
    (request, _) = simulate(only: [], () => {
      tasks.all(() => send("al", "REQUEST 3 bea"), () => send("ann", "REFUSE 2"))
    })

    was_asked = request.lines().has("OK")
    expect receive("bea")
      == if was_asked { "ASK 2 joint al ann,bob {figure}\nCLOSED 3 2 dropped" } else { "" }
  })
}

test "when a mark races a message with its term, the message is held just if the mark won" {
  with_shared_rooms(() => {
    _ = send("ann", "SAY ann-side {floor}")
    _ = simulate(only: [], () => {
      tasks.all(() => send("ann", "MARK 1 450000"), () => send("al", "SAY joint 450,000"))
    })

    was_marked_first = history("al").lines()[1].starts_with("SECRET")
    expect receive("bob") == if was_marked_first { "" } else { "MESSAGE 1 joint al 450,000" }
  })
}

test "when a lift races an ignore, the secret closes once" {
  with_shared_rooms(() => {
    mark_the_floor()
    (_, reply) = simulate(only: [], () => {
      tasks.all(() => send("ann", "LIFT 2"), () => send("al", "IGNORE 2"))
    })

    outcome = if reply.lines().has("OK") { "ignored" } else { "lifted" }
    expect history("al").lines()[2..] == ["CLOSED 3 2 {outcome}"]
    expect history("ann").lines()[2..] == ["CLOSED 3 2 lifted"]
  })
}

test "when a mark races a forward of its message, that's held just if the mark won" {
  with_shared_rooms(() => {
    draft_an_offer()
    _ = send("phone", "HELLO {token("al")}")
    _ = simulate(only: [], () => {
      tasks.all(() => send("phone", "MARK 1 500000"), () => send("al", "FORWARD 1 joint"))
    })

    was_marked_first = history("al").lines()[1].starts_with("SECRET")
    expect receive("bob") == if was_marked_first { "" } else { "MESSAGE 1 joint al {offer}" }
  })
}
