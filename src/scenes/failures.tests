// The disk, the power or a connection fails.
import server/scenarios { checkpoint, power_loss, set_disk_fault, start }
import ./helpers { history, restart_with, send, sign_in, token, with_server }
import ./stories { advice, floor, hold_a_quote, offer, released }

with scenarios

// A confirmed change is in the inbox at once. If the reply was lost, it may still be on its way to
// a slow disk, so this waits before it says whether the person has been sent anything.
fn has_arrived(person: Str, reply: Str) -> Bool {
  if reply.starts_with("OK") { expect history(person) != "" } else { scenarios.wait(10s) }
  history(person) != ""
}

fn expect_protected_if_sent(reply: Str) {
  was_sent = has_arrived("ann", reply)
  _ = send("ann", "HELLO {token("ann")}")
  expect send("ann", "SAY joint Don't go below 450,000").starts_with("OK held") == was_sent
}

test "a confirmed message survives a power failure, and one that can't be saved isn't sent" {
  with_server(() => {
    sign_in(["ann"])
    expect send("ann", "SAY joint One").starts_with("OK sent 1")
    set_disk_fault(:full)
    expect send("ann", "SAY joint Two") == "ERR not_saved"
    set_disk_fault(:ok)

    power_loss()
    start([])
    expect history("bob") == "MESSAGE 1 joint ann One"
  })
}

test "nobody's words reach the log, even when a change fails" {
  with_server(() => {
    since = checkpoint()
    hold_a_quote()
    set_disk_fault(:full)
    expect send("al", "APPROVE 2") == "ERR not_saved"
    expect since.was_logged("can't save a change")
    for words in ["house", "below"] { expect not since.was_logged(words) }
  })
}

test "a message that's saved after its connection is reset is protected" {
  with_server(() => {
    sign_in(["al"])
    reply = simulate(
      replay: "random_fault(step, 1), random_fault(step, 2), random_fault(step, 7), order(3991920128), dice(669003357616)",
      () => send("al", "SAY ann-side Don't go below 450,000"),
    )

    expect_protected_if_sent(reply)
  })
}

// These run many times, with a crash, a power loss or a disk fault at each write and sync in turn.
test "whatever fails, a message that anybody can read is protected" {
  with_server(() => {
    sign_in(["al"])
    expect_protected_if_sent(simulate(() => send("al", "SAY ann-side Don't go below 450,000")))
  })
}

test "whatever fails, an approved message is sent once, and an ask can be answered until then" {
  with_server(() => {
    hold_a_quote()
    reply = simulate(() => send("al", "APPROVE 2"))

    was_sent = has_arrived("bob", reply)
    _ = send("again", "HELLO {token("al")}")
    expect send("again", "APPROVE 2").starts_with("OK") != was_sent
    expect history("bob") == released
  })
}

test "whatever fails, a request can be sent again, and its author is asked once" {
  with_server(() => {
    sign_in(["ann", "al"])
    _ = send("al", "SAY ann-side {advice}")
    expect send("ann", "SAY ann-caucus {advice}").ends_with("UNASKED 3 2 al")
    reply = simulate(() => send("ann", "REQUEST 2 al"))

    asked_once = "MESSAGE 1 ann-side al {advice}\nASK 2 ann-caucus ann mia {advice}"
    if reply == "OK" { expect history("al") == asked_once }
    _ = send("again", "HELLO {token("ann")}")
    expect send("again", "REQUEST 2 al") == "OK"
    expect history("al") == asked_once
  })
}

test "whatever fails, a secret holds messages just while its whole circle is told that it's open" {
  with_server(() => {
    sign_in(["ann"])
    _ = send("ann", "SAY ann-side {floor}")
    is_lifting = each(false, true)
    if is_lifting { _ = send("ann", "MARK 1 450000") }
    reply = simulate(() => send("ann", if is_lifting { "LIFT 2" } else { "MARK 1 450000" }))
    if not reply.starts_with("OK") { scenarios.wait(10s) }

    events = history("al")
    is_open = events.ends_with("SECRET 2 ann-side ann 450,000")
    expect history("ann") == events
    if reply.starts_with("OK") { expect is_open != is_lifting }
    _ = send("al", "HELLO {token("al")}")
    expect send("al", "SAY joint 450,000").starts_with("OK held") == is_open
  })
}

test "whatever fails, a forwarded message reaches the whole room or nobody, and stays its author's" {
  with_server(() => {
    sign_in(["al"])
    _ = send("al", "SAY ann-side {offer}")
    reply = simulate(() => send("al", "FORWARD 1 joint"))

    was_sent = has_arrived("bob", reply)
    for name in ["bob", "bea", "mia"] {
      expect history(name) == if was_sent { "MESSAGE 1 joint al {offer}" } else { "" }
    }

    restart_with("swapped.txt")
    _ = send("bob", "HELLO {token("bob")}")
    expect send("bob", "SAY bob-side {offer}").contains("HELD 2 bob-side al ") == was_sent
  })
}
