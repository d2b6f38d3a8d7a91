// A restart changes a room's members.
import server/scenarios
import ./helpers { history, restart_with, send, sign_in, token, with_server }
import ./stories { hold_a_quote, hold_two_quotes }

with scenarios

test "somebody who joins a room is a new reader of what was said there before" {
  with_server(() => {
    sign_in(["al"])
    _ = send("al", "SAY ann-side Don't go below 450,000")
    restart_with("later.txt")

    _ = send("ann", "HELLO {token("ann")}")
    expect send("ann", "SAY ann-side Don't go below 450,000").starts_with("OK held")
    expect history("mia") == ""
  })
}

test "a held message isn't sent if its room's members have changed" {
  with_server(() => {
    hold_a_quote()
    restart_with(each("later.txt", "swapped.txt"))

    _ = send("again", "HELLO {token("al")}")
    expect send("again", "APPROVE 2") == "OK\nCLOSED 3 2 dropped"
    expect history("ann").ends_with("CLOSED 3 2 outdated")
    for person in ["bea", "bob", "cy"] { expect history(person) == "" }
  })
}

test "a held message isn't sent if its room's members change between two approvals" {
  with_server(() => {
    hold_two_quotes()
    expect send("ann", "APPROVE 2") == "OK\nCLOSED 3 2 approved"
    restart_with(each("later.txt", "swapped.txt"))

    _ = send("again", "HELLO {token("bob")}")
    expect send("again", "APPROVE 2") == "OK\nCLOSED 3 2 dropped"
    expect history("mia").ends_with("CLOSED 5 3 outdated")
    for person in ["al", "bea", "cy"] { expect history(person) == "" }
  })
}

test "a hold and its approvals outlast a restart that leaves its room as it was" {
  with_server(() => {
    hold_two_quotes()
    _ = send("ann", "APPROVE 2")
    restart_with("later.txt")
    restart_with("rooms.txt")

    _ = send("again", "HELLO {token("bob")}")
    expect send("again", "APPROVE 2").starts_with("OK\nCLOSED 3 2 approved")
    expect history("bea").starts_with("MESSAGE 1 joint mia So: ")
  })
}
