// Messages reach a room's members, in order, and nobody else.
import server/scenarios
import ./helpers { history, receive, send, sign_in, with_server }

with scenarios

test "a message is copied to the room's members, and to nobody else" {
  with_server(() => {
    sign_in(["ann", "al", "bob"])
    expect send("ann", "SAY ann-side Hi, Al.") == "OK sent 1\nMESSAGE 1 ann-side ann Hi, Al."
    expect send("bob", "SAY joint Hello") == "OK sent 1\nMESSAGE 1 joint bob Hello"
    expect receive("al") == "MESSAGE 1 ann-side ann Hi, Al.\nMESSAGE 2 joint bob Hello"
    expect history("mia") == "MESSAGE 1 joint bob Hello"
  })
}

test "somebody else's room looks like one that doesn't exist" {
  with_server(() => {
    sign_in(["bob"])
    expect send("bob", "SAY ann-side Hello") == "ERR no_room"
    expect send("bob", "SAY attic Hello") == "ERR no_room"
    expect history("ann") == ""
  })
}

test "a person can list just their own rooms" {
  with_server(() => {
    sign_in(["bob"])
    expect send("bob", "ROOMS") == "OK joint=al,ann,bea,bob,mia bob-side=bea,bob bob-caucus=bob,mia"
  })
}
