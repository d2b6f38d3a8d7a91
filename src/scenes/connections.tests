// Signing in, and the limit on each person's connections.
import tasks
import server/scenarios { checkpoint, send_sigterm, write_bytes }
import ./helpers { history, receive, send, sign_in, token, with_server }

with scenarios

// The ways in which a connection can end.
type Ending = hung_up | hung_up_in_a_line | not_a_command | line_too_long

type Visit = arrive | arrive_ahead | leave(Ending)

fn end_connection(connection: Str, ending: Ending) {
  match ending {
    :hung_up => {}
    :hung_up_in_a_line => _ = write_bytes(connection, "SAY joint I will", 1s)
    :not_a_command => expect send(connection, "Goodbye") == "ERR unknown"
    :line_too_long => expect send(connection, "x".repeat(5_000)) == "ERR too_long"
  }

  scenarios.close(connection)
  scenarios.wait(1s)
}

test "a client that reconnects gets just the events that it missed" {
  with_server(() => {
    sign_in(["ann"])
    for text in ["One", "Two"] { _ = send("ann", "SAY joint {text}") }

    expect send("phone", "HELLO {token("bob")} 1") == "OK bob\nMESSAGE 2 joint ann Two"
    expect send("laptop", "HELLO {token("bob")} 2") == "OK bob"
    expect send("tablet", "HELLO {token("bob")} 3") == "ERR ahead"

    _ = send("ann", "SAY joint Three")
    for device in ["phone", "laptop"] { expect receive(device) == "MESSAGE 3 joint ann Three" }
  })
}

test "a client has to begin with its token" {
  with_server(() => {
    (first_line, expected) = each(("HELLO ann", "ERR denied\n"), ("SAY joint Hi", "ERR unknown\n"))
    reply = write_bytes("stranger", "{first_line}\nHELLO {token("ann")}\nSAY joint Hi\n", 1s)
    expect reply.bytes() == expected.bytes and reply.is_closed()
    expect history("ann") == ""
  })
}

test "a token that's nearly right is refused" {
  with_server(() => {
    guess = each(token("an"), token("anna"), token("ann").upper_ascii(), "ann:{token("ann")}")
    expect send("stranger", "HELLO {guess}") == "ERR denied"
  })
}

test "a line that isn't a command, or is far too long, closes the connection" {
  with_server(() => {
    sign_in(["ann"])
    (line, expected) = each(("Dear Ann,", "ERR unknown\n"), ("x".repeat(5_000), "ERR too_long\n"))
    reply = write_bytes("ann", "{line}\nSAY joint Hi\n", 1s)
    expect reply.bytes() == expected.bytes and reply.is_closed()
    expect history("ann") == ""
  })
}

test "a shutdown doesn't wait for a member who is only listening" {
  with_server(() => {
    sign_in(["ann"])
    since = checkpoint()
    send_sigterm()
    expect since.exit_codes() == [0]
    expect checkpoint().at - since.at < 1000
  })
}

test "a person is let in just if they have under 8 connections, whatever anybody else has" (
  visits: List<(Bool, Visit)>,
) {
  with_server(() => {
    var open = Map<Text, List<Text>>()
    for at, (is_bob, visit) in List.filled(7, (true, Visit.arrive)) + visits {
      person = if is_bob { "bob" } else { "ann" }
      connection = "connection-{at}"
      edit own = open.get_or_insert(person, [])
      match visit {
        :arrive => {
          has_room = own.size < 8
          expect send(connection, "HELLO {token(person)}")
            == if has_room { "OK {person}" } else { "ERR busy" }
          if has_room { own.push(connection) }
        }
        :arrive_ahead => expect send(connection, "HELLO {token(person)} 1") == "ERR ahead"
        :leave(ending) => if own.pop() is some(latest) { end_connection(latest, ending) }
      }
    }

    for _, connections in open {
      for connection in connections { expect send(connection, "ROOMS").starts_with("OK joint") }
    }
  })
}

test "only 8 of a person's connections get in when more arrive at once" {
  with_server(() => {
    replies = simulate(only: [], () => {
      tasks.map_index(10, at => send("connection-{at}", "HELLO {token("bob")}"))
    })

    expect replies.count(reply => reply == "OK bob") == 8
    expect replies.count(reply => reply == "ERR busy") == 2
  })
}
