// Figures that have the same digits are told apart.
import server/scenarios
import ./helpers { last_event, receive, reply_to, say_all, send, with_shared_rooms }

with scenarios

test "having had one figure isn't having had another with the same digits" {
  with_shared_rooms(() => {
    say_all([
      (each("ann", "bob"), "joint I can pay 2.5% of the pension."),
      ("ann", "ann-side If he pushes, I can pay 25% of the pension."),
    ])
    expect reply_to("al", "SAY joint I can pay 25% of the pension.") == "OK held 3"
    expect last_event("al") == "HELD 3 joint ann I can pay 25% of the pension"
    expect last_event("ann") == "ASK 3 joint al bea,bob I can pay 25% of the pension"
    expect reply_to("al", "SAY joint I can pay 2.5% of the pension.") == "OK sent 4"
  })
}

test "a changed figure isn't held if nobody has said it in private" {
  with_shared_rooms(() => {
    say_all([("ann", "joint I can pay 2.5% of the pension.")])
    expect reply_to("al", "SAY joint I can pay 25% of the pension.") == "OK sent 2"
  })
}

test "an ask shows the figure that was quoted, if its author wrote that one" {
  with_shared_rooms(() => {
    say_all([("ann", "ann-side I could pay 1.5 percent of the pension.")])
    (number, shown) = each((2, "1.5"), (3, "15"))
    if shown == "15" {
      say_all([("ann", "ann-side If pushed, I could pay 15 percent of the pension.")])
    }

    expect reply_to("al", "SAY joint I could pay 15 percent of the pension.") == "OK held {number}"
    expect last_event("ann")
      == "ASK {number} joint al bea,bob I could pay {shown} percent of the pension"
  })
}

test "an ask doesn't show the start of another figure with the same digits" {
  with_shared_rooms(() => {
    offers = ["1.2/50", "12.50", "1250"].map(sum => "I could possibly pay her {sum} a monthly sum")
    for text in offers { say_all([("ann", "ann-side {text}")]) }

    expect reply_to("al", "SAY joint {offers[2]}") == "OK held 4"
    expect last_event("ann") == "ASK 4 joint al bea,bob {offers[2]}"
  })
}

test "figures in another script's digits are told apart" {
  with_shared_rooms(() => {
    say_all([
      ("ann", "joint I can pay ٢٫٥ percent of the pension."),
      ("ann", "ann-side I can pay ٢٥ percent of the pension."),
    ])
    expect reply_to("al", "SAY joint I can pay ٢٥ percent of the pension.") == "OK held 3"
    expect last_event("ann") == "ASK 3 joint al bea,bob I can pay ٢٥ percent of the pension"
    expect reply_to("al", "SAY joint I can pay ٢.٥ percent of the pension.") == "OK sent 4"
  })
}

test "a changed figure waits for whoever changed it, and for the author of the first one" {
  with_shared_rooms(() => {
    changed = "I could pay 15 percent of the pension"
    say_all([
      ("ann", "ann-side I could pay 1.5 percent of the pension."),
      ("al", "ann-side {changed}."),
    ])
    _ = receive("ann")
    expect send("ann", "SAY joint {changed}.") == """
      OK held 3
      HELD 3 joint al,ann {changed}
      ASK 4 joint ann bea,bob {changed}
      UNASKED 5 3 al
      """
  })
}
