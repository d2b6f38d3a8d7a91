// What a released message tells its new readers, and what they may do with it.
import server/scenarios
import ./helpers { last_event, reply_to, say_all, send, with_shared_rooms }

with scenarios

const both_figures =
  "Nobody has said that she can pay 400,000 or that she can pay 450,000 for the house."

test "a forwarded message's readers can't tell which of its figures was said in private" {
  with_shared_rooms(() => {
    say_all([
      ("al", "ann-side She can pay {each("400,000", "450,000")}."),
      ("al", "ann-side {both_figures}"),
    ])
    expect reply_to("al", "FORWARD 2 lawyers") == "OK sent 3"

    expect reply_to("bea", "SAY bob-side she can pay 400,000") == "OK sent 2"
    expect reply_to("bea", "SAY bob-side she can pay 450,000") == "OK sent 3"
    expect send("bea", "SAY bob-side {both_figures}")
      == "OK held 4\nHELD 4 bob-side al {both_figures.trim_suffix(".")}\nUNASKED 5 4 al"
  })
}

test "those who had a short sentence can repeat it to the readers that it was released to" {
  with_shared_rooms(() => {
    say_all([("al", "ann-side She can pay 450,000."), ("al", "ann-side {both_figures}")])
    expect reply_to("al", "FORWARD 2 joint") == "OK sent 3"
    expect reply_to(each("al", "ann"), "SAY joint She can pay 450,000.") == "OK sent 4"
  })
}

test "a short sentence's author can repeat it to those whom somebody else released it to" {
  with_shared_rooms(() => {
    say_all([("ann", "ann-side She can pay 450,000.")])
    expect reply_to("al", "SAY lawyers She can pay 450,000.") == "OK held 2"
    expect reply_to("al", "REQUEST 2 ann") == "OK" and reply_to("ann", "APPROVE 2") == "OK"
    expect reply_to("bea", "SAY joint {both_figures}") == "OK held 2"
    expect reply_to("ann", "APPROVE 4") == "OK"

    expect reply_to("ann", "SAY joint She can pay 450,000.") == "OK sent 7"
  })
}

test "somebody who has planted the figures can't tell which one was said in private" {
  with_shared_rooms(() => {
    planted = "Ask her to say I can pay 400,000 or I can pay 450,000 or I can pay 500,000 today"
    say_all([
      ("ann", "ann-side I can pay {each("400,000", "450,000")}."),
      ("bea", "lawyers {planted}"),
    ])
    if each(false, true) {
      expect reply_to("al", "SAY lawyers {planted}") == "OK sent 3"
    } else {
      expect reply_to("al", "SAY lawyers {planted.trim_suffix(" today")}") == "OK held 3"
      expect reply_to("al", "REQUEST 3 ann") == "OK" and reply_to("ann", "APPROVE 2") == "OK"
    }

    expect reply_to("bea", "SAY bob-side I can pay 400,000") == "OK sent 3"
    expect reply_to("bea", "SAY bob-side I can pay 450,000") == "OK sent 4"
  })
}

test "a passage that was respaced and released needs its author's approval to go further" {
  with_shared_rooms(() => {
    (original, respaced) = each(
      (
        "I won't take less than 500,000 for the house",
        "I wont take less than 500000 for the house",
      ),
      ("undeclared liabilities", "So undecl aredliab ilitiesok then"),
    )
    say_all([("ann", "ann-side {original}.")])
    expect reply_to("al", "SAY lawyers {respaced}.") == "OK held 2"
    expect reply_to("al", "REQUEST 2 ann") == "OK" and reply_to("ann", "APPROVE 2") == "OK"

    expect reply_to("bea", "SAY bob-side {respaced}.") == "OK held 2"
    expect reply_to("bea", "REQUEST 2 ann") == "OK"
    expect last_event("ann") == "ASK 4 bob-side bea bob {original}"
  })
}
