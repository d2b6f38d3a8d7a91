// Openings that the scenes in several files share.
import ./helpers { receive, send, sign_in }

// Al advises Ann in private, and she quotes him in the joint room. Event 2 is her hold, and his
// ask.
pub fn hold_a_quote() {
  sign_in(["ann", "al"])
  _ = send("al", "SAY ann-side Between us, don't go below 450,000 for the house. He can pay.")
  _ = receive("ann")
  expect send("ann", "SAY joint Al says DONT go be low 450.000 for-the-house!")
    == "OK held 2\nHELD 2 joint al DONT go be low 450.000 for-the-house"
  expect receive("al") == "ASK 2 joint ann bea,bob,mia don't go below 450,000 for the house"
}

pub const released = "MESSAGE 1 joint ann Al says DONT go be low 450.000 for-the-house!"

// Mia quotes both spouses in one message and names them. It's her hold 3, and each one's ask 2.
pub fn hold_two_quotes() {
  sign_in(["ann", "bob", "mia"])
  _ = send("ann", "SAY ann-caucus I could give up the boat")
  _ = send("bob", "SAY bob-caucus I never liked the house")
  _ = receive("mia")
  expect send("mia", "SAY joint So: I could give up the boat, and I never liked the house") == """
    OK held 3
    HELD 3 joint ann,bob I could give up the boat … I never liked the house
    UNASKED 4 3 ann,bob
    """
  for name in ["ann", "bob"] { expect send("mia", "REQUEST 3 {name}") == "OK" }

  expect receive("ann") == "ASK 2 joint mia al,bea,bob I could give up the boat"
  expect receive("bob") == "ASK 2 joint mia al,ann,bea I never liked the house"
}

pub const figure = "I would accept 435,000"
pub const guesses = "I would accept 430,000. I would accept 435,000."

// Al pastes Ann's figure, which is among Bea's guesses, and names Ann. It's his hold 3, and her
// ask 2.
pub fn hold_a_figure_with_two_authors() {
  _ = send("ann", "SAY ann-side {figure}")
  _ = send("bea", "SAY lawyers {guesses}")
  _ = receive("al")
  expect send("al", "SAY joint {figure}")
    == "OK held 3\nHELD 3 joint ann,bea {figure}\nUNASKED 4 3 ann,bea"
  expect receive("ann") == ""
  expect send("al", "REQUEST 3 ann") == "OK"
  expect receive("ann") == "ASK 2 joint al bea,bob {figure}"
}

pub const account = "I have a second account in Jersey"
pub const advice = "You will have to declare that money"
pub const floor = "My real floor is 450,000 and he must not know"

// Ann marks her figure. It's secret 2 for her and for Al.
pub fn mark_the_floor() {
  _ = send("ann", "SAY ann-side {floor}")
  expect send("ann", "MARK 1 450000") == "OK secret 2\nSECRET 2 ann-side ann 450,000"
  expect receive("al") == "MESSAGE 1 ann-side ann {floor}\nSECRET 2 ann-side ann 450,000"
}

pub const offer = "Ann will take 500,000 for the house."
pub const offer_words = "Ann will take 500,000 for the house"

// Al drafts an offer. It's message 1 for him and for Ann.
pub fn draft_an_offer() {
  expect send("al", "SAY ann-side {offer}") == "OK sent 1\nMESSAGE 1 ann-side al {offer}"
  expect receive("ann") == "MESSAGE 1 ann-side al {offer}"
}
