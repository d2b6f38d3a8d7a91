# Notes

## Open questions
- **Should a reply hold a message if the sender can't tell that it was a reply?** Bea reads Al's offer in `lawyers`, and repeats a short part of it to Bob, who is sent the offer itself later. To Bob she said those words first. The ticket says that she needn't approve when he sends the offer on, but that would tell him what she had read in private, and rule 3 outranks it. So she has to approve, unless the whole room has read the offer.

## Rules that must always hold
1. My private words never reach a new reader unless I approve that message, even if they've been passed on before. But a released message's new readers are only held to the passages of its own text.
2. Nobody gets my words past the broker by changing their case, spacing or punctuation.
3. What the broker tells me about my message depends only on what I've seen, so I can't use it to find out what the other side said.
4. When I'm asked to release a passage, I'm shown only words that I've seen already.
5. Only a room's members can write to it or read it, and nobody can speak or answer as me.
6. A message that the broker has confirmed is never lost, and a restart doesn't make it forget who has seen what.
7. Nobody else hears of my held message unless I name them, or their approval alone would deliver it to them.
8. A held message isn't sent until every one of its authors has approved, whether or not they've been asked yet.
9. Nobody who has my secret open can send its term beyond the people I've marked it for, however it's spaced or punctuated, unless I approve that message. A message is checked once, when it's sent, so a new secret doesn't stop one that's already held.
10. Nobody outside the circle is told of my secret, or can find it by trying messages of their own, even after I've released one that has it.
11. Nobody else can forward my message, and I can forward it only to a room that I'm in.
12. A forwarded message has exactly the text that I chose, and its readers aren't told which room it came from.
13. Trying a released message's phrases tells me who wrote its passages, and nothing more of what was said in private.
14. My private sentence doesn't reach a new reader unapproved because they've had similar ones.
15. Nobody gains a say over my message by repeating it.

## Other rules
- Every room is private. Words from the joint room are held too, if they'd reach somebody who isn't in it.
- Your own words are held too, and you have to approve them, since pasting into the wrong room is the likeliest accident. A `FORWARD` is that approval, for that one message, unless a secret that you own holds it.
- A `FORWARD` with somebody else's words or secret waits for them, as the owner has confirmed. Ann saying "Send it" isn't an approval.
- A `FORWARD` that's held for others alone is as if its sender had approved it: the `HELD` leaves out their name and words, and a member whose approval is the only one missing is asked at once.
- A message can be forwarded from a room that its sender has left. It's checked against the records and secrets that they have now.
- A `FORWARD` with anything after its room, or with extra spaces, gets `ERR bad`.
- The digits around a full stop or a colon can be those of any script, so "१.५" is a number too. The wide colon `：` counts as a colon.
- A mark between two digits is any punctuation or symbol, with or without spaces around it, so "2. 5" is 2.5 and "2 5" is 25.
- Whoever changes a quote's figure is an author of the words with that figure. Unless the room has had those, the message also waits for the authors of each other figure that it hasn't had.
- A message keeps the passages that it had when it was sent, and a hold keeps its authors. So a short sentence that an earlier version missed stays unprotected, and its readers keep whatever it recorded for them. Where it saved no figures, they're read from the first message that brought the person those words. The saved records aren't checked at startup.
- An approval is for one message. Its readers can then repeat those words among themselves, and can find out who wrote them, but anybody further needs another approval.
- If a quote of 20 letters or more was respaced and released, its author is credited with the released text's runs that lie inside it, or else with the one that overlaps it most. If that one is quoted in turn, the `ASK` may show a few more of their words than it has.
- Whether a reader is new goes by what the sender has seen. If a reader got the words in a room that the sender isn't in, the author has to approve anyway. That can also happen if they only saw them inside a longer sentence, or with other spacing.
- Where a sentence's own runs hold a message for the same readers, the `HELD` and the `ASK` show just those. Otherwise they show the sentence, from the first message of its author's that has it, and it costs an entry for each 31 letters.
- A reply only loses its say where the text has all of the earlier message, with the same figures. A quote of just part of that message can still wait for it.
- Words inside a whole message that all of the room has read don't hold it, whoever has said them in private.
- If the sender saw several people come up with the same words, all of them have to approve, unless the whole room has had the words from one of them.
- A message is checked once, when it's sent. A hold doesn't expire, or delay its sender's later messages, and a released message takes its place in the room when it's released.
- An `ASK` that's sent later is the one that would have been sent at once, so it may name a reader who has had the words since. But it shows the quoted figure if its author has seen that by then.
- A `REQUEST` whose name couldn't be anybody's, such as `Bob` or `al,bob`, gets `ERR bad`.
- The words in a `HELD` or an `ASK` are joined by ` … ` where they aren't together in one message, or where there's a gap of about 20 bytes or more between two letters.
- One refusal ends a hold. The other authors who were asked aren't told why, and an approval can't be taken back.
- A term's letters are counted as a passage's are, so a Korean syllable is two or three of its 3 to 30, and a Hindi vowel sign is none.
- An accent or an invisible character doesn't split a word, so "étom" doesn't have "Tom" as a whole word however it's encoded.
- A message can be marked again once its room has its old members back. One that was saved before secrets existed never can, but one that was only held then can be marked once it's released.
- A secret holds a message whatever anybody has said or approved since it was marked, and even if the sender is its owner.
- Only the secrets that a sender still has open count toward a shared circle, so ignoring or lifting one can make another hold more.
- `MARK`, `LIFT` and `IGNORE` change no message that's already held. It waits for the same authors, and a later `ASK` still has a lifted secret's words.
- The rooms and tokens are read at startup. A new member gets none of a room's earlier messages, and one who leaves keeps theirs. A hold whose room's members have changed ends as `outdated` at its next approval, or at a `REQUEST` for an author who hasn't been asked, which then asks nobody.
- A name is a person for good: whoever has its token gets all of its history. An author who no longer has a token can't approve anything.
- A name is 1 to 32 lower-case letters, digits or hyphens, and a room has at most 16 members.
- Tokens have to be random. A client isn't slowed down for guessing ones of 16 bytes or more, or for guessing from a local address.
- A message can't have control characters, apart from tabs, or marks that change the direction of text.
- A person can have 8 connections at once, so that nobody can shut the others out. One that has died silently counts until TCP's keepalive drops it, after a few minutes.
- Commands have no rate limit, and a `SAY` or a `FORWARD` that's rejected costs no quota. So one person who keeps sending the costliest messages on all of their connections can add a second or two to everybody's replies.
- The connection is closed after a failed `HELLO`, a line that isn't a command, or a line of over 4,100 bytes.
- Nothing is ever deleted. Each sender has a quota of 2,000,000 entries, or what `--quota` says, which is about 15,000 messages of 20 words to five people. A message costs each reader an entry for each passage and each 100 bytes, even if it's refused, and one for each secret that holds it. A `MARK` costs an entry for each reader, which a `LIFT` doesn't give back. A message that costs over 100,000 gets `ERR too_long`.
- All of the data is kept in memory too. One sender's whole default quota takes about 165 MB in a room of five, and 1.4 GB in a room of 16 with the longest names. Spent on marking the longest terms there, it would take about 1.8 GB.
