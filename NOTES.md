# Notes

## Open questions
There are none.

## Rules that must always hold
1. My private words never reach a new reader unless I approve that message, even if they've been passed on before. But a released message's new readers are only held to the passages of its own text.
2. Nobody gets my words past the broker by changing their case, spacing or punctuation.
3. What the broker tells me about my message depends only on what I've seen, so I can't use it to find out what the other side said.
4. When I'm asked to release a passage, I'm shown only words that I've seen already.
5. Only a room's members can write to it or read it, and nobody can speak or answer as me.
6. A message that the broker has confirmed is never lost, and a restart doesn't make it forget who has seen what.
7. Nobody else hears of my held message unless I name them, or their approval alone would deliver it to them.
8. A held message isn't sent until every one of its authors has approved, whether or not they've been asked yet.
9. Nobody who has my secret open can send its term beyond the people I've marked it for, however it's spaced or punctuated, unless I approve that message or it was held before I marked the term.
10. Nobody outside the circle is told of my secret, or can find it by trying messages of their own, even after I've released one that has it. But somebody who has marked the same term sees that it was used, if the sender names them.
11. Nobody else can forward my message, and I can forward it only to a room that I'm in.
12. A forwarded message has exactly the text that I chose, and its readers aren't told which room it came from.
13. Trying a released message's phrases tells me who wrote its passages, and nothing more of what was said in private.
14. My private sentence doesn't reach a new reader unapproved because they've had similar ones.
15. Nobody gains a say over my message by repeating it. But a reply holds the message if the sender can't tell that it was a reply, unless the whole room has read the message. Say that Bea reads Al's offer, and repeats part of it to Bob before he is sent the offer. Bob then needs her approval to send the offer on, since letting it go would tell him what she had read in private, and rule 3 comes first.

## Other rules
These are the rules that neither SPEC.md nor README.md gives.

### Who has to approve
- Every room is private. Words from the joint room are held too, if they'd reach somebody who isn't in it.
- Whether a reader is new goes by what the sender has seen. If a reader got the words in a room that the sender isn't in, the author has to approve anyway. That can also happen if they only saw them inside a longer sentence, or with other spacing.
- If the sender saw several people come up with the same words, all of them have to approve, unless the whole room has had the words from one of them.
- Where a text has all of an earlier message, with the same figures, the words inside it hold nothing if the whole room has read that message, whoever has said them in private. A quote of just part of it, or with other figures, can still wait for a reply's author.
- If a quote of 20 letters or more was respaced and released, its author is credited with the released text's runs that lie inside it, or else with the one that overlaps it most. If that one is quoted in turn, the `ASK` may show a few more of their words than it has.
- A figure's digits can be those of any script, so "१.५" is a number too. A mark between two of them is any punctuation or symbol, with or without spaces around it, so "2. 5" is 2.5 and "2 5" is 25.
- Whoever changes a quote's figure is an author of the words with that figure. Unless the room has had those, the message also waits for the authors of each other figure that it hasn't had.

### Holds and asks
- A `FORWARD` is checked against what its sender has seen and has open now, even if they've left the room that it came from. If it's held for others alone, the `HELD` leaves out the sender's name and words.
- An `ASK` that's sent later is the one that would have been sent at once, so it may name a reader who has had the words since, or show a secret that has been lifted. But it shows the quoted figure if its author has seen that by then.
- Where a sentence's own runs hold a message for the same readers, the `HELD` and the `ASK` show just those. Otherwise they show the sentence, from the first message of its author's that has it.
- The words in a `HELD` or an `ASK` are joined by ` … ` where they aren't together in one message, or where there's a gap of about 20 bytes or more between two letters.
- An approval can't be taken back.
- A hold whose room's members have changed ends as `outdated` at its next approval, or at a `REQUEST` for an author who hasn't been asked, which then asks nobody.

### Secrets
- A term's letters are counted as a passage's are, so a Korean syllable is two or three of its 3 to 30, and a Hindi vowel sign is none.
- An accent or an invisible character doesn't split a word, so "étom" doesn't have "Tom" as a whole word however it's encoded.
- A message can be marked again once its room has its old members back.
- A secret holds a message whatever anybody has said or approved since it was marked, and even if the sender is its owner.
- Ignoring or lifting a secret takes its circle out of a shared one, so it can make another secret hold more.

### People and connections
- A name is a person for good, so whoever has its token gets all of its history. A room's new member gets none of its earlier messages, and one who leaves keeps theirs.
- A client isn't slowed down for guessing tokens of 16 bytes or more.
- A connection that has died silently counts toward a person's 8 until TCP's keepalive drops it, after a few minutes.
- A `FORWARD` with extra spaces or anything after its room gets `ERR bad`, and so does a `REQUEST` whose name couldn't be anybody's, such as `Bob` or `al,bob`.

### Costs
- A message costs each reader an entry for each passage, each 100 bytes and each secret that holds it. A sentence that holds it costs one for each 31 letters, unless the `HELD` shows just its runs. A held message is paid for even if it's refused, but a rejected command costs nothing.
- A `MARK` costs an entry for each reader, which a `LIFT` doesn't give back.
- One sender's whole default quota takes about 165 MB of memory in a room of five, and 1.4 GB in a room of 16 with the longest names. Spent on marking the longest terms there, it would take about 1.8 GB.

### Older data
The files in saved/ number the formats that the data has had. Format 3 added secrets, and format 4 added figures and whole sentences.
- A message keeps the passages that it had when it was sent, and a hold keeps its authors. So a short sentence that the broker missed then stays unprotected, and its readers keep whatever was recorded for them. The saved records aren't checked at startup.
- Words that were saved before format 4 have the figures of the first message that brought them to that person.
- A message that was only held before format 3 can be marked once it's released.
