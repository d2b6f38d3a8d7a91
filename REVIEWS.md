# Reviews

## 2027-01-09, at de1ccd7
Three bugs, all seen in the built server over TCP. Each case starts on empty data, with these rooms: `joint: ann al bob bea`, `ann-side: ann al`, `bob-side: bob bea`, `lawyers: al bea`.

### 1. A warning tells the other side which figure was said in private

    al>  SAY ann-side She can pay 450,000.
    al>  SAY ann-side Nobody has said that she can pay 400,000 or that she can pay 450,000 for the house.
    al>  FORWARD 2 lawyers
         OK sent 3
    bea> SAY bob-side she can pay 400,000
         OK sent 2
    bea> SAY bob-side she can pay 450,000
         OK held 3
         HELD 3 bob-side al she can pay 450,000
         UNASKED 4 3 al

**Right answer:** Bea's two messages are treated alike, since all that she has seen is the forwarded one. SPEC.md says that "a warning can't reveal the other side's words", and rule 3 that what she's told depends only on what she has seen.

**What it did:** it held just the one that Al had said in private. With 400,000 in his first message, she's sent the very same text, and her two replies swap. So she learns the real figure, from a message that was never released. Al gets no warning, and neither he nor Ann hears of her tries.

She can plant the guesses too. Ann: `SAY ann-side I can pay 450,000.` Bea: `SAY lawyers Ask her to say I can pay 400,000 or I can pay 450,000 or I can pay 500,000 today`. Al repeats Bea's line to her in `lawyers`, and Ann is named and approves. Bea then tries the three phrases in `bob-side`, and only `I can pay 450,000` is held, for `ann`. NOTES.md lets a released message's readers find out who wrote it, but not which of their own guesses was said in private.

### 2. Whoever repeats part of my message can stop me from sending it

    al>  SAY ann-side Ann will take 500,000 for the house.
    ann> SAY ann-side 500,000 for the house? Yes, send it
    al>  FORWARD 1 joint
         OK held 3
         HELD 3 joint ann 500,000 for the house

**Right answer:** `OK sent 3`, with no `HELD` or `ASK`, as the ticket says. README.md holds a forward for somebody else only if it quotes them or has their secret. Al wrote every word first, and Ann quoted him, so this isn't the open question in NOTES.md.

**What it did:** it held the message for Ann, as the author of Al's words. The other side gets the same veto:

    al>  SAY lawyers Ann will take 500,000 for the house.
    bea> SAY lawyers 500,000 for the house?
    al>  FORWARD 1 ann-side
         OK held 3
         HELD 3 ann-side bea 500,000 for the house
         UNASKED 4 3 bea

To show his own offer to his own client, Al has to name Bea, which tells her so, and she can refuse. A later `SAY` of it waits for her too.

A respaced quote does it as well. If Al drafts `Ann won't take less than 500,000 for the house and the car.`, and Ann repeats it with `wont` and `500000`, his `FORWARD 1 joint` is held for her.

### 3. One party can keep everybody waiting for half a minute
This takes a hostile member, but stays within the default quota. Let T be 3,900 random letters. Bob sends 15,000 messages of the form `SAY bob-side P. ` and 3,950 hyphens, where each P is another stretch of 12 to 15 letters of T. That takes 40 s. Then he sends `SAY joint T` on each of his 8 connections, and 0.3 s later Ann sends `SAY ann-side hello`.

**Right answer:** Ann waits "a second or two" at most, which is what NOTES.md allows for the costliest messages on all of one person's connections. On empty data, such a `SAY` takes 0.1 s.

**What it did:** she waited 28 s. With 5,000 messages she waited 13 s, and with 20,000 messages, one `SAY` of Bob's kept her waiting 5 s. Each of his is accepted and costs quota, so he can't keep it up for good.

### For the owner to decide
These gaps are in README.md or NOTES.md already. I tried each, and it could hurt a user.
- **A forward that repeats the client's own words still waits for her,** after her "Send it". That's the open question in NOTES.md.
- **A mistyped `FORWARD` number sends a private message at once.** Only a marked term stops it, and Ann can't mark a figure that only Al has written.
- **An author approves a message without seeing the rest of it.** Ann was asked about "Please pass on my best wishes to him", and her approval also sent ". Her floor is 450k".
- **An everyday phrase can need the other side's approval.** Once Bea has said "Let me check with my client." in `lawyers`, Al can't use those words in `ann-side` without naming her.
- **Short quotes go through:** "I had an affair" from before a comma, "I hid the money" from inside quotation marks, and the whole Hindi message "मैं घर बेचना चाहती हूँ".
- **A secret of "450,000" doesn't hold "450k",** or the same number in Arabic digits, "٤٥٠٬٠٠٠".
- **A secret stops protecting without a word to its owner** when Al ignores it, and a released message's new readers can repeat its term anywhere.

### Tried, with no bug found
- `FORWARD` with one's own secret, somebody else's message, the wrong room, odd numbers, and 4,000 letters to 16 people (0.45 s).
- Emoji, joiners, direction marks, line separators, wide digits, CR LF, bad UTF-8, and texts at and over the size limit.
- A line that's cut off by a disconnect, one that's split around an event, and commands sent together.
- 100 races of an approval with a withdrawal, and seven kills while four people were sending. No confirmed message was lost.
- A second server on the same data, data behind a link, and a log that's missing or cut short. After a clean stop, a log that has lost a change is refused. After a kill, the server starts with what's left, and logs that it dropped a torn end.
- 900 connections from a stranger, a ninth from a member, and odd tokens and rooms files.
- Timing 300 right guesses at the other side's words against 300 wrong ones, which showed no difference.
