# Reviews

## 2027-01-09, at de1ccd7
Three bugs, all seen in the built server over TCP. Each case starts on empty data, with these rooms: `joint: ann al bob bea`, `ann-side: ann al`, `bob-side: bob bea`, `lawyers: al bea`.

### 1. A warning tells the other side which figure was said in private

    al>  SAY ann-side She can pay 450,000.
    al>  SAY ann-side Nobody has said that she can pay 400,000 or that she can pay 450,000 for the house.
    al>  FORWARD 2 lawyers
         OK sent 3
    bea> SAY bob-side she can pay 400,000
         OK sent 2
    bea> SAY bob-side she can pay 450,000
         OK held 3
         HELD 3 bob-side al she can pay 450,000
         UNASKED 4 3 al

**Right answer:** Bea's two messages are treated alike, since all that she has seen is the forwarded one. SPEC.md says that "a warning can't reveal the other side's words", and rule 3 that what she's told depends only on what she has seen.

**What it did:** it held just the one that Al had said in private. With 400,000 in his first message, she's sent the very same text, and her two replies swap. So she learns the real figure, from a message that was never released. Al gets no warning, and neither he nor Ann hears of her tries.

She can plant the guesses too. Ann: `SAY ann-side I can pay 450,000.` Bea: `SAY lawyers Ask her to say I can pay 400,000 or I can pay 450,000 or I can pay 500,000 today`. Al repeats Bea's line to her in `lawyers`, and Ann is named and approves. Bea then tries the three phrases in `bob-side`, and only `I can pay 450,000` is held, for `ann`. NOTES.md lets a released message's readers find out who wrote it, but not which of their own guesses was said in private.

### 2. Whoever repeats part of my message can stop me from sending it

    al>  SAY ann-side Ann will take 500,000 for the house.
    ann> SAY ann-side 500,000 for the house? Yes, send it
    al>  FORWARD 1 joint
         OK held 3
         HELD 3 joint ann 500,000 for the house

**Right answer:** `OK sent 3`, with no `HELD` or `ASK`, as the ticket says. README.md holds a forward for somebody else only if it quotes them or has their secret. Al wrote every word first, and Ann quoted him, so this isn't the open question in NOTES.md.

**What it did:** it held the message for Ann, as the author of Al's words. The other side gets the same veto:

    al>  SAY lawyers Ann will take 500,000 for the house.
    bea> SAY lawyers 500,000 for the house?
    al>  FORWARD 1 ann-side
         OK held 3
         HELD 3 ann-side bea 500,000 for the house
         UNASKED 4 3 bea

To show his own offer to his own client, Al has to name Bea, which tells her so, and she can refuse. A later `SAY` of it waits for her too.

A respaced quote does it as well. If Al drafts `Ann won't take less than 500,000 for the house and the car.`, and Ann repeats it with `wont` and `500000`, his `FORWARD 1 joint` is held for her.

### 3. One party can keep everybody waiting for half a minute
This takes a hostile member, but stays within the default quota. Let T be 3,900 random letters. Bob sends 15,000 messages of the form `SAY bob-side P. ` and 3,950 hyphens, where each P is another stretch of 12 to 15 letters of T. That takes 40 s. Then he sends `SAY joint T` on each of his 8 connections, and 0.3 s later Ann sends `SAY ann-side hello`.

**Right answer:** Ann waits "a second or two" at most, which is what NOTES.md allows for the costliest messages on all of one person's connections. On empty data, such a `SAY` takes 0.1 s.

**What it did:** she waited 28 s. With 5,000 messages she waited 13 s, and with 20,000 messages, one `SAY` of Bob's kept her waiting 5 s. Each of his is accepted and costs quota, so he can't keep it up for good.

### For the owner to decide
These gaps are in README.md or NOTES.md already. I tried each, and it could hurt a user.
- **A forward that repeats the client's own words still waits for her,** after her "Send it". That's the open question in NOTES.md.
- **A mistyped `FORWARD` number sends a private message at once.** Only a marked term stops it, and Ann can't mark a figure that only Al has written.
- **An author approves a message without seeing the rest of it.** Ann was asked about "Please pass on my best wishes to him", and her approval also sent ". Her floor is 450k".
- **An everyday phrase can need the other side's approval.** Once Bea has said "Let me check with my client." in `lawyers`, Al can't use those words in `ann-side` without naming her.
- **Short quotes go through:** "I had an affair" from before a comma, "I hid the money" from inside quotation marks, and the whole Hindi message "मैं घर बेचना चाहती हूँ".
- **A secret of "450,000" doesn't hold "450k",** or the same number in Arabic digits, "٤٥٠٬٠٠٠".
- **A secret stops protecting without a word to its owner** when Al ignores it, and a released message's new readers can repeat its term anywhere.

### Tried, with no bug found
- `FORWARD` with one's own secret, somebody else's message, the wrong room, odd numbers, and 4,000 letters to 16 people (0.45 s).
- Emoji, joiners, direction marks, line separators, wide digits, CR LF, bad UTF-8, and texts at and over the size limit.
- A line that's cut off by a disconnect, one that's split around an event, and commands sent together.
- 100 races of an approval with a withdrawal, and seven kills while four people were sending. No confirmed message was lost.
- A second server on the same data, data behind a link, and a log that's missing or cut short. After a clean stop, a log that has lost a change is refused. After a kill, the server starts with what's left, and logs that it dropped a torn end.
- 900 connections from a stranger, a ninth from a member, and odd tokens and rooms files.
- Timing 300 right guesses at the other side's words against 300 wrong ones, which showed no difference.

## 2027-01-09, second review, at 3a827d0
Four more bugs, all seen in the built server over TCP. The code is as it was, so the three above are still open. Each case starts on empty data, with the rooms above and `couple: ann bob`.

### 1. A private offer goes through if its two halves were in different public ones

    ann> SAY joint I refuse to let him have the children at Christmas.
    ann> SAY joint I am willing to let him have the children at Easter.
    ann> SAY ann-side I am willing to let him have the children at Christmas.
    al>  SAY joint I am willing to let him have the children at Christmas.
         OK sent 4

**Right answer:** `OK held 4`, and Ann is asked. Al has pasted the whole of a private message, and Bob and Bea have never been sent that sentence. README.md says that any run of whole words with at least 20 letters is a passage, and SPEC.md that a private one "never reaches a new reader without its author's approval". None of README.md's limits covers this.

**What it did:** it sent her concession to Bob at once, with no warning to anybody. Without either of her first two messages, it's held.

Offers and counteroffers often share their middle like this. After Ann's `I can pay 400,000 for the house and its contents, by June.` and Bob's `I need 450,000 for the house and its contents, by March.` in `joint`, Al can paste her private `I can pay 400,000 for the house and its contents, by March.` there unheld.

### 2. A private figure is taken for another one with the same digits

    ann> SAY joint I can pay 2.5% of the pension.
    ann> SAY ann-side If he pushes, I can pay 25% of the pension.
    al>  SAY joint I can pay 25% of the pension.
         OK sent 3

**Right answer:** `OK held 3`, as it is with 26%. Bob has never seen 25%, so rule 1 applies. SPEC.md ignores punctuation so that it can't hide a match, and here that lets a private quote out.

**What it did:** it sent Bob her real limit, unasked. She can't mark "25%" either, since it's too short for a secret.

An author can also be asked about the wrong figure:

    ann> SAY ann-side I could pay 1.5 percent of the pension.
    ann> SAY ann-side If pushed, I could pay 15 percent of the pension.
    al>  SAY joint I could pay 15 percent of the pension.
         OK held 3
    ann  ASK 3 joint al bea,bob I could pay 1.5 percent of the pension

**Right answer:** the `ASK` says "15 percent", which is what Al quoted, and which she has seen.

**What it did:** it asked her to release 1.5 percent. She sent `APPROVE 3`, and Bob got "I could pay 15 percent of the pension."

### 3. A Greek question mark or a Tibetan full stop doesn't end a sentence

    ann> SAY ann-side Τι να κάνω; Είχα σχέση με την Εύα.
    al>  SAY joint Είχα σχέση με την Εύα.
         OK sent 2

She has written "What should I do? I had an affair with Eva."

**Right answer:** `OK held 2`, as it is with `?` in place of `;`. Al has quoted a whole sentence of 17 letters, and README.md says that `!`, `?`, `…` "and their like in any script" end one.

**What it did:** it sent it. The question itself is unprotected too: `Ξέρει για την Εύα;` goes through from `Ξέρει για την Εύα; Δεν του είπα τίποτα ακόμα.`, both with the `;` that Greek keyboards type and with U+037E GREEK QUESTION MARK.

So does `ང་ལ་དངུལ་ཁང་གཞན་ཞིག་ཡོད།` from `ང་ལ་དངུལ་ཁང་གཞན་ཞིག་ཡོད། ཁོས་ཤེས་ཀྱི་མ་རེད།`, though it's held if her first `།` is a `.`. Nor does the Chinese ellipsis end a sentence if it's typed as `⋯⋯`, though `……` does.

### 4. A message within the limits can be held, and then never released
This takes the largest room. `joint` has 16 people with names of 32 characters, here called A, B, C and so on. `side` has A and B, and `most` has all but A. Let T be 4,000 random letters.

    A> SAY side T
    C> SAY most T
    A> SAY joint T
       OK held 2
    A> APPROVE 3
       ERR not_saved

**Right answer:** `OK`, and the message is sent. It was accepted and paid for, README.md says that the last approval sends it, and `not_saved` is for when "the disk or the memory fails". Or else the `SAY` gets `ERR too_long`.

**What it did:** every try gave `ERR not_saved`, on a healthy machine and after a restart, and so did `FORWARD 1 joint`. The log says that "a change can write at most 67108864 bytes". With names of 20 characters, the forward goes through.

One member of that room can get the same error alone, by a `SAY joint` of 700 different Chinese characters with a full stop between each two. With 680 it's sent, and with 720 it's `too_long`. It costs no quota, so they can keep it up for good, and on 8 connections it kept another room's replies waiting 3 s each.

### For the owner to decide
README.md, NOTES.md or an earlier ticket allows each of these, and the review above doesn't list it. I tried each, and it could hurt a user.
- **A secret can be shown as other words.** Ann marks "Tom" in "I want to move in with Tom", and the `SECRET` says "to m". So do the `HELD` and her `ASK` for Al's "She is going to marry Tom", which then looks like a false alarm that she can approve.
- **Bob can still gag Ann, by marking a word again.** He marked "the" in `couple` five times a second, lifting the last one each time. She ignored it six times, and each time her message to Al a second later was held for Bob. He has the quota for about a million marks.
- **Naming one author can tell them another's secret.** Bea marks "400,000" and "450,000" in `lawyers`, and Ann marks "450,000" in `ann-side`. Al's "She'd take 450,000" is held for both. If he names Bea first, her `ASK` says "450,000", and Ann has heard nothing.
- **A lawyer who has left takes his advice with him.** With Al's token gone and Amy in his place, Ann can never quote him to Amy. Her `REQUEST` gets `OK`, and nothing says that no answer can come.
- **A late approval sends a stale offer as the latest one.** Al's 400,000 was held, he sent "Our price is now 500,000.", and Ann's approval then put the 400,000 after it.
- **Chinese needs longer passages too,** and README.md doesn't say so. The whole message "我在瑞士藏了五十万美元。" ("I hid 500,000 dollars in Switzerland") goes through.
- **Some names and figures are too short to mark:** "李明", "सीता", "£5k" and "8%" get `ERR bad`.
- **A short token is accepted, with only a warning in the log.** I guessed one of four digits in 0.3 s, from a local address, which is where every client comes from behind a proxy on the same machine.
- **Hebrew or Arabic with an invisible direction mark gets a bare `ERR bad`,** and the sender can't see what to take out.

### Tried, with no bug found
- Data from the first version and from the one before secrets, opened by this one. The histories were the same, and the first version's open holds could be released.
- A disk that refuses writes and then recovers, and memory that runs out. Each gave `ERR not_saved`, and lost nothing. `REFUSE` and `LIFT` still worked with the memory full.
- Six kills during writes to a store that grew to 235 MB. No confirmed message was lost.
- One sender's whole quota in a room of five: 17,901 messages, 150 MB, and a restart in 3 s, much as NOTES.md says.
- 1,000 people in 250 rooms, sending at once on 2,000 connections.
- 20,000 random commands, with text in mixed scripts, ligatures and combining marks, looking only for a panic or a lost connection.
- A paste of several lines, two minutes of silence, and the sentence marks of Khmer, Burmese, Ethiopic and Devanagari.
