# Quotes Stay in the Room
This is a chat server for negotiations, such as a family mediation. Each side has a private room with its lawyer, and everyone shares a joint room. It's easy to paste something from one into the other by mistake. So if a message repeats words that some of its readers would be seeing for the first time, the server, which we call the *broker*, holds it until whoever wrote those words agrees to release it.

## Trying it
In this example, Al is Ann's lawyer and Bea is Bob's. Run these commands in bash, from the project's folder. They build the broker, list the rooms, give each person a secret token, and start it on an empty data folder.

    stet build
    demo=$(mktemp -d)
    printf '%s\n' 'joint: ann al bob bea' 'ann-side: ann al' 'bob-side: bob bea' > $demo/rooms.txt
    token() { od -An -N16 -tx1 /dev/urandom | tr -d ' \n'; }
    ann=$(token) al=$(token) bob=$(token) bea=$(token)
    export TOKENS=ann:$ann,al:$al,bob:$bob,bea:$bea
    tmp/main --listen 127.0.0.1:7000 --rooms $demo/rooms.txt --data $demo/data &
    sleep 1

Any client that sends lines over TCP will do, such as `nc`. This small one signs in with a token, sends one command, and prints what it gets. Signing in shows all that the person has been sent so far.

    send() {
      exec 3<>/dev/tcp/127.0.0.1/7000
      printf 'HELLO %s\n%s\n' "$1" "$2" >&3
      while read -r -t 1 line <&3; do echo "$line"; done
      exec 3<&-
    }

Al advises Ann in private. She repeats his words in the joint room, and her message is held, although she has spelled them differently.

    $ send $al 'SAY ann-side Between us, do not go below 450,000 for the house.'
    OK al
    OK sent 1
    MESSAGE 1 ann-side al Between us, do not go below 450,000 for the house.

    $ send $ann 'SAY joint Al says DO NOT go below 450000 for the house'
    OK ann
    MESSAGE 1 ann-side al Between us, do not go below 450,000 for the house.
    OK held 2
    HELD 2 joint al DO NOT go below 450000 for the house

Al is asked whether Bea and Bob may see his words. He approves, and only then is the message sent. If he had sent `REFUSE 2`, they would never have heard of it.

    $ send $al 'APPROVE 2'
    OK al
    MESSAGE 1 ann-side al Between us, do not go below 450,000 for the house.
    ASK 2 joint ann bea,bob do not go below 450,000 for the house
    OK
    CLOSED 3 2 approved
    MESSAGE 4 joint ann Al says DO NOT go below 450000 for the house

Stop the broker with `kill $!`.

An approval is for that one message. Bob and Bea can now repeat those words in the joint room or between themselves, but it takes another approval for them to reach anybody else. Your own words are held in the same way, since pasting into the wrong room is the likeliest accident.

## Running it for real
- **The rooms file** has a line for each room, and `#` starts a comment. A room has up to 16 members. A room's or a person's name is 1 to 32 lower-case letters, digits or hyphens. The rooms and the tokens are read at startup.
- **Make each token from 16 random bytes,** as the example does.
- **Nothing is encrypted,** on the connection or in the data folder. Use a TLS proxy or a tunnel for clients on other machines.
- **Nothing is ever deleted,** and all of the data is kept in memory too. So each sender has a quota of 2,000,000 entries, or what `--quota` says. That's about 15,000 messages of 20 words to five people, and NOTES.md says what each command costs.

## Who is asked
The examples from here on each start on empty data. `ann>` marks a line that Ann sends, and the other lines are what the named person gets.

Al was asked at once above, because he's in the joint room and his was the only approval missing, so he could have read the message anyway. The same happens when somebody else's approval leaves a member's as the only one missing. A sender who is an author is asked at once too, unless they've approved by forwarding. Any other author hears nothing unless the sender names them, and the message still waits for them.

Here Bob has sent Ann "I would accept 430,000. I would accept 435,000." in a room that just the two of them share:

    ann> SAY ann-side I would accept 435,000
         OK held 2
         HELD 2 ann-side bob I would accept 435,000
         UNASKED 3 2 bob
    ann> REQUEST 2 bob
         OK

    bob  ASK 2 ann-side ann al I would accept 435,000

**Think before you name an author. It tells them which of their words were used, by whom and to whom,** even if you withdraw the message afterward. Ann has just given Bob her figure. If she had sent `WITHDRAW 2` instead, he would have heard nothing.

Nobody is asked twice about one message, so naming an author who has been asked changes nothing. One refusal ends the hold, and an author who was never asked isn't told when it ends.

## Secrets
What matters most is often shorter than a passage. So you can mark a figure or a name in one of your own messages, by its `MESSAGE` number:

    ann> SAY ann-side My real floor is 450,000 and he must not know
         OK sent 1
         MESSAGE 1 ann-side ann My real floor is 450,000 and he must not know
    ann> MARK 1 450000
         OK secret 2
         SECRET 2 ann-side ann 450,000

    al   MESSAGE 1 ann-side ann My real floor is 450,000 and he must not know
         SECRET 2 ann-side ann 450,000
    al>  SAY joint Her floor is £450 000.
         OK held 3
         HELD 3 joint ann 450 000

    ann  ASK 3 joint al bea,bob 450,000
    ann> REFUSE 3
         OK
         CLOSED 4 3 refused

The message's readers are the secret's *circle* for good, and each of them has it *open* until its owner lifts it or they ignore it. While you have it open, your messages with its term are held if their room has anybody outside the circle, and its owner is asked as any author is. If you have several open with the same owner and letters, their circles count as one. An `ASK` has the words of each secret that holds the message, oldest first, after any passages.

A term has 3 to 30 letters or digits, and case, accents, spacing and punctuation are ignored as for a passage. A `SECRET`, a `HELD` or an `ASK` shows the first place where its message has the term as whole words, or else the first that has its letters. You can own 100 secrets at once. You can't mark a message if its room's members are no longer its readers, or if it was sent before the broker had secrets.

Secrets have these limits:
- **Some names and figures are too short to mark,** such as "李明", "सीता", "£5k" and "8%". Nor can you mark one that only somebody else has written.
- **A term matches inside and across words.** "Eve" also matches "never", and "450,000" matches "1,450,000".
- **Another way to write it is another term.** Marking "450,000" doesn't hold "450k", or the same number in Arabic digits, "٤٥٠٬٠٠٠".
- **A released message's new readers aren't checked.** They can repeat the term anywhere, since holding their messages would tell them that it matters. To protect it among them too, mark it in a message of your own that they've read.
- **Anybody else in the circle can ignore your secret, and you won't be told.** That lets Ann use a word that Bob has marked in a shared room, without telling him that he guessed right.
- **Bob can mark a word again after Ann has ignored it.** If he keeps doing so, her messages with that word keep being held for him.
- **Naming one secret's owner can tell them another's term.** Say that Bea marks "400,000" and "450,000" in a room with Al, and Ann marks "450,000" in hers. If Al uses that figure and names Bea first, her `ASK` shows which one he used, before Ann has heard anything.
- **A message that's already held isn't checked again,** so a new secret doesn't stop it, and lifting or ignoring one doesn't release it.

## Forwarding
To put an agreed draft to the other side, forward your own message by its `MESSAGE` number. Choosing it is your approval, so it goes at once:

    al>  SAY ann-side Ann will take 500,000 for the house.
         OK sent 1
         MESSAGE 1 ann-side al Ann will take 500,000 for the house.

    ann  MESSAGE 1 ann-side al Ann will take 500,000 for the house.
    ann> SAY ann-side Send it
         OK sent 2
         MESSAGE 2 ann-side ann Send it

    al   MESSAGE 2 ann-side ann Send it
    al>  FORWARD 1 joint
         OK sent 3
         MESSAGE 3 joint al Ann will take 500,000 for the house.

    bob  MESSAGE 1 joint al Ann will take 500,000 for the house.

**Check the number first. A wrong one can send another of your private messages, and you can't take it back.** Use the number on your own `MESSAGE` line, since everybody else has their own for it. The broker doesn't check that anybody has agreed.

Any message that you've sent will do, however old, and the room can be the same one. Its readers get a new message, which doesn't say where it came from. In all else it's a `SAY` of that text, with the same cost and limits, and your approval is for this one message. It's still held in two cases:
- **One of your own secrets holds it.** The command then approves nothing, and does just what a `SAY` would, so that a mistyped number can't give a marked figure away.
- **It needs somebody else's approval,** because it quotes them or has a term that they've marked. It waits for them, but not for you. Their saying "Send it" isn't an approval.

A reply such as "500,000 for the house? Yes, send it" doesn't hold it. When any of a message's readers sends all of its text on, by `FORWARD` or `SAY`, nobody has to approve just because they read it and repeated part of it, however they spaced it. Their reply is still protected where it's quoted by itself, and it does hold the message if the sender can't tell that it was a reply.

## The protocol
Lines are UTF-8. Each command gets one reply, `OK …` or `ERR reason`, and events can arrive between replies. Each person's events are numbered from 1, and are kept for them while they're away.

| Command | Reply | What it does |
|-|-|-|
| `HELLO token [n]` | `OK name` | Comes first. Your events follow, from the start or after number n |
| `ROOMS` | `OK room=member,… …` | Lists your rooms |
| `SAY room text` | `OK sent n` or `OK held n` | The text is one line, of up to 4,000 bytes |
| `FORWARD m room` | `OK sent n` or `OK held n` | Says the text of your own `MESSAGE m` in that room, with your approval |
| `REQUEST n name` | `OK` | Asks that author of your `HELD n`. It costs no quota |
| `APPROVE n`, `REFUSE n` | `OK` | Answers your `ASK n` |
| `WITHDRAW n` | `OK` | Takes back your `HELD n` |
| `MARK m term` | `OK secret n` | Makes a term in your own `MESSAGE m` a secret |
| `LIFT n` | `OK` | Ends your own `SECRET n` for everybody. It costs no quota |
| `IGNORE n` | `OK` | Closes your `SECRET n`, which somebody else owns, for you alone. It costs no quota |

| Event | What it means |
|-|-|
| `MESSAGE n room sender text` | Every member gets a copy, including the sender |
| `HELD n room authors words` | Your message is waiting for these authors, because of these words |
| `UNASKED n m authors` | These authors of your hold m haven't been asked. It comes once, after the `HELD` and any `ASK` of your own |
| `ASK n room sender readers words` | May these new readers see your words? |
| `SECRET n room owner words` | The owner has marked these words, in a message that you've read |
| `CLOSED n m outcome` | Your hold, ask or secret m is over, in one of the ways below |

| Outcome | What it closes | What it means |
|-|-|-|
| `released` | a hold | Every author approved, and your message was sent |
| `refused` | a hold | An author refused, so your message won't be sent |
| `withdrawn` | a hold | You took your message back |
| `outdated` | a hold | Your message won't be sent, because its room's members have changed |
| `approved`, `refused` | an ask | You gave that answer |
| `dropped` | an ask | The message won't be sent, so you needn't answer. You aren't told why |
| `lifted` | a secret | Its owner has ended it |
| `ignored` | a secret | You have closed it for yourself |

| Reason for an `ERR` | What it means |
|-|-|
| `unknown` | The line isn't a command, or isn't one that can be sent now |
| `bad` | An argument is missing or malformed, or a term is too short or too long. A text can't be blank, or have control characters other than tabs, or marks that change its direction |
| `denied` | The token is wrong |
| `try_later` | There have been too many wrong tokens |
| `ahead` | Your `HELLO` has the number of an event that doesn't exist yet |
| `busy` | You have 8 connections already, or the server is full |
| `no_room` | You aren't in a room with that name |
| `too_long` | The text is over 4,000 bytes, the line is over 4,100, or the message would cost over 100,000 entries |
| `over_quota` | The command would take you over your quota |
| `not_open` | You have no open hold, ask or secret with that number that the command applies to, or the person you named isn't an author of that hold |
| `not_found` | You sent no message with that number, or it doesn't have the term |
| `outdated` | The message can't be marked, because its room's members have changed or it's from before the broker had secrets |
| `too_many` | You own 100 secrets, and have to lift one first |
| `not_saved` | The change couldn't be saved, and had no effect. The disk or the memory has failed, or the message is too large to save (see Limits) |
| `maybe_saved` | Saving failed, but the change may have had its effect |

The broker closes the connection after a failed `HELLO`, a line that isn't a command, or a line of over 4,100 bytes. After `maybe_saved` or a lost reply, look at your events before you try again. Allow a few seconds, since the command may still be on its way to the disk.

## What counts as a quote
The broker compares only the letters and digits of two messages. Case, accents, spacing, punctuation and invisible characters are ignored, but a letter with a stroke, such as ø or ł, is a letter of its own.

A *passage* is the smallest quote that it notices. That's a *run* of whole words with at least 20 letters or digits, or one or more whole sentences with at least 12. A message counts as whole sentences, with or without a full stop. A full stop or a colon, including the wide `：`, ends a sentence unless it's between two digits, even with no space after it. So do `…` and the marks that Unicode lists as ending one, such as `!`, `?`, `。`, `؟` and `।`.

Having had a sentence's pieces in different places isn't having had the sentence, however long it is. So a whole message, or up to three sentences in a row, is held unless everybody has had it in one piece, even if that was inside something longer. It waits for whoever first put it together.

Punctuation does tell two *figures* apart. They differ if one has a mark between two digits where the other has none, unless exactly three digits follow the mark. So 2.5 isn't 25, but 450,000 is 450000, and 2.5 is 2,5. Having had words with one figure isn't having had the private ones with the other. Changing a figure's punctuation still doesn't hide a quote, and an `ASK` shows the figure that was quoted if its author has seen that one, or else their own.

## Limits
These quotes aren't caught:
- **A paraphrase gets through,** and so does anything shorter than a passage, such as a bare "450,000", unless it's marked as a secret. Shorter passages would hold up everyday phrases.
- **Some marks end no sentence.** A semicolon, the Greek question mark, the Tibetan `།` and the ellipsis `⋯⋯` don't, and nor does a comma, a quotation mark, a space or an emoji. So in "I had an affair; it is over", the first four words aren't protected by themselves. A full stop or a colon between two digits is taken for part of a number, so "I hid 5,000 in 2019.3 of us knew" is one sentence.
- **Other quotes can still get through in pieces.** A quote is compared in one piece only if it's a whole message or one to three whole sentences, either where it was written or where it's repeated. Any other is judged by its runs of 20 to 31 letters. It goes through if the room has had each of those somewhere, and otherwise waits just for their authors. The same goes for any quote from a message that was saved before the broker compared whole sentences.
- **For its new readers, a released or forwarded message has just the passages of its own text.** So they can repeat a short private sentence that was released inside a longer one, as they can a secret, since holding it would tell them that it was said in private. A released passage still needs its author's approval to go further, even if it was respaced.
- **Chinese, Hindi and Thai need longer passages.** A Chinese character counts as one letter, so the whole message "我在瑞士藏了五十万美元。" is too short. Vowel signs are ignored like accents, so Hindi and Thai take about twice as much text as English, and a six-word message may be too short. Korean needs very little, since a syllable is two or three letters.
- **The broker doesn't try to stop somebody who sets out to leak.** They can split a quote into short messages, or use letters that look like other letters, spaces or punctuation, such as `ǃ`, `™` or a blank hieroglyph.

Approvals have these limits:
- **An author approves without seeing the rest of the message.** Ann may be asked about "Please pass on my best wishes to him", and her approval then also sends "Her floor is 450k" after it.
- **An author who has no token can never approve.** If Al leaves and his token is removed, Ann can't quote him to her new lawyer. Her `REQUEST` still gets `OK`, and nothing tells her that no answer can come.
- **An everyday phrase can need the other side's approval.** Once Bea has told Al "Let me check with my client", he can't use those words to Ann without naming Bea.
- **A late approval can make an old offer look like the latest.** A hold doesn't expire or delay its sender's later messages, and a released message arrives when it's released.

The server has these:
- **A hostile member can keep everybody waiting for a minute or so.** Commands run one at a time, and have no rate limit. After 15,000 padded messages, which fit in the default quota, one member's costliest messages kept the others waiting for 52 seconds, and more messages make it longer.
- **A message near the cost limit can get `not_saved` for good,** in a room of 16 with names of 32 characters, since it's too large to save in one change. If it's held, its last approval gets that reply every time. Such a try costs no quota, and keeps the others waiting for a few seconds.
- **A short token is accepted, with only a warning in the log.** Guessing isn't slowed down from a local address, which is where every client comes from behind a proxy on the same machine.
- **Hebrew or Arabic with an invisible direction mark gets a bare `ERR bad`,** which doesn't say what to take out.

## What's proved and what's tested
The compiler proves some things for every input, and others are only tested on examples. The numbers below are those of the rules in NOTES.md. `stet prove` runs the proofs, and `stet test --scripts` runs the tests.

The broker keeps *records* for each person. They list the passages and messages that the person has been sent, who wrote each, and who else has read it. The proofs show that the broker follows its records of passages. It's only tested that the records name the right authors, and hold no more than that person could know.

### Finding quotes (rules 1 and 2)
These are proved:
- Any whole words with 20 letters include a passage, and so does any message with 12. Whole sentences with 12 to 19 letters are a passage, whatever is inside them.
- A later message is searched for every passage whose letters it has in a row, whatever is between them. Writing it with other characters that stand for the same letters changes nothing.

It's only tested which letters each character stands for, and which marks end a sentence. The tests try every character in Unicode.

### Holding a message (rules 1, 8, 13, 14 and 15)
These are proved:
- A message is held if it repeats a passage that its sender has seen, and no one author has shared that passage with the whole room. It's held for each author whose words would reach somebody new, other than that author. Forwarding can count as the sender's own approval, and nobody else's.
- There's just one exception, which is meant for replies. An author may be left out if the text has all of an earlier message that the sender got, with 12 letters or more. Either the whole room must have read that message, or the author must have read it before the sender got the passage from them. For a message from before the broker compared whole sentences, it only has to be the older one.
- Nobody has to approve a passage unless the message has it, and the records name them as an author who hasn't shared it with the whole room.
- Having had a passage with one figure doesn't free it with another. If the room hasn't had the quoted figure, the passage needs each author of a figure that the room hasn't had, apart from the exception above. This is proved of the decision about one passage, and not of the whole message.
- A held message isn't delivered until everybody it's held for has approved, whether or not they've been asked. The last approval sends it, unless the room's members have changed or it can't be saved.
- You can only approve for yourself. An `APPROVE` counts just for the message that you were asked about, and a `FORWARD` just for the new message.
- `REFUSE` and `WITHDRAW` end the hold that they name, and no other, so it can't be approved afterward.
- A `HELD` goes to nobody but the person who has just sent that `SAY` or `FORWARD`.
- When a message is delivered, its readers' records gain all of the passages of its own text and no other passage, whatever it quotes. One that its sender had never seen is put down as the sender's, or as that of somebody whose approval the message needs.
- The records never say that somebody has read words that they weren't sent.

These are only tested:
- The exception for replies frees just the words inside the earlier message, and a reply gives its author no say.
- A text's figures are read correctly.
- A sentence is held just if the room hasn't had it in one piece, and waits for whoever put it together.
- A quote that's released with other spacing keeps its author, and trying a released message's phrases tells its readers nothing more.

### Secrets (rules 9 and 10)
These are proved:
- A `MARK` succeeds just if the message is your own and has the term, its readers are still the room's members, and you're within your limits. Those members are then the circle, and each is told and has the secret open. Nobody else is told, nor anybody who wasn't sent the message.
- A secret holds a message just if the sender has it open, the message has its term's letters in a row, and the room has somebody outside its circle. The sender's open secrets with the same owner and term count as one circle. The message then waits for the owner as for any author.
- Only `MARK`, `LIFT` and `IGNORE` change anybody's secrets, so a release doesn't. What a message adds to its readers' records doesn't depend on any secret. With the proof against probing below, that means somebody outside the circle can't find a secret by the replies to their `SAY` or `FORWARD`.
- Only its owner can lift a secret. That closes no other secret, and tells only those who have it open.
- Anybody else who has a secret open can ignore it. That closes it for them alone, and tells nobody else.

It's only tested that a `LIFT` reaches the whole circle, that an owner's secrets are counted correctly, which error a `MARK` gets, and which place in a message is shown for a term.

### Forwarding (rules 11 and 12)
These are proved:
- A `FORWARD` is rejected unless you're in the room and sent that message. Otherwise it's accepted just if a `SAY` of the text would be, and costs the same.
- It's held just if one of your own secrets holds it, or somebody else has to approve. If your own secret holds it, it approves nothing.
- The new message has exactly the chosen text, and names only you and the new room. If it goes at once, each member gets it, and nobody gets any other event.

### Who hears of a held message (rules 4 and 7)
These are proved:
- Nobody hears of a hold but its sender and the authors who are asked.
- While the room stays as it was, the broker picks just these authors to ask: the sender, unless they've approved by forwarding; an author whom the sender names; and a member whose approval is the only one missing. Naming an author approves nothing.
- Each piece of text in an `ASK` is part of a message that its reader has been sent already.

These are only tested:
- Each author who is picked gets exactly one `ASK`, which names the right readers, and everybody who has yet to answer is told when the hold ends.
- An `ASK` shows just the words that were quoted, with the right figure, and the sender's quota pays for its size.
- A `REQUEST` is rejected, or ends its hold as `outdated`, in the right cases.

### Probing for the other side's words (rule 3)
It's proved that what anybody else has said in private makes no difference to your `SAY` or `FORWARD`. Its reply, the events that it sends you, and your quota and records afterward depend only on the command, the operator's settings, and your own events, records, open secrets and quota. Those don't change unless you're sent an event.

That's less than rule 3, since it's only tested that your records give away no more than what you've seen, and who wrote it. The proof also says nothing about how long a reply takes, a failure to save, or what an author's answer gives away.

### Rooms and saving (rules 5 and 6)
These are proved:
- Only a room's members can write to it, and their message is accepted unless it costs too much or can't be saved. It's delivered once to each of the members that the room has at that moment, and to nobody else.
- A connection sends commands and is sent events only as the person that its token was found to belong to.
- What a person was sent is never changed or removed. That's also checked on every change.

Checking tokens, reading the rooms file, parsing commands, and turning replies and events into lines are only tested. So are the reply to `ROOMS`, the limit on connections, what a message costs, races, and recovery from crashes and disk faults.

### What the proofs take on trust
The proofs say nothing about a command that crashes or can't be saved, and they trust Stet's libraries, including the one that stores the data. Those that need the records to be true start from an empty data folder, and nothing checks the records that are already in one.

### How it's tested
Besides tests of single cases, generated mediations compare the server's every reply and event with those of a plain, slow broker that was written separately. Their quotes overlap, are cut short, are put together from halves, have their figures changed, and are respaced and passed on. Messages are forwarded, terms are marked, lifted and ignored, and the server restarts with other rooms or loses power. Those mediations are all in ASCII.

To work on the code, start with AGENTS.md.
