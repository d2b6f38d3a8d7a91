# Quotes Stay in the Room
A chat broker for negotiations. Each side has a private room, and everyone shares a joint one. If a message repeats words that some of its readers would be seeing for the first time, the broker holds it, and asks whoever wrote those words whether to release it.

## Running it
Build it with `stet build`, which writes tmp/main. Then list the rooms, and give each person a token:

    cat > /tmp/rooms.txt <<END
    joint: ann al bob bea
    ann-side: ann al  # Al is Ann's lawyer
    bob-side: bob bea
    END
    export TOKENS=$(for name in ann al bob bea; do echo $name:$(openssl rand -hex 16); done | paste -sd,)
    echo $TOKENS
    tmp/main --listen 127.0.0.1:7000 --rooms /tmp/rooms.txt --data data

Connect with any client that sends lines, such as `nc 127.0.0.1 7000`. Neither the connection nor the data folder is encrypted, so use a TLS proxy or a tunnel for clients on other machines.

    al>  HELLO (Al's token)
         OK al
    al>  SAY ann-side Between us, don't go below 450,000 for the house.
         OK sent 1
         MESSAGE 1 ann-side al Between us, don't go below 450,000 for the house.

    ann> HELLO (Ann's token)
         OK ann
         MESSAGE 1 ann-side al Between us, don't go below 450,000 for the house.
    ann> SAY joint Al says DONT go be low 450.000 for-the-house!
         OK held 2
         HELD 2 joint al DONT go be low 450.000 for-the-house

    al   ASK 2 joint ann bea,bob don't go below 450,000 for the house
    al>  REFUSE 2
         OK
         CLOSED 3 2 refused

## The protocol
Lines are UTF-8. Each command gets one reply, `OK …` or `ERR reason`, and events can arrive between replies.

| Command | Reply | |
|-|-|-|
| `HELLO token [n]` | `OK name` | Comes first. Your events follow, from the start or after number n |
| `ROOMS` | `OK room=member,… …` | Lists your rooms |
| `SAY room text` | `OK sent n` or `OK held n` | The text is one line, of up to 4,000 bytes |
| `APPROVE n`, `REFUSE n` | `OK` | Answers your `ASK n` |
| `WITHDRAW n` | `OK` | Takes back your `HELD n` |

| Event | |
|-|-|
| `MESSAGE n room sender text` | Every member gets a copy, including the sender |
| `HELD n room authors words` | Your message is waiting for these authors, because of these words |
| `ASK n room sender readers words` | May these new readers see your words? |
| `CLOSED n m outcome` | Your hold m was `released`, `refused`, `withdrawn` or `outdated`, or your ask m was `approved`, `refused` or `dropped` |

Each person's events are numbered from 1, and are kept for them while they're away. src/inboxes.stet explains the outcomes, and src/rejection.stet the reasons for an `ERR`. There are three more: `busy` if there are too many connections, and `not_saved` or `maybe_saved` if the disk or the memory fails. After `maybe_saved` or a lost reply, look at your events before you try again. Allow a few seconds, since the command may still be on its way to the disk.

## What counts as a quote
A passage is a run of whole words with at least 20 letters or digits, or a whole sentence or message with at least 12. Case, accents, spacing, punctuation and invisible characters are ignored. The broker doesn't catch a paraphrase, a shorter fragment, a quote that's split into short messages, or look-alike letters from another alphabet.

## What's proved and what's tested
Proved:
- When a message has a passage that its sender has seen, either the sender's records show that the whole room has had it from one author, or each of its authors has to approve. Nobody's approval is needed for anything else.
- No message is put in an inbox until all of those authors are marked as having approved it, and then only for the people that it was checked for.
- What anybody else has seen makes no difference to that check.
- Recording a message for a reader keeps the authors of its passages.
- Respelling part of a message with characters that stand for the same letters doesn't change what it can match.

Checked on every change: what a person was sent is never changed or removed.

Only tested:
- Which letters each character stands for (for all of Unicode), cutting text into passages, and finding them again.
- That the records of who has read what are right, that an approval is marked for the person who gave it, and that an author is shown just their own words. Generated mediations check these against a plain log.
- Sign-in, who may use a room, quotas, races, and recovery from crashes and disk faults.
