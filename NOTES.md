# Notes

## Open questions
- **How long is a passage?** The spec doesn't say. It's a run of whole words with at least 20 letters or digits, or a whole sentence or message with at least 12. Shorter runs would hold up everyday phrases, but it means that a bare figure, such as "450,000", isn't protected.
- **Should your own words be held?** They are, and you're asked like any other author, since pasting into the wrong room is the likeliest accident.
- **Which rooms are private?** All of them. Words from the joint room are held too, if they'd reach somebody who isn't in it.
- **May an author learn who is quoting them, and to whom?** They have to, to decide. So if Bob writes to Ann alone, and she quotes him to her lawyer, Bob is told which of his words she quoted. He sees nothing else of her message.

## Rules that must always hold
1. My private words never reach a new reader unless I approve that message, even if they've been passed on before.
2. Nobody gets my words past the broker by changing their case, spacing or punctuation.
3. What the broker tells me about my message depends only on what I've seen, so I can't use it to find out what the other side said.
4. When I'm asked to release a passage, I'm shown only words that I've seen already.
5. Only a room's members can write to it or read it, and nobody can speak or answer as me.
6. A message that the broker has confirmed is never lost, and a restart doesn't make it forget who has seen what.
