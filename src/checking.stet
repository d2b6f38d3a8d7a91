// Makes a draft of a message, from nothing but its sender's records and secrets. These are the
// steps:
//
// 1. Recall the passages in it that the sender has seen, which are its *quotes*, and the earlier
//    messages that they came in (recollection.stet).
// 2. Cut it into its own passages and stretches, which its readers will get (passages.stet).
// 3. Find the earlier messages that it has all of, since a reply has no say over those
//    (echoes.stet).
// 4. Credit each quote to its authors, and the other passages to the sender (crediting.stet),
//    unless they're only a quote with other spacing (respacing.stet).
// 5. Choose the stretches to compare in one piece, and read the messages that may have them too.
// 6. Credit each stretch that holds it to whoever put that together (stretches.stet).
// 7. Work out how its readers are to find it again (outlining.stet).
// 8. Find the secrets that it would take outside their circles (secrets.stet).
//
// Only steps 1 and 5 read the records. The rest are functions of what those return, which is how
// proofs/drafts.stet can prove that nobody else's words make a difference.
part of drafts

pub fn Draft.new(
  records: Records,
  marked: Secrets,
  take message: Message,
  take audience: List<Name>,
) -> Draft {
  proved require records.person == message.sender
  claim result.message == message and result.audience == audience and result.approved_by.is_empty()

  // **Nothing slips through.** If the message has the letters of a passage that the sender has
  // seen, either the whole audience has had it from one author, or each of its authors is credited,
  // and has to approve if it would be new to anybody else. Only an echo lets one of them off.
  claim every passage: Passage {
    if passage.is_findable()
        and passage.is_in(message.text)
        and records.sources(passage) is some(sources)
        and records.first_message(passage) is some(first)
        and not is_old_news(sources, audience) {
      every source in sources {
        is_guarded(passage, source, audience, result.credits)
          or may_be_echo(records, message.text, audience, source.author, max(source.since, first))
      }
    }
  }

  // **Nobody is asked needlessly** about a passage. It takes one that the sender has seen, which
  // they wrote.
  claim every credit in result.credits {
    if not credit.new_readers.is_empty() {
      records.sources(credit.passage) is some(sources) and is_due(credit, sources, audience)
    }
  }

  // **Words keep their author.** New words are the sender's, unless they stand in for a respaced
  // quote, and old news is credited to somebody who has shared it with the whole audience.
  claim every passage in passages.passages_in(message.text) {
    if records.sources(passage) is none { is_attributed(passage, message.sender, result.credits) }
  }

  claim every passage: Passage {
    if passage.is_findable()
        and passage.is_in(message.text)
        and not passage.has_digit()
        and records.sources(passage) is some(sources)
        and is_old_news(sources, audience) {
      is_credited_as_shared(passage, sources, audience, result.credits)
    }
  }

  // **Its readers get just the passages of its own text,** whatever else it quotes.
  claim passes_on_just(result.credits, passages.passages_in(message.text))

  // **Just the secrets that forbid it hold it.**
  claim every secret: Secret {
    secrets.has_exposure(result.exposures, secret)
      == marked.forbids(message.sender, secret, message.text, audience)
  }

  // Only somebody who has had a passage is recorded as its reader for being its author.
  claim every credit in result.credits {
    credit.passage.is_findable()
      and credit.passage.is_in(message.text)
      and (not credit.lists_author()
        or credit.author == message.sender
        or records.lists_author(credit.passage, credit.author))
  }

  // The proofs against probing compare two calls, and can't see this body. So these say that the
  // records are only used by `check`, and the secrets only for the exposures.
  claim check(records, message, audience) returns _
  spec checked = check(records, old message, old audience)
  claim result.credits == checked.credits
    and result.stretch_credits == checked.stretch_credits
    and result.outline == checked.outline
  claim marked.open_for(message.sender) returns _
  spec open = marked.open_for((old message).sender)
  claim secrets.exposures(open, message.text, audience) returns _
    and result.exposures == secrets.exposures(open, message.text, audience)

  Checked { credits, stretch_credits, outline } = check(records, message, audience)
  proof follows_records(records, message, audience)
  proof secrets.lists_what_is_open(marked, message.sender)
  exposures = secrets.exposures(marked.open_for(message.sender), message.text, audience)
  Draft { message, audience, credits, exposures, stretch_credits, outline }
}

// What the sender's records make of a message, whatever secrets they have open.
data Checked { credits: List<Credit>, stretch_credits: List<StretchCredit>, outline: Outline }

fn check(records: Records, message: Message, audience: [Name]) -> Checked {
  known = Recollection(records, message.text, audience)
  plan = plan_for(message, known)
  repeats = records.repeats_of(plan.search.runs, known.numbers())
  (stretch_credits, outline) = stretches_for(message.sender, known, plan, repeats)
  Checked { credits: take plan.credits, stretch_credits, outline }
}

// All that can be worked out about a text before more copies of its stretches are read.
data Plan { parts: Parts, enclosed: List<EnclosedMessage>, credits: List<Credit>, search: Search }

fn plan_for(message: Message, known: Recollection) -> Plan {
  parts = parts_of(message.text, known.spelling)
  enclosed = enclosed_messages(known)
  credits = credits_for(message.sender, known, parts, enclosed)
  Plan { search: plan_search(known, parts), parts, enclosed, credits }
}

// The passages, runs and stretches of a text itself, whatever it quotes.
type Parts { passages: Set<Passage>, runs: Runs, stretches: List<Place> }
  claim every passage: Passage {
    if @runs.has_passage(passage) { @passages.has(passage) }
  }

fn parts_of(text: Str, spelling: Spelling) -> Parts {
  claim identical(result.passages, passages.passages_in(text))

  found = passages.passages_in(text)
  Parts {
    runs: Runs(spelling, found.keys()),
    passages: found,
    stretches: passages.stretches_in(text),
  }
}

// ## The terms of `Draft.new`'s claims

// Whether the whole audience has had a passage from one of its authors.
pub spec fn is_old_news(sources: [Source], audience: [Name]) -> Bool {
  any source in sources { is_shared(source, audience) }
}

spec fn is_shared(source: Source, audience: [Name]) -> Bool {
  every reader in audience { source.has_reached(reader) }
}

spec fn is_guarded(passage: Passage, source: Source, audience: [Name], credits: [Credit]) -> Bool {
  any credit in credits {
    credit.passage == passage and credit.author == source.author and every reader in audience {
      reader == source.author or source.has_reached(reader) or credit.new_readers.has(reader)
    }
  }
}

// Only another figure can make old news due.
spec fn is_due(credit: Credit, sources: [Source], audience: [Name]) -> Bool {
  (credit.passage.has_digit() or not is_old_news(sources, audience)) and any source in sources {
    source.author == credit.author and not is_shared(source, audience)
  }
}

spec fn passes_on_just(credits: [Credit], own: Set<Passage>) -> Bool {
  (every credit in credits { credit.is_passed_on == own.has(credit.passage) })
    and every passage in own { is_credited(passage, credits) }
}

spec fn is_credited(passage: Passage, credits: [Credit]) -> Bool {
  any credit in credits { credit.passage == passage }
}

spec fn is_attributed(passage: Passage, sender: Name, credits: [Credit]) -> Bool {
  any credit in credits {
    credit.passage == passage and (credit.author == sender or asks(credits, credit.author))
  }
}

spec fn is_credited_as_shared(
  passage: Passage,
  sources: [Source],
  audience: [Name],
  credits: [Credit],
) -> Bool {
  any source in sources {
    is_shared(source, audience)
      and any credit in credits { credit.passage == passage and credit.author == source.author }
  }
}
