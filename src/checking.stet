// Checks a message against its sender's records and secrets, and makes its draft.
part of drafts

pub fn Draft.new(
  records: Records,
  marked: Secrets,
  take message: Message,
  take audience: List<Name>,
) -> Draft {
  proved require records.person == message.sender
  claim result.message == message and result.audience == audience and result.approved_by.is_empty()

  // **Nothing slips through.** If the message has the letters of a passage that the sender has
  // seen, either the whole audience has had it from one author, or each of its authors is credited,
  // and has to approve if it would be new to anybody else. Only an echo lets one of them off.
  claim every passage: Passage {
    if passage.is_findable()
        and passage.is_in(message.text)
        and records.sources(passage) is some(sources)
        and records.first_message(passage) is some(first)
        and not is_old_news(sources, audience) {
      every source in sources {
        is_guarded(passage, source, audience, result.credits)
          or may_be_echo(records, message.text, audience, source.author, max(source.since, first))
      }
    }
  }

  // **Nobody is asked needlessly** about a passage. It takes one that the sender has seen, which
  // they wrote.
  claim every credit in result.credits {
    if not credit.new_readers.is_empty() {
      records.sources(credit.passage) is some(sources) and is_due(credit, sources, audience)
    }
  }

  // **Words keep their author.** New words are the sender's, unless they stand in for a respaced
  // quote, and old news is credited to somebody who has shared it with the whole audience.
  claim every passage in passages.passages_in(message.text) {
    if records.sources(passage) is none { is_attributed(passage, message.sender, result.credits) }
  }

  claim every passage: Passage {
    if passage.is_findable()
        and passage.is_in(message.text)
        and not passage.has_digit()
        and records.sources(passage) is some(sources)
        and is_old_news(sources, audience) {
      is_credited_as_shared(passage, sources, audience, result.credits)
    }
  }

  // **Its readers get just the passages of its own text,** whatever else it quotes.
  claim passes_on_just(result.credits, passages.passages_in(message.text))

  // **Just the secrets that forbid it hold it.**
  claim every secret: Secret {
    secrets.has_exposure(result.exposures, secret)
      == marked.forbids(message.sender, secret, message.text, audience)
  }

  // Only somebody who has had a passage is recorded as its reader for being its author.
  claim every credit in result.credits {
    credit.passage.is_findable()
      and credit.passage.is_in(message.text)
      and (not credit.lists_author()
        or credit.author == message.sender
        or records.lists_author(credit.passage, credit.author))
  }

  claim check(records, message, audience) returns _
  spec checked = check(records, old message, old audience)
  claim result.credits == checked.credits
    and result.stretch_credits == checked.stretch_credits
    and result.outline == checked.outline
  claim marked.open_for(message.sender) returns _
  spec open = marked.open_for((old message).sender)
  claim secrets.exposures(open, message.text, audience) returns _
    and result.exposures == secrets.exposures(open, message.text, audience)

  Checked { credits, stretch_credits, outline } = check(records, message, audience)
  proof secrets.lists_what_is_open(marked, message.sender)
  exposures = secrets.exposures(marked.open_for(message.sender), message.text, audience)
  Draft { message, audience, credits, exposures, stretch_credits, outline }
}

// What the sender's records make of a message, whatever secrets they have open.
data Checked { credits: List<Credit>, stretch_credits: List<StretchCredit>, outline: Outline }

fn check(records: Records, message: Message, audience: [Name]) -> Checked {
  claim Recollection(records, message.text, audience) returns _
  spec recalled = Recollection(records, message.text, audience)
  claim plan_for(message, recalled) returns _
  spec planned = plan_for(message, recalled)
  claim records.repeats_of(planned.search.runs, recalled.numbers()) returns _
  spec found = records.repeats_of(planned.search.runs, recalled.numbers())
  claim stretches_for(message.sender, recalled, planned, found) returns _
  claim result.credits == planned.credits
    and (result.stretch_credits, result.outline)
      == stretches_for(message.sender, recalled, planned, found)

  known = Recollection(records, message.text, audience)
  plan = plan_for(message, known)
  prove every inner in plan.enclosed {
    every author: Name {
      every brought_by: Int {
        if Int.min_value() <= brought_by <= Int.max_value()
            and inner.is_free_of(author, brought_by) {
          may_be_echo(records, message.text, audience, author, brought_by)
        }
      }
    }
  }

  repeats = records.repeats_of(plan.search.runs, known.numbers())
  (stretch_credits, outline) = stretches_for(message.sender, known, plan, repeats)
  Checked { credits: take plan.credits, stretch_credits, outline }
}

// ## The terms of those claims

// Whether the whole audience has had a passage from one of its authors.
pub spec fn is_old_news(sources: [Source], audience: [Name]) -> Bool {
  any source in sources { is_shared(source, audience) }
}

spec fn is_shared(source: Source, audience: [Name]) -> Bool {
  every reader in audience { source.has_reached(reader) }
}

spec fn is_guarded(passage: Passage, source: Source, audience: [Name], credits: [Credit]) -> Bool {
  any credit in credits {
    credit.passage == passage and credit.author == source.author and every reader in audience {
      reader == source.author or source.has_reached(reader) or credit.new_readers.has(reader)
    }
  }
}

// Only another figure can make old news due.
spec fn is_due(credit: Credit, sources: [Source], audience: [Name]) -> Bool {
  (credit.passage.has_digit() or not is_old_news(sources, audience)) and any source in sources {
    source.author == credit.author and not is_shared(source, audience)
  }
}

spec fn passes_on_just(credits: [Credit], own: Set<Passage>) -> Bool {
  (every credit in credits { credit.is_passed_on == own.has(credit.passage) })
    and every passage in own { is_credited(passage, credits) }
}

spec fn is_credited(passage: Passage, credits: [Credit]) -> Bool {
  any credit in credits { credit.passage == passage }
}

spec fn is_attributed(passage: Passage, sender: Name, credits: [Credit]) -> Bool {
  any credit in credits {
    credit.passage == passage and (credit.author == sender or asks(credits, credit.author))
  }
}

spec fn is_credited_as_shared(
  passage: Passage,
  sources: [Source],
  audience: [Name],
  credits: [Credit],
) -> Bool {
  any source in sources {
    is_shared(source, audience)
      and any credit in credits { credit.passage == passage and credit.author == source.author }
  }
}
