// The lemmas behind `Draft.new`'s claims. Those are about the saved sources, while crediting.stet's
// are about the quotes that a recollection makes of them.
part of drafts

proof fn follows_records(records: Records, message: Message, audience: [Name]) {
  claim if check(records, message, audience) returns checked {
    every passage: Passage {
      if passage.is_findable()
          and passage.is_in(message.text)
          and records.sources(passage) is some(saved)
          and records.first_message(passage) is some(first) {
        has_authors(checked.credits, passage, saved, first, records, message.text, audience)
      }
    }
  }

  claim if check(records, message, audience) returns checked {
    every credit in checked.credits {
      is_new(credit, message.sender)
        or (records.sources(credit.passage) is some(saved)
          and is_from_saved(credit, saved, audience))
    }
  }

  if Recollection(records, message.text, audience) returns known
      and plan_for(message, known) returns plan {
    prove every quote in known.quotes {
      records.sources(quote.passage) is some(saved)
        and records.first_message(quote.passage) is some(first)
        and has_authors(plan.credits, quote.passage, saved, first, records, message.text, audience)
    } by {
      if records.sources(quote.passage) is some(saved)
          and records.first_message(quote.passage) is some(first) {
        accounts_for_saved(quote, saved, first, audience, plan.enclosed, plan.credits)
        prove every source in saved {
          every inner in plan.enclosed {
            if inner.is_free_of(source.author, max(source.since, first)) {
              may_be_echo(records, message.text, audience, source.author, max(source.since, first))
            }
          }
        }
      }
    }

    prove every quote in known.quotes {
      every credit in plan.credits {
        if is_from(credit, quote.passage, quote.sources) {
          records.sources(credit.passage) is some(saved) and is_from_saved(credit, saved, audience)
        }
      }
    } by {
      if records.sources(quote.passage) is some(saved)
          and records.first_message(quote.passage) is some(first) {
        comes_from_saved(credit, quote, saved, first, audience)
      }
    }
  }
}

spec fn has_authors(
  credits: [Credit],
  passage: Passage,
  saved: [Source],
  first: Int,
  records: Records,
  text: Str,
  audience: [Name],
) -> Bool {
  if is_old_news(saved, audience) {
    passage.has_digit() or is_credited_as_shared(passage, saved, audience, credits)
  } else {
    every source in saved {
      is_guarded(passage, source, audience, credits)
        or may_be_echo(records, text, audience, source.author, max(source.since, first))
    }
  }
}

spec fn is_from_saved(credit: Credit, saved: [Source], audience: [Name]) -> Bool {
  (credit.new_readers.is_empty() or is_due(credit, saved, audience)) and any source in saved {
    source.author == credit.author and (source.original is none or not credit.lists_author())
  }
}

proof fn accounts_for_saved(
  quote: Quote,
  saved: [Source],
  first: Int,
  audience: [Name],
  enclosed: [EnclosedMessage],
  credits: [Credit],
) {
  require quote.has_sources(saved, first, audience)
  require is_accounted_for(quote.passage, quote.sources, enclosed, credits)
  claim if is_old_news(saved, audience) {
    quote.passage.has_digit() or is_credited_as_shared(quote.passage, saved, audience, credits)
  } else {
    every source in saved {
      is_guarded(quote.passage, source, audience, credits)
        or any inner in enclosed { inner.is_free_of(source.author, max(source.since, first)) }
    }
  }

  // A quote's source is shared just if its saved one has reached the whole audience.
  prove is_old_news(saved, audience) == has_shared(quote.sources)
}

proof fn comes_from_saved(
  credit: Credit,
  quote: Quote,
  saved: [Source],
  first: Int,
  audience: [Name],
) {
  require quote.has_sources(saved, first, audience)
  claim if is_from(credit, quote.passage, quote.sources) { is_from_saved(credit, saved, audience) }

  // A quote's source is shared just if its saved one has reached the whole audience.
  prove is_old_news(saved, audience) == has_shared(quote.sources)
}
