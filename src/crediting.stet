// Works out who wrote each passage of a text, and who it would be new to.
part of drafts

fn credits_for(
  sender: Name,
  known: Recollection,
  parts: Parts,
  enclosed: [EnclosedMessage],
) -> List<Credit> {
  claim every quote in known.quotes {
    is_accounted_for(quote.passage, quote.sources, enclosed, result)
  }

  claim every credit in result {
    (any quote in known.quotes { is_from(credit, quote.passage, quote.sources) })
      or (is_new(credit, sender) and parts.passages.has(credit.passage))
  }

  claim every passage in parts.passages {
    is_attributed(passage, sender, result) or any quote in known.quotes { quote.passage == passage }
  }

  claim passes_on_just(result, parts.passages)

  quotes = quotes_as_written(known, parts, enclosed)
  quoted = credits_for_quotes(quotes)
  prove every written in quotes {
    has_shared(written.sources) == has_shared(written.quote.sources)
  }

  prove every written in quotes {
    is_accounted_for(written.quote.passage, written.quote.sources, enclosed, quoted)
  }

  prove every written in quotes {
    every credit in quoted {
      if is_from(credit, written.quote.passage, written.sources) {
        is_from(credit, written.quote.passage, written.quote.sources)
      }
    }
  }

  prove every credit in quoted {
    any quote in known.quotes { is_from(credit, quote.passage, quote.sources) }
  }

  with_new_words(quoted, sender, known, parts, quotes)
}

// Whether the credits have a quote's authors, as `Draft.new` claims.
spec fn is_accounted_for(
  passage: Passage,
  sources: [QuoteSource],
  enclosed: [EnclosedMessage],
  credits: [Credit],
) -> Bool {
  if has_shared(sources) {
    passage.has_digit() or any source in sources {
      source.is_shared and credits_source(credits, passage, source)
    }
  } else {
    every source in sources {
      credits_source(credits, passage, source) or is_excused(source, enclosed)
    }
  }
}

spec fn has_shared(sources: [QuoteSource]) -> Bool {
  any source in sources { source.is_shared }
}

spec fn credits_source(credits: [Credit], passage: Passage, source: QuoteSource) -> Bool {
  any credit in credits {
    credit.passage == passage
      and credit.author == source.author
      and credit.new_readers == source.new_readers
  }
}

spec fn is_excused(source: QuoteSource, enclosed: [EnclosedMessage]) -> Bool {
  any inner in enclosed { inner.is_free_of(source.author, source.brought_by) }
}

// Whether the credit is for one of a quote's sources. Only another figure can make old news due.
spec fn is_from(credit: Credit, passage: Passage, sources: [QuoteSource]) -> Bool {
  credit.passage == passage and any source in sources {
    source.author == credit.author
      and source.new_readers == credit.new_readers
      and (source.is_shared or passage.has_digit() or not has_shared(sources))
      and (source.original is none or not credit.lists_author())
  }
}

// Whether it's the sender's own credit, or one that a respaced quote has left.
spec fn is_new(credit: Credit, sender: Name) -> Bool {
  credit.new_readers.is_empty()
    and credit.is_passed_on
    and (credit.author == sender or not credit.lists_author())
}

// ## Quotes

// A quote with the figures that the text gives it, and those of its sources that have a say.
type QuoteAsWritten {
  quote: Quote,
  figures: Text,
  sources: List<QuoteSource>,
  is_own: Bool,  // whether it's one of the text's own passages
}
  claim @quote.passage.has_digit() or @figures == ""
  claim every source in @sources { @quote.sources.has(source) }

spec fn QuoteAsWritten.drops_only_echoes(self, enclosed: [EnclosedMessage]) -> Bool {
  every source in @quote.sources {
    @sources.has(source) or (not source.is_shared and is_excused(source, enclosed))
  }
}

// Whether somebody wrote it with the text's figures.
fn QuoteAsWritten.is_verbatim(self) -> Bool { @sources.any(source => source.figures == @figures) }

fn quotes_as_written(
  known: Recollection,
  parts: Parts,
  enclosed: [EnclosedMessage],
) -> List<QuoteAsWritten> {
  claim every written in result {
    known.quotes.has(written.quote)
      and written.drops_only_echoes(enclosed)
      and written.is_own == parts.passages.has(written.quote.passage)
  }

  claim every quote in known.quotes {
    any written in result { written.quote == quote }
  }

  known.quotes.flat_map(quote => ways_written(quote, known.spelling, parts, enclosed))
}

// A text may have a quote several times, with different figures.
fn ways_written(
  quote: Quote,
  spelling: Spelling,
  parts: Parts,
  enclosed: [EnclosedMessage],
) -> List<QuoteAsWritten> {
  claim not result.is_empty()
  claim every written in result {
    written.quote == quote and written.drops_only_echoes(enclosed)
  }

  claim every written in result { written.is_own == parts.passages.has(quote.passage) }

  is_own = parts.passages.has(quote.passage)
  spelling.figures_of(Str(quote.passage)).map(figures => {
    QuoteAsWritten {
      quote,
      figures,
      sources: sources_with_a_say(quote, figures, spelling, enclosed),
      is_own,
    }
  })
}

fn sources_with_a_say(
  quote: Quote,
  figures: Str,
  spelling: Spelling,
  enclosed: [EnclosedMessage],
) -> List<QuoteSource> {
  claim every source in result { quote.sources.has(source) }
  claim every source in quote.sources {
    result.has(source) or (not source.is_shared and is_excused(source, enclosed))
  }

  quote.sources.filter(source => {
    if source.is_shared { return true }
    free = free_of(enclosed, source.author, source.brought_by)
    not is_only_inside(free, spelling, Str(quote.passage), figures)
  })
}

fn credits_for_quotes(quotes: [QuoteAsWritten]) -> List<Credit> {
  claim every written in quotes {
    is_accounted_for(written.quote.passage, written.sources, [], result)
  }

  claim every written in quotes {
    not written.is_verbatim() or is_credited(written.quote.passage, result)
  }

  claim every credit in result {
    any written in quotes {
      is_from(credit, written.quote.passage, written.sources)
        and credit.is_passed_on == written.is_own
    }
  }

  var credits = List<Credit>()
  for written in quotes { credits.append(credits_for_quote(written)) }

  credits
}

fn credits_for_quote(written: QuoteAsWritten) -> List<Credit> {
  spec passage = written.quote.passage
  claim is_accounted_for(passage, written.sources, [], result)
  claim if written.is_verbatim() { is_credited(passage, result) }
  claim every credit in result {
    is_from(credit, passage, written.sources) and credit.is_passed_on == written.is_own
  }

  // **Having had one figure isn't having had another.** Unless everybody has had the quoted one,
  // each author of one that they haven't had is asked.
  claim every source in written.sources {
    if not has_had(written, written.figures) and not has_had(written, source.figures) {
      credits_source(result, passage, source)
    }
  }

  // If everybody has had the words from one author, nobody is seeing them for the first time. The
  // other authors then get no credit, which would reveal that they said the same in private.
  familiar = written.sources.filter(source => source.is_shared)
  same = familiar.filter(source => source.figures == written.figures)
  if not same.is_empty() { return same.map(source => credit_to(source, written)) }

  // Otherwise it may be a private figure in disguise, so it quotes each one that they haven't had.
  had = familiar.map(source => source.figures)
  written.sources
    .filter(source => not had.has(source.figures))
    .map(source => credit_to(source, written))
}

// Whether the whole audience has had the quote with those figures from one author.
spec fn has_had(written: QuoteAsWritten, figures: Str) -> Bool {
  any source in written.sources { source.is_shared and source.figures == figures }
}

fn credit_to(source: QuoteSource, written: QuoteAsWritten) -> Credit {
  passage = written.quote.passage
  is_verbatim = source.figures == written.figures
  Credit {
    passage,
    author: source.author,
    new_readers: source.new_readers,
    figures: written.figures,
    original: if is_verbatim { source.original } else { some(source.original else passage) },
    is_passed_on: written.is_own,
    brought_by: source.brought_by,
    is_legacy: is_verbatim and source.is_legacy,
  }
}

// ## New words

// Returns the credits for the quotes, followed by those for the text's other passages.
fn with_new_words(
  quoted: [Credit],
  sender: Name,
  known: Recollection,
  parts: Parts,
  quotes: [QuoteAsWritten],
) -> List<Credit> {
  claim every credit in quoted { result.has(credit) }
  claim every credit in result {
    quoted.has(credit) or (is_new(credit, sender) and parts.passages.has(credit.passage))
  }

  claim every passage in parts.passages {
    is_attributed(passage, sender, result) or is_quoted_verbatim(passage, quotes)
  }

  respaced = respaced_runs(known, parts.runs, quotes, quoted)
  var credits = copy quoted
  credits.append(credits_for_new_words(sender, parts.passages, known, quotes, respaced))
  credits.append(credits_added_by(respaced, credits))
  credits.append(credits_added_by(nearest_runs(known, parts.runs, credits), credits))
  credits
}

spec fn is_quoted_verbatim(passage: Passage, quotes: [QuoteAsWritten]) -> Bool {
  any written in quotes { written.quote.passage == passage and written.is_verbatim() }
}

// The sender is the author of whatever they aren't quoting, and of any figure that they've changed.
fn credits_for_new_words(
  sender: Name,
  own: Set<Passage>,
  known: Recollection,
  quotes: [QuoteAsWritten],
  respaced: [RespacedCredit],
) -> List<Credit> {
  claim every credit in result { is_new(credit, sender) and own.has(credit.passage) }
  claim every passage in own {
    (any credit in result { credit.passage == passage and credit.author == sender })
      or is_quoted_verbatim(passage, quotes)
      or any run in respaced { run.credit.passage == passage }
  }

  quoted = Set.of(
    quotes
        .filter(written => written.is_verbatim())
        .map(written => (written.quote.passage, written.figures))
      + respaced.filter(run => run.is_verbatim).map(run => (run.credit.passage, run.credit.figures))
  )

  var credits = List<Credit>()
  prove every each in quoted {
    is_quoted_verbatim(each.0, quotes) or any run in respaced { run.credit.passage == each.0 }
  }

  listed = own.keys()
  for at, passage in listed {
    invariant every done in listed[..at] {
      (any credit in credits { credit.passage == done and credit.author == sender })
        or any each in quoted { each.0 == done }
    }

    credits.append(credits_for_sender(sender, passage, known.spelling, quoted))
  }

  credits
}

fn credits_for_sender(
  sender: Name,
  passage: Passage,
  spelling: Spelling,
  quoted: Set<(Passage, Text)>,
) -> List<Credit> {
  claim every credit in result {
    credit.passage == passage and credit.author == sender and is_new(credit, sender)
  }

  claim not result.is_empty() or any each in quoted { each.0 == passage }

  spelling.figures_of(Str(passage))
    .filter(figures => not quoted.has((passage, figures)))
    .map(figures => Credit { passage, author: sender, new_readers: [], figures })
}
