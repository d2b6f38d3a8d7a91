// Works out who wrote each passage of a text, and who it would be new to.
part of drafts

// The passages, runs and stretches of a text itself, whatever it quotes.
data Parts { passages: Set<Passage>, runs: Runs, stretches: List<Place> }

fn parts_of(text: Str, spelling: Spelling) -> Parts {
  claim identical(result.passages, passages.passages_in(text))
  claim every passage: Passage {
    if result.runs.has_passage(passage) { result.passages.has(passage) }
  }

  found = passages.passages_in(text)
  Parts {
    runs: Runs(spelling, found.keys()),
    passages: found,
    stretches: passages.stretches_in(text),
  }
}

// All that can be worked out about a text without looking for more copies of its stretches.
data Plan { parts: Parts, enclosed: List<EnclosedMessage>, credits: List<Credit>, search: Search }

fn plan_for(message: Message, known: Recollection, audience: [Name]) -> Plan {
  claim result.enclosed == enclosed_messages(known, audience)
  claim every quote in known.quotes {
    is_accounted_for(quote, result.enclosed, audience, result.credits)
  }

  claim every credit in result.credits {
    (any quote in known.quotes { is_from(credit, quote, audience) })
      or (is_new(credit, message.sender)
        and credit.passage.is_findable()
        and credit.passage.is_in(message.text))
  }

  claim every passage in passages.passages_in(message.text) {
    is_attributed(passage, message.sender, result.credits)
      or any quote in known.quotes { quote.passage == passage }
  }

  claim passes_on_just(result.credits, passages.passages_in(message.text))

  parts = parts_of(message.text, known.spelling)
  enclosed = enclosed_messages(known, audience)
  quotes = quotes_as_written(known, parts, enclosed, audience)
  quoted = credits_for_quotes(known, quotes, audience)
  prove every written in quotes {
    every credit in quoted {
      if is_from(credit, written.as_quote(), audience) { is_from(credit, written.quote, audience) }
    }
  } by {
    keeps_old_news(written, enclosed, audience)
  }

  prove every credit in quoted {
    any quote in known.quotes { is_from(credit, quote, audience) }
  }

  credits = with_new_words(quoted, message.sender, known, parts, quotes, audience)
  Plan { search: plan_search(known, parts, audience), parts, enclosed, credits }
}

// Whether the credits have the quote's authors, as `Draft.new` claims.
spec fn is_accounted_for(
  quote: Quote,
  enclosed: [EnclosedMessage],
  audience: [Name],
  credits: [Credit],
) -> Bool {
  if is_old_news(quote.sources, audience) {
    quote.passage.has_digit()
      or is_credited_as_shared(quote.passage, quote.sources, audience, credits)
  } else {
    every source in quote.sources {
      is_guarded(quote.passage, source, audience, credits) or is_excused(quote, source, enclosed)
    }
  }
}

spec fn is_excused(quote: Quote, source: Source, enclosed: [EnclosedMessage]) -> Bool {
  any inner in enclosed { inner.is_free_of(source.author, quote.brought_by(source)) }
}

spec fn is_from(credit: Credit, quote: Quote, audience: [Name]) -> Bool {
  credit.passage == quote.passage
    and (credit.new_readers.is_empty() or is_due(credit, quote.sources, audience))
    and any source in quote.sources {
      source.author == credit.author and (source.original is none or not credit.lists_author())
    }
}

// Whether it's the sender's own credit, or one that a respaced quote has left.
spec fn is_new(credit: Credit, sender: Name) -> Bool {
  credit.new_readers.is_empty()
    and credit.is_passed_on
    and (credit.author == sender or not credit.lists_author())
}

// ## Quotes

// A quote with the figures that the text gives it, and those of its sources that have a say.
type QuoteAsWritten { quote: Quote, figures: Text, sources: List<Source>, is_own: Bool }
  claim @quote.passage.has_digit() or @figures == ""

spec fn QuoteAsWritten.keeps_sources(self, enclosed: [EnclosedMessage], audience: [Name]) -> Bool {
  (every source in @sources { @quote.sources.has(source) }) and every source in @quote.sources {
    @sources.has(source)
      or (not is_shared(source, audience) and is_excused(@quote, source, enclosed))
  }
}

// Whether somebody wrote it with the text's figures.
fn QuoteAsWritten.is_verbatim(self, known: Recollection) -> Bool {
  @sources.any(source => known.figures_of(@quote, source) == @figures)
}

proof fn keeps_old_news(written: QuoteAsWritten, enclosed: [EnclosedMessage], audience: [Name]) {
  require written.keeps_sources(enclosed, audience)
  claim is_old_news(written.sources, audience) == is_old_news(written.quote.sources, audience)
}

fn quotes_as_written(
  known: Recollection,
  parts: Parts,
  enclosed: [EnclosedMessage],
  audience: [Name],
) -> List<QuoteAsWritten> {
  claim every written in result {
    known.quotes.has(written.quote)
      and written.keeps_sources(enclosed, audience)
      and written.is_own == parts.passages.has(written.quote.passage)
  }

  claim every quote in known.quotes {
    any written in result { written.quote == quote }
  }

  known.quotes.flat_map(quote => ways_written(known, quote, parts, enclosed, audience))
}

fn ways_written(
  known: Recollection,
  quote: Quote,
  parts: Parts,
  enclosed: [EnclosedMessage],
  audience: [Name],
) -> List<QuoteAsWritten> {
  claim not result.is_empty()
  claim every written in result {
    written.quote == quote and written.keeps_sources(enclosed, audience)
  }

  claim every written in result { written.is_own == parts.passages.has(quote.passage) }

  is_own = parts.passages.has(quote.passage)
  known.spelling.figures_of(Str(quote.passage))
    .map(figures => written_with(known, quote, figures, is_own, enclosed, audience))
}

fn written_with(
  known: Recollection,
  quote: Quote,
  figures: Str,
  is_own: Bool,
  enclosed: [EnclosedMessage],
  audience: [Name],
) -> QuoteAsWritten {
  proved require quote.passage.has_digit() or figures == ""
  claim result.quote == quote
    and result.is_own == is_own
    and result.keeps_sources(enclosed, audience)

  var written = QuoteAsWritten { quote, figures, sources: [], is_own }
  written.sources = quote.sources.filter(source => {
    if source.covers(audience) { return true }
    free = free_of(enclosed, source.author, quote.brought_by(source))
    not is_only_inside(free, known.spelling, Str(quote.passage), figures)
  })

  written
}

fn credits_for_quotes(
  known: Recollection,
  quotes: [QuoteAsWritten],
  audience: [Name],
) -> List<Credit> {
  claim every written in quotes { is_accounted_for(written.as_quote(), [], audience, result) }
  claim every written in quotes {
    not written.is_verbatim(known) or is_credited(written.quote.passage, result)
  }

  claim every credit in result {
    any written in quotes {
      is_from(credit, written.as_quote(), audience) and credit.is_passed_on == written.is_own
    }
  }

  var credits = List<Credit>()
  for written in quotes { credits.append(credits_for_quote(known, written, audience)) }

  credits
}

spec fn QuoteAsWritten.as_quote(self) -> Quote { Quote { ..@quote, sources: @sources } }

fn credits_for_quote(
  known: Recollection,
  written: QuoteAsWritten,
  audience: [Name],
) -> List<Credit> {
  claim is_accounted_for(written.as_quote(), [], audience, result)
  claim if written.is_verbatim(known) { is_credited(written.quote.passage, result) }
  claim every credit in result {
    is_from(credit, written.as_quote(), audience) and credit.is_passed_on == written.is_own
  }

  // **Having had one figure isn't having had another.** Unless everybody has had the quoted one,
  // each author of one that they haven't had is asked.
  claim every source in written.sources {
    if known.figures_of(written.quote, source) returns theirs
        and not has_had(known, written, written.figures, audience)
        and not has_had(known, written, theirs, audience) {
      is_guarded(written.quote.passage, source, audience, result)
    }
  }

  QuoteAsWritten { quote, figures, sources, .. } = written

  // If everybody has had the words from one author, nobody is seeing them for the first time. The
  // other authors then get no credit, which would reveal that they said the same in private.
  familiar = sources.filter(source => source.covers(audience))
  same = familiar.filter(source => known.figures_of(quote, source) == figures)
  if not same.is_empty() {
    return same.map(source => credit_to(known, written, source, audience))
  }

  // Otherwise it may be a private figure in disguise, so it quotes each one that they haven't had.
  had = familiar.map(source => known.figures_of(quote, source))
  sources
    .filter(source => not had.has(known.figures_of(quote, source)))
    .map(source => credit_to(known, written, source, audience))
}

// Whether the whole audience has had the quote with those figures from one author.
spec fn has_had(
  known: Recollection,
  written: QuoteAsWritten,
  figures: Str,
  audience: [Name],
) -> Bool {
  any source in written.sources {
    is_shared(source, audience) and known.figures_of(written.quote, source) == figures
  }
}

fn credit_to(
  known: Recollection,
  written: QuoteAsWritten,
  source: Source,
  audience: [Name],
) -> Credit {
  QuoteAsWritten { quote, figures, .. } = written
  is_verbatim = known.figures_of(quote, source) == figures
  Credit {
    passage: quote.passage,
    author: source.author,
    new_readers: audience.filter(
      reader => reader != source.author and not source.has_reached(reader)
    ),
    figures,
    original: if is_verbatim { source.original } else { some(source.original else quote.passage) },
    is_passed_on: written.is_own,
    brought_by: quote.brought_by(source),
    is_from_old_source: is_verbatim and source.figures != figures,
  }
}

// ## New words

// Returns the credits for the quotes, followed by those for the text's other passages.
fn with_new_words(
  quoted: [Credit],
  sender: Name,
  known: Recollection,
  parts: Parts,
  quotes: [QuoteAsWritten],
  audience: [Name],
) -> List<Credit> {
  claim every credit in quoted { result.has(credit) }
  claim every credit in result {
    quoted.has(credit)
      or (is_new(credit, sender)
        and (parts.passages.has(credit.passage) or parts.runs.has_passage(credit.passage)))
  }

  claim every passage in parts.passages {
    is_attributed(passage, sender, result) or is_quoted_verbatim(passage, known, quotes)
  }

  respaced = respaced_runs(known, parts.runs, quotes, quoted)
  var credits = copy quoted
  credits.append(credits_for_new_words(sender, parts.passages, known, quotes, respaced))
  credits.append(credits_added_by(respaced, credits))
  credits.append(credits_added_by(nearest_runs(known, parts.runs, credits, audience), credits))
  credits
}

spec fn is_quoted_verbatim(
  passage: Passage,
  known: Recollection,
  quotes: [QuoteAsWritten],
) -> Bool {
  any written in quotes {
    written.quote.passage == passage and written.is_verbatim(known)
  }
}

// The sender is the author of whatever they aren't quoting, and of any figure that they've changed.
fn credits_for_new_words(
  sender: Name,
  own: Set<Passage>,
  known: Recollection,
  quotes: [QuoteAsWritten],
  respaced: [RespacedCredit],
) -> List<Credit> {
  claim every credit in result { is_new(credit, sender) and own.has(credit.passage) }
  claim every passage in own {
    (any credit in result { credit.passage == passage and credit.author == sender })
      or is_quoted_verbatim(passage, known, quotes)
      or any run in respaced { run.credit.passage == passage }
  }

  quoted = Set.of(
    quotes
        .filter(written => written.is_verbatim(known))
        .map(written => (written.quote.passage, written.figures))
      + respaced.filter(run => run.is_verbatim).map(run => (run.credit.passage, run.credit.figures))
  )

  var credits = List<Credit>()
  prove every each in quoted {
    is_quoted_verbatim(each.0, known, quotes)
      or any run in respaced { run.credit.passage == each.0 }
  }

  listed = own.keys()
  for at, passage in listed {
    invariant every done in listed[..at] {
      (any credit in credits { credit.passage == done and credit.author == sender })
        or any each in quoted { each.0 == done }
    }

    credits.append(credits_for_sender(sender, passage, known.spelling, quoted))
  }

  credits
}

fn credits_for_sender(
  sender: Name,
  passage: Passage,
  spelling: Spelling,
  quoted: Set<(Passage, Text)>,
) -> List<Credit> {
  claim every credit in result {
    credit.passage == passage and credit.author == sender and is_new(credit, sender)
  }

  claim not result.is_empty() or any each in quoted { each.0 == passage }

  spelling.figures_of(Str(passage))
    .filter(figures => not quoted.has((passage, figures)))
    .map(figures => Credit { passage, author: sender, new_readers: [], figures })
}
