// Works out who wrote each passage of a text, and who it would be new to.
part of drafts

// The passages, runs and stretches of a text itself, whatever it quotes.
data Own { passages: Set<Passage>, runs: Runs, stretches: List<Place> }

fn own_parts(text: Str, spelling: Spelling) -> Own {
  claim identical(result.passages, passages.passages_in(text))
  claim every passage: Passage {
    if result.runs.has_passage(passage) { result.passages.has(passage) }
  }

  found = passages.passages_in(text)
  Own {
    runs: Runs(spelling, found.keys()),
    passages: found,
    stretches: passages.stretches_in(text),
  }
}

// All that can be worked out about a text without looking for more copies of its stretches.
data Plan { own: Own, wholes: List<Whole>, credits: List<Credit>, search: Search }

fn plan_for(message: Message, known: Recollection, audience: [Name]) -> Plan {
  claim result.wholes == whole_messages(known, audience)
  claim every quote in known.quotes {
    is_accounted_for(quote, result.wholes, audience, result.credits)
  }

  claim every credit in result.credits {
    (any quote in known.quotes { is_from(credit, quote, audience) })
      or (is_new(credit, message.sender)
        and credit.passage.is_findable()
        and credit.passage.is_in(message.text))
  }

  claim every passage in passages.passages_in(message.text) {
    is_attributed(passage, message.sender, result.credits)
      or any quote in known.quotes { quote.passage == passage }
  }

  claim passes_on_just(result.credits, passages.passages_in(message.text))

  own = own_parts(message.text, known.spelling)
  wholes = whole_messages(known, audience)
  used = uses_of(known, own, wholes, audience)
  quoted = credits_for_quotes(known, used, audience)
  prove every use in used {
    every credit in quoted {
      if is_from(credit, use.as_quote(), audience) { is_from(credit, use.quote, audience) }
    }
  } by {
    keeps_old_news(use, wholes, audience)
  }

  prove every credit in quoted {
    any quote in known.quotes { is_from(credit, quote, audience) }
  }

  credits = with_new_words(quoted, message.sender, known, own, used, audience)
  Plan { search: plan_search(known, own, audience), own, wholes, credits }
}

// Whether the credits have the quote's authors, as `Draft.new` claims.
spec fn is_accounted_for(
  quote: Quote,
  wholes: [Whole],
  audience: [Name],
  credits: [Credit],
) -> Bool {
  if is_old_news(quote.sources, audience) {
    quote.passage.has_digit()
      or is_credited_as_shared(quote.passage, quote.sources, audience, credits)
  } else {
    every source in quote.sources {
      is_guarded(quote.passage, source, audience, credits) or is_excused(quote, source, wholes)
    }
  }
}

spec fn is_excused(quote: Quote, source: Source, wholes: [Whole]) -> Bool {
  any whole in wholes { whole.is_free_of(source.author, quote.brought_by(source)) }
}

spec fn is_from(credit: Credit, quote: Quote, audience: [Name]) -> Bool {
  credit.passage == quote.passage
    and (credit.new_readers.is_empty() or is_due(credit, quote.sources, audience))
    and any source in quote.sources {
      source.author == credit.author and (source.original is none or not credit.lists_author())
    }
}

// Whether it's the sender's own credit, or one that a respaced quote has left.
spec fn is_new(credit: Credit, sender: Name) -> Bool {
  credit.new_readers.is_empty()
    and credit.is_passed_on
    and (credit.author == sender or not credit.lists_author())
}

// ## Quotes

// A quote with the figures that the text gives it, and those of its sources that have a say.
type Use { quote: Quote, figures: Text, sources: List<Source>, is_own: Bool }
  claim @quote.passage.has_digit() or @figures == ""

spec fn Use.keeps_sources(self, wholes: [Whole], audience: [Name]) -> Bool {
  (every source in @sources { @quote.sources.has(source) }) and every source in @quote.sources {
    @sources.has(source) or (not is_shared(source, audience) and is_excused(@quote, source, wholes))
  }
}

// Whether somebody wrote it with the text's figures.
fn Use.is_verbatim(self, known: Recollection) -> Bool {
  @sources.any(source => known.figures_of(@quote, source) == @figures)
}

proof fn keeps_old_news(use: Use, wholes: [Whole], audience: [Name]) {
  require use.keeps_sources(wholes, audience)
  claim is_old_news(use.sources, audience) == is_old_news(use.quote.sources, audience)
}

fn uses_of(known: Recollection, own: Own, wholes: [Whole], audience: [Name]) -> List<Use> {
  claim every use in result {
    known.quotes.has(use.quote)
      and use.keeps_sources(wholes, audience)
      and use.is_own == own.passages.has(use.quote.passage)
  }

  claim every quote in known.quotes {
    any use in result { use.quote == quote }
  }

  known.quotes.flat_map(quote => uses_of_quote(known, quote, own, wholes, audience))
}

fn uses_of_quote(
  known: Recollection,
  quote: Quote,
  own: Own,
  wholes: [Whole],
  audience: [Name],
) -> List<Use> {
  claim not result.is_empty()
  claim every use in result { use.quote == quote and use.keeps_sources(wholes, audience) }
  claim every use in result { use.is_own == own.passages.has(quote.passage) }

  is_own = own.passages.has(quote.passage)
  known.spelling.figures_of(Str(quote.passage))
    .map(figures => use_of(known, quote, figures, is_own, wholes, audience))
}

fn use_of(
  known: Recollection,
  quote: Quote,
  figures: Str,
  is_own: Bool,
  wholes: [Whole],
  audience: [Name],
) -> Use {
  proved require quote.passage.has_digit() or figures == ""
  claim result.quote == quote and result.is_own == is_own and result.keeps_sources(wholes, audience)

  var use = Use { quote, figures, sources: [], is_own }
  use.sources = quote.sources.filter(source => {
    if source.covers(audience) { return true }
    free = free_of(wholes, source.author, quote.brought_by(source))
    not is_only_inside(free, known.spelling, Str(quote.passage), figures)
  })

  use
}

fn credits_for_quotes(known: Recollection, used: [Use], audience: [Name]) -> List<Credit> {
  claim every use in used { is_accounted_for(use.as_quote(), [], audience, result) }
  claim every use in used {
    not use.is_verbatim(known) or is_credited(use.quote.passage, result)
  }

  claim every credit in result {
    any use in used {
      is_from(credit, use.as_quote(), audience) and credit.is_passed_on == use.is_own
    }
  }

  var credits = List<Credit>()
  for use in used { credits.append(credits_for_quote(known, use, audience)) }

  credits
}

spec fn Use.as_quote(self) -> Quote { Quote { ..@quote, sources: @sources } }

fn credits_for_quote(known: Recollection, use: Use, audience: [Name]) -> List<Credit> {
  claim is_accounted_for(use.as_quote(), [], audience, result)
  claim if use.is_verbatim(known) { is_credited(use.quote.passage, result) }
  claim every credit in result {
    is_from(credit, use.as_quote(), audience) and credit.is_passed_on == use.is_own
  }

  // **Having had one figure isn't having had another.** Unless everybody has had the quoted one,
  // each author of one that they haven't had is asked.
  claim every source in use.sources {
    if known.figures_of(use.quote, source) returns written
        and not has_had(known, use, use.figures, audience)
        and not has_had(known, use, written, audience) {
      is_guarded(use.quote.passage, source, audience, result)
    }
  }

  Use { quote, figures, sources, .. } = use

  // If everybody has had the words from one author, nobody is seeing them for the first time. The
  // other authors then get no credit, which would reveal that they said the same in private.
  familiar = sources.filter(source => source.covers(audience))
  same = familiar.filter(source => known.figures_of(quote, source) == figures)
  if not same.is_empty() {
    return same.map(source => credit_to(known, use, source, audience))
  }

  // Otherwise it may be a private figure in disguise, so it quotes each one that they haven't had.
  had = familiar.map(source => known.figures_of(quote, source))
  sources
    .filter(source => not had.has(known.figures_of(quote, source)))
    .map(source => credit_to(known, use, source, audience))
}

// Whether the whole audience has had the quote with those figures from one author.
spec fn has_had(known: Recollection, use: Use, figures: Str, audience: [Name]) -> Bool {
  any source in use.sources {
    is_shared(source, audience) and known.figures_of(use.quote, source) == figures
  }
}

fn credit_to(known: Recollection, use: Use, source: Source, audience: [Name]) -> Credit {
  Use { quote, figures, .. } = use
  is_verbatim = known.figures_of(quote, source) == figures
  Credit {
    passage: quote.passage,
    author: source.author,
    new_readers: audience.filter(
      reader => reader != source.author and not source.has_reached(reader)
    ),
    figures,
    original: if is_verbatim { source.original } else { some(source.original else quote.passage) },
    is_passed_on: use.is_own,
    brought_by: quote.brought_by(source),
    is_from_old_source: is_verbatim and source.figures != figures,
  }
}

// ## New words

// Returns the credits for the quotes, followed by those for the text's other passages.
fn with_new_words(
  quoted: [Credit],
  sender: Name,
  known: Recollection,
  own: Own,
  used: [Use],
  audience: [Name],
) -> List<Credit> {
  claim every credit in quoted { result.has(credit) }
  claim every credit in result {
    quoted.has(credit)
      or (is_new(credit, sender)
        and (own.passages.has(credit.passage) or own.runs.has_passage(credit.passage)))
  }

  claim every passage in own.passages {
    is_attributed(passage, sender, result) or is_quoted_verbatim(passage, known, used)
  }

  respaced = respaced_runs(known, own.runs, used, quoted)
  var credits = copy quoted
  credits.append(credits_for_new_words(sender, own.passages, known, used, respaced))
  credits.append(inherited(respaced, credits))
  credits.append(inherited(nearest_runs(known, own.runs, credits, audience), credits))
  credits
}

spec fn is_quoted_verbatim(passage: Passage, known: Recollection, used: [Use]) -> Bool {
  any use in used { use.quote.passage == passage and use.is_verbatim(known) }
}

// The sender is the author of whatever they aren't quoting, and of any figure that they've changed.
fn credits_for_new_words(
  sender: Name,
  own: Set<Passage>,
  known: Recollection,
  used: [Use],
  respaced: [Heir],
) -> List<Credit> {
  claim every credit in result { is_new(credit, sender) and own.has(credit.passage) }
  claim every passage in own {
    (any credit in result { credit.passage == passage and credit.author == sender })
      or is_quoted_verbatim(passage, known, used)
      or any heir in respaced { heir.credit.passage == passage }
  }

  quoted = Set.of(
    used.filter(use => use.is_verbatim(known)).map(use => (use.quote.passage, use.figures))
      + respaced
        .filter(heir => heir.is_verbatim)
        .map(heir => (heir.credit.passage, heir.credit.figures))
  )

  var credits = List<Credit>()
  prove every each in quoted {
    is_quoted_verbatim(each.0, known, used)
      or any heir in respaced { heir.credit.passage == each.0 }
  }

  listed = own.keys()
  for at, passage in listed {
    invariant every done in listed[..at] {
      (any credit in credits { credit.passage == done and credit.author == sender })
        or any each in quoted { each.0 == done }
    }

    credits.append(credits_for_sender(sender, passage, known.spelling, quoted))
  }

  credits
}

fn credits_for_sender(
  sender: Name,
  passage: Passage,
  spelling: Spelling,
  quoted: Set<(Passage, Text)>,
) -> List<Credit> {
  claim every credit in result {
    credit.passage == passage and credit.author == sender and is_new(credit, sender)
  }

  claim not result.is_empty() or any each in quoted { each.0 == passage }

  spelling.figures_of(Str(passage))
    .filter(figures => not quoted.has((passage, figures)))
    .map(figures => Credit { passage, author: sender, new_readers: [], figures })
}
