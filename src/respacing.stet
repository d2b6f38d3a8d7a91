// A message's new readers only get its own passages. So where a private quote has been respaced,
// its author is credited with the passages that stand in its place.
//
// A short sentence inside a longer one isn't, or they could tell which phrase it was.
part of drafts

// A credit for one of a text's runs, to the author of a quote that overlaps it by that much. It
// `is_verbatim` if the quoted message has all of the run, with the same figures.
data RespacedCredit { credit: Credit, overlap: Int, is_verbatim: Bool = false }

spec fn RespacedCredit.is_among(self, runs: Runs) -> Bool {
  runs.has_passage(@credit.passage)
    and @credit.new_readers.is_empty()
    and @credit.is_passed_on
    and not @credit.lists_author()
}

// Returns the credits for the text's new runs that are only a quoted message's words with other
// spacing.
fn respaced_runs(
  known: Recollection,
  runs: Runs,
  quotes: [QuoteAsWritten],
  credits: [Credit],
) -> List<RespacedCredit> {
  claim every candidate in result {
    candidate.is_among(runs) and asks(credits, candidate.credit.author)
  }

  quoted = Set.of(
    quotes
      .filter(written => not written.sources.is_empty())
      .map(written => (written.quote.passage, written.figures))
  )
  var found = List<RespacedCredit>()
  for (credit, place) in private_runs(known.spelling, credits) {
    for run in runs.overlapping(place) {
      candidate = respaced_credit(known.spelling, run, credit, place)
      if quoted.has((run.passage, candidate.credit.figures)) { continue }
      original = known.earlier[credit.brought_by].spelling
      if original.has(Str(run.passage)) {
        is_verbatim = original.figures_of(Str(run.passage)).has(candidate.credit.figures)
        found.push(RespacedCredit { ..candidate, is_verbatim })
      }
    }
  }

  found
}

// Any other quote that no run stands for leaves its author to the nearest one. That's left out if
// the whole audience has had it, since whoever wrote it may have planted it as a guess.
fn nearest_runs(known: Recollection, runs: Runs, credits: [Credit]) -> List<RespacedCredit> {
  claim every candidate in result { candidate.is_among(runs) }

  credited = Set.of(credits.map(credit => credit.identity()))
  var respaced = List<RespacedCredit>()
  for (credit, place) in private_runs(known.spelling, credits.filter(it => not it.is_passed_on)) {
    nearby = runs.overlapping(place).map(run => respaced_credit(known.spelling, run, credit, place))
    if nearby.any(it => it.stands_for(place) and credited.has(it.credit.identity())) { continue }

    nearest = nearby.max_by(it => (it.overlap, -Text(it.credit.passage).size))
      else panic("every word of a text with 20 letters is in a run")
    is_familiar = known.quote_of(nearest.credit.passage) is some(quote)
      and quote.sources.any(source => source.is_shared and source.figures == nearest.credit.figures)

    if not is_familiar { respaced.push(nearest) }
  }

  respaced
}

// Whether its run has at least half of the quote. One that just touches the quote's end may be
// credited to the same author, but it would leave most of the quote unprotected.
fn RespacedCredit.stands_for(self, quote: Place) -> Bool { 2 * @overlap >= quote.size() }

// Returns each place at which the text quotes a run that needs its author's approval.
fn private_runs(spelling: Spelling, credits: [Credit]) -> List<(Credit, Place)> {
  claim every each in result { asks(credits, each.0.author) }

  credits
    .filter(credit => credit.passage.is_run() and not credit.new_readers.is_empty())
    .flat_map(credit => credit.places_in(spelling).map(place => (credit, place)))
}

fn respaced_credit(spelling: Spelling, run: Run, quote: Credit, place: Place) -> RespacedCredit {
  credit = Credit {
    passage: run.passage,
    author: quote.author,
    new_readers: [],
    figures: spelling.figures_at(run.place),
    original: quote.authors_passage(),
  }

  RespacedCredit { credit, overlap: run.place.overlap(place) }
}

// Returns the credits that these add, each for the quote that overlaps its run most.
fn credits_added_by(respaced: [RespacedCredit], credits: [Credit]) -> List<Credit> {
  claim every credit in result {
    any candidate in respaced { candidate.credit == credit }
  }

  claim every candidate in respaced {
    any credit in credits + result {
      credit.passage == candidate.credit.passage and credit.author == candidate.credit.author
    }
  }

  var credited = Set.of(credits.map(credit => credit.identity()))
  var added = List<Credit>()
  in_order = respaced.sorted_by(it => (-it.overlap, Text(it.credit.authors_passage())))
  for at, candidate in in_order {
    invariant every each in credited {
      any credit in credits + added { credit.passage == each.0 and credit.author == each.2 }
    }

    invariant every done in in_order[..at] { credited.has(done.credit.identity()) }

    if credited.add(candidate.credit.identity()) { added.push(candidate.credit) }
  }

  added
}
