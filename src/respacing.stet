// A message's new readers only get its own passages. So where a private quote has been respaced,
// its author is credited with the passages that stand in its place.
//
// A short sentence inside a longer one isn't, or they could tell which phrase it was.
part of drafts

// A credit for one of a text's runs, to the author of a quote that overlaps it by that much. It
// `is_verbatim` if the quoted message has all of the run, with the same figures.
data Heir { credit: Credit, overlap: Int, is_verbatim: Bool = false }

spec fn Heir.is_among(self, runs: Runs) -> Bool {
  runs.has_passage(@credit.passage)
    and @credit.new_readers.is_empty()
    and @credit.is_passed_on
    and not @credit.lists_author()
}

// Returns the credits for the text's new runs that are only a quoted message's words with other
// spacing.
fn respaced_runs(known: Recollection, runs: Runs, used: [Use], credits: [Credit]) -> List<Heir> {
  claim every heir in result { heir.is_among(runs) and asks(credits, heir.credit.author) }

  quoted = Set.of(
    used.filter(use => not use.sources.is_empty()).map(use => (use.quote.passage, use.figures))
  )
  var found = List<Heir>()
  for (credit, place) in private_runs(known.spelling, credits) {
    for run in runs.overlapping(place) {
      heir = heir_at(known.spelling, run, credit, place)
      if quoted.has((run.passage, heir.credit.figures)) { continue }
      original = known.earlier[credit.brought_by].spelling
      if original.has(Str(run.passage)) {
        is_verbatim = original.figures_of(Str(run.passage)).has(heir.credit.figures)
        found.push(Heir { ..heir, is_verbatim })
      }
    }
  }

  found
}

// Any other quote that no run accounts for leaves its author to the nearest one, unless the whole
// audience has had that. Its author may have planted it as a guess.
fn nearest_runs(
  known: Recollection,
  runs: Runs,
  credits: [Credit],
  audience: [Name],
) -> List<Heir> {
  claim every heir in result { heir.is_among(runs) }

  credited = Set.of(credits.map(credit => credit.identity()))
  var heirs = List<Heir>()
  for (credit, place) in private_runs(known.spelling, credits.filter(it => not it.is_passed_on)) {
    nearby = runs.overlapping(place).map(run => heir_at(known.spelling, run, credit, place))
    if nearby.any(it => 2 * it.overlap >= place.size() and credited.has(it.credit.identity())) {
      continue
    }

    nearest = nearby.max_by(it => (it.overlap, -Text(it.credit.passage).size))
      else panic("every word of a text with 20 letters is in a run")
    is_familiar = known.quote_of(nearest.credit.passage) is some(quote)
      and quote.sources.any(source => {
        source.covers(audience) and known.figures_of(quote, source) == nearest.credit.figures
      })

    if not is_familiar { heirs.push(nearest) }
  }

  heirs
}

// Returns each place at which the text quotes a run that needs its author's approval.
fn private_runs(spelling: Spelling, credits: [Credit]) -> List<(Credit, Place)> {
  claim every each in result { asks(credits, each.0.author) }

  credits
    .filter(credit => credit.passage.is_run() and not credit.new_readers.is_empty())
    .flat_map(credit => credit.places_in(spelling).map(place => (credit, place)))
}

fn heir_at(spelling: Spelling, run: Run, quote: Credit, place: Place) -> Heir {
  credit = Credit {
    passage: run.passage,
    author: quote.author,
    new_readers: [],
    figures: spelling.figures_at(run.place),
    original: quote.authors_passage(),
  }

  Heir { credit, overlap: run.place.overlap(place) }
}

// Returns the credits that the heirs add, each for the quote that overlaps its run most.
fn inherited(heirs: [Heir], credits: [Credit]) -> List<Credit> {
  claim every credit in result {
    any heir in heirs { heir.credit == credit }
  }

  claim every heir in heirs {
    any credit in credits + result {
      credit.passage == heir.credit.passage and credit.author == heir.credit.author
    }
  }

  var credited = Set.of(credits.map(credit => credit.identity()))
  var added = List<Credit>()
  in_order = heirs.sorted_by(it => (-it.overlap, Text(it.credit.authors_passage())))
  for at, heir in in_order {
    invariant every each in credited {
      any credit in credits + added { credit.passage == each.0 and credit.author == each.2 }
    }

    invariant every done in in_order[..at] { credited.has(done.credit.identity()) }

    if credited.add(heir.credit.identity()) { added.push(heir.credit) }
  }

  added
}
