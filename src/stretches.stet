// Having had a sentence's runs in different messages isn't having had the sentence. So a stretch of
// whole sentences is compared with the earlier messages that have it in one piece, its *copies*.
//
// It may be whole sentences in the new text, or in the message that it's quoted from.
part of drafts

// A stretch of the text whose letters are all in runs that the sender has seen. `holders` are the
// numbers of messages that may be copies. Any other with the same spacing has the `rarest` run.
data QuotedStretch { place: Place, holders: Set<Int>, rarest: Passage }

// The stretches that are known to be old news, the rest, and the runs by which to look for more
// copies of those. A stock sentence may be in thousands of messages, so they're only read where it
// could matter.
data Search { settled: List<QuotedStretch>, unsettled: List<QuotedStretch>, runs: List<Passage> }

fn plan_search(known: Recollection, parts: Parts) -> Search {
  var settled = List<QuotedStretch>(), unsettled = List<QuotedStretch>()
  for stretch in take quoted_stretches(known, parts) {
    if versions_of(known, stretch) is none {
      settled.push(stretch)
    } else {
      unsettled.push(stretch)
    }
  }

  Search { runs: Set.of(unsettled.map(it => it.rarest)).keys(), settled, unsettled }
}

// Returns the credits for the stretches that hold a text, and its outline.
fn stretches_for(
  sender: Name,
  take known: Recollection,
  plan: Plan,
  repeats: Repeats,
) -> (List<StretchCredit>, Outline) {
  known.add(repeats.messages)
  runs = plan.search.runs
  positions = Map.of_pairs(List.filled_by(runs.size, at => (runs[at], at)))
  var stretches = copy plan.search.unsettled
  for edit stretch in stretches {
    stretch.holders.extend(repeats.numbers[positions[stretch.rarest]])
  }

  (due, loans) = judge_stretches(sender, known, plan, stretches)
  copied = plan.search.settled + stretches.filter(stretch => has_copy(known, stretch))
  (due, outline_of(known, plan.parts, copied, loans))
}

fn quoted_stretches(known: Recollection, parts: Parts) -> List<QuotedStretch> {
  var holders = Map<Str, List<Int>>()
  var quoted = Set.of(parts.stretches.map(place => known.spelling.letters_at(place)))
  for number, earlier in known.earlier {
    for place in earlier.delivery.stretches {
      letters = earlier.spelling.letters_at(place)
      if not known.spelling.has(letters) { continue }
      holders.get_or_insert(letters, []).push(number)
      if not earlier.is_public { quoted.add(letters) }
    }
  }

  pieces = Runs(known.spelling, known.quotes.map(quote => quote.passage))
  var stretches = List<QuotedStretch>()
  for letters in quoted {
    for _, places in known.spelling.places(letters).group_by(it => known.spelling.figures_at(it)) {
      inside = pieces.within(places[0])
      if not covers(inside, places[0]) { continue }
      bringers =
        inside.flat_map(run => known.quote_of(run.passage)?.bringers() else panic("it's a quote"))
      rarest = inside.min_by(run => known.count(run.passage)) else panic("it's covered")
      stretches.push(QuotedStretch {
        place: places[0],
        holders: Set.of(bringers + (holders.get(letters) else [])),
        rarest: rarest.passage,
      })
    }
  }

  stretches
}

fn covers(runs: [Run], place: Place) -> Bool {
  var end = place.start
  for run in runs {
    if run.place.start <= end { end = max(end, run.place.end) }
  }

  end == place.end
}

// Who has had a stretch with the same figures, and the numbers of the messages whose senders
// hadn't.
data Version { readers: Set<Name> = Set(), origins: List<Int> = [] }

fn has_copy(known: Recollection, stretch: QuotedStretch) -> Bool {
  letters = known.spelling.letters_at(stretch.place)
  stretch.holders.any(number => known.earlier[number].spelling.has(letters))
}

// Returns the stretch's versions by their figures, or none if everybody has had the quoted one.
fn versions_of(known: Recollection, stretch: QuotedStretch) -> Map<Text, Version>? {
  letters = known.spelling.letters_at(stretch.place)
  quoted = known.spelling.figures_at(stretch.place)
  var versions = Map<Text, Version>()
  for number in stretch.holders.keys().sorted() {
    earlier = known.earlier[number]
    if not earlier.spelling.has(letters) { continue }
    for figures in earlier.spelling.figures_of(letters) {
      edit version = versions.get_or_insert(figures, Version {})
      if earlier.is_origin(version.readers) { version.origins.push(number) }
      version.readers.extend(earlier.delivery.readers)
      if figures == quoted and known.audience.all(member => version.readers.has(member)) {
        return none
      }
    }
  }

  versions
}

// Returns a credit for each author of a version that somebody in the audience hasn't had.
fn credits_for_stretch(known: Recollection, stretch: QuotedStretch) -> List<StretchCredit> {
  versions = versions_of(known, stretch) else return []
  letters = known.spelling.letters_at(stretch.place)
  figures = known.spelling.figures_at(stretch.place)
  var credits = List<StretchCredit>()
  for _, version in versions {
    new_readers = known.audience.filter(member => not version.readers.has(member))
    if new_readers.is_empty() { continue }
    for number in version.origins {
      for author in authors_in(known.earlier[number], letters) {
        others = new_readers.filter(reader => reader != author)
        credits.push(StretchCredit {
          letters,
          author,
          new_readers: others,
          figures,
          brought_by: number,
        })
      }
    }
  }

  credits
}

fn authors_in(origin: Earlier, letters: Str) -> List<Name> {
  lenders = origin.delivery.loans
    .filter(loan => origin.spelling.letters_at(loan.place).contains(letters))
    .map(loan => loan.author)
  if lenders.is_empty() { [origin.sender] } else { lenders }
}

// Returns the credits that hold the text, and its loans. Nearly always, a private stretch has runs
// that hold it already, and it adds no credit.
fn judge_stretches(
  sender: Name,
  known: Recollection,
  plan: Plan,
  stretches: [QuotedStretch],
) -> (List<StretchCredit>, List<Loan>) {
  private = private_runs(known.spelling, plan.credits).sorted_by(((_, place)) => place.start)
  var due = List<StretchCredit>()
  var listed = Set<(Text, Text, Name, List<Name>)>()
  var loans = Set<Loan>()
  for stretch in stretches {
    place = stretch.place
    first = private.partition_point(((_, run)) => run.start < place.start)
    last = private.partition_point(((_, run)) => run.start < place.end)
    for credit in credits_for_stretch(known, stretch) {
      StretchCredit { letters, figures, author, new_readers, brought_by, .. } = credit
      free = free_of(plan.enclosed, author, brought_by)
      if is_only_inside(free, known.spelling, letters, figures) { continue }

      // Unless its origin's sender put it together, the runs that came with it say who wrote it.
      origin = known.earlier[brought_by]
      is_composed = origin.delivery.composed.any(it => origin.spelling.letters_at(it) == letters)
      var is_asked = false, covered = Set<Name>()
      for (run, at) in private[first..last] {
        if at.is_within(place)
            and (run.author == author or (run.brought_by == brought_by and not is_composed)) {
          is_asked = is_asked or run.author == author
          covered.add(run.author)
          covered.extend(run.new_readers)
        }
      }

      is_due = not new_readers.all(reader => covered.has(reader))
      if is_due and listed.add((letters, figures, author, new_readers)) { due.push(credit) }
      if author != sender and (is_due or is_asked) { loans.add(Loan { place, author }) }
    }
  }

  (due, longest_loans(loans.keys()))
}

// Leaves out each loan that's within another from the same author.
fn longest_loans(loans: [Loan]) -> List<Loan> {
  var kept = List<Loan>()
  for loan in loans.sorted_by(it => (it.author, it.place.start, -it.place.end)) {
    is_inside =
      kept.last() is some(last) and last.author == loan.author and loan.place.is_within(last.place)
    if not is_inside { kept.push(loan) }
  }

  kept
}

// Returns how the message's readers are to find it again. A loan with none of its runs is left out,
// since they only get its own passages.
fn outline_of(
  known: Recollection,
  parts: Parts,
  copied: [QuotedStretch],
  borrowed: [Loan],
) -> Outline {
  loans = borrowed.filter(loan => not parts.runs.within(loan.place).is_empty())
  stretches = Set.of(parts.stretches + loans.map(loan => loan.place)).keys()
  whole = known.spelling.whole()
  var anchors = stretches.filter_map(place => {
    rarest = try parts.runs.within(place).min_by(run => known.count(run.passage))
    anchor_for(known, place, rarest.passage)
  })

  // A message that's too short for a run is a short sentence itself, or else has no passage.
  if stretches.is_empty() and not parts.passages.is_empty() {
    sentence = Passage(known.spelling.letters_at(whole))
    anchors.push(anchor_for(known, whole, sentence))
  }

  seen = Set.of(copied.map(stretch => known.spelling.letters_at(stretch.place)))
  composed = parts.stretches.filter(place => not seen.has(known.spelling.letters_at(place)))
  Outline { delivery: Delivery { readers: known.audience, stretches, composed, loans }, anchors }
}

fn anchor_for(known: Recollection, place: Place, take run: Passage) -> Anchor {
  spelling = known.spelling
  audience = known.audience
  is_whole = place == spelling.whole()
  contents = "{spelling.letters_at(place)} {spelling.figures_at(place)} {is_whole} {audience}"
  Anchor { run, digest: codec.hex(sha256.sha256(contents)) }
}
