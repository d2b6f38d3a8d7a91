// Having had a sentence's runs in different messages isn't having had the sentence. So a stretch is
// compared with the earlier messages that have it in one piece, its *copies*. It may be whole
// sentences in the new text, or in the message that it's quoted from.
//
// A copy whose sender hadn't had the stretch is an *origin*. A *loan* says that a message took a
// stretch from somebody else with their approval, so that it stays theirs.
part of drafts

// A stretch of the text whose letters are all in runs that the sender has seen. `holders` are the
// numbers of messages that may be copies. Any other with the same spacing has the `rarest` run.
data QuotedStretch { place: Place, holders: Set<Int>, rarest: Passage }

// The stretches that are known to be old news, the rest, and the runs by which to look for more
// copies of those. A stock sentence may be in thousands of messages, so they're only read where it
// could matter.
data Search { settled: List<QuotedStretch>, unsettled: List<QuotedStretch>, runs: List<Passage> }

fn plan_search(known: Recollection, parts: Parts) -> Search {
  var settled = List<QuotedStretch>(), unsettled = List<QuotedStretch>()
  for stretch in take quoted_stretches(known, parts) {
    if versions_of(known, stretch) is none {
      settled.push(stretch)
    } else {
      unsettled.push(stretch)
    }
  }

  Search { runs: Set.of(unsettled.map(it => it.rarest)).keys(), settled, unsettled }
}

// Returns the credits for the stretches that hold a text, and its outline. `repeats` is what the
// records have for the search's runs.
fn stretches_for(
  sender: Name,
  take known: Recollection,
  plan: Plan,
  repeats: Repeats,
) -> (List<StretchCredit>, Outline) {
  known.add(repeats.messages)
  runs = plan.search.runs
  positions = Map.of_pairs(List.filled_by(runs.size, at => (runs[at], at)))
  var stretches = copy plan.search.unsettled
  for edit stretch in stretches {
    stretch.holders.extend(repeats.numbers[positions[stretch.rarest]])
  }

  (due, loans) = judge_stretches(sender, known, plan, stretches)
  copied = plan.search.settled + stretches.filter(stretch => has_copy(known, stretch))
  (due, outline_of(known, plan.parts, copied, loans))
}

// ## Which stretches are compared

fn quoted_stretches(known: Recollection, parts: Parts) -> List<QuotedStretch> {
  earlier = earlier_stretches(known)
  seen_runs = Runs(known.spelling, known.quotes.map(quote => quote.passage))
  places_to_compare(known.spelling, parts, earlier.private)
    .filter_map(place => with_holders(place, known, seen_runs, earlier.numbers))
}

// The earlier messages' stretches that the text has too: the numbers of the messages that each is
// a stretch of, and those that are from a message that somebody in the audience hasn't read.
data EarlierStretches { numbers: Map<Str, List<Int>>, private: List<Str> }

fn earlier_stretches(known: Recollection) -> EarlierStretches {
  var numbers = Map<Str, List<Int>>(), private = List<Str>()
  for number, earlier in known.earlier {
    for place in earlier.delivery.stretches {
      letters = earlier.spelling.letters_at(place)
      if not known.spelling.has(letters) { continue }
      numbers.get_or_insert(letters, []).push(number)
      if not earlier.is_public { private.push(letters) }
    }
  }

  EarlierStretches { numbers, private }
}

// Returns where the text has its own stretches and the private ones, once for each way that it
// writes their figures.
fn places_to_compare(spelling: Spelling, parts: Parts, private: [Str]) -> List<Place> {
  var compared = Set.of(parts.stretches.map(place => spelling.letters_at(place)))
  compared.extend(private)
  var places = List<Place>()
  for letters in compared {
    for _, alike in spelling.places(letters).group_by(place => spelling.figures_at(place)) {
      places.push(alike[0])
    }
  }

  places
}

// Returns none if the sender hasn't seen all of the place's runs, since it then has no copy.
fn with_holders(
  place: Place,
  known: Recollection,
  seen_runs: Runs,
  numbers: Map<Str, List<Int>>,
) -> QuotedStretch? {
  inside = seen_runs.within(place)
  if not covers(inside, place) { return none }
  bringers =
    inside.flat_map(run => known.quote_of(run.passage)?.bringers() else panic("it's a quote"))
  holders = Set.of(bringers + (numbers.get(known.spelling.letters_at(place)) else []))
  rarest = inside.min_by(run => known.count(run.passage)) else panic("it's covered")
  QuotedStretch { place, holders, rarest: rarest.passage }
}

fn covers(runs: [Run], place: Place) -> Bool {
  var end = place.start
  for run in runs {
    if run.place.start <= end { end = max(end, run.place.end) }
  }

  end == place.end
}

// ## Who has had a stretch, and who put it together

// Who has had a stretch with the same figures, and the numbers of the messages whose senders
// hadn't.
data Version { readers: Set<Name> = Set(), origins: List<Int> = [] }

fn has_copy(known: Recollection, stretch: QuotedStretch) -> Bool {
  letters = known.spelling.letters_at(stretch.place)
  stretch.holders.any(number => known.earlier[number].spelling.has(letters))
}

// Returns the stretch's versions by their figures, or none if everybody has had the quoted one.
fn versions_of(known: Recollection, stretch: QuotedStretch) -> Map<Text, Version>? {
  letters = known.spelling.letters_at(stretch.place)
  quoted = known.spelling.figures_at(stretch.place)
  var versions = Map<Text, Version>()
  for number in stretch.holders.keys().sorted() {
    earlier = known.earlier[number]
    if not earlier.spelling.has(letters) { continue }
    for figures in earlier.spelling.figures_of(letters) {
      edit version = versions.get_or_insert(figures, Version {})
      if earlier.is_origin(version.readers) { version.origins.push(number) }
      version.readers.extend(earlier.delivery.readers)
      if figures == quoted and known.audience.all(member => version.readers.has(member)) {
        return none
      }
    }
  }

  versions
}

// Returns a credit for each author of a version that somebody in the audience hasn't had.
fn credits_for_stretch(known: Recollection, stretch: QuotedStretch) -> List<StretchCredit> {
  versions = versions_of(known, stretch) else return []
  letters = known.spelling.letters_at(stretch.place)
  figures = known.spelling.figures_at(stretch.place)
  var credits = List<StretchCredit>()
  for _, version in versions {
    new_readers = known.audience.filter(member => not version.readers.has(member))
    if new_readers.is_empty() { continue }
    for number in version.origins {
      for author in authors_in(known.earlier[number], letters) {
        others = new_readers.filter(reader => reader != author)
        credits.push(StretchCredit {
          letters,
          author,
          new_readers: others,
          figures,
          brought_by: number,
        })
      }
    }
  }

  credits
}

// A stretch is its origin's sender's, unless they had it on loan.
fn authors_in(origin: Earlier, letters: Str) -> List<Name> {
  lenders = origin.delivery.loans
    .filter(loan => origin.spelling.letters_at(loan.place).contains(letters))
    .map(loan => loan.author)
  if lenders.is_empty() { [origin.sender] } else { lenders }
}

// ## Which stretches hold the text

// What a stretch means for one of its authors. Nearly always, a private stretch has runs that hold
// the text already, so it isn't due.
type Verdict =
  | due  // They have to approve the stretch, since its runs don't cover every new reader.
  | asked_for_runs  // They have to approve its runs, and that's enough.
  | no_say  // It's an echo, or they only passed on runs whose own authors have to approve.

// Returns the credits that are due, and a loan for each stretch that somebody else has to approve.
fn judge_stretches(
  sender: Name,
  known: Recollection,
  plan: Plan,
  stretches: [QuotedStretch],
) -> (List<StretchCredit>, List<Loan>) {
  runs = private_runs(known.spelling, plan.credits).sorted_by(((_, place)) => place.start)
  var due = List<StretchCredit>()
  var listed = Set<(Text, Text, Name, List<Name>)>()
  var loans = Set<Loan>()
  for stretch in stretches {
    place = stretch.place
    nearby = starting_in(runs, place)
    for credit in credits_for_stretch(known, stretch) {
      StretchCredit { letters, figures, author, new_readers, .. } = credit
      verdict = verdict_on(credit, place, nearby, known, plan.enclosed)
      if verdict is :due and listed.add((letters, figures, author, new_readers)) {
        due.push(credit)
      }

      if verdict is not :no_say and author != sender { loans.add(Loan { place, author }) }
    }
  }

  (due, longest_loans(loans.keys()))
}

// Returns the runs that start inside the place. They have to be in order.
fn starting_in(runs: [(Credit, Place)], place: Place) -> [(Credit, Place)] {
  first = runs.partition_point(((_, run)) => run.start < place.start)
  last = runs.partition_point(((_, run)) => run.start < place.end)
  runs[first..last]
}

// `runs` are those that hold the text near the stretch, which is at that place.
fn verdict_on(
  credit: StretchCredit,
  place: Place,
  runs: [(Credit, Place)],
  known: Recollection,
  enclosed: [EnclosedMessage],
) -> Verdict {
  StretchCredit { letters, figures, author, new_readers, brought_by, .. } = credit
  free = free_of(enclosed, author, brought_by)
  if is_only_inside(free, known.spelling, letters, figures) { return :no_say }

  // Unless its origin's sender put it together, the runs that came with it say who wrote it.
  origin = known.earlier[brought_by]
  is_composed = origin.delivery.composed.any(it => origin.spelling.letters_at(it) == letters)
  var is_asked = false, covered = Set<Name>()
  for (run, at) in runs {
    stands_for_it = run.author == author or (run.brought_by == brought_by and not is_composed)
    if not stands_for_it or not at.is_within(place) { continue }
    if run.author == author { is_asked = true }
    covered.add(run.author)
    covered.extend(run.new_readers)
  }

  if not new_readers.all(reader => covered.has(reader)) { return :due }
  if is_asked { :asked_for_runs } else { :no_say }
}

// Leaves out each loan that's within another from the same author.
fn longest_loans(loans: [Loan]) -> List<Loan> {
  var kept = List<Loan>()
  for loan in loans.sorted_by(it => (it.author, it.place.start, -it.place.end)) {
    is_inside =
      kept.last() is some(last) and last.author == loan.author and loan.place.is_within(last.place)
    if not is_inside { kept.push(loan) }
  }

  kept
}
