// Chooses the words of a HELD and an ASK. An author is never shown the held message, since the rest
// of it may be just as private. They're shown the quoted words from messages in their own inbox.
import ./drafts { Credit, Draft, Message, Reason, StretchCredit }
import ./inboxes { Notice }
import ./legacy
import ./passages { Place, Spelling, Term }
import ./records { Records }
import ./rooms { Name }
import ./secrets { Secret }
import ./sightings { Sighting }

// ## What the sender is told

pub fn held_notice(draft: Draft) -> Notice {
  :held(draft.message.room, draft.awaited_authors(), held_words(draft))
}

fn held_words(draft: Draft) -> List<Text> {
  held = Spelling(draft.message.text)
  var quoted = List<Place>(), terms = List<Term>()
  for reason in draft.unapproved() {
    match reason {
      :passage(credit) => quoted.push(place_of(credit, held))
      :stretch(credit) => quoted.push(place_of_stretch(credit, held))
      :secret(exposure) => terms.push(exposure.secret.term)
    }
  }

  passages.excerpts(draft.message.text, quoted, terms)
}

fn place_of(credit: Credit, held: Spelling) -> Place {
  credit.places_in(held).first() else legacy.place_of(credit, held)
}

fn place_of_stretch(credit: StretchCredit, held: Spelling) -> Place {
  held.places_with(credit.letters, credit.figures)[0]
}

// ## What an author is asked

// Returns the ask for the person whose records these are.
pub fn ask_notice(records: Records, draft: Draft) -> Notice {
  claim result is :ask(_, _, _, excerpts)
    and every excerpt in excerpts { records.has_excerpt(excerpt) }

  // `same_ask` compares two calls, and its proof can't see this body. So this says that the records
  // are only used through the two functions that are proved to agree.
  spec asked = reasons_of(records.person, draft)
  spec held = Spelling(draft.message.text)
  claim as_first_seen(records, held, asked) returns _ and as_marked(records, asked) returns _
  claim result is :ask(room, sender, readers, excerpts)
    and (room, sender, readers) == (draft.message.room, draft.message.sender, readers_for(asked))
    and excerpts == as_first_seen(records, held, asked) + as_marked(records, asked)

  reasons = reasons_of(records.person, draft)
  words =
    as_first_seen(records, Spelling(draft.message.text), reasons) + as_marked(records, reasons)
  :ask(draft.message.room, draft.message.sender, readers_for(reasons), words)
}

fn reasons_of(author: Name, draft: Draft) -> List<Reason> {
  draft.unapproved().filter(reason => reason.author() == author)
}

fn readers_for(reasons: [Reason]) -> List<Name> {
  rooms.sorted_names(reasons.flat_map(reason => reason.new_readers()))
}

// Returns the quoted words as they appear in the author's own inbox.
fn as_first_seen(records: Records, held: Spelling, reasons: [Reason]) -> List<Text> {
  claim every excerpt in result { records.has_excerpt(excerpt) }

  quotes = find_quotes(records, held, reasons)
  excerpts_for(quotes, held, records.messages(numbers_of(quotes)))
}

// Returns each secret's words, from the message in which its owner marked it.
fn as_marked(records: Records, reasons: [Reason]) -> List<Text> {
  claim every excerpt in result { records.has_excerpt(excerpt) }

  terms_in(secrets_in(reasons).map(secret => (records.message(secret.marked_in), secret.term)))
}

fn secrets_in(reasons: [Reason]) -> List<Secret> {
  reasons.filter_map(reason => if reason is :secret(exposure) { exposure.secret } else { none })
}

fn terms_in(marked: [(Message?, Term)]) -> List<Text> {
  claim every excerpt in result {
    any each in marked {
      each.0 is some(message) and passages.is_excerpt(excerpt, message.text)
    }
  }

  marked.flat_map(((message, term)) => {
    passages.excerpts(message?.text else panic("terms are in messages"), [], [term])
  })
}

// ## Which of the author's messages have a quote

// Some words that an author is asked about.
data AskedQuote {
  place: Place,   // where the held text has them
  written: Text,  // their letters as the author has them, which differ if they were respaced
  first: Int,     // the author's first message that has them
  later: Int?,    // the first that has them with the quoted figures, if that's another one
}

fn find_quotes(records: Records, held: Spelling, reasons: [Reason]) -> List<AskedQuote> {
  // A stretch has no row, so it's looked for in each message that its author sent. Few holds have
  // one.
  sent = if has_stretch(reasons) { records.sent_messages() } else { [] }
  quotes_from(held, reasons, reasons.map(reason => sighting_for(records, reason)), sent)
}

fn has_stretch(reasons: [Reason]) -> Bool { reasons.any(reason => reason is :stretch(_)) }

fn sighting_for(records: Records, reason: Reason) -> Sighting? {
  if reason is :passage(credit) { records.sighting(credit.authors_passage()) } else { none }
}

fn quotes_from(
  held: Spelling,
  reasons: [Reason],
  found: [Sighting?],
  sent: [(Int, Text)],
) -> List<AskedQuote> {
  spelled = sent.map(((number, text)) => (number, Spelling(text)))
  var quotes = List<AskedQuote>()
  for at, reason in reasons {
    match reason {
      :passage(credit) => quotes.push(quote_of_passage(credit, held, found[at]))
      :stretch(credit) => quotes.push(quote_of_stretch(credit, held, spelled))
      :secret(_) => {}  // `as_marked` shows these.
    }
  }

  quotes
}

fn quote_of_passage(credit: Credit, held: Spelling, found: Sighting?) -> AskedQuote {
  sighting = found else panic("an author has seen their own passage")
  first = sighting.first_seen
  exact = sighting.sources.first_where(source => source.figures == credit.figures)
  later = if exact is some(source) and source.since > first { some(source.since) } else { none }
  AskedQuote {
    place: place_of(credit, held),
    written: Text(credit.authors_passage()),
    first,
    later,
  }
}

fn quote_of_stretch(credit: StretchCredit, held: Spelling, sent: [(Int, Spelling)]) -> AskedQuote {
  StretchCredit { letters, figures, .. } = credit
  first = sent.first_where(each => each.1.has(letters))?.0
    else panic("an author has sent their own stretch")
  exact =
    sent.first_where(each => each.1.has(letters) and each.1.figures_of(letters).has(figures))?.0
  later = if exact == first { none } else { exact }
  AskedQuote { place: place_of_stretch(credit, held), written: letters, first, later }
}

fn numbers_of(quotes: [AskedQuote]) -> List<Int> {
  sorted_numbers(quotes.map(quote => quote.first) + quotes.filter_map(quote => quote.later))
}

fn sorted_numbers(numbers: [Int]) -> List<Int> { Set.of(numbers).keys().sorted() }

// ## Where in those messages it's shown

fn excerpts_for(quotes: [AskedQuote], held: Spelling, messages: [Message?]) -> List<Text> {
  claim every excerpt in result {
    any found in messages {
      found is some(message) and passages.is_excerpt(excerpt, message.text)
    }
  }

  texts = messages.map(message => message?.text else panic("passages are in messages"))
  shown = places_for(quotes, held, numbers_of(quotes), texts.map(text => Spelling(text)))
  var excerpts = List<Text>()
  for at, text in texts { excerpts.append(passages.excerpts(text, shown[at], [])) }

  excerpts
}

// Returns the places to show in each of the messages, which have those numbers.
fn places_for(
  quotes: [AskedQuote],
  held: Spelling,
  numbers: [Int],
  spellings: [Spelling],
) -> List<List<Place>> {
  index_of = Map.of_pairs(List.filled_by(numbers.size, at => (numbers[at], at)))
  choices = Choices {
    spellings,
    firsts: sorted_numbers(quotes.map(quote => quote.first)).map(number => index_of[number]),
    laters: sorted_numbers(quotes.filter_map(quote => quote.later)).map(number => index_of[number]),
  }

  var shown = List.filled(numbers.size, List<Place>())
  for AskedQuote { place: quoted, written, first, .. } in quotes {
    // An author who hasn't seen the words as they were quoted is shown them as they wrote them.
    own = index_of[first]
    (at, place) =
      choices.find_as_quoted(held, quoted, own) else (own, spellings[own].first_place(written))
    shown[at].push(place)

    // A respaced run may start or end inside a word, so it's shown with what it came from.
    if written != held.letters_at(quoted) and held.has(written) {
      shown[at].extend(spellings[at].places(written).first_items(1))
    }
  }

  shown
}

// The messages that an ask can show, and the positions of those that are some quote's `first` or
// `later`.
data Choices { spellings: [Spelling], firsts: List<Int>, laters: List<Int> }

// Returns a message that has the quote with the same figures, and where. `own` is its `first`.
fn Choices.find_as_quoted(self, held: Spelling, quote: Place, own: Int) -> (Int, Place)? {
  // A message that's shown for its figures shows the words around them too, so they're in one
  // piece.
  if @find_among(@laters, held, quote) is some(found) { return found }

  // Its own message may have another figure next to the words, and another quote's the right one.
  @find_among([own], held, quote) else @find_among(@firsts, held, quote)
}

fn Choices.find_among(self, positions: [Int], held: Spelling, quote: Place) -> (Int, Place)? {
  for at in positions {
    spelling = @spellings[at]
    for place in spelling.places(held.letters_at(quote)) {
      if spelling.has_figures_of(place, held, quote) { return (at, place) }
    }
  }

  none
}

// ## An ask depends on nobody's records but its author's

pub proof fn same_ask(a: Records, b: Records, draft: Draft) {
  require a.is_same_as(b)
  claim if ask_notice(a, draft) returns in_a and ask_notice(b, draft) returns in_b { in_a == in_b }

  records.same_lookups(a, b)
  same_words(a, b, Spelling(draft.message.text), reasons_of(a.person, draft))
}

proof fn same_words(a: Records, b: Records, held: Spelling, reasons: [Reason]) {
  require a.is_same_as(b)
  claim if as_first_seen(a, held, reasons) returns in_a
      and as_first_seen(b, held, reasons) returns in_b {
    in_a == in_b
  }

  records.same_lookups(a, b)
  same_quotes(a, b, held, reasons)
}

proof fn same_quotes(a: Records, b: Records, held: Spelling, reasons: [Reason]) {
  require a.is_same_as(b)
  claim if find_quotes(a, held, reasons) returns in_a
      and find_quotes(b, held, reasons) returns in_b {
    in_a == in_b
  }

  records.same_lookups(a, b)
}
