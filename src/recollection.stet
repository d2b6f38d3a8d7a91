// What a sender remembers that bears on a new message. It all comes from their own inbox and rows.
import ./drafts { Message }
import ./inboxes { Inboxes }
import ./passages { Passage, Spelling }
import ./rooms { Name }
import ./sightings { Quote, Sightings, Source }
import ./trails { Delivery, Trails }

// A message in the sender's inbox. If it isn't `is_outlined`, an earlier version saved it, and its
// readers are taken to be those who have had all that the new message quotes from it.
pub data Earlier { sender: Name, spelling: Spelling, delivery: Delivery, is_outlined: Bool }

pub type Recollection {
  pub readonly spelling: Spelling,
  pub readonly quotes: List<Quote>,
  positions: Map<Passage, Int>,  // of each passage in `quotes` and `repeats`
  repeats: List<Int>,

  // These are by their numbers. They include each message that brought one of the quotes' sources,
  // and one with each stretch that the text has, for each set of readers.
  pub readonly earlier: Map<Int, Earlier>,
}

pub fn Recollection.new(
  seen: Sightings,
  paths: Trails,
  received: Inboxes,
  person: Name,
  text: Str,
) -> Recollection {
  claim every quote in result.quotes {
    quote.passage.is_findable()
      and quote.passage.is_in(text)
      and seen.sources(person, quote.passage) == some(quote.sources)
      and seen.first_message(person, quote.passage) == quote.first_seen
  }

  claim every passage: Passage {
    if passage.is_findable() and passage.is_in(text) and seen.sources(person, passage) is not none {
      any quote in result.quotes { quote.passage == passage }
    }
  }

  claim result.spelling.is_of(text)
  claim every number, earlier in result.earlier {
    earlier.is_of(received.message(person, number), paths.delivery(person, number))
  }

  claim fetch(seen, paths, received, person, text) returns _
  spec found = fetch(seen, paths, received, person, text)
  claim recollect(text, found) returns _ and identical(result, recollect(text, found))

  recollect(text, fetch(seen, paths, received, person, text))
}

// The rows that a recollection is made from.
data Found { quotes: List<Quote>, repeats: List<Int>, rows: List<Row> }

fn fetch(seen: Sightings, paths: Trails, received: Inboxes, person: Name, text: Str) -> Found {
  quotes = seen.recall(person, passages.candidates_in(text))
  quoted = passages_of(quotes)
  numbers = numbers_for(quotes, paths.anchored_at(person, quoted))
  Found {
    repeats: paths.count_repeats(person, quoted),
    rows: read(paths, received, person, numbers),
    quotes,
  }
}

fn passages_of(quotes: [Quote]) -> List<Passage> { quotes.map(quote => quote.passage) }

fn numbers_for(quotes: [Quote], anchored: [Int]) -> List<Int> {
  Set.of(quotes.flat_map(quote => quote.bringers()) + anchored).keys()
}

fn recollect(text: Str, take found: Found) -> Recollection {
  claim result.quotes == found.quotes and result.spelling.is_of(text)
  claim every number, earlier in result.earlier {
    any row in found.rows {
      row.number == number and earlier.is_of(row.message, row.delivery)
    }
  }

  Found { quotes, repeats, rows } = take found
  readers = readers_by_message(quotes)
  var earlier = Map<Int, Earlier>()
  for row in rows {
    earlier[row.number] = earlier_of(row, readers.get(row.number))
  }

  positions = Map.of_pairs(List.filled_by(quotes.size, at => (quotes[at].passage, at)))
  Recollection { spelling: Spelling(text), quotes, positions, repeats, earlier }
}

pub fn Recollection.quote_of(self, passage: Passage) -> read Quote? {
  @quotes[try @positions.get(passage)]
}

// How many of the sender's messages have had the passage as one of their own.
pub fn Recollection.count(self, passage: Passage) -> Int {
  if @positions.get(passage) is some(at) { 1 + @repeats[at] } else { 0 }
}

// Returns those of the numbers whose messages it doesn't have, once each.
pub fn Recollection.missing_among(self, numbers: [Int]) -> List<Int> {
  Set.of(numbers).keys().filter(number => not @earlier.has(number))
}

pub fn Recollection.add(edit self, rows: [Row]) {
  for row in rows { @earlier[row.number] = earlier_of(row, none) }
}

// A recollection depends on nobody's rows or inbox but that person's.
pub proof fn is_recalled_alike(
  a: Sightings,
  b: Sightings,
  paths_in_a: Trails,
  paths_in_b: Trails,
  received_in_a: Inboxes,
  received_in_b: Inboxes,
  person: Name,
  text: Str,
) {
  require a.is_same_for(b, person), paths_in_a.is_same_for(paths_in_b, person)
  require received_in_a.of(person) == received_in_b.of(person)
  claim if Recollection(a, paths_in_a, received_in_a, person, text) returns in_a
      and Recollection(b, paths_in_b, received_in_b, person, text) returns in_b {
    identical(in_a, in_b)
  }

  quotes = a.recall(person, passages.candidates_in(text))
  prove quotes == b.recall(person, passages.candidates_in(text))
  trails.same_rows_lead_alike(paths_in_a, paths_in_b, person, passages_of(quotes))

  // The same rows lead to the same messages, which are in the person's own inbox.
  numbers = numbers_for(quotes, paths_in_a.anchored_at(person, passages_of(quotes)))
  is_read_alike(paths_in_a, paths_in_b, received_in_a, received_in_b, person, numbers)
}

// What's saved of one of a person's messages.
pub data Row { number: Int, message: Message?, delivery: Delivery? }

pub fn read(paths: Trails, received: Inboxes, person: Name, numbers: [Int]) -> List<Row> {
  numbers.map(number => Row {
    number,
    message: received.message(person, number),
    delivery: paths.delivery(person, number),
  })
}

pub proof fn is_read_alike(
  paths_in_a: Trails,
  paths_in_b: Trails,
  received_in_a: Inboxes,
  received_in_b: Inboxes,
  person: Name,
  numbers: [Int],
) {
  require paths_in_a.is_same_for(paths_in_b, person)
  require received_in_a.of(person) == received_in_b.of(person)
  claim read(paths_in_a, received_in_a, person, numbers)
    == read(paths_in_b, received_in_b, person, numbers)
}

pub spec fn Earlier.is_of(self, found: Message?, saved: Delivery?) -> Bool {
  found is some(message)
    and @spelling.is_of(message.text)
    and saved == if @is_outlined { some(@delivery) } else { none }
}

fn earlier_of(row: Row, readers: List<Name>?) -> Earlier {
  claim result.is_of(row.message, row.delivery)

  message = row.message else panic("passages are in messages")
  delivery = row.delivery else Delivery {
    readers: readers else panic("a message with no outline is found by a source that it brought"),
    stretches: [],
    composed: [],
    loans: [],
  }

  Earlier {
    sender: message.sender,
    spelling: Spelling(message.text),
    delivery,
    is_outlined: row.delivery is not none,
  }
}

// Returns who has had all of the quotes that each message brought.
fn readers_by_message(quotes: [Quote]) -> Map<Int, List<Name>> {
  var readers = Map<Int, List<Name>>()
  for quote in quotes {
    for number, sources in quote.sources.group_by(source => quote.brought_by(source)) {
      had = sources.flat_map(source => source.readers)
      readers.get_or_insert_by(number, () => copy had).retain(name => had.has(name))
    }
  }

  readers
}

// A source that was saved without its figures has those of the message that brought it.
pub fn Recollection.figures_of(self, quote: Quote, source: Source) -> Text {
  claim quote.passage.has_digit() or result == ""

  if not quote.passage.has_digit() { return "" }
  if source.figures != "" { return source.figures }
  first = @earlier[quote.brought_by(source)].spelling
  first.figures_at(first.first_place(Str(quote.passage)))
}
