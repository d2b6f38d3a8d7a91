// What a sender remembers that bears on a new message. It all comes from their own records.
import ./drafts { Message }
import ./passages { Passage, Spelling }
import ./records { Matches, MessageRow, Records }
import ./rooms { Name }
import ./sightings { Quote, Source }
import ./trails { Delivery }

// A message in the sender's inbox. If it isn't `is_outlined`, an earlier version saved it, and its
// readers are taken to be those who have had all that the new message quotes from it.
pub data Earlier { sender: Name, spelling: Spelling, delivery: Delivery, is_outlined: Bool }

pub type Recollection {
  pub readonly spelling: Spelling,
  pub readonly quotes: List<Quote>,
  positions: Map<Passage, Int>,  // of each passage in `quotes` and `repeat_counts`
  repeat_counts: List<Int>,

  // These are by their numbers. They include each message that brought one of the quotes' sources,
  // and one with each stretch that the text has, for each set of readers.
  pub readonly earlier: Map<Int, Earlier>,
}

pub fn Recollection.new(records: Records, text: Str) -> Recollection {
  claim every quote in result.quotes {
    quote.passage.is_findable()
      and quote.passage.is_in(text)
      and records.sources(quote.passage) == some(quote.sources)
      and records.first_message(quote.passage) == quote.first_seen
  }

  claim every passage: Passage {
    if passage.is_findable() and passage.is_in(text) and records.sources(passage) is not none {
      any quote in result.quotes { quote.passage == passage }
    }
  }

  claim result.spelling.is_of(text)
  claim every number, earlier in result.earlier {
    earlier.is_of(records.message(number), records.delivery(number))
  }

  recollect(text, records.matches(text))
}

fn recollect(text: Str, take found: Matches) -> Recollection {
  claim result.quotes == found.quotes and result.spelling.is_of(text)
  claim every number, earlier in result.earlier {
    any row in found.messages {
      row.number == number and earlier.is_of(row.message, row.delivery)
    }
  }

  Matches { quotes, repeat_counts, messages } = take found
  readers = readers_by_message(quotes)
  var earlier = Map<Int, Earlier>()
  for row in messages {
    earlier[row.number] = earlier_of(row, readers.get(row.number))
  }

  positions = Map.of_pairs(List.filled_by(quotes.size, at => (quotes[at].passage, at)))
  Recollection { spelling: Spelling(text), quotes, positions, repeat_counts, earlier }
}

pub fn Recollection.quote_of(self, passage: Passage) -> read Quote? {
  @quotes[try @positions.get(passage)]
}

// How many of the sender's messages have had the passage as one of their own.
pub fn Recollection.count(self, passage: Passage) -> Int {
  if @positions.get(passage) is some(at) { 1 + @repeat_counts[at] } else { 0 }
}

pub fn Recollection.numbers(self) -> Set<Int> { Set.of(@earlier.keys()) }

pub fn Recollection.add(edit self, rows: [MessageRow]) {
  for row in rows { @earlier[row.number] = earlier_of(row, none) }
}

pub proof fn is_recalled_alike(a: Records, b: Records, text: Str) {
  require a.is_same_as(b)
  claim if Recollection(a, text) returns in_a and Recollection(b, text) returns in_b {
    identical(in_a, in_b)
  }

  records.same_matches(a, b, text)
}

pub spec fn Earlier.is_of(self, found: Message?, saved: Delivery?) -> Bool {
  found is some(message)
    and @spelling.is_of(message.text)
    and saved == if @is_outlined { some(@delivery) } else { none }
}

fn earlier_of(row: MessageRow, readers: List<Name>?) -> Earlier {
  claim result.is_of(row.message, row.delivery)

  message = row.message else panic("passages are in messages")
  delivery = row.delivery else Delivery {
    readers: readers else panic("a message with no outline is found by a source that it brought"),
    stretches: [],
    composed: [],
    loans: [],
  }

  Earlier {
    sender: message.sender,
    spelling: Spelling(message.text),
    delivery,
    is_outlined: row.delivery is not none,
  }
}

// Returns who has had all of the quotes that each message brought.
fn readers_by_message(quotes: [Quote]) -> Map<Int, List<Name>> {
  var readers = Map<Int, List<Name>>()
  for quote in quotes {
    for number, sources in quote.sources.group_by(source => quote.brought_by(source)) {
      had = sources.flat_map(source => source.readers)
      readers.get_or_insert_by(number, () => copy had).retain(name => had.has(name))
    }
  }

  readers
}

// A source that was saved without its figures has those of the message that brought it.
pub fn Recollection.figures_of(self, quote: Quote, source: Source) -> Text {
  claim quote.passage.has_digit() or result == ""

  if not quote.passage.has_digit() { return "" }
  if source.figures != "" { return source.figures }
  first = @earlier[quote.brought_by(source)].spelling
  first.figures_at(first.first_place(Str(quote.passage)))
}
