// What a sender remembers that bears on a new message. It all comes from their own records.
import ./legacy
import ./passages { Passage, Spelling }
import ./records { Matches, MessageRow, Records }
import ./rooms { Name }
import ./sightings { Match, Source }
import ./trails { Delivery }

pub type Recollection {
  pub readonly spelling: Spelling,  // of the new message
  pub readonly audience: List<Name>,
  pub readonly quotes: List<Quote>,
  positions: Map<Passage, Int>,  // of each passage in `quotes` and `repeat_counts`
  repeat_counts: List<Int>,

  // These are by their numbers. They include each message that brought one of the quotes' sources,
  // and one with each stretch that the text has, for each set of readers.
  pub readonly earlier: Map<Int, Earlier>,
}

pub fn Recollection.new(records: Records, text: Str, audience: [Name]) -> Recollection {
  claim every quote in result.quotes {
    quote.passage.is_findable() and quote.passage.is_in(text) and quote.is_in(records, audience)
  }

  claim every passage: Passage {
    if passage.is_findable() and passage.is_in(text) and records.sources(passage) is not none {
      any quote in result.quotes { quote.passage == passage }
    }
  }

  claim result.spelling.is_of(text) and result.audience == audience
  claim every number, earlier in result.earlier {
    records.message_at(number) is some(message)
      and earlier.is_of(message.text, records.delivery(number), audience)
  }

  recollect(text, audience, records.matches(text))
}

fn recollect(text: Str, audience: [Name], found: Matches) -> Recollection {
  claim result.spelling.is_of(text) and result.audience == audience
  claim every quote in result.quotes {
    any each in found.passages { quote.is_of(each, audience) }
  }

  claim every each in found.passages {
    any quote in result.quotes { quote.passage == each.passage }
  }

  claim every number, earlier in result.earlier {
    any row in found.messages {
      row.number == number
        and row.message is some(message)
        and earlier.is_of(message.text, row.delivery, audience)
    }
  }

  guessed_readers = legacy.guess_readers(found)
  var earlier = Map<Int, Earlier>()
  for row in found.messages {
    earlier[row.number] = earlier_of(row, audience) else legacy.earlier_of(row, guessed_readers)
  }

  quotes = found.passages.map(each => quote_for(each, earlier, audience))
  Recollection {
    spelling: Spelling(text),
    audience,
    positions: Map.of_pairs(List.filled_by(quotes.size, at => (quotes[at].passage, at))),
    quotes,
    repeat_counts: found.repeat_counts,
    earlier,
  }
}

pub fn Recollection.quote_of(self, passage: Passage) -> read Quote? {
  @quotes[try @positions.get(passage)]
}

// How many of the sender's messages have had the passage as one of their own.
pub fn Recollection.count(self, passage: Passage) -> Int {
  if @positions.get(passage) is some(at) { 1 + @repeat_counts[at] } else { 0 }
}

pub fn Recollection.numbers(self) -> Set<Int> { Set.of(@earlier.keys()) }

// Adds messages that the trails have led to.
pub fn Recollection.add(edit self, rows: [MessageRow]) {
  for row in rows {
    @earlier[row.number] = earlier_of(row, @audience) else panic("a trail has a delivery")
  }
}

pub proof fn is_recalled_alike(a: Records, b: Records, text: Str, audience: [Name]) {
  require a.is_same_as(b)
  claim if Recollection(a, text, audience) returns in_a
      and Recollection(b, text, audience) returns in_b {
    identical(in_a, in_b)
  }

  records.same_matches(a, b, text)
}

// ## Quotes

// A passage that the new message repeats, and who wrote it.
pub type Quote { pub readonly passage: Passage, pub readonly sources: List<QuoteSource> }
  claim @passage.has_digit() or every source in @sources { source.figures == "" }

// One author of a quote, and how far it has gone from them.
pub data QuoteSource {
  author: Name,
  figures: Text,            // as they wrote them, which is empty just if there are no digits
  original: Passage?,       // as in a Source
  brought_by: Int,          // the sender's message that brought it
  is_shared: Bool,          // whether the whole audience has had it from them
  new_readers: List<Name>,  // those in the audience who haven't, apart from the author
  is_legacy: Bool = false,  // see legacy.stet
}

pub fn Quote.bringers(self) -> List<Int> { @sources.map(source => source.brought_by) }

fn quote_for(found: Match, earlier: Map<Int, Earlier>, audience: [Name]) -> Quote {
  claim result.is_of(found, audience)

  Quote {
    passage: found.passage,
    sources: found.sources.map(saved => source_for(saved, found, earlier, audience)),
  }
}

fn source_for(
  saved: Source,
  found: Match,
  earlier: Map<Int, Earlier>,
  audience: [Name],
) -> QuoteSource {
  claim result.is_of(saved, found.first_seen, audience)
  claim found.passage.has_digit() or result.figures == ""
  claim if found.passage.has_digit() and not saved.figures.is_empty() {
    result.figures == saved.figures and not result.is_legacy
  }

  var source = QuoteSource {
    author: saved.author,
    figures: "",
    original: saved.original,
    brought_by: legacy.brought_by(saved, found.first_seen),
    is_shared: saved.covers(audience),
    new_readers: audience.filter(
      reader => reader != saved.author and not saved.has_reached(reader)
    ),
  }

  if found.passage.has_digit() {
    source.figures = saved.figures
    legacy.add_figures(edit source, found.passage, earlier[source.brought_by].spelling)
  }

  source
}

// Whether it has just the sources that the records have for its passage.
pub spec fn Quote.is_in(self, records: Records, audience: [Name]) -> Bool {
  records.sources(@passage) is some(saved)
    and records.first_message(@passage) is some(first)
    and @has_sources(saved, first, audience)
}

spec fn Quote.is_of(self, found: Match, audience: [Name]) -> Bool {
  @passage == found.passage and @has_sources(found.sources, found.first_seen, audience)
}

pub spec fn Quote.has_sources(self, saved: [Source], first: Int, audience: [Name]) -> Bool {
  (every each in saved {
    any source in @sources { source.is_of(each, first, audience) }
  })
    and every source in @sources {
      any each in saved { source.is_of(each, first, audience) }
    }
}

spec fn QuoteSource.is_of(self, saved: Source, first: Int, audience: [Name]) -> Bool {
  @author == saved.author
    and @original == saved.original
    and @brought_by == max(saved.since, first)
    and @is_shared == (every reader in audience { saved.has_reached(reader) })
    and (every reader in audience {
      reader == @author or saved.has_reached(reader) or @new_readers.has(reader)
    })
    and (@new_readers.is_empty() or not @is_shared)
}

// ## Earlier messages

// A message in the sender's inbox.
pub data Earlier {
  sender: Name,
  spelling: Spelling,
  delivery: Delivery,
  is_public: Bool,             // whether the new message's whole audience has read it
  can_be_origin: Bool = true,  // see legacy.stet
}

// Whether a stretch in it started there, given who had had that stretch before.
pub fn Earlier.is_origin(self, earlier_readers: Set<Name>) -> Bool {
  @can_be_origin and not earlier_readers.has(@sender)
}

// Returns none if the message has no delivery.
fn earlier_of(row: MessageRow, audience: [Name]) -> Earlier? {
  claim (result is none) == (row.delivery is none)
  claim if result is some(earlier) {
    row.message is some(message) and earlier.is_of(message.text, row.delivery, audience)
  }

  delivery = try row.delivery
  message = row.message else panic("passages are in messages")
  is_public = audience.all(member => delivery.readers.has(member))
  Earlier { sender: message.sender, spelling: Spelling(message.text), delivery, is_public }
}

pub spec fn Earlier.is_of(self, text: Str, saved: Delivery?, audience: [Name]) -> Bool {
  @spelling.is_of(text) and match saved {
    some(delivery) => @delivery == delivery
      and @is_public == every member in audience { delivery.readers.has(member) }
    none => not @is_public
  }
}
