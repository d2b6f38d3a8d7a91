// The index of passages: who has seen each one, who wrote it, and who else has read it.
//
// Each person has rows of their own, which are only written when a message reaches them. So a row
// holds what that person knows and no more. If two sides happen to use the same words in private,
// neither side's rows show it.
import server/store
import ./passages { Passage }
import ./rooms { Name }

// One author of a passage, and those who are known to have had it from them. A passage has more
// than one source if several people came up with it separately.
pub data Source { author: Name, readers: List<Name> }

// `first_seen` is the number of a message in the person's own inbox.
data Sighting { first_seen: Int, sources: List<Source> }

// A passage that a message repeats, with the sources that its sender knows of.
pub data Quote { passage: Passage, sources: List<Source> }

pub type Sightings { rows: store.Table<(Name, Passage), Sighting> = store.Table() }
pub Sightings is store.Tables

pub fn Sightings.new() -> Sightings { Sightings {} }

// The passage's sources, if the person has seen it.
pub spec fn Sightings.sources(self, person: Name, passage: Passage) -> List<Source>? {
  @rows.row((person, passage))?.sources
}

pub spec fn Sightings.knows_author(self, person: Name, passage: Passage, author: Name) -> Bool {
  @sources(person, passage) is some(sources) and any source in sources { source.author == author }
}

// Returns those of the candidates that the person has seen.
pub fn Sightings.recall(self, person: Name, candidates: [Passage]) -> List<Quote> {
  claim every quote in result {
    candidates.has(quote.passage) and @sources(person, quote.passage) == some(quote.sources)
  }

  claim every passage in candidates {
    if @sources(person, passage) is some(sources) { result.has(Quote { passage, sources }) }
  }

  rows = candidates.map(passage => (passage, @rows.get((person, passage))))
  quotes_among(rows)
}

fn quotes_among(rows: [(Passage, Sighting?)]) -> List<Quote> {
  rows.filter_map(((passage, sighting)) => Quote { passage, sources: (try sighting).sources })
}

// Returns the number of the first message in which the person saw the passage.
pub fn Sightings.first_seen(self, person: Name, passage: Passage) -> Int? {
  @rows.get((person, passage))?.first_seen
}

// Records that the person has seen the passage, in their message with that number.
pub fn Sightings.record(edit self, person: Name, number: Int, passage: Passage, source: Source) {
  claim @knows_author(person, passage, source.author)
  claim every known: Passage {
    every author: Name {
      if (old self).knows_author(person, known, author) { @knows_author(person, known, author) }
    }
  }

  claim @rows.differs_only_at(old @rows, (person, passage))

  var sighting = @rows.get((person, passage)) else Sighting { first_seen: number, sources: [] }
  if edit sighting.sources.first_where(known => known.author == source.author) is some(known) {
    for reader in source.readers { known.readers.push_unique(reader) }
  } else {
    sighting.sources.push(source)
  }

  @rows.put((person, passage), sighting)
}
