// The index of passages: who has seen each one, who wrote it, and who else has read it.
//
// Each person has rows of their own, which are only written when a message reaches them. So a row
// holds what that person knows and no more. If two sides happen to use the same words in private,
// neither side's rows show it.
import server/store
import ./passages { Passage }
import ./rooms { Name }

// One author of a passage, and those who are known to have had it from them. A passage has more
// than one source if several people came up with it separately, or it was written with other
// figures.
pub data Source {
  author: Name,
  readers: List<Name>,

  // As `Spelling.figures_at` gives them, and the person's message that brought this source. Legacy
  // data lacks both (see legacy.stet).
  figures: Text = "",
  since: Int = 0,

  // What the author wrote, if they've been credited with words or figures that they haven't seen.
  original: Passage? = none,

  // Those who have only had it inside something longer, and so have no row for it.
  passed_to: List<Name> = [],
}

pub fn Source.has_reached(self, person: Name) -> Bool {
  @readers.has(person) or @passed_to.has(person)
}

pub fn Source.covers(self, audience: [Name]) -> Bool {
  audience.all(person => @has_reached(person))
}

// `first_seen` is the number of a message in the person's own inbox.
pub data Sighting { first_seen: Int, sources: List<Source> }

// A passage that a text repeats, with the person's row for it.
pub data Match { passage: Passage, first_seen: Int, sources: List<Source> }

pub type Sightings { rows: store.Table<(Name, Passage), Sighting> = store.Table() }
pub Sightings is store.Tables

pub fn Sightings.new() -> Sightings { Sightings {} }

// The number of the first message in which the person saw the passage, if they have.
pub spec fn Sightings.first_message(self, person: Name, passage: Passage) -> Int? {
  @rows.row((person, passage))?.first_seen
}

// The passage's sources, if the person has seen it.
pub spec fn Sightings.sources(self, person: Name, passage: Passage) -> List<Source>? {
  @rows.row((person, passage))?.sources
}

pub spec fn Sightings.knows_author(self, person: Name, passage: Passage, author: Name) -> Bool {
  @sources(person, passage) is some(sources) and any source in sources { source.author == author }
}

// Whether the person's rows are the same in both.
pub spec fn Sightings.is_same_for(self, other: Sightings, person: Name) -> Bool {
  every passage: Passage {
    @sources(person, passage) == other.sources(person, passage)
      and @first_message(person, passage) == other.first_message(person, passage)
  }
}

pub spec fn Sightings.keeps_authors_of(self, earlier: Sightings) -> Bool {
  every person: Name {
    every passage: Passage {
      every author: Name {
        if earlier.knows_author(person, passage, author) { @knows_author(person, passage, author) }
      }
    }
  }
}

// Whether the person's records say that the reader has had the passage from that author.
pub spec fn Sightings.knows_reader(
  self,
  person: Name,
  passage: Passage,
  author: Name,
  reader: Name,
) -> Bool {
  @sources(person, passage) is some(sources) and lists(sources, author, reader)
}

spec fn lists(sources: [Source], author: Name, reader: Name) -> Bool {
  any source in sources { source.author == author and source.lists(reader) }
}

pub spec fn Source.lists(self, reader: Name) -> Bool {
  @readers.has(reader) or @passed_to.has(reader) or (reader == @author and @original is none)
}

// Returns those of the candidates that the person has seen.
pub fn Sightings.recall(self, person: Name, candidates: [Passage]) -> List<Match> {
  claim every found in result {
    candidates.has(found.passage)
      and @sources(person, found.passage) == some(found.sources)
      and @first_message(person, found.passage) == found.first_seen
  }

  claim every passage in candidates {
    if @sources(person, passage) is some(sources) {
      any found in result { found.passage == passage and found.sources == sources }
    }
  }

  rows = candidates.map(passage => (passage, @rows.get((person, passage))))
  matches_among(rows)
}

fn matches_among(rows: [(Passage, Sighting?)]) -> List<Match> {
  rows.filter_map(((passage, found)) => {
    Sighting { first_seen, sources } = try found
    Match { passage, first_seen, sources }
  })
}

pub fn Sightings.seen_among(self, person: Name, wanted: [Passage]) -> Set<Passage> {
  claim every passage: Passage {
    result.has(passage) == (wanted.has(passage) and @sources(person, passage) is not none)
  }

  Set.of(wanted.filter(passage => @rows.has((person, passage))))
}

pub fn Sightings.get(self, person: Name, passage: Passage) -> Sighting? {
  @rows.get((person, passage))
}

// Records that the person has seen the passage, in their message with that number.
pub fn Sightings.record(edit self, person: Name, number: Int, passage: Passage, source: Source) {
  claim @knows_author(person, passage, source.author)
  claim @keeps_authors_of(old self)
  claim every author: Name {
    every reader: Name {
      if @knows_reader(person, passage, author, reader) {
        (old self).knows_reader(person, passage, author, reader) or lists([source], author, reader)
      }
    }
  }

  claim @first_message(person, passage) == ((old self).first_message(person, passage) else number)
  claim @sources(person, passage) == sources_with((old self).sources(person, passage), source)
  claim @rows.differs_only_at(old @rows, (person, passage))

  earlier = @rows.get((person, passage)) else Sighting { first_seen: number, sources: [] }
  sources = with_source(copy earlier.sources, source)

  // A phrase that's repeated to the same readers changes nothing, and isn't saved again.
  if sources != earlier.sources {
    @rows.put((person, passage), Sighting { ..earlier, sources })
  }
}

// Records that the passage has gone to the source's readers inside something longer. That only
// changes the person's own source, or one that lists the sender. Otherwise they could tell that the
// sender had it too.
pub fn Sightings.pass_on(edit self, person: Name, passage: Passage, sender: Name, sent: Source) {
  claim @keeps_authors_of(old self)
  claim every author: Name {
    every reader: Name {
      if @knows_reader(person, passage, author, reader) {
        (old self).knows_reader(person, passage, author, reader) or lists([sent], author, reader)
      }
    }
  }

  claim @first_message(person, passage) == (old self).first_message(person, passage)
  claim @sources(person, passage)
    == sources_passed_on((old self).sources(person, passage), person, sender, sent)
  claim @rows.differs_only_at(old @rows, (person, passage))

  var sighting = @rows.get((person, passage)) else return
  sighting.sources = passed_on(take sighting.sources, person, sender, sent)
  @rows.put((person, passage), sighting)
}

// What `pass_on` makes of a row's sources. Only claims call this.
pub fn sources_passed_on(
  earlier: List<Source>?,
  person: Name,
  sender: Name,
  sent: Source,
) -> List<Source>? {
  passed_on(try earlier, person, sender, sent)
}

fn passed_on(take sources: List<Source>, person: Name, sender: Name, sent: Source) -> List<Source> {
  claim every earlier in sources {
    any known in result { known.author == earlier.author }
  }

  claim every author: Name {
    every reader: Name {
      if lists(result, author, reader) {
        lists(sources, author, reader) or lists([sent], author, reader)
      }
    }
  }

  if edit sources.first_where(
    it => it.is_like(sent) and (it.readers.has(sender) or it.author == person)
  ) is some(known) {
    add_names(edit known.passed_to, sent.readers.filter(name => not known.readers.has(name)))
  }

  sources
}

// What `record` makes of a row's sources. Only claims call this.
pub fn sources_with(earlier: List<Source>?, source: Source) -> List<Source>? {
  with_source(earlier else [], source)
}

fn with_source(take sources: List<Source>, source: Source) -> List<Source> {
  claim any known in result { known.author == source.author }
  claim every earlier in sources {
    any known in result { known.author == earlier.author }
  }

  claim every author: Name {
    every reader: Name {
      if lists(result, author, reader) {
        lists(sources, author, reader) or lists([source], author, reader)
      }
    }
  }

  if edit sources.first_where(known => known.is_like(source)) is some(known) {
    add_names(edit known.readers, source.readers)
  } else {
    sources.push(source)
  }

  sources
}

fn Source.is_like(self, other: Source) -> Bool {
  @author == other.author and @figures == other.figures
}

fn add_names(edit names: List<Name>, more: [Name]) {
  claim every name in names { (old names).has(name) or more.has(name) }

  for name in more { names.push_unique(name) }
}
