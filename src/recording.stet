// Writes a draft that has been sent into its readers' records, and says exactly what that changes.
part of drafts

// Records how a reader can find the draft again. This comes before `record_for`.
pub fn Draft.leave_trail(
  self,
  edit trails: Trails,
  sightings: Sightings,
  reader: Name,
  number: Int,
) {
  claim @has_left_trail(old trails, trails, sightings, reader, number)
  claim every other: Name { other == reader or trails.is_same_for(old trails, other) }

  outline = @outline else return
  own = @credits.filter(credit => credit.is_passed_on).map(credit => credit.passage)
  if not own.is_empty() {
    trails.record(reader, number, outline, sightings.seen_among(reader, own))
  }
}

// Whether the reader's trail is what this draft makes of their earlier one and their sightings.
pub spec fn Draft.has_left_trail(
  self,
  before: Trails,
  after: Trails,
  sightings: Sightings,
  reader: Name,
  number: Int,
) -> Bool {
  if @outline is some(outline) and any credit in @credits { credit.is_passed_on } {
    any repeated: Set<Passage> {
      after.adds(before, reader, number, outline, repeated) and every passage: Passage {
        repeated.has(passage)
          == (sightings.sources(reader, passage) is not none
            and any credit in @credits { credit.is_passed_on and credit.passage == passage })
      }
    }
  } else {
    after.is_same_for(before, reader)
  }
}

// Records that a reader has received the draft, as their message with that number. Its passages
// keep their authors, so a reader can't pass them on any more freely than the sender could.
pub fn Draft.record_for(self, edit sightings: Sightings, reader: Name, number: Int) {
  claim every credit in @credits {
    if credit.is_passed_on {
      sightings.knows_author(reader, credit.passage, credit.author)
    }
  }

  claim @is_recorded(old sightings, sightings, reader, number)
  claim every other: Name {
    other == reader or sightings.is_same_for(old sightings, other)
  }

  claim sightings.keeps_authors_of(old sightings)
  claim @explains_readers(old sightings, sightings)
  claim @explains_rows(old sightings, sightings, reader, number)

  for at, credit in @credits {
    invariant are_recorded(
      @credits[..at],
      @message.sender,
      @audience,
      old sightings,
      sightings,
      reader,
      number,
    )

    source = source_of(credit, @audience, number)
    if credit.is_passed_on {
      sightings.record(reader, number, credit.passage, source)
    } else {
      sightings.pass_on(reader, credit.passage, @message.sender, source)
    }
  }
}

fn source_of(credit: Credit, audience: [Name], since: Int) -> Source {
  Credit { author, original, .. } = credit
  var readers = copy audience
  if original is none { readers.push_unique(author) }
  Source { author, readers, figures: legacy.figures_to_save(credit), since, original }
}

// Whether the reader's rows are what this draft makes of their earlier ones.
pub spec fn Draft.is_recorded(
  self,
  before: Sightings,
  after: Sightings,
  reader: Name,
  number: Int,
) -> Bool {
  are_recorded(@credits, @message.sender, @audience, before, after, reader, number)
}

spec fn are_recorded(
  credits: [Credit],
  sender: Name,
  audience: List<Name>,
  before: Sightings,
  after: Sightings,
  reader: Name,
  number: Int,
) -> Bool {
  every passage: Passage {
    after.sources(reader, passage) == sources_after(
      credits,
      sender,
      audience,
      reader,
      number,
      passage,
      before.sources(reader, passage),
    )
      and (after.first_message(reader, passage) is some(first)
          and first == (before.first_message(reader, passage) else number)
        or (after.first_message(reader, passage) is none
          and before.first_message(reader, passage) is none))
  }
}

spec fn sources_after(
  credits: [Credit],
  sender: Name,
  audience: List<Name>,
  reader: Name,
  number: Int,
  passage: Passage,
  earlier: List<Source>?,
) -> List<Source>? {
  require (earlier else []).size <= Size.max_items()
  claim (result else []).size <= Size.max_items()

  last = credits.last() else return earlier
  sources =
    sources_after(credits[..credits.size - 1], sender, audience, reader, number, passage, earlier)
  if last.passage == passage {
    with_credit(sources, last, sender, audience, reader, number)
  } else {
    sources
  }
}

fn with_credit(
  sources: List<Source>?,
  credit: Credit,
  sender: Name,
  audience: List<Name>,
  reader: Name,
  number: Int,
) -> List<Source>? {
  source = source_of(credit, audience, number)
  if credit.is_passed_on {
    sightings.sources_with(sources, source)
  } else {
    sightings.sources_passed_on(sources, reader, sender, source)
  }
}

// Whether each reader that has been added to the records is in the draft's audience, or wrote it.
pub spec fn Draft.explains_readers(self, before: Sightings, after: Sightings) -> Bool {
  every person: Name {
    every passage: Passage {
      every author: Name {
        every reader: Name {
          if after.knows_reader(person, passage, author, reader) {
            before.knows_reader(person, passage, author, reader) or any credit in @credits {
              credit.passage == passage
                and credit.author == author
                and (@audience.has(reader) or (reader == author and credit.lists_author()))
            }
          }
        }
      }
    }
  }
}

// Whether each row that has been added is the reader's, for a passage of this draft.
pub spec fn Draft.explains_rows(
  self,
  before: Sightings,
  after: Sightings,
  reader: Name,
  number: Int,
) -> Bool {
  every person: Name {
    every passage: Passage {
      if after.first_message(person, passage) is some(first) {
        before.first_message(person, passage) == first
          or (person == reader
            and first == number
            and any credit in @credits { credit.is_passed_on and credit.passage == passage })
      }
    }
  }
}
