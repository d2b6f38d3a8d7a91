// Makes up for what's missing from *legacy* data, which was saved before format 4 (saved/0004). You
// don't need this file to follow today's data, which each function here leaves as it is.
//
// Format 4 added figures, each source's `since`, and the trails. So a legacy source has empty
// `figures` even if its passage has digits, and a legacy message has no delivery. A legacy hold has
// no figures in its credits and no outline, so its message is legacy too, whenever it's released.
import ./drafts { Credit }
import ./passages { Passage, Place, Spelling }
import ./recollection { Earlier, QuoteSource }
import ./records { Matches, MessageRow }
import ./rooms { Name }
import ./sightings { Match, Source }
import ./trails { Delivery }

// ## Sources

// A legacy source's `since` is 0, so it's taken to have come with the passage's first message.
pub fn brought_by(source: Source, first_seen: Int) -> Int { max(source.since, first_seen) }

// Gives a legacy source the figures that its passage has in the message that brought it.
pub fn add_figures(edit source: QuoteSource, passage: Passage, bringer: Spelling) {
  claim source == QuoteSource { ..old source, figures: source.figures, is_legacy: source.is_legacy }
  claim if not (old source).figures.is_empty() { source == old source }

  if not source.figures.is_empty() { return }
  source.figures = bringer.figures_at(bringer.first_place(Str(passage)))
  source.is_legacy = true
}

// A legacy source is saved without figures again, so that its readers go on adding up in one place.
pub fn figures_to_save(credit: Credit) -> Text {
  if credit.is_legacy { "" } else { credit.figures }
}

// ## Messages

// Stands in for a legacy message's delivery. Its readers are only a guess, so it's never taken to
// be public, and nobody is asked about its stretches.
pub fn earlier_of(row: MessageRow, guessed_readers: Map<Int, List<Name>>) -> Earlier {
  claim row.message is some(message) and result.spelling.is_of(message.text)
  claim not result.is_public

  message = row.message else panic("passages are in messages")
  readers = guessed_readers.get(row.number) else panic("only its sources lead to a legacy message")
  Earlier {
    sender: message.sender,
    spelling: Spelling(message.text),
    delivery: Delivery { readers, stretches: [], composed: [], loans: [] },
    is_public: false,
    can_be_origin: false,
  }
}

// A legacy message's readers are taken to be those who have had all that the new text quotes from
// it. Returns them by the message's number.
pub fn guess_readers(found: Matches) -> Map<Int, List<Name>> {
  var readers = Map<Int, List<Name>>()
  if found.messages.all(row => row.delivery is not none) { return readers }
  for Match { first_seen, sources, .. } in found.passages {
    for number, brought in sources.group_by(source => brought_by(source, first_seen)) {
      had = brought.flat_map(source => source.readers)
      readers.get_or_insert_by(number, () => copy had).retain(name => had.has(name))
    }
  }

  readers
}

// ## Holds

// A legacy hold's credit has no figures, so it stands for the first place with its letters.
pub fn place_of(credit: Credit, held: Spelling) -> Place { held.first_place(Str(credit.passage)) }
