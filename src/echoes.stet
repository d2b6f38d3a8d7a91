// Nobody gains a say over a message by repeating part of it. So where a text has the whole of an
// earlier message, the words inside that don't wait for somebody who said them after reading it.
// Such words are an *echo*.
//
// That goes by the sender's own inbox, so they can't always know who had read it. But if their
// whole audience has, there's nothing in it to approve.
part of drafts

// An earlier message, and the places at which the text has all of it with the same figures.
data EnclosedMessage { number: Int, readers: List<Name>, is_public: Bool, places: List<Place> }

fn enclosed_messages(known: Recollection) -> List<EnclosedMessage> {
  claim every inner in result {
    known.earlier.get(inner.number) is some(earlier)
      and known.spelling.has_all_of(earlier.spelling)
      and inner.readers == earlier.delivery.readers
      and inner.is_public == earlier.is_public
  }

  known.earlier.filter_map((number, earlier) => {
    places = known.spelling.places_of_all(earlier.spelling)
    if places.is_empty() { return none }
    EnclosedMessage {
      number,
      readers: earlier.delivery.readers,
      is_public: earlier.is_public,
      places,
    }
  })
}

fn EnclosedMessage.is_free_of(self, author: Name, brought_by: Int) -> Bool {
  @is_public or (@number < brought_by and @readers.has(author))
}

// Returns those that the author has no say over, for words that came with the sender's message of
// that number.
fn free_of(enclosed: [EnclosedMessage], author: Name, brought_by: Int) -> List<EnclosedMessage> {
  enclosed.filter(inner => inner.is_free_of(author, brought_by))
}

// Whether the text has the letters, with those figures, only inside these messages.
fn is_only_inside(
  enclosed: [EnclosedMessage],
  spelling: Spelling,
  letters: Str,
  figures: Str,
) -> Bool {
  claim if result { not enclosed.is_empty() }

  not enclosed.is_empty() and spelling.places_with(letters, figures).all(place => {
    enclosed.any(inner => inner.places.any(outer => place.is_within(outer)))
  })
}

// Whether the text has all of an earlier message in its sender's inbox, which either its whole
// audience has read, or else the author had before their own with that number. A legacy message's
// readers aren't on record.
pub spec fn may_be_echo(
  records: Records,
  text: Str,
  audience: [Name],
  author: Name,
  brought_by: Int,
) -> Bool {
  opaque
  any number: Int {
    Int.min_value() <= number <= Int.max_value()
      and records.message_at(number) is some(earlier)
      and passages.has_all_of(text, earlier.text)
      and match records.delivery(number) {
        some(delivery) => (number < brought_by and delivery.readers.has(author))
          or every member in audience { delivery.readers.has(member) }
        none => number < brought_by
      }
  }
}
