// Nobody gains a say over a message by repeating part of it. So where a text has the whole of an
// earlier message, the words inside that don't wait for somebody who said them after reading it.
//
// That goes by the sender's own inbox, so they can't always know who had read it. But if their
// whole audience has, there's nothing in it to approve.
part of drafts

// An earlier message, and the places at which the text has all of it with the same figures.
data Whole { number: Int, readers: List<Name>, is_public: Bool, places: List<Place> }

fn whole_messages(known: Recollection, audience: [Name]) -> List<Whole> {
  known.earlier.filter_map((number, earlier) => {
    places = known.spelling.places_of_all(earlier.spelling)
    if places.is_empty() { return none }
    readers = earlier.delivery.readers
    is_public = earlier.is_outlined and audience.all(member => readers.has(member))
    Whole { number, readers, is_public, places }
  })
}

// Whether the text has a credit's words only inside messages that its author has no say over.
fn is_echo(credit: Credit, spelling: Spelling, wholes: [Whole]) -> Bool {
  free = wholes.filter(whole => {
    whole.is_public or (whole.number < credit.brought_by and whole.readers.has(credit.author))
  })

  not free.is_empty() and credit.places_in(spelling).all(place => {
    free.any(whole => whole.places.any(outer => place.is_within(outer)))
  })
}
