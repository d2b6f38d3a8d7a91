// Chooses the words of a HELD and an ASK. An author is never shown the held message, since the rest
// of it may be just as private.
part of state

fn held_words(draft: Draft) -> List<Text> {
  held = Spelling(draft.message.text)
  var quoted = List<Place>(), terms = List<Term>()
  for reason in draft.unapproved() {
    match reason {
      :passage(credit) => quoted.push(place_of(credit, held))
      :stretch(credit) => quoted.push(place_of_stretch(credit, held))
      :secret(exposure) => terms.push(exposure.secret.term)
    }
  }

  passages.excerpts(draft.message.text, quoted, terms)
}

// A credit from an earlier version has no figures.
fn place_of(credit: Credit, held: Spelling) -> Place {
  credit.places_in(held).first() else held.first_place(Str(credit.passage))
}

fn place_of_stretch(credit: StretchCredit, held: Spelling) -> Place {
  held.places_with(credit.letters, credit.figures)[0]
}

// Some words that an author is asked about.
data Lead {
  place: Place,   // where the held text has them
  written: Text,  // their letters as the author has them, which differ if they were respaced
  first: Int,     // the author's first message that has them
  later: Int?,    // the first that has them with the quoted figures, if that's another one
}

fn State.leads(self, author: Name, held: Spelling, reasons: [Reason]) -> List<Lead> {
  // A stretch has no row, so it's looked for in each message that its author sent. Few holds have
  // one.
  sent = if reasons.any(reason => reason is :stretch(_)) { @inboxes.sent_by(author) } else { [] }
  leads_from(held, reasons, reasons.map(reason => @sighting_for(author, reason)), sent)
}

fn State.sighting_for(self, author: Name, reason: Reason) -> Sighting? {
  if reason is :passage(credit) { @seen.get(author, credit.authors_passage()) } else { none }
}

fn leads_from(
  held: Spelling,
  reasons: [Reason],
  found: [Sighting?],
  sent: [(Int, Text)],
) -> List<Lead> {
  spelled = sent.map(((number, text)) => (number, Spelling(text)))
  var leads = List<Lead>()
  for at, reason in reasons {
    match reason {
      :passage(credit) => leads.push(lead_for(credit, held, found[at]))
      :stretch(credit) => leads.push(lead_among(credit, held, spelled))
      :secret(_) => {}  // `as_marked` shows these.
    }
  }

  leads
}

fn lead_for(credit: Credit, held: Spelling, found: Sighting?) -> Lead {
  sighting = found else panic("an author has seen their own passage")
  first = sighting.first_seen
  exact = sighting.sources.first_where(source => source.figures == credit.figures)
  later = if exact is some(source) and source.since > first { some(source.since) } else { none }
  Lead { place: place_of(credit, held), written: Text(credit.authors_passage()), first, later }
}

fn lead_among(credit: StretchCredit, held: Spelling, sent: [(Int, Spelling)]) -> Lead {
  StretchCredit { letters, figures, .. } = credit
  first = sent.first_where(each => each.1.has(letters))?.0
    else panic("an author has sent their own stretch")
  exact =
    sent.first_where(each => each.1.has(letters) and each.1.figures_of(letters).has(figures))?.0
  later = if exact == first { none } else { exact }
  Lead { place: place_of_stretch(credit, held), written: letters, first, later }
}

// Returns the passages of the held text as they appear in the author's own inbox.
fn State.as_first_seen(self, author: Name, held: Spelling, reasons: [Reason]) -> List<Text> {
  claim every excerpt in result { inboxes.has_excerpt(@inboxes.of(author), excerpt) }

  claim @leads(author, held, reasons) returns _
  spec found = @leads(author, held, reasons)
  claim @messages_for(author, found) returns _
  claim excerpts_for(found, held, @messages_for(author, found)) returns _
    and result == excerpts_for(found, held, @messages_for(author, found))

  leads = @leads(author, held, reasons)
  excerpts_for(leads, held, @messages_for(author, leads))
}

fn State.messages_for(self, author: Name, leads: [Lead]) -> List<Message?> {
  numbers_of(leads).map(number => @inboxes.message(author, number))
}

fn numbers_of(leads: [Lead]) -> List<Int> {
  sorted_numbers(leads.map(lead => lead.first) + leads.filter_map(lead => lead.later))
}

fn sorted_numbers(numbers: [Int]) -> List<Int> { Set.of(numbers).keys().sorted() }

fn excerpts_for(leads: [Lead], held: Spelling, messages: [Message?]) -> List<Text> {
  claim every excerpt in result {
    any found in messages {
      found is some(message) and passages.is_excerpt(excerpt, message.text)
    }
  }

  texts = messages.map(message => message?.text else panic("passages are in messages"))
  shown = places_for(leads, held, numbers_of(leads), texts.map(text => Spelling(text)))
  var excerpts = List<Text>()
  for at, text in texts { excerpts.append(passages.excerpts(text, shown[at], [])) }

  excerpts
}

// Returns the places to show in each of the messages, which have those numbers. A message that has
// the quoted figures is preferred, even for the words around them, so that the quote is in one
// piece.
fn places_for(
  leads: [Lead],
  held: Spelling,
  numbers: [Int],
  spellings: [Spelling],
) -> List<List<Place>> {
  index_of = Map.of_pairs(List.filled_by(numbers.size, at => (numbers[at], at)))
  preferred = sorted_numbers(leads.filter_map(lead => lead.later)).map(number => index_of[number])
  firsts = sorted_numbers(leads.map(lead => lead.first)).map(number => index_of[number])

  var shown = List.filled(numbers.size, List<Place>())
  for Lead { place: quote, written, first, .. } in leads {
    own = index_of[first]
    (at, place) = find_like(held, quote, spellings, preferred)
      else find_like(held, quote, spellings, [own])
      else find_like(held, quote, spellings, firsts)
      else (own, spellings[own].first_place(written))
    shown[at].push(place)

    // A respaced run may start or end inside a word, so it's shown with what it came from.
    if written != held.letters_at(quote) and held.has(written) {
      shown[at].extend(spellings[at].places(written).first_items(1))
    }
  }

  shown
}

// Returns the first of the choices that has the quote with the same figures, and where.
fn find_like(held: Spelling, quote: Place, spellings: [Spelling], choices: [Int]) -> (Int, Place)? {
  letters = held.letters_at(quote)
  for at in choices {
    spelling = spellings[at]
    for place in spelling.places(letters) {
      if spelling.has_figures_of(place, held, quote) { return (at, place) }
    }
  }

  none
}

// Returns each secret's words, from the message in which its owner marked it.
fn State.as_marked(self, owner: Name, reasons: [Reason]) -> List<Text> {
  claim every excerpt in result { inboxes.has_excerpt(@inboxes.of(owner), excerpt) }

  terms_in(secrets_in(reasons).map(it => (@inboxes.message(owner, it.marked_in), it.term)))
}

fn secrets_in(reasons: [Reason]) -> List<Secret> {
  reasons.filter_map(reason => if reason is :secret(exposure) { exposure.secret } else { none })
}

fn terms_in(marked: [(Message?, Term)]) -> List<Text> {
  claim every excerpt in result {
    any each in marked {
      each.0 is some(message) and passages.is_excerpt(excerpt, message.text)
    }
  }

  marked.flat_map(((message, term)) => {
    passages.excerpts(message?.text else panic("terms are in messages"), [], [term])
  })
}
