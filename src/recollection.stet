// What a sender remembers that bears on a new message. It all comes from their own inbox and rows.
import ./inboxes { Inboxes }
import ./passages { Spelling }
import ./rooms { Name }
import ./sightings { Quote, Sightings, Source }

// `earlier` has the messages that brought the quotes' sources, by their numbers.
pub data Recollection { spelling: Spelling, quotes: List<Quote>, earlier: Map<Int, Spelling> }

pub fn Recollection.new(
  seen: Sightings,
  received: Inboxes,
  person: Name,
  text: Str,
) -> Recollection {
  quotes = seen.recall(person, passages.candidates_in(text))
  numbers = Set.of(quotes.flat_map(quote => quote.sources.map(source => quote.brought_by(source))))
  earlier = Map.of(numbers.keys(), number => {
    message = received.message(person, number) else panic("passages are in messages")
    (number, Spelling(message.text))
  })

  Recollection { spelling: Spelling(text), quotes, earlier }
}

// A source that was saved without its figures has those of the message that brought it.
pub fn Recollection.figures_of(self, quote: Quote, source: Source) -> Text {
  if source.figures != "" or not quote.passage.has_digit() { return source.figures }
  first = @earlier[quote.brought_by(source)]
  first.figures_at(first.first_place(quote.passage))
}
