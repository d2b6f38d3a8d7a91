// What a sender remembers that bears on a new message. It all comes from their own inbox and rows.
import ./drafts { Message }
import ./inboxes { Inboxes }
import ./passages { Passage, Spelling }
import ./rooms { Name }
import ./sightings { Quote, Sightings, Source }
import ./trails { Delivery, Trails }

// A message in the sender's inbox. If it isn't `is_outlined`, an earlier version saved it, and its
// readers are taken to be those who have had all that the new message quotes from it.
pub data Earlier { sender: Name, spelling: Spelling, delivery: Delivery, is_outlined: Bool }

pub data Recollection {
  spelling: Spelling,
  quotes: Map<Passage, Quote>,
  counts: Map<Passage, Int>,  // how many messages have had each of the quotes as a passage

  // These are by their numbers. They include each message that brought one of the quotes' sources,
  // and one with each stretch that the text has, for each set of readers.
  earlier: Map<Int, Earlier>,
}

pub fn Recollection.new(
  seen: Sightings,
  paths: Trails,
  received: Inboxes,
  person: Name,
  text: Str,
) -> Recollection {
  quotes = seen.recall(person, passages.candidates_in(text))
  counts = quotes.map(quote => (quote.passage, 1 + paths.count_repeats(person, quote.passage)))
  anchored = quotes.flat_map(quote => paths.anchored_at(person, quote.passage))
  numbers = Set.of(quotes.flat_map(quote => quote.bringers()) + anchored).keys()
  Recollection {
    spelling: Spelling(text),
    quotes: Map.of(quotes, quote => (quote.passage, quote)),
    counts: Map.of_pairs(counts),
    earlier: Map.of_pairs(read(paths, received, person, numbers, readers_by_message(quotes))),
  }
}

// Adds the messages that have had each of the runs again, and returns their numbers.
pub fn Recollection.add_repeats(
  edit self,
  paths: Trails,
  received: Inboxes,
  person: Name,
  runs: [Passage],
) -> Map<Passage, List<Int>> {
  repeats = runs.map(run => (run, paths.repeats_of(person, run)))
  numbers =
    Set.of(repeats.flat_map(each => each.1)).keys().filter(number => not @earlier.has(number))
  for (number, message) in read(paths, received, person, numbers, Map()) {
    @earlier[number] = message
  }

  Map.of_pairs(repeats)
}

fn read(
  paths: Trails,
  received: Inboxes,
  person: Name,
  numbers: [Int],
  readers: Map<Int, List<Name>>,
) -> List<(Int, Earlier)> {
  numbers.map(number => {
    (
      number,
      earlier_of(
        received.message(person, number),
        paths.delivery(person, number),
        readers.get(number),
      ),
    )
  })
}

fn earlier_of(found: Message?, saved: Delivery?, readers: List<Name>?) -> Earlier {
  message = found else panic("passages are in messages")
  delivery = saved else Delivery {
    readers: readers else panic("a message with no outline is found by a source that it brought"),
    stretches: [],
    loans: [],
  }

  Earlier {
    sender: message.sender,
    spelling: Spelling(message.text),
    delivery,
    is_outlined: saved is not none,
  }
}

// Returns who has had all of the quotes that each message brought.
fn readers_by_message(quotes: [Quote]) -> Map<Int, List<Name>> {
  var readers = Map<Int, List<Name>>()
  for quote in quotes {
    for number, sources in quote.sources.group_by(source => quote.brought_by(source)) {
      had = sources.flat_map(source => source.readers)
      readers.get_or_insert_by(number, () => copy had).retain(name => had.has(name))
    }
  }

  readers
}

// A source that was saved without its figures has those of the message that brought it.
pub fn Recollection.figures_of(self, quote: Quote, source: Source) -> Text {
  if source.figures != "" or not quote.passage.has_digit() { return source.figures }
  first = @earlier[quote.brought_by(source)].spelling
  first.figures_at(first.first_place(quote.passage))
}
