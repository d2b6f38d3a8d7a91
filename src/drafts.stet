// Decides whose approval a message needs. A draft is a message that has been checked, and only this
// module can make one or mark it as approved.
import server/store
import ./passages { Passage }
import ./rooms { Name, Rooms }
import ./sightings { Quote, Sightings, Source }

pub data Message { room: Name, sender: Name, text: Text }

// Says who wrote one of a draft's passages. They have to approve if there are `new_readers`.
pub data Credit { passage: Passage, author: Name, new_readers: List<Name> }

pub type Draft {
  pub readonly message: Message,
  pub readonly audience: List<Name>,
  pub readonly credits: List<Credit>,
  pub readonly approved_by: List<Name> = [],
}

pub Draft is store.Row

pub fn Draft.new(seen: Sightings, take message: Message, take audience: List<Name>) -> Draft {
  quotes = seen.recall(message.sender, passages.candidates_in(message.text))
  credits = quotes.flat_map(quote => credits_for_quote(quote, audience))
    + credits_for_new_words(message, quotes)
  Draft { message, audience, credits }
}

fn credits_for_quote(quote: Quote, audience: [Name]) -> List<Credit> {
  credits = quote.sources.map(source => Credit {
    passage: quote.passage,
    author: source.author,
    new_readers: audience.filter(reader => not source.readers.has(reader)),
  })

  // If everybody has had the words from one author, nobody is seeing them for the first time. The
  // other authors then get no credit, which would reveal that they said the same in private.
  familiar = credits.filter(credit => credit.new_readers.is_empty())
  if familiar.is_empty() { credits } else { familiar }
}

// The sender is the author of whatever they aren't quoting.
fn credits_for_new_words(message: Message, quotes: [Quote]) -> List<Credit> {
  quoted = Set.of(quotes.map(quote => quote.passage))
  passages.passages_in(message.text)
    .difference(quoted)
    .map(passage => Credit { passage, author: message.sender, new_readers: [] })
}

// The credits that still need their author's approval.
pub fn Draft.unapproved(self) -> List<Credit> {
  @credits.filter(
    credit => not credit.new_readers.is_empty() and not @approved_by.has(credit.author)
  )
}

pub fn Draft.is_cleared(self) -> Bool { @unapproved().is_empty() }

// A restart can change a room's members while a draft is held.
pub fn Draft.is_outdated(self, rooms: Rooms) -> Bool {
  rooms.members_for(@message.sender, @message.room) != some(@audience)
}

pub fn Draft.approve(edit self, author: Name) { @approved_by.push(author) }

// How much storage it takes to send the draft, in entries of roughly 100 bytes. Each reader gets
// one for each passage, and some for the text. It ignores which passages a reader has already, or a
// sender could find that out from their quota.
pub fn Draft.cost(self) -> Int {
  @audience.size * (@credits.size + @message.text.size.ceil_div(100))
}

// Records that a reader has received the draft, as their message with that number. Its passages
// keep their authors, so a reader can't pass them on any more freely than the sender could.
pub fn Draft.record_for(self, edit seen: Sightings, reader: Name, number: Int) {
  for credit in @credits {
    var readers = copy @audience
    readers.push_unique(credit.author)
    seen.record(reader, number, credit.passage, Source { author: credit.author, readers })
  }
}
