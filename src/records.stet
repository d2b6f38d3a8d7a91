// What one person knows: their inbox, and their rows in the two indexes. A message is checked, and
// an ask is worded, from one person's records and no other data, so neither can give away more.
import ./drafts { Message }
import ./inboxes { Inboxes }
import ./legacy
import ./passages { Passage }
import ./rooms { Name }
import ./sightings { Match, Sighting, Sightings, Source }
import ./trails { Delivery, Trails }

pub type Records {
  pub readonly person: Name,
  inboxes: read Inboxes,
  sightings: read Sightings,
  trails: read Trails,
}

pub fn Records.new(
  person: Name,
  inboxes: Inboxes,
  sightings: Sightings,
  trails: Trails,
) -> Records {
  Records { person, inboxes, sightings, trails }
}

// Whether both have the same person's inbox and rows. Everybody else's may differ.
pub spec fn Records.is_same_as(self, other: Records) -> Bool {
  @person == other.person
    and @inboxes.of(@person) == other.inboxes.of(@person)
    and @sightings.is_same_for(other.sightings, @person)
    and @trails.is_same_for(other.trails, @person)
}

// ## Passages

pub spec fn Records.sources(self, passage: Passage) -> List<Source>? {
  @sightings.sources(@person, passage)
}

pub spec fn Records.first_message(self, passage: Passage) -> Int? {
  @sightings.first_message(@person, passage)
}

// Whether the author is listed as having had their own passage.
pub spec fn Records.lists_author(self, passage: Passage, author: Name) -> Bool {
  @sightings.knows_reader(@person, passage, author, author)
}

pub fn Records.sighting(self, passage: Passage) -> Sighting? { @sightings.get(@person, passage) }

// ## Messages

// Whether the words are part of a message in the person's inbox.
pub spec fn Records.has_excerpt(self, excerpt: Str) -> Bool {
  inboxes.has_excerpt(@inboxes.of(@person), excerpt)
}

pub spec fn Records.message_at(self, number: Int) -> Message? {
  if @inboxes.of(@person).get(number - 1) is some(some(:message(message))) { message } else { none }
}

pub fn Records.message(self, number: Int) -> Message? {
  claim result == @message_at(number)

  @inboxes.message(@person, number)
}

pub fn Records.messages(self, numbers: [Int]) -> List<Message?> { numbers.map(it => @message(it)) }

pub fn Records.delivery(self, number: Int) -> Delivery? { @trails.delivery(@person, number) }

// Returns the number and the text of each message that the person has sent.
pub fn Records.sent_messages(self) -> List<(Int, Text)> { @inboxes.sent_by(@person) }

pub data MessageRow { number: Int, message: Message?, delivery: Delivery? }

fn Records.message_rows(self, numbers: [Int]) -> List<MessageRow> {
  numbers.map(number => MessageRow {
    number,
    message: @message(number),
    delivery: @delivery(number),
  })
}

// ## What bears on a new text

// The passages of a text that the person has seen, how many later messages had each one again, and
// the messages that brought them or have a stretch filed under them.
pub data Matches { passages: List<Match>, repeat_counts: List<Int>, messages: List<MessageRow> }

pub fn Records.matches(self, text: Str) -> Matches {
  found = @sightings.recall(@person, passages.candidates_in(text))
  quoted = passages_of(found)
  numbers = numbers_for(found, @trails.anchored_at(@person, quoted))
  Matches {
    repeat_counts: @trails.count_repeats(@person, quoted),
    messages: @message_rows(numbers),
    passages: found,
  }
}

fn passages_of(found: [Match]) -> List<Passage> { found.map(each => each.passage) }

fn numbers_for(found: [Match], anchored: [Int]) -> List<Int> {
  Set.of(found.flat_map(each => bringers_of(each)) + anchored).keys()
}

fn bringers_of(found: Match) -> List<Int> {
  found.sources.map(source => legacy.brought_by(source, found.first_seen))
}

// For each of some runs, the numbers of the later messages that had it again. `messages` has those
// that hadn't been read yet.
pub data Repeats { numbers: List<List<Int>>, messages: List<MessageRow> }

pub fn Records.repeats_of(self, runs: [Passage], already_read: Set<Int>) -> Repeats {
  numbers = @trails.repeats_of(@person, runs)
  Repeats { messages: @message_rows(unread_among(numbers, already_read)), numbers }
}

fn unread_among(numbers: [List<Int>], already_read: Set<Int>) -> List<Int> {
  Set.of(numbers.flatten()).keys().filter(number => not already_read.has(number))
}

// ## The same records give the same answers

pub proof fn same_lookups(a: Records, b: Records) {
  require a.is_same_as(b)
  claim every passage: Passage { a.sighting(passage) == b.sighting(passage) }
  claim every number: Int { a.message(number) == b.message(number) }
  claim a.sent_messages() == b.sent_messages()
}

pub proof fn same_matches(a: Records, b: Records, text: Str) {
  require a.is_same_as(b)
  claim if a.matches(text) returns in_a and b.matches(text) returns in_b { in_a == in_b }

  found = a.sightings.recall(a.person, passages.candidates_in(text))
  prove found == b.sightings.recall(a.person, passages.candidates_in(text))
  trails.same_rows_lead_alike(a.trails, b.trails, a.person, passages_of(found))

  // The same rows lead to the same messages, which are in the person's own inbox.
  same_message_rows(a, b, numbers_for(found, a.trails.anchored_at(a.person, passages_of(found))))
}

pub proof fn same_repeats(a: Records, b: Records, runs: [Passage], already_read: Set<Int>) {
  require a.is_same_as(b)
  claim a.repeats_of(runs, already_read) == b.repeats_of(runs, already_read)

  trails.same_rows_lead_alike(a.trails, b.trails, a.person, runs)
  same_message_rows(a, b, unread_among(a.trails.repeats_of(a.person, runs), already_read))
}

proof fn same_message_rows(a: Records, b: Records, numbers: [Int]) {
  require a.is_same_as(b)
  claim a.message_rows(numbers) == b.message_rows(numbers)
}
