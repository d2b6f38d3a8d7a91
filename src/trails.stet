// The index of whole messages: who read each one, and how to find it again from one of its runs.
//
// As with sightings, each person has rows of their own, which are only written when a message
// reaches them. Messages that an earlier version saved or held have none.
import server/store
import ./passages { Passage, Place }
import ./rooms { Name }

// A stretch that a message took from somebody else, with their approval.
pub data Loan { place: Place, author: Name }

// `stretches` are the places that a later text may quote in one piece, including those of `loans`.
pub data Delivery { readers: List<Name>, stretches: List<Place>, loans: List<Loan> }

// A stretch is filed under its rarest run, so that a stock phrase doesn't lead to every message
// that has it. The digest is the same for a message that tells the same readers nothing new.
pub data Anchor { run: Passage, digest: Text }

// What a message adds to each of its readers' rows.
pub data Outline { delivery: Delivery, anchors: List<Anchor> }

// The numbers are those of messages in the person's own inbox. Neither `repeats` nor `anchors`
// lists the first one to have a passage, since its sighting does.
pub type Trails {
  deliveries: store.Table<(Name, Int), Delivery> = store.Table(),
  repeats: store.Table<(Name, Passage, Int), Bool> = store.Table(),
  anchors: store.Table<(Name, Passage, Text), Int> = store.Table(),
}

pub Trails is store.Tables

pub fn Trails.new() -> Trails { Trails {} }

// Whether the person's rows are the same in both.
pub spec fn Trails.is_same_for(self, other: Trails, person: Name) -> Bool {
  (every key: (Name, Int) {
    key.0 != person or @deliveries.row(key) == other.deliveries.row(key)
  })
    and (every key: (Name, Passage, Int) {
      key.0 != person or @repeats.row(key) == other.repeats.row(key)
    })
    and every key: (Name, Passage, Text) {
      key.0 != person or @anchors.row(key) == other.anchors.row(key)
    }
}

pub fn Trails.delivery(self, person: Name, number: Int) -> Delivery? {
  @deliveries.get((person, number))
}

// Returns the numbers of the later messages that had the run as a passage of their own.
pub fn Trails.repeats_of(self, person: Name, run: Passage) -> List<Int> {
  @repeats.keys_in(:under((person, run))).map(key => key.2)
}

pub fn Trails.count_repeats(self, person: Name, run: Passage) -> Int {
  @repeats.count_under((person, run))
}

// Returns the numbers of the later messages that have a stretch filed under the run.
pub fn Trails.anchored_at(self, person: Name, run: Passage) -> List<Int> {
  @anchors.keys_in(:under((person, run)))
    .map(key => @anchors.get(key) else panic("the key has a row"))
}

// Records the reader's message with that number. `repeated` has those of its passages that they had
// seen before.
pub fn Trails.record(
  edit self,
  reader: Name,
  number: Int,
  outline: Outline,
  repeated: Set<Passage>,
) {
  @deliveries.put((reader, number), outline.delivery)
  for passage in repeated { @repeats.put((reader, passage, number), true) }

  for Anchor { run, digest } in outline.anchors {
    key = (reader, run, digest)
    if repeated.has(run) and not @anchors.has(key) { @anchors.put(key, number) }
  }
}
