// The index of whole messages: who read each one, and how to find it again from one of its runs.
//
// As with sightings, each person has rows of their own, which are only written when a message
// reaches them. A legacy message has none (see legacy.stet).
import server/store
import ./passages { Passage, Place }
import ./rooms { Name }

// A stretch that a message took from somebody else, with their approval.
pub data Loan { place: Place, author: Name }

pub data Delivery {
  readers: List<Name>,
  stretches: List<Place>,  // those that a later text may quote in one piece, including the loans
  composed: List<Place>,   // those that its sender had never seen in one piece
  loans: List<Loan>,
}

// A stretch is filed under its rarest run, so that a stock phrase doesn't lead to every message
// that has it. The digest is the same for a message that tells the same readers nothing new.
pub data Anchor { run: Passage, digest: Text }

// What a message adds to each of its readers' rows.
pub data Outline { delivery: Delivery, anchors: List<Anchor> }

// The numbers are those of messages in the person's own inbox. Neither `repeats` nor `anchors`
// lists the first one to have a passage, since its sighting does.
pub type Trails {
  deliveries: store.Table<(Name, Int), Delivery> = store.Table(),
  repeats: store.Table<(Name, Passage, Int), Bool> = store.Table(),
  counts: store.Table<(Name, Passage), Int> = store.Table(),  // of each passage's `repeats`
  anchors: store.Table<(Name, Passage, Text), Int> = store.Table(),
}

pub Trails is store.Tables

pub fn Trails.new() -> Trails { Trails {} }

// Whether the person's rows are the same in both.
pub spec fn Trails.is_same_for(self, other: Trails, person: Name) -> Bool {
  (every key: (Name, Int) {
    key.0 != person or @deliveries.row(key) == other.deliveries.row(key)
  })
    and (every key: (Name, Passage, Int) {
      key.0 != person or @repeats.row(key) == other.repeats.row(key)
    })
    and (every key: (Name, Passage) {
      key.0 != person or @counts.row(key) == other.counts.row(key)
    })
    and every key: (Name, Passage, Text) {
      key.0 != person or @anchors.row(key) == other.anchors.row(key)
    }
}

pub fn Trails.delivery(self, person: Name, number: Int) -> Delivery? {
  @deliveries.get((person, number))
}

// Returns, for each run, the numbers of the later messages that had it as a passage of their own.
pub fn Trails.repeats_of(self, person: Name, runs: [Passage]) -> List<List<Int>> {
  runs.map(run => @repeats_of_one(person, run))
}

fn Trails.repeats_of_one(self, person: Name, run: Passage) -> List<Int> {
  @repeats.keys_in(:under((person, run))).map(key => key.2)
}

pub fn Trails.count_repeats(self, person: Name, runs: [Passage]) -> List<Int> {
  runs.map(run => @counts.get((person, run)) else 0)
}

// Returns the numbers of the later messages that have a stretch filed under one of the runs.
pub fn Trails.anchored_at(self, person: Name, runs: [Passage]) -> List<Int> {
  runs.map(run => @anchored_at_one(person, run)).flatten()
}

fn Trails.anchored_at_one(self, person: Name, run: Passage) -> List<Int> {
  @anchors.keys_in(:under((person, run)))
    .map(key => @anchors.get(key) else panic("the key has a row"))
}

pub proof fn same_rows_lead_alike(a: Trails, b: Trails, person: Name, runs: [Passage]) {
  require a.is_same_for(b, person)
  claim a.repeats_of(person, runs) == b.repeats_of(person, runs)
  claim a.count_repeats(person, runs) == b.count_repeats(person, runs)
  claim a.anchored_at(person, runs) == b.anchored_at(person, runs)

  prove every run: Passage {
    a.repeats_of_one(person, run) == b.repeats_of_one(person, run)
  } by {
    same_repeats(a, b, person, run)
  }

  prove every run: Passage {
    a.anchored_at_one(person, run) == b.anchored_at_one(person, run)
  } by {
    same_anchors(a, b, person, run)
  }
}

proof fn same_repeats(a: Trails, b: Trails, person: Name, run: Passage) {
  require a.is_same_for(b, person)
  claim a.repeats.keys_in(:under((person, run))) == b.repeats.keys_in(:under((person, run)))

  in_a = a.repeats.keys_in(:under((person, run)))
  in_b = b.repeats.keys_in(:under((person, run)))
  prove every key in in_a {
    key.0 == person and b.repeats.row(key) is not none and in_b.has(key)
  }

  prove every key in in_b {
    key.0 == person and a.repeats.row(key) is not none and in_a.has(key)
  }

  same_members_sorted(in_a, in_b, (x, y) => x < y)
}

proof fn same_anchors(a: Trails, b: Trails, person: Name, run: Passage) {
  require a.is_same_for(b, person)
  claim a.anchored_at_one(person, run) == b.anchored_at_one(person, run)

  in_a = a.anchors.keys_in(:under((person, run)))
  in_b = b.anchors.keys_in(:under((person, run)))
  prove every key in in_a {
    key.0 == person and b.anchors.row(key) is not none and in_b.has(key)
  }

  prove every key in in_b {
    key.0 == person and a.anchors.row(key) is not none and in_a.has(key)
  }

  same_members_sorted(in_a, in_b, (x, y) => x < y)
}

// Records the reader's message with that number. `repeated` has those of its passages that they had
// seen before.
pub fn Trails.record(
  edit self,
  reader: Name,
  number: Int,
  outline: Outline,
  repeated: Set<Passage>,
) {
  claim @adds(old self, reader, number, outline, repeated)
  claim every other: Name { other == reader or @is_same_for(old self, other) }

  @deliveries.put((reader, number), outline.delivery)
  listed = repeated.keys()
  for at, passage in listed {
    invariant every key: (Name, Passage, Int) {
      @repeats.row(key)
        == if key.0 == reader and key.2 == number and listed[..at].has(key.1) {
          some(true)
        } else {
          (old @repeats).row(key)
        }
    }

    invariant every key: (Name, Passage) {
      if key.0 == reader and listed[..at].has(key.1) {
        @counts.row(key) is some(count) and count == ((old @counts).row(key) else 0) + 1
      } else {
        @counts.row(key) == (old @counts).row(key)
      }
    }

    @repeats.put((reader, passage, number), true)
    @counts.put((reader, passage), (@counts.get((reader, passage)) else 0) + 1)
  }

  for at, Anchor { run, digest } in outline.anchors {
    invariant every key: (Name, Passage, Text) {
      @anchors.row(key)
        == if key.0 == reader
            and (old @anchors).row(key) is none
            and is_filed(key, outline.anchors[..at], repeated) {
              some(number)
            } else {
              (old @anchors).row(key)
            }
    }

    if repeated.has(run) and not @anchors.has((reader, run, digest)) {
      @anchors.put((reader, run, digest), number)
    }
  }
}

// Whether the reader's rows are what `record` makes of their earlier ones.
pub spec fn Trails.adds(
  self,
  earlier: Trails,
  reader: Name,
  number: Int,
  outline: Outline,
  repeated: Set<Passage>,
) -> Bool {
  (every key: (Name, Int) {
    key.0 != reader
      or @deliveries.row(key)
        == if key.1 == number { some(outline.delivery) } else { earlier.deliveries.row(key) }
  })
    and (every key: (Name, Passage, Int) {
      key.0 != reader
        or @repeats.row(key)
          == if key.2 == number and repeated.has(key.1) {
            some(true)
          } else {
            earlier.repeats.row(key)
          }
    })
    and (every key: (Name, Passage) {
      key.0 != reader
        or if repeated.has(key.1) {
          @counts.row(key) is some(count) and count == (earlier.counts.row(key) else 0) + 1
        } else {
          @counts.row(key) == earlier.counts.row(key)
        }
    })
    and every key: (Name, Passage, Text) {
      key.0 != reader
        or @anchors.row(key)
          == if earlier.anchors.row(key) is none and is_filed(key, outline.anchors, repeated) {
            some(number)
          } else {
            earlier.anchors.row(key)
          }
    }
}

spec fn is_filed(key: (Name, Passage, Text), anchors: [Anchor], repeated: Set<Passage>) -> Bool {
  repeated.has(key.1) and any anchor in anchors { anchor.run == key.1 and anchor.digest == key.2 }
}
