// What's true of the saved data after any commands. A new store starts out this way, and
// a claim in main.stet has every change prove that it stays so.
part of state

pub spec fn State.is_valid(self) -> Bool {
  has_true_rows(@sightings, @inboxes)
    and has_true_readers(@sightings, @inboxes)
    and has_true_audiences(@audiences, @inboxes)
    and every key: EventKey {
      if @holds.row(key) is some(hold) { hold.draft.rests_on(@inboxes) }
    }
}

pub proof fn new_state_is_valid() { claim State {}.is_valid() }

// Each of a person's rows is for a passage that's searched for, and points to a message in their
// own inbox that has it.
spec fn has_true_rows(sightings: Sightings, inboxes: Inboxes) -> Bool {
  every person: Name {
    every passage: Passage {
      if sightings.first_message(person, passage) is some(number) {
        passage.is_findable() and inboxes.has_at(person, number, passage)
      }
    }
  }
}

// Whoever a row lists as a reader has been sent its words.
spec fn has_true_readers(sightings: Sightings, inboxes: Inboxes) -> Bool {
  every person: Name {
    every passage: Passage {
      every author: Name {
        every reader: Name {
          if sightings.knows_reader(person, passage, author, reader) {
            inboxes.was_sent(reader, passage)
          }
        }
      }
    }
  }
}

// Whoever is listed as a message's reader was sent it.
spec fn has_true_audiences(audiences: store.Table<EventKey, List<Name>>, inboxes: Inboxes) -> Bool {
  every key: EventKey {
    if audiences.row(key) is some(readers) {
      inboxes.of(key.0).get(key.1 - 1) is some(some(:message(message)))
        and every reader in readers { inboxes.has_message(reader, message) }
    }
  }
}

// **The records are true.** They list nobody as a reader who wasn't sent the words.
pub proof fn readers_were_sent_the_words(
  state: State,
  person: Name,
  passage: Passage,
  author: Name,
  reader: Name,
) {
  require state.is_valid(), state.sightings.knows_reader(person, passage, author, reader)
  claim state.inboxes.was_sent(reader, passage)
}

proof fn old_news_was_sent(state: State, person: Name, passage: Passage, audience: [Name]) {
  claim if state.is_valid() and state.sightings.sources(person, passage) is some(sources) {
    passage.is_findable()
      and if drafts.is_old_news(sources, audience) {
        every reader in audience { state.inboxes.was_sent(reader, passage) }
      }
  }

  if state.is_valid() and state.sightings.sources(person, passage) is some(sources) {
    // Whoever a source lists has been sent the words, and old news lists the whole audience.
    prove every source in sources {
      every reader: Name {
        if source.lists(reader) { state.inboxes.was_sent(reader, passage) }
      }
    }
  }
}

// Sending notices and ending holds leaves the records true.
proof fn stays_valid(earlier: State, later: State) {
  claim if earlier.is_valid()
      and later.inboxes.extends(earlier.inboxes)
      and identical(later.sightings, earlier.sightings)
      and identical(later.audiences, earlier.audiences)
      and every key: EventKey {
        later.holds.row(key) is none or identical(later.holds.row(key), earlier.holds.row(key))
      } {
    later.is_valid()
  }
}

proof fn still_rests_on(draft: Draft, earlier: Inboxes, later: Inboxes) {
  claim if draft.rests_on(earlier) and later.extends(earlier) { draft.rests_on(later) }
}
