// A draft is a message that has been checked, with whose approval it needs. Only this module can
// make one or mark it as approved.
//
// checking.stet says, step by step, how a text becomes a draft. recording.stet writes a sent draft
// into its readers' records, and proofs/drafts.stet proves that neither can be probed.
part checking
part crediting
part echoes
part respacing
part stretches
part outlining
part recording
part proofs/checking
part proofs/drafts

import codec
import sha256
import server/store
import ./inboxes { Inboxes }
import ./legacy
import ./passages { Passage, Place, Spelling }
import ./recollection { Earlier, Quote, QuoteSource, Recollection }
import ./records { Records, Repeats }
import ./rooms { Name, Rooms }
import ./runs { Run, Runs }
import ./secrets { Exposure, Secret, Secrets }
import ./sightings { Sightings, Source }
import ./trails { Anchor, Delivery, Loan, Outline, Trails }

pub data Message { room: Name, sender: Name, text: Text }

// Says who wrote one of a draft's passages. They have to approve if there are `new_readers`.
// `figures` and `original` are as in a Source.
pub data Credit {
  passage: Passage,
  author: Name,
  new_readers: List<Name>,
  figures: Text = "",
  original: Passage? = none,
  is_passed_on: Bool = true,  // whether its readers get it, as one of the text's own passages
  brought_by: Int = 0,        // the sender's message that it's quoted from
  is_legacy: Bool = false,    // see legacy.stet
}

pub Credit is store.Row { is_legacy as "is_from_old_source" }

fn Credit.identity(self) -> (Passage, Text, Name) { (@passage, @figures, @author) }

// Returns the places at which the text has the passage with those figures.
pub fn Credit.places_in(self, spelling: Spelling) -> List<Place> {
  spelling.places_with(Str(@passage), @figures)
}

// The passage that its author has on record.
pub fn Credit.authors_passage(self) -> Passage { @original else @passage }

// Says who put together a stretch that the `new_readers` haven't had in one piece.
pub data StretchCredit {
  letters: Text,
  author: Name,
  new_readers: List<Name>,
  figures: Text = "",
  brought_by: Int = 0,

  // These are saved, but never used. An older build would refuse the data if they were dropped.
  original: Passage? = none,
  is_passed_on: Bool = true,
  is_from_old_source: Bool = false,
}

pub StretchCredit is store.Row { letters as "passage" }

// One reason why a draft has to wait for somebody's approval.
pub type Reason = passage(Credit) | stretch(StretchCredit) | secret(Exposure)

pub fn Reason.author(self) -> Name {
  match self {
    :passage(credit) => credit.author
    :stretch(credit) => credit.author
    :secret(exposure) => exposure.secret.owner
  }
}

pub fn Reason.new_readers(self) -> List<Name> {
  match self {
    :passage(credit) => credit.new_readers
    :stretch(credit) => credit.new_readers
    :secret(exposure) => exposure.outsiders
  }
}

// To find what holds a draft, call `unapproved`, which has every kind of reason in one list.
pub type Draft {
  pub readonly message: Message,
  pub readonly audience: List<Name>,
  pub readonly credits: List<Credit>,
  pub readonly approved_by: List<Name> = [],
  pub readonly exposures: List<Exposure> = [],
  stretch_credits: List<StretchCredit> = [],  // those that hold it, where their runs wouldn't
  pub readonly outline: Outline? = none,      // none only in a legacy hold
}

pub Draft is store.Row { stretch_credits as "stretches" }

// Whether the message has each credit's passage, and so has any other author who'll be listed as
// its reader.
pub spec fn Draft.rests_on(self, inboxes: Inboxes) -> Bool {
  every credit in @credits {
    credit.passage.is_findable()
      and credit.passage.is_in(@message.text)
      and (not credit.lists_author()
        or credit.author == @message.sender
        or inboxes.was_sent(credit.author, credit.passage))
  }
}

spec fn Credit.lists_author(self) -> Bool { @original is none }

// Whether the draft can't be sent until that author approves.
pub spec fn Draft.awaits(self, author: Name) -> Bool {
  @needs(author) and not @approved_by.has(author)
}

spec fn Draft.needs(self, author: Name) -> Bool {
  asks(@credits, author)
    or (any credit in @stretch_credits {
      credit.author == author and not credit.new_readers.is_empty()
    })
    or any exposure in @exposures { exposure.secret.owner == author }
}

// Whether the person's own approval would deliver the draft to them, once those in `approving` have
// given theirs.
pub spec fn Draft.is_up_to(self, person: Name, approving: [Name]) -> Bool {
  @audience.has(person) and @awaits(person) and every other: Name {
    other == person or approving.has(other) or not @awaits(other)
  }
}

spec fn asks(credits: [Credit], author: Name) -> Bool {
  any credit in credits {
    credit.author == author and not credit.new_readers.is_empty()
  }
}

// All that still holds the draft: its passages, then its stretches, and then its secrets.
pub fn Draft.unapproved(self) -> List<Reason> {
  claim every author: Name {
    @awaits(author) == any reason in result { reason.author() == author }
  }

  var reasons = List<Reason>()
  for credit in @credits {
    if @is_unapproved(credit.author, credit.new_readers) { reasons.push(:passage(credit)) }
  }

  for credit in @stretch_credits {
    if @is_unapproved(credit.author, credit.new_readers) { reasons.push(:stretch(credit)) }
  }

  for exposure in @exposures {
    if not @approved_by.has(exposure.secret.owner) { reasons.push(:secret(exposure)) }
  }

  reasons
}

fn Draft.is_unapproved(self, author: Name, new_readers: [Name]) -> Bool {
  not new_readers.is_empty() and not @approved_by.has(author)
}

// Those whose approval is still missing, in order.
pub fn Draft.awaited_authors(self) -> List<Name> {
  claim every author: Name { result.has(author) == @awaits(author) }
  claim result.all_distinct(author => author)

  rooms.sorted_names(@unapproved().map(reason => reason.author()))
}

pub fn Draft.is_cleared(self) -> Bool {
  claim result == every author: Name {
    if @needs(author) { @approved_by.has(author) }
  }

  @unapproved().is_empty()
}

// Whether the draft was checked for just the people who are in its room now, including its sender.
pub spec fn Draft.is_for_members(self, rooms: Rooms) -> Bool {
  rooms.has_members(@message.room, @audience) and @audience.has(@message.sender)
}

// A restart can change a room's members while a draft is held.
pub fn Draft.is_outdated(self, rooms: Rooms) -> Bool {
  claim result == not @is_for_members(rooms)

  rooms.members_for(@message.sender, @message.room) != some(@audience)
}

// Whether this is the earlier draft with one more approval, which is that author's.
pub spec fn Draft.adds_approval(self, earlier: Draft, author: Name) -> Bool {
  @message == earlier.message
    and @audience == earlier.audience
    and @credits == earlier.credits
    and @exposures == earlier.exposures
    and @stretch_credits == earlier.stretch_credits
    and @outline == earlier.outline
    and @approved_by == earlier.approved_by + [author]
}

pub fn Draft.approve(edit self, author: Name) {
  claim @adds_approval(old self, author)

  @approved_by.push(author)
}

// How much storage it takes to send the draft, in entries of roughly 100 bytes, or more in a large
// room. Each reader gets one for each passage, and some for the text. It ignores which passages a
// reader has already, or a sender could find that out from their quota. A secret that holds the
// draft counts as a passage, and a stretch that does counts as the passages that it would fill.
pub fn Draft.cost(self) -> Int {
  stretches = @stretch_credits.sum(credit => passages.size_in_passages(credit.letters))
  @audience.size * (@credits.size + stretches + @exposures.size + @message.text.size.ceil_div(100))
}
