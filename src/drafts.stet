// Decides whose approval a message needs. A draft is a message that has been checked, and only this
// module can make one or mark it as approved.
part crediting, echoes, respacing, stretches

import codec
import sha256
import server/store
import ./inboxes { Inboxes }
import ./passages { Passage, Place, Spelling }
import ./recollection { Earlier, Recollection }
import ./records { Records, Repeats }
import ./rooms { Name, Rooms }
import ./runs { Run, Runs }
import ./secrets { Exposure, Secret, Secrets }
import ./sightings { Quote, Sightings, Source }
import ./trails { Anchor, Delivery, Loan, Outline, Trails }

pub data Message { room: Name, sender: Name, text: Text }

// Says who wrote one of a draft's passages. They have to approve if there are `new_readers`.
// `figures` and `original` are as in a Source.
pub data Credit {
  passage: Passage,
  author: Name,
  new_readers: List<Name>,
  figures: Text = "",
  original: Passage? = none,
  is_passed_on: Bool = true,  // whether its readers get it, as one of the text's own passages
  brought_by: Int = 0,  // the sender's message that it's quoted from
  is_from_old_source: Bool = false,  // whether that was saved without its figures
}

fn Credit.identity(self) -> (Passage, Text, Name) { (@passage, @figures, @author) }

// Returns the places at which the text has the passage with those figures.
pub fn Credit.places_in(self, spelling: Spelling) -> List<Place> {
  spelling.places_with(Str(@passage), @figures)
}

// The passage that its author has on record.
pub fn Credit.authors_passage(self) -> Passage { @original else @passage }

// Says who put together a stretch that the `new_readers` haven't had in one piece.
pub data StretchCredit {
  letters: Text,
  author: Name,
  new_readers: List<Name>,
  figures: Text = "",
  brought_by: Int = 0,

  // These are saved, but never used. An older build would refuse the data if they were dropped.
  original: Passage? = none,
  is_passed_on: Bool = true,
  is_from_old_source: Bool = false,
}

pub StretchCredit is store.Row { letters as "passage" }

// One reason why a draft has to wait for somebody's approval.
pub type Reason = passage(Credit) | stretch(StretchCredit) | secret(Exposure)

pub fn Reason.author(self) -> Name {
  match self {
    :passage(credit) => credit.author
    :stretch(credit) => credit.author
    :secret(exposure) => exposure.secret.owner
  }
}

pub fn Reason.new_readers(self) -> List<Name> {
  match self {
    :passage(credit) => credit.new_readers
    :stretch(credit) => credit.new_readers
    :secret(exposure) => exposure.outsiders
  }
}

// To find what holds a draft, call `unapproved`, which has every kind of reason in one list.
pub type Draft {
  pub readonly message: Message,
  pub readonly audience: List<Name>,
  pub readonly credits: List<Credit>,
  pub readonly approved_by: List<Name> = [],
  pub readonly exposures: List<Exposure> = [],
  stretches: List<StretchCredit> = [],  // those that hold it, where their runs wouldn't
  pub readonly outline: Outline? = none,
}

pub Draft is store.Row

pub fn Draft.new(
  records: Records,
  marked: Secrets,
  take message: Message,
  take audience: List<Name>,
) -> Draft {
  proved require records.person == message.sender
  claim result.message == message and result.audience == audience and result.approved_by.is_empty()

  // **Nothing slips through.** If the message has the letters of a passage that the sender has
  // seen, either the whole audience has had it from one author, or each of its authors is credited,
  // and has to approve if it would be new to anybody else. Only an echo lets one of them off.
  claim every passage: Passage {
    if passage.is_findable()
        and passage.is_in(message.text)
        and records.sources(passage) is some(sources)
        and records.first_message(passage) is some(first)
        and not is_old_news(sources, audience) {
      every source in sources {
        is_guarded(passage, source, audience, result.credits)
          or may_be_echo(records, message.text, audience, source.author, max(source.since, first))
      }
    }
  }

  // **Nobody is asked needlessly** about a passage. It takes one that the sender has seen, which
  // they wrote.
  claim every credit in result.credits {
    if not credit.new_readers.is_empty() {
      records.sources(credit.passage) is some(sources) and is_due(credit, sources, audience)
    }
  }

  // **Words keep their author.** New words are the sender's, unless they stand in for a respaced
  // quote, and old news is credited to somebody who has shared it with the whole audience.
  claim every passage in passages.passages_in(message.text) {
    if records.sources(passage) is none { is_attributed(passage, message.sender, result.credits) }
  }

  claim every passage: Passage {
    if passage.is_findable()
        and passage.is_in(message.text)
        and not passage.has_digit()
        and records.sources(passage) is some(sources)
        and is_old_news(sources, audience) {
      is_credited_as_shared(passage, sources, audience, result.credits)
    }
  }

  // **Its readers get just the passages of its own text,** whatever else it quotes.
  claim passes_on_just(result.credits, passages.passages_in(message.text))

  // **Just the secrets that forbid it hold it.**
  claim every secret: Secret {
    secrets.has_exposure(result.exposures, secret)
      == marked.forbids(message.sender, secret, message.text, audience)
  }

  // Only somebody who has had a passage is recorded as its reader for being its author.
  claim every credit in result.credits {
    credit.passage.is_findable()
      and credit.passage.is_in(message.text)
      and (not credit.lists_author()
        or credit.author == message.sender
        or records.lists_author(credit.passage, credit.author))
  }

  claim check(records, message, audience) returns _
  spec checked = check(records, old message, old audience)
  claim result.credits == checked.credits
    and result.stretches == checked.stretches
    and result.outline == checked.outline
  claim marked.open_for(message.sender) returns _
  spec open = marked.open_for((old message).sender)
  claim secrets.exposures(open, message.text, audience) returns _
    and result.exposures == secrets.exposures(open, message.text, audience)

  Checked { credits, stretches, outline } = check(records, message, audience)
  proof secrets.lists_what_is_open(marked, message.sender)
  exposures = secrets.exposures(marked.open_for(message.sender), message.text, audience)
  Draft { message, audience, credits, exposures, stretches, outline }
}

// What the sender's records make of a message, whatever secrets they have open.
data Checked { credits: List<Credit>, stretches: List<StretchCredit>, outline: Outline }

fn check(records: Records, message: Message, audience: [Name]) -> Checked {
  claim Recollection(records, message.text) returns _
  spec recalled = Recollection(records, message.text)
  claim plan_for(message, recalled, audience) returns _
  spec planned = plan_for(message, recalled, audience)
  claim records.repeats_of(planned.search.runs, recalled.numbers()) returns _
  spec found = records.repeats_of(planned.search.runs, recalled.numbers())
  claim stretches_for(message.sender, recalled, planned, found, audience) returns _
  claim result.credits == planned.credits
    and (result.stretches, result.outline)
      == stretches_for(message.sender, recalled, planned, found, audience)

  known = Recollection(records, message.text)
  plan = plan_for(message, known, audience)
  prove every whole in plan.wholes {
    every author: Name {
      every brought_by: Int {
        if Int.min_value() <= brought_by <= Int.max_value()
            and whole.is_free_of(author, brought_by) {
          may_be_echo(records, message.text, audience, author, brought_by)
        }
      }
    }
  }

  repeats = records.repeats_of(plan.search.runs, known.numbers())
  (stretches, outline) = stretches_for(message.sender, known, plan, repeats, audience)
  Checked { credits: take plan.credits, stretches, outline }
}

// A draft depends on nobody's records or secrets but its sender's.
pub proof fn ignores_what_others_saw(
  a: Records,
  b: Records,
  marked_in_a: Secrets,
  marked_in_b: Secrets,
  message: Message,
  audience: List<Name>,
) {
  require a.person == message.sender, a.is_same_as(b)
  require marked_in_a.is_same_for(marked_in_b, message.sender)
  claim if Draft(a, marked_in_a, message, audience) returns in_a
      and Draft(b, marked_in_b, message, audience) returns in_b {
    in_a == in_b
  }

  same_check(a, b, message, audience)
  secrets.same_rows_open_alike(marked_in_a, marked_in_b, message.sender)
}

proof fn same_check(a: Records, b: Records, message: Message, audience: List<Name>) {
  require a.is_same_as(b)
  claim if check(a, message, audience) returns in_a and check(b, message, audience) returns in_b {
    in_a == in_b
  }

  recollection.is_recalled_alike(a, b, message.text)
  if Recollection(a, message.text) returns known
      and plan_for(message, known, audience) returns plan {
    records.same_repeats(a, b, plan.search.runs, known.numbers())
  }
}

// **A release leaves no trace of a secret,** since only a draft's credits and outline go into its
// readers' records.
pub proof fn credits_ignore_secrets(
  records: Records,
  a: Secrets,
  b: Secrets,
  message: Message,
  audience: List<Name>,
) {
  require records.person == message.sender
  claim if Draft(records, a, message, audience) returns in_a
      and Draft(records, b, message, audience) returns in_b {
    in_a.credits == in_b.credits and in_a.outline == in_b.outline
  }
}

// Whether the message has each credit's passage, and so has any other author who'll be listed as
// its reader.
pub spec fn Draft.rests_on(self, received: Inboxes) -> Bool {
  every credit in @credits {
    credit.passage.is_findable()
      and credit.passage.is_in(@message.text)
      and (not credit.lists_author()
        or credit.author == @message.sender
        or received.was_sent(credit.author, credit.passage))
  }
}

spec fn Credit.lists_author(self) -> Bool { @original is none }

// Whether the draft can't be sent until that author approves.
pub spec fn Draft.awaits(self, author: Name) -> Bool {
  @needs(author) and not @approved_by.has(author)
}

spec fn Draft.needs(self, author: Name) -> Bool {
  asks(@credits, author)
    or (any credit in @stretches {
      credit.author == author and not credit.new_readers.is_empty()
    })
    or any exposure in @exposures { exposure.secret.owner == author }
}

// Whether the person's own approval would deliver the draft to them, once those in `approving` have
// given theirs.
pub spec fn Draft.is_up_to(self, person: Name, approving: [Name]) -> Bool {
  @audience.has(person) and @awaits(person) and every other: Name {
    other == person or approving.has(other) or not @awaits(other)
  }
}

// Whether the whole audience has had a passage from one of its authors.
pub spec fn is_old_news(sources: [Source], audience: [Name]) -> Bool {
  any source in sources { is_shared(source, audience) }
}

spec fn is_shared(source: Source, audience: [Name]) -> Bool {
  every reader in audience { source.has_reached(reader) }
}

spec fn is_guarded(passage: Passage, source: Source, audience: [Name], credits: [Credit]) -> Bool {
  any credit in credits {
    credit.passage == passage and credit.author == source.author and every reader in audience {
      reader == source.author or source.has_reached(reader) or credit.new_readers.has(reader)
    }
  }
}

// Only another figure can make old news due.
spec fn is_due(credit: Credit, sources: [Source], audience: [Name]) -> Bool {
  (credit.passage.has_digit() or not is_old_news(sources, audience)) and any source in sources {
    source.author == credit.author and not is_shared(source, audience)
  }
}

spec fn passes_on_just(credits: [Credit], own: Set<Passage>) -> Bool {
  (every credit in credits { credit.is_passed_on == own.has(credit.passage) })
    and every passage in own { is_credited(passage, credits) }
}

spec fn is_credited(passage: Passage, credits: [Credit]) -> Bool {
  any credit in credits { credit.passage == passage }
}

spec fn is_attributed(passage: Passage, sender: Name, credits: [Credit]) -> Bool {
  any credit in credits {
    credit.passage == passage and (credit.author == sender or asks(credits, credit.author))
  }
}

spec fn is_credited_as_shared(
  passage: Passage,
  sources: [Source],
  audience: [Name],
  credits: [Credit],
) -> Bool {
  any source in sources {
    is_shared(source, audience)
      and any credit in credits { credit.passage == passage and credit.author == source.author }
  }
}

spec fn asks(credits: [Credit], author: Name) -> Bool {
  any credit in credits {
    credit.author == author and not credit.new_readers.is_empty()
  }
}

// All that still holds the draft: its passages, then its stretches, and then its secrets.
pub fn Draft.unapproved(self) -> List<Reason> {
  claim every author: Name {
    @awaits(author) == any reason in result { reason.author() == author }
  }

  reasons = @credits.filter(it => not it.new_readers.is_empty()).map(it => Reason.passage(it))
    + @stretches.filter(it => not it.new_readers.is_empty()).map(it => Reason.stretch(it))
    + @exposures.map(it => Reason.secret(it))
  reasons.filter(reason => not @approved_by.has(reason.author()))
}

// Those whose approval is still missing, in order.
pub fn Draft.awaited_authors(self) -> List<Name> {
  claim every author: Name { result.has(author) == @awaits(author) }
  claim result.all_distinct(author => author)

  rooms.sorted_names(@unapproved().map(reason => reason.author()))
}

pub fn Draft.is_cleared(self) -> Bool {
  claim result == every author: Name {
    if @needs(author) { @approved_by.has(author) }
  }

  @unapproved().is_empty()
}

// Whether the draft was checked for just the people who are in its room now, including its sender.
pub spec fn Draft.is_for_members(self, rooms: Rooms) -> Bool {
  rooms.has_members(@message.room, @audience) and @audience.has(@message.sender)
}

// A restart can change a room's members while a draft is held.
pub fn Draft.is_outdated(self, rooms: Rooms) -> Bool {
  claim result == not @is_for_members(rooms)

  rooms.members_for(@message.sender, @message.room) != some(@audience)
}

// Whether this is the earlier draft with one more approval, which is that author's.
pub spec fn Draft.adds_approval(self, earlier: Draft, author: Name) -> Bool {
  @message == earlier.message
    and @audience == earlier.audience
    and @credits == earlier.credits
    and @exposures == earlier.exposures
    and @stretches == earlier.stretches
    and @outline == earlier.outline
    and @approved_by == earlier.approved_by + [author]
}

pub fn Draft.approve(edit self, author: Name) {
  claim @adds_approval(old self, author)

  @approved_by.push(author)
}

// How much storage it takes to send the draft, in entries of roughly 100 bytes, or more in a large
// room. Each reader gets one for each passage, and some for the text. It ignores which passages a
// reader has already, or a sender could find that out from their quota. A secret that holds the
// draft counts as a passage, and a stretch that does counts as the passages that it would fill.
pub fn Draft.cost(self) -> Int {
  stretches = @stretches.sum(credit => passages.size_in_passages(credit.letters))
  @audience.size * (@credits.size + stretches + @exposures.size + @message.text.size.ceil_div(100))
}

// Records how a reader can find the draft again. This comes before `record_for`.
pub fn Draft.leave_trail(self, edit paths: Trails, seen: Sightings, reader: Name, number: Int) {
  claim @has_left_trail(old paths, paths, seen, reader, number)
  claim every other: Name { other == reader or paths.is_same_for(old paths, other) }

  outline = @outline else return
  own = @credits.filter(credit => credit.is_passed_on).map(credit => credit.passage)
  if not own.is_empty() {
    paths.record(reader, number, outline, seen.seen_among(reader, own))
  }
}

// Whether the reader's trail is what this draft makes of their earlier one and their sightings.
pub spec fn Draft.has_left_trail(
  self,
  before: Trails,
  after: Trails,
  seen: Sightings,
  reader: Name,
  number: Int,
) -> Bool {
  if @outline is some(outline) and any credit in @credits { credit.is_passed_on } {
    any repeated: Set<Passage> {
      after.adds(before, reader, number, outline, repeated) and every passage: Passage {
        repeated.has(passage)
          == (seen.sources(reader, passage) is not none
            and any credit in @credits { credit.is_passed_on and credit.passage == passage })
      }
    }
  } else {
    after.is_same_for(before, reader)
  }
}

pub proof fn leaves_same_trail(
  draft: Draft,
  before: (Trails, Trails),
  after: (Trails, Trails),
  seen: (Sightings, Sightings),
  reader: Name,
  number: Int,
) {
  claim if before.0.is_same_for(before.1, reader)
      and seen.0.is_same_for(seen.1, reader)
      and draft.has_left_trail(before.0, after.0, seen.0, reader, number)
      and draft.has_left_trail(before.1, after.1, seen.1, reader, number) {
    after.0.is_same_for(after.1, reader)
  }
}

// Records that a reader has received the draft, as their message with that number. Its passages
// keep their authors, so a reader can't pass them on any more freely than the sender could.
pub fn Draft.record_for(self, edit seen: Sightings, reader: Name, number: Int) {
  claim every credit in @credits {
    if credit.is_passed_on { seen.knows_author(reader, credit.passage, credit.author) }
  }

  claim @is_recorded(old seen, seen, reader, number)
  claim every other: Name { other == reader or seen.is_same_for(old seen, other) }
  claim seen.keeps_authors_of(old seen)
  claim @explains_readers(old seen, seen)
  claim @explains_rows(old seen, seen, reader, number)

  for at, credit in @credits {
    invariant are_recorded(
      @credits[..at],
      @message.sender,
      @audience,
      old seen,
      seen,
      reader,
      number,
    )

    source = source_of(credit, @audience, number)
    if credit.is_passed_on {
      seen.record(reader, number, credit.passage, source)
    } else {
      seen.pass_on(reader, credit.passage, @message.sender, source)
    }
  }
}

// An old source stays without its figures, so that its readers go on adding up in one place.
fn source_of(credit: Credit, audience: [Name], since: Int) -> Source {
  Credit { author, original, .. } = credit
  var readers = copy audience
  if original is none { readers.push_unique(author) }
  figures = if credit.is_from_old_source { "" } else { credit.figures }
  Source { author, readers, figures, since, original }
}

// Whether the reader's rows are what this draft makes of their earlier ones.
pub spec fn Draft.is_recorded(
  self,
  before: Sightings,
  after: Sightings,
  reader: Name,
  number: Int,
) -> Bool {
  are_recorded(@credits, @message.sender, @audience, before, after, reader, number)
}

spec fn are_recorded(
  credits: [Credit],
  sender: Name,
  audience: List<Name>,
  before: Sightings,
  after: Sightings,
  reader: Name,
  number: Int,
) -> Bool {
  every passage: Passage {
    after.sources(reader, passage) == sources_after(
      credits,
      sender,
      audience,
      reader,
      number,
      passage,
      before.sources(reader, passage),
    )
      and (after.first_message(reader, passage) is some(first)
          and first == (before.first_message(reader, passage) else number)
        or (after.first_message(reader, passage) is none
          and before.first_message(reader, passage) is none))
  }
}

spec fn sources_after(
  credits: [Credit],
  sender: Name,
  audience: List<Name>,
  reader: Name,
  number: Int,
  passage: Passage,
  earlier: List<Source>?,
) -> List<Source>? {
  require (earlier else []).size <= Size.max_items()
  claim (result else []).size <= Size.max_items()

  last = credits.last() else return earlier
  sources =
    sources_after(credits[..credits.size - 1], sender, audience, reader, number, passage, earlier)
  if last.passage == passage {
    with_credit(sources, last, sender, audience, reader, number)
  } else {
    sources
  }
}

fn with_credit(
  sources: List<Source>?,
  credit: Credit,
  sender: Name,
  audience: List<Name>,
  reader: Name,
  number: Int,
) -> List<Source>? {
  source = source_of(credit, audience, number)
  if credit.is_passed_on {
    sightings.sources_with(sources, source)
  } else {
    sightings.sources_passed_on(sources, reader, sender, source)
  }
}

// Whether each reader that has been added to the records is in the draft's audience, or wrote it.
pub spec fn Draft.explains_readers(self, before: Sightings, after: Sightings) -> Bool {
  every person: Name {
    every passage: Passage {
      every author: Name {
        every reader: Name {
          if after.knows_reader(person, passage, author, reader) {
            before.knows_reader(person, passage, author, reader) or any credit in @credits {
              credit.passage == passage
                and credit.author == author
                and (@audience.has(reader) or (reader == author and credit.lists_author()))
            }
          }
        }
      }
    }
  }
}

// Whether each row that has been added is the reader's, for a passage of this draft.
pub spec fn Draft.explains_rows(
  self,
  before: Sightings,
  after: Sightings,
  reader: Name,
  number: Int,
) -> Bool {
  every person: Name {
    every passage: Passage {
      if after.first_message(person, passage) is some(first) {
        before.first_message(person, passage) == first
          or (person == reader
            and first == number
            and any credit in @credits { credit.is_passed_on and credit.passage == passage })
      }
    }
  }
}
