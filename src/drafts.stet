// Decides whose approval a message needs. A draft is a message that has been checked, and only this
// module can make one or mark it as approved.
part echoes, respacing, stretches

import codec
import sha256
import server/store
import ./inboxes { Inboxes }
import ./passages { Passage, Place, Spelling }
import ./recollection { Earlier, Recollection }
import ./rooms { Name, Rooms }
import ./runs { Run, Runs }
import ./secrets { Exposure, Secret, Secrets }
import ./sightings { Quote, Sightings, Source }
import ./trails { Anchor, Delivery, Loan, Outline, Trails }

pub data Message { room: Name, sender: Name, text: Text }

// Says who wrote one of a draft's passages. They have to approve if there are `new_readers`.
// `figures` and `original` are as in a Source.
pub data Credit {
  passage: Passage,
  author: Name,
  new_readers: List<Name>,
  figures: Text = "",
  original: Passage? = none,
  is_passed_on: Bool = true,  // whether its readers get it, as one of the text's own passages
  brought_by: Int = 0,  // the sender's message that it's quoted from
  is_from_old_source: Bool = false,  // whether that was saved without its figures
}

fn Credit.identity(self) -> (Passage, Text, Name) { (@passage, @figures, @author) }

// Returns the places at which the text has the passage with those figures.
pub fn Credit.places_in(self, spelling: Spelling) -> List<Place> {
  spelling.places(@passage).filter(place => spelling.figures_at(place) == @figures)
}

// The passage that its author has on record.
pub fn Credit.authors_passage(self) -> Passage { @original else @passage }

pub type Draft {
  pub readonly message: Message,
  pub readonly audience: List<Name>,
  pub readonly credits: List<Credit>,
  pub readonly approved_by: List<Name> = [],
  pub readonly exposures: List<Exposure> = [],
  pub readonly stretches: List<Credit> = [],  // those that hold it, where their runs wouldn't
  pub readonly outline: Outline? = none,
}

pub Draft is store.Row

pub fn Draft.new(
  seen: Sightings,
  paths: Trails,
  received: Inboxes,
  marked: Secrets,
  take message: Message,
  take audience: List<Name>,
) -> Draft {
  claim result.message == message and result.audience == audience and result.approved_by.is_empty()

  // **Nothing slips through.** If the message has the letters of a passage that the sender has
  // seen, either the whole audience has had it from one author, or all of its authors have to
  // approve.
  claim every passage: Passage {
    if passage.is_findable()
        and passage.is_in(message.text)
        and seen.sources(message.sender, passage) is some(sources) {
      is_guarded(sources, audience, result.credits)
    }
  }

  // **Nobody is asked needlessly.** It takes a stretch that the sender has seen, which they wrote.
  claim every credit in result.credits {
    if not credit.new_readers.is_empty() {
      seen.sources(message.sender, credit.passage) is some(sources)
        and is_due(sources, audience, credit.author)
    }
  }

  // **Words keep their author.** New words are the sender's, and a quote is credited to each of its
  // authors, or else to one who has shared it with the whole audience.
  claim every passage in passages.passages_in(message.text) {
    if seen.sources(message.sender, passage) is none { result.has_credit(passage, message.sender) }
  }

  claim every passage: Passage {
    if passage.is_findable()
        and passage.is_in(message.text)
        and seen.sources(message.sender, passage) is some(sources) {
      is_credited(passage, sources, audience, result.credits)
    }
  }

  // **Just the secrets that forbid it hold it.**
  claim every secret: Secret {
    secrets.has_exposure(result.exposures, secret)
      == marked.forbids(message.sender, secret, message.text, audience)
  }

  claim result.rests_on(seen)

  sender = message.sender
  var known = Recollection(seen, paths, received, sender, message.text)
  own = own_parts(message.text, known.spelling)
  wholes = whole_messages(known, audience)
  credits = credits_for_message(sender, known, own, wholes, audience)

  // A stock phrase may be in thousands of messages, so those are only read where it could matter.
  var unsettled = quoted_stretches(known, own, audience)
    .filter(it => versions_of(known, it, audience) is not none)
  repeats =
    known.add_repeats(paths, received, sender, Set.of(unsettled.map(it => it.rarest)).keys())
  for edit stretch in unsettled { stretch.holders.extend(repeats[stretch.rarest]) }

  Borrowed { due, loans } = borrowed_stretches(sender, known, unsettled, credits, wholes, audience)
  outline = outline_of(known, own, loans, audience)
  proof secrets.lists_what_is_open(marked, sender)
  exposures = secrets.exposures(marked.open_for(sender), message.text, audience)
  Draft { message, audience, credits, exposures, stretches: due, outline }
}

// The passages, runs and stretches of a text itself, whatever it quotes.
data Own { passages: Set<Passage>, runs: Runs, stretches: List<Place> }

fn own_parts(text: Str, spelling: Spelling) -> Own {
  found = passages.passages_in(text)
  Own {
    runs: Runs(spelling, found.keys()),
    passages: found,
    stretches: passages.stretches_in(text),
  }
}

// A draft depends on nobody's rows but its sender's.
pub proof fn ignores_what_others_saw(
  a: Sightings,
  b: Sightings,
  paths_in_a: Trails,
  paths_in_b: Trails,
  received_in_a: Inboxes,
  received_in_b: Inboxes,
  marked_in_a: Secrets,
  marked_in_b: Secrets,
  message: Message,
  audience: List<Name>,
) {
  require a.is_same_for(b, message.sender), marked_in_a.is_same_for(marked_in_b, message.sender)
  require paths_in_a.is_same_for(paths_in_b, message.sender)
  require received_in_a.of(message.sender) == received_in_b.of(message.sender)
  claim Draft(a, paths_in_a, received_in_a, marked_in_a, message, audience)
    == Draft(b, paths_in_b, received_in_b, marked_in_b, message, audience)

  secrets.same_rows_open_alike(marked_in_a, marked_in_b, message.sender)
}

// **A release leaves no trace of a secret,** since only a draft's credits go into its readers'
// records.
pub proof fn credits_ignore_secrets(
  seen: Sightings,
  paths: Trails,
  received: Inboxes,
  a: Secrets,
  b: Secrets,
  message: Message,
  audience: List<Name>,
) {
  claim Draft(seen, paths, received, a, message, audience).credits
    == Draft(seen, paths, received, b, message, audience).credits
}

// Whether the message has each credit's passage, and either the sender's records name that author,
// or the words are new and the sender's own.
pub spec fn Draft.rests_on(self, seen: Sightings) -> Bool {
  every credit in @credits {
    credit.passage.is_findable()
      and credit.passage.is_in(@message.text)
      and (seen.knows_author(@message.sender, credit.passage, credit.author)
        or is_own(credit, @message))
  }
}

spec fn is_own(credit: Credit, message: Message) -> Bool {
  credit.author == message.sender and credit.new_readers.is_empty()
}

pub spec fn Draft.has_credit(self, passage: Passage, author: Name) -> Bool {
  credits_to(@credits, passage, author)
}

spec fn credits_to(credits: [Credit], passage: Passage, author: Name) -> Bool {
  any credit in credits { credit.passage == passage and credit.author == author }
}

spec fn is_credited(
  passage: Passage,
  sources: [Source],
  audience: [Name],
  credits: [Credit],
) -> Bool {
  is_old_news(sources, audience)
    or every source in sources { credits_to(credits, passage, source.author) }
}

// Whether the draft can't be sent until that author approves.
pub spec fn Draft.awaits(self, author: Name) -> Bool {
  @needs(author) and not @approved_by.has(author)
}

spec fn Draft.needs(self, author: Name) -> Bool {
  asks(@credits, author)
    or asks(@stretches, author)
    or any exposure in @exposures { exposure.secret.owner == author }
}

// Whether the person's own approval would deliver the draft to them, once those in `approving` have
// given theirs.
pub spec fn Draft.is_up_to(self, person: Name, approving: [Name]) -> Bool {
  @audience.has(person) and @awaits(person) and every other: Name {
    other == person or approving.has(other) or not @awaits(other)
  }
}

// Whether the whole audience has had a passage from one of its authors.
pub spec fn is_old_news(sources: [Source], audience: [Name]) -> Bool {
  any source in sources {
    every reader in audience { source.readers.has(reader) }
  }
}

spec fn is_guarded(sources: [Source], audience: [Name], credits: [Credit]) -> Bool {
  is_old_news(sources, audience) or every source in sources { asks(credits, source.author) }
}

spec fn is_due(sources: [Source], audience: [Name], author: Name) -> Bool {
  not is_old_news(sources, audience) and any source in sources { source.author == author }
}

spec fn asks(credits: [Credit], author: Name) -> Bool {
  any credit in credits {
    credit.author == author and not credit.new_readers.is_empty()
  }
}

// A quote with the figures that the text gives it, and those of its sources that have a say.
data Use { quote: Quote, figures: Text, sources: List<Source> }

fn credits_for_message(
  sender: Name,
  known: Recollection,
  own: Own,
  wholes: [Whole],
  audience: [Name],
) -> List<Credit> {
  used = known.quotes.values().flat_map(quote => {
    known.spelling.figures_of(quote.passage)
      .map(figures => use_of(known, quote, figures, wholes, audience))
  })

  var credits = List<Credit>()
  for use in used {
    for credit in credits_for_quote(known, use, audience) {
      credits.push(Credit { ..credit, is_passed_on: own.passages.has(credit.passage) })
    }
  }

  respaced = respaced_runs(known, own.runs, used, credits)
  credits.append(credits_for_new_words(sender, own.passages, known, used, respaced))
  credits.append(inherited(respaced.map(((heir, _)) => heir), credits))
  credits.append(inherited(nearest_runs(known, own.runs, credits, audience), credits))
  credits
}

fn use_of(
  known: Recollection,
  quote: Quote,
  figures: Str,
  wholes: [Whole],
  audience: [Name],
) -> Use {
  sources = quote.sources.filter(source => {
    source.covers(audience)
      or not is_echo(credit_to(known, quote, source, figures, audience), known.spelling, wholes)
  })

  Use { quote, figures, sources }
}

fn credits_for_quote(known: Recollection, use: Use, audience: [Name]) -> List<Credit> {
  Use { quote, figures, sources } = use

  // If everybody has had the words from one author, nobody is seeing them for the first time. The
  // other authors then get no credit, which would reveal that they said the same in private.
  familiar = sources.filter(source => source.covers(audience))
  same = familiar.filter(source => known.figures_of(quote, source) == figures)

  // Otherwise it may be a private figure in disguise, so it quotes each one that they haven't had.
  had = familiar.map(source => known.figures_of(quote, source))
  private = sources.filter(source => not had.has(known.figures_of(quote, source)))

  credited = if same.is_empty() { private } else { same }
  credited.map(source => credit_to(known, quote, source, figures, audience))
}

fn credit_to(
  known: Recollection,
  quote: Quote,
  source: Source,
  figures: Str,
  audience: [Name],
) -> Credit {
  is_verbatim = known.figures_of(quote, source) == figures
  Credit {
    passage: quote.passage,
    author: source.author,
    new_readers: audience.filter(
      reader => reader != source.author and not source.has_reached(reader)
    ),
    figures,
    original: if is_verbatim { source.original } else { some(source.original else quote.passage) },
    brought_by: quote.brought_by(source),
    is_from_old_source: is_verbatim and source.figures != figures,
  }
}

// The sender is the author of whatever they aren't quoting, and of any figure that they've changed.
fn credits_for_new_words(
  sender: Name,
  own: Set<Passage>,
  known: Recollection,
  used: [Use],
  respaced: [(Heir, Bool)],
) -> List<Credit> {
  var quoted = Set.of(
    used
      .filter(use => use.sources.any(source => known.figures_of(use.quote, source) == use.figures))
      .map(use => (use.quote.passage, use.figures))
  )
  for (heir, has_same_figures) in respaced {
    if has_same_figures { quoted.add((heir.credit.passage, heir.credit.figures)) }
  }

  own.keys().flat_map(passage => {
    known.spelling.figures_of(passage)
      .filter(figures => not quoted.has((passage, figures)))
      .map(figures => Credit { passage, author: sender, new_readers: [], figures })
  })
}

// The credits that still need their author's approval.
pub fn Draft.unapproved(self) -> List<Credit> { @awaited_among(@credits) }

pub fn Draft.unapproved_stretches(self) -> List<Credit> { @awaited_among(@stretches) }

fn Draft.awaited_among(self, credits: [Credit]) -> List<Credit> {
  credits.filter(
    credit => not credit.new_readers.is_empty() and not @approved_by.has(credit.author)
  )
}

// The exposures that still need their owner's approval.
pub fn Draft.unapproved_exposures(self) -> List<Exposure> {
  @exposures.filter(exposure => not @approved_by.has(exposure.secret.owner))
}

pub fn Draft.is_cleared(self) -> Bool {
  claim result == every author: Name {
    if @needs(author) { @approved_by.has(author) }
  }

  @unapproved().is_empty()
    and @unapproved_stretches().is_empty()
    and @unapproved_exposures().is_empty()
}

// Whether the draft was checked for just the people who are in its room now, including its sender.
pub spec fn Draft.is_for_members(self, rooms: Rooms) -> Bool {
  rooms.has_members(@message.room, @audience) and @audience.has(@message.sender)
}

// A restart can change a room's members while a draft is held.
pub fn Draft.is_outdated(self, rooms: Rooms) -> Bool {
  claim result == not @is_for_members(rooms)

  rooms.members_for(@message.sender, @message.room) != some(@audience)
}

// Whether this is the earlier draft with one more approval, which is that author's.
pub spec fn Draft.adds_approval(self, earlier: Draft, author: Name) -> Bool {
  @message == earlier.message
    and @audience == earlier.audience
    and @credits == earlier.credits
    and @exposures == earlier.exposures
    and @stretches == earlier.stretches
    and @outline == earlier.outline
    and @approved_by == earlier.approved_by + [author]
}

pub fn Draft.approve(edit self, author: Name) {
  claim @adds_approval(old self, author)

  @approved_by.push(author)
}

// How much storage it takes to send the draft, in entries of roughly 100 bytes, or more in a large
// room. Each reader gets one for each passage, and some for the text. It ignores which passages a
// reader has already, or a sender could find that out from their quota. A secret that holds the
// draft counts as a passage, and a stretch that does counts as the passages that it would fill.
pub fn Draft.cost(self) -> Int {
  stretches = @stretches.sum(credit => credit.passage.size_in_passages())
  @audience.size * (@credits.size + stretches + @exposures.size + @message.text.size.ceil_div(100))
}

// Records how a reader can find the draft again. This comes before `record_for`.
pub fn Draft.leave_trail(self, edit paths: Trails, seen: Sightings, reader: Name, number: Int) {
  outline = @outline else return
  own = @credits.filter(credit => credit.is_passed_on).map(credit => credit.passage)
  if not own.is_empty() {
    paths.record(reader, number, outline, seen.seen_among(reader, own))
  }
}

// Records that a reader has received the draft, as their message with that number. Its passages
// keep their authors, so a reader can't pass them on any more freely than the sender could.
pub fn Draft.record_for(self, edit seen: Sightings, reader: Name, number: Int) {
  claim every credit in @credits { seen.knows_author(reader, credit.passage, credit.author) }
  claim @is_recorded(old seen, seen, reader, number)
  claim every other: Name { other == reader or seen.is_same_for(old seen, other) }
  claim seen.keeps_authors_of(old seen)
  claim @explains_readers(old seen, seen)
  claim @explains_rows(old seen, seen, reader, number)

  for at, credit in @credits {
    invariant are_recorded(@credits[..at], @audience, old seen, seen, reader, number)

    source = source_of(credit, @audience, number)
    if credit.is_passed_on {
      seen.record(reader, number, credit.passage, source)
    } else {
      seen.pass_on(reader, credit.passage, @message.sender, source)
    }
  }
}

// An old source stays without its figures, so that its readers go on adding up in one place.
fn source_of(credit: Credit, audience: [Name], since: Int) -> Source {
  Credit { author, original, .. } = credit
  var readers = copy audience
  if original is none { readers.push_unique(author) }
  figures = if credit.is_from_old_source { "" } else { credit.figures }
  Source { author, readers, figures, since, original }
}

// Whether the reader's rows are what this draft makes of their earlier ones.
pub spec fn Draft.is_recorded(
  self,
  before: Sightings,
  after: Sightings,
  reader: Name,
  number: Int,
) -> Bool {
  are_recorded(@credits, @audience, before, after, reader, number)
}

spec fn are_recorded(
  credits: [Credit],
  audience: List<Name>,
  before: Sightings,
  after: Sightings,
  reader: Name,
  number: Int,
) -> Bool {
  every passage: Passage {
    after.sources(reader, passage)
        == sources_after(credits, audience, number, passage, before.sources(reader, passage))
      and (after.first_message(reader, passage) is some(first)
          and first == (before.first_message(reader, passage) else number)
        or (after.first_message(reader, passage) is none
          and before.first_message(reader, passage) is none))
  }
}

spec fn sources_after(
  credits: [Credit],
  audience: List<Name>,
  number: Int,
  passage: Passage,
  earlier: List<Source>?,
) -> List<Source>? {
  require (earlier else []).size <= Size.max_items()
  claim (result else []).size <= Size.max_items()

  last = credits.last() else return earlier
  sources = sources_after(credits[..credits.size - 1], audience, number, passage, earlier)
  if last.passage == passage { with_credit(sources, last, audience, number) } else { sources }
}

fn with_credit(
  sources: List<Source>?,
  credit: Credit,
  audience: List<Name>,
  number: Int,
) -> List<Source>? {
  sightings.sources_with(sources, source_of(credit, audience, number))
}

// Whether each reader that has been added to the records is in the draft's audience, or wrote it.
pub spec fn Draft.explains_readers(self, before: Sightings, after: Sightings) -> Bool {
  every person: Name {
    every passage: Passage {
      every author: Name {
        every reader: Name {
          if after.knows_reader(person, passage, author, reader) {
            before.knows_reader(person, passage, author, reader)
              or (@has_credit(passage, author) and (reader == author or @audience.has(reader)))
          }
        }
      }
    }
  }
}

// Whether each row that has been added is the reader's, for a passage of this draft.
pub spec fn Draft.explains_rows(
  self,
  before: Sightings,
  after: Sightings,
  reader: Name,
  number: Int,
) -> Bool {
  every person: Name {
    every passage: Passage {
      if after.first_message(person, passage) is some(first) {
        before.first_message(person, passage) == first
          or (person == reader
            and first == number
            and any credit in @credits { credit.passage == passage })
      }
    }
  }
}
