// A plain broker, written from README.md and NOTES.md, for the scenes to compare the real one with.
// It has no index, and works everything out from a log. It only knows ASCII, and must use none of
// the real broker's code.

// ## Passages

pub fn letters(text: Str) -> Text {
  text.bytes.filter(byte => is_spelled(byte)).utf8_lossy().lower_ascii()
}

fn is_spelled(byte: u8) -> Bool { byte.is_letter() or byte.is_digit() }

fn passages_in(text: Str) -> List<Text> {
  var words = List<Text>()
  for word in text.bytes.split_where(byte => not is_spelled(byte)) {
    for part in word.chunks(if word.size > 12 { 1 } else { 12 }) {
      words.push(letters(part.utf8_lossy()))
    }
  }

  // These are the runs that would be too short without their first word, or without their last.
  var found = List<Text>()
  for start in 0..words.size {
    for end in start + 1..=min(start + 20, words.size) {
      run = words[start..end].join("")
      if 20 <= run.size < 20 + max(words[start].size, words[end - 1].size) {
        found.push_unique(run)
      }
    }
  }

  sentences = sentences_in(text)
  for start in 0..sentences.size {
    for end in start + 1..=sentences.size {
      short = sentences[start..end].join("")
      if 12 <= short.size < 20 { found.push_unique(short) }
    }
  }

  found
}

// Returns the letters of the text, and of any one to three of its sentences, if there are 20.
fn stretches_in(text: Str) -> List<Text> {
  sentences = sentences_in(text).filter(sentence => not sentence.is_empty())
  var found = [letters(text)].list()
  for start in 0..sentences.size {
    for count in 1..=3 {
      found.push_unique(sentences[start..].first_items(count).join(""))
    }
  }

  found.filter(stretch => stretch.size >= 20)
}

// Returns each sentence's letters.
fn sentences_in(text: Str) -> List<Text> {
  var marked = copy text.bytes
  for at in 1..text.size - 1 {
    is_in_number = text[at - 1].is_digit() and text[at + 1].is_digit()
    if is_in_number and text[at] is '.' | ':' { marked[at] = ' ' }
  }

  marked.split_where(byte => byte is '.' | ':').map(part => letters(part.utf8_lossy()))
}

// Returns the position of each of the text's letters.
fn letter_places(text: Str) -> List<Int> {
  List.filled_by(text.size, at => at).filter(at => is_spelled(text[at]))
}

// Returns how many of the text's letters come before each place that has the passage.
fn starts_of(text: Str, passage: Str) -> List<Int> {
  spelled = letters(text)
  List.filled_by(spelled.size, at => at).filter(at => spelled[at..].starts_with(passage))
}

// A span is the positions of some of a text's letters, from the first to just after the last.
fn first_span(text: Str, passage: Str) -> (Int, Int) {
  start = starts_of(text, passage)[0]
  (start, start + passage.size)
}

fn span_of_term(text: Str, term: Str) -> (Int, Int) {
  places = letter_places(text)
  padded = " {text} "
  start = starts_of(text, term).first_where(at => {
    not is_spelled(padded[places[at]]) and not is_spelled(padded[places[at + term.size - 1] + 2])
  }) else return first_span(text, term)

  (start, start + term.size)
}

// Each one starts after the one before it has ended.
fn spans_of(text: Str, passage: Str) -> List<(Int, Int)> {
  var spans = List<(Int, Int)>()
  for start in starts_of(text, passage) {
    if spans.all(span => span.1 <= start) { spans.push((start, start + passage.size)) }
  }

  spans
}

// Returns how many letters come before each mark that makes a figure differ from its bare digits.
fn points_in(text: Str) -> List<Int> {
  places = letter_places(text)
  List.filled_by(places.size, at => at).filter(at => {
    at > 0
      and text[places[at - 1]].is_digit()
      and text[places[at]].is_digit()
      and not text[places[at - 1] + 1..places[at]].is_blank()
      and "{text[places[at]..]} ".bytes.find_where(byte => not byte.is_digit()) != 3
  })
}

// Returns those that are inside the span, counted from its start.
fn points_at(text: Str, span: (Int, Int)) -> List<Int> {
  points_in(text).filter(at => span.0 < at < span.1).map(at => at - span.0)
}

// Whether two spans have the same points, in them and in up to 31 digits that they share each side.
fn are_alike(a: Str, in_a: (Int, Int), b: Str, in_b: (Int, Int)) -> Bool {
  size = in_a.1 - in_a.0
  var start = 0, end = size
  while start > -31 and is_same_digit(a, in_a.0 + start - 1, b, in_b.0 + start - 1) { start -= 1 }
  while end < size + 31 and is_same_digit(a, in_a.0 + end, b, in_b.0 + end) { end += 1 }
  points_at(a, (in_a.0 + start - 1, in_a.0 + end + 1))
    == points_at(b, (in_b.0 + start - 1, in_b.0 + end + 1))
}

fn is_same_digit(a: Str, in_a: Int, b: Str, in_b: Int) -> Bool {
  letters(a).bytes.get(in_a) is some(byte)
    and byte.is_digit()
    and letters(b).bytes.get(in_b) == byte
}

// Returns the points of each way in which the text writes the passage's figures.
fn forms_of(text: Str, passage: Str) -> List<List<Int>> {
  Set.of(spans_of(text, passage).map(span => points_at(text, span))).keys()
}

// Returns the parts of the text that these spans cover.
fn excerpts(text: Str, spans: [(Int, Int)]) -> List<Text> {
  places = letter_places(text)
  var covered = List<Int?>.filled(places.size, none)
  for (start, end) in spans {
    for at in start..end { covered[at] = places[at] }
  }

  covered
    .split_where(place => place is none)
    .flat_map(part => { without_long_gaps(text, part.filter_map(place => place)) })
}

// Returns the text from the first of these places to the last, cut wherever two are far apart.
fn without_long_gaps(text: Str, places: [Int]) -> List<Text> {
  starts = places.filter(start => not places.any(other => start - 20 <= other < start))
  ends = places.filter(end => not places.any(other => end < other <= end + 20))
  List.filled_by(starts.size, at => "{text[starts[at]..ends[at] + 1]}")
}

// ## Messages

pub data Room { name: Text, members: List<Text> }

// `original` is what the author wrote, if they haven't had the passage with these points.
data Credit {
  passage: Text,
  points: List<Int>,
  author: Text,
  new_readers: List<Text> = [],
  original: Text? = none,
  brought_by: Int = -1,  // which of the sender's messages first had it from that author
}

// Who has had a passage, with these points, from one author. `passed_to` only had it inside
// something longer.
data Source {
  author: Text,
  points: List<Int>,
  original: Text?,
  brought_by: Int,
  readers: List<Text> = [],
  passed_to: List<Text> = [],
}

fn Source.has_reached(self, person: Text) -> Bool { @readers.has(person) or @passed_to.has(person) }

fn Source.covers(self, members: [Text]) -> Bool { members.all(member => @has_reached(member)) }

// `open` has each person who still has the secret open, with their number for it.
data Secret { owner: Text, term: Text, words: Text, circle: List<Text>, open: List<(Text, Int)> }

data Post {
  room: Room,
  sender: Text,
  text: Text,
  passages: List<Text>,
  credits: List<Credit>,
  stretches: List<Credit>,
  loans: List<Loan>,
  composed: List<Text>,
  heard: List<Text>,    // the letters of each message that the sender had been sent by then
  known: List<Secret>,  // the secrets that the sender had open by then
  number: Int = 0,
  asked: List<Text> = [],
  asks: List<(Text, Int)> = [],  // those that are still open
  approvers: List<Text> = [],
}

pub type Broker {
  pub rooms: List<Room>,
  pub quota: Int,
  sent: List<Post> = [],
  held: List<Post> = [],
  secrets: List<Secret> = [],  // all that have been marked, oldest first
  events: List<(Text, Text)> = [],
  costs: List<(Text, Int)> = [],
}

pub fn Broker.new(take rooms: List<Room>, quota: Int) -> Broker { Broker { rooms, quota } }

pub fn Broker.history(self, person: Str) -> List<Text> {
  @events.filter(event => event.0 == person).map(event => event.1)
}

pub fn Broker.texts_sent_to(self, person: Str) -> List<Text> {
  @posts_sent_to(person).map(post => post.text)
}

pub fn Broker.open_asks(self) -> List<(Text, Int)> { @held.flat_map(post => post.asks) }

pub fn Broker.open_holds(self) -> List<(Text, Int)> {
  @held.map(post => (post.sender, post.number))
}

pub fn Broker.open_secrets(self) -> List<(Text, Int)> { @secrets.flat_map(secret => secret.open) }

pub fn Broker.sent_messages(self) -> List<(Text, Int)> {
  @sent.map(post => (post.sender, post.number))
}

// Returns none if the sender has sent no such message.
pub fn Broker.text_of(self, sender: Str, number: Int) -> Text? {
  @sent[try @sent_messages().find((sender, number))].text
}

// Returns none if the sender has no such hold.
pub fn Broker.authors_of(self, sender: Str, number: Int) -> List<Text>? {
  @held[try @open_holds().find((sender, number))].authors()
}

fn Broker.posts_sent_to(self, person: Str) -> List<Post> {
  @sent.filter(post => post.room.members.has(person))
}

// Returns the event's number.
fn Broker.tell(edit self, person: Str, kind: Str, rest: Str) -> Int {
  number = @history(person).size + 1
  @events.push((person, "{kind} {number} {rest}"))
  number
}

// This is given only what the sender has been sent, so it can't depend on anything else (rule 3).
fn credits_for(seen: [Post], sender: Str, members: [Text], text: Str) -> List<Credit> {
  known = sources_in(seen, sender, letters(text))
  quoted = known.entry_list().flat_map(entry => {
    forms_of(text, entry.key).flat_map(points => {
      credits_to(
        standing(known, seen, members, text, entry.key, points),
        entry.key,
        points,
        members,
      )
    })
  })

  runs =
    passages_in(text).filter(passage => passage.size >= 20).flat_map(run => spans_of(text, run))
  due = quoted
    .filter(credit => credit.passage.size >= 20 and not credit.new_readers.is_empty())
    .flat_map(credit => {
      spans_of(text, credit.passage)
        .filter(span => points_at(text, span) == credit.points)
        .map(span => (credit, span))
    })

  // A new run that's only a quoted message's words with other spacing isn't the sender's.
  var heirs = List<Heir>(), respaced = List<(Text, List<Int>)>()
  for run in runs.filter(span => {
    standing(known, seen, members, text, letters_at(text, span), points_at(text, span)).is_empty()
  }) {
    for (credit, span) in due {
      if overlap(run, span) <= 0 { continue }
      forms = forms_of(seen[credit.brought_by].text, letters_at(text, run))
      if not forms.is_empty() { heirs.push(heir(text, run, credit, span)) }
      if forms.has(points_at(text, run)) {
        respaced.push((letters_at(text, run), points_at(text, run)))
      }
    }
  }

  var credits = copy quoted
  for passage in passages_in(text) {
    for points in forms_of(text, passage) {
      is_known =
        standing(known, seen, members, text, passage, points).any(source => source.points == points)
      if not is_known and not respaced.has((passage, points)) {
        credits.push(Credit { passage, points, author: sender })
      }
    }
  }

  add_heirs(edit credits, replace(edit heirs, []))

  // Any other quote that isn't one of the text's passages leaves its author to the nearest run.
  for (credit, span) in due.filter(each => not passages_in(text).has(each.0.passage)) {
    is_kept = runs.any(run => {
      2 * overlap(run, span) >= credit.passage.size
        and has_like(credits, heir(text, run, credit, span).credit)
    })

    run = runs.max_by(it => (overlap(it, span), it.0 - it.1, -it.0)) else panic("it has a run")
    is_old_news = standing(known, seen, members, text, letters_at(text, run), points_at(text, run))
      .any(source => {
        source.points == points_at(text, run) and source.covers(members)
      })

    if not is_kept and not is_old_news { heirs.push(heir(text, run, credit, span)) }
  }

  add_heirs(edit credits, heirs)
  credits
}

// Returns the passage's sources, apart from private ones that have no say over this text.
fn standing(
  known: Map<Text, List<Source>>,
  seen: [Post],
  members: [Text],
  text: Str,
  passage: Str,
  points: List<Int>,
) -> List<Source> {
  (known.get(passage) else []).filter(source => {
    posts = free_of(seen, members, source.author, source.brought_by)
    source.covers(members) or not is_only_inside(posts, text, passage, points)
  })
}

// Returns the posts that the author had read before that one, and those that the whole room has.
fn free_of(seen: [Post], members: [Text], author: Text, index: Int) -> List<Post> {
  seen[..index].filter(post => post.room.members.has(author))
    + seen.filter(post => members.all(member => post.room.members.has(member)))
}

// Whether the text has the passage only inside some of these posts, which it has whole.
fn is_only_inside(posts: [Post], text: Str, passage: Str, points: List<Int>) -> Bool {
  wholes = posts.filter(post => letters(post.text).contains(passage)).flat_map(post => {
    spans_of(text, letters(post.text)).filter(span => points_at(text, span) == points_in(post.text))
  })

  spans_of(text, passage)
    .filter(span => points_at(text, span) == points)
    .all(span => wholes.any(whole => is_within(span, whole)))
}

// A credit for one of a text's runs, to the author of a quote that overlaps it by that much.
data Heir { credit: Credit, overlap: Int }

fn heir(text: Str, run: (Int, Int), quote: Credit, span: (Int, Int)) -> Heir {
  credit = Credit {
    passage: letters_at(text, run),
    points: points_at(text, run),
    author: quote.author,
    original: quote.original else quote.passage,
  }

  Heir { credit, overlap: overlap(run, span) }
}

fn add_heirs(edit credits: List<Credit>, heirs: [Heir]) {
  for each in heirs.sorted_by(it => (-it.overlap, it.credit.original else "")) {
    if not has_like(credits, each.credit) { credits.push(each.credit) }
  }
}

fn has_like(credits: [Credit], like: Credit) -> Bool {
  credits.any(it => (it.passage, it.points, it.author) == (like.passage, like.points, like.author))
}

fn overlap(a: (Int, Int), b: (Int, Int)) -> Int { min(a.1, b.1) - max(a.0, b.0) }

fn letters_at(text: Str, span: (Int, Int)) -> Text { letters(text)[span.0..span.1] }

// Returns the sources of each passage that these letters have. A message only brings its own
// passages, but its readers have had any other that it quoted.
fn sources_in(seen: [Post], person: Str, spelled: Str) -> Map<Text, List<Source>> {
  var known = Map<Text, List<Source>>()
  for index, post in seen {
    for credit in post.credits.filter(it => spelled.contains(it.passage)) {
      Credit { passage, author, points, original, .. } = credit
      found =
        (known.get(passage) else []).find_where(it => (it.author, it.points) == (author, points))
      if post.passages.has(passage) {
        edit sources = known.get_or_insert(passage, [])
        at = found else sources.size
        if found is none {
          sources.push(Source { author, points, original, brought_by: index })
        }

        sources[at].readers.extend(post.room.members)
        if original is none { sources[at].readers.push(author) }
      } else if found is some(at)
          and (known[passage][at].readers.has(post.sender) or author == person) {
        known[passage][at].passed_to.extend(post.room.members)
      }
    }
  }

  known
}

// The room may have had the words with the quoted figures, which settles it, or with others, which
// only frees those.
fn credits_to(sources: [Source], passage: Str, points: List<Int>, members: [Text]) -> List<Credit> {
  had = sources.filter(source => source.covers(members)).map(source => source.points)
  credited = if had.has(points) {
    sources.filter(source => source.covers(members) and source.points == points)
  } else {
    sources.filter(source => not had.has(source.points))
  }

  credited.map(source => Credit {
    passage,
    points,
    author: source.author,
    new_readers: members.filter(it => it != source.author and not source.has_reached(it)),
    original: if source.points == points {
      source.original
    } else {
      some(source.original else passage)
    },
    brought_by: source.brought_by,
  })
}

// A stretch that a post took from somebody else.
data Loan { stretch: Text, author: Text, span: (Int, Int) }

fn is_within(inner: (Int, Int), outer: (Int, Int)) -> Bool {
  outer.0 <= inner.0 and inner.1 <= outer.1
}

fn Post.all_stretches(self) -> List<Text> { stretches_in(@text) + @loans.map(loan => loan.stretch) }

// Returns the credits for stretches that somebody hasn't had in one piece, the post's loans, and
// the stretches that its sender has put together.
fn stretches_for(
  seen: [Post],
  sender: Str,
  members: [Text],
  text: Str,
  credits: [Credit],
) -> (List<Credit>, List<Loan>, List<Text>) {
  spelled = letters(text)
  private = seen.filter(post => not members.all(member => post.room.members.has(member)))
  quoted = private.flat_map(post => post.all_stretches()).filter(it => spelled.contains(it))
  known = sources_in(seen, sender, spelled)
  var due = List<Credit>(), loans = List<Loan>(), composed = stretches_in(text)
  for stretch in Set.of(stretches_in(text) + quoted) {
    for points in forms_of(text, stretch) {
      span = spans_of(text, stretch).filter(it => points_at(text, it) == points)[0]
      copies = copies_of(seen, known, text, span)
      if not copies.is_empty() { composed.retain(it => it != stretch) }
      if readers_of(copies, seen, stretch, points).has_all(Set.of(members)) { continue }

      for at, index in copies {
        post = seen[index]
        for form in forms_of(post.text, stretch) {
          if readers_of(copies[..at], seen, stretch, form).has(post.sender) { continue }
          had = readers_of(copies, seen, stretch, form)
          new_readers = members.filter(member => not had.has(member))
          if new_readers.is_empty() { continue }

          lenders =
            post.loans.filter(loan => loan.stretch.contains(stretch)).map(loan => loan.author)
          for author in if lenders.is_empty() { [post.sender].list() } else { lenders } {
            if is_only_inside(free_of(seen, members, author, index), text, stretch, points) {
              continue
            }

            // The runs that it's made of may be holding the message already.
            runs = credits.filter(credit => {
              credit.passage.size >= 20
                and not credit.new_readers.is_empty()
                and (credit.author == author
                  or (credit.brought_by == index and not post.composed.has(stretch)))
                and spans_of(text, credit.passage)
                  .any(it => is_within(it, span) and points_at(text, it) == credit.points)
            })

            others = new_readers.filter(reader => reader != author)
            is_due = others.any(
              reader => not runs.any(run => run.author == reader or run.new_readers.has(reader))
            )
            if is_due {
              due.push_unique(Credit { passage: stretch, points, author, new_readers: others })
            }

            if author != sender and (is_due or runs.any(run => run.author == author)) {
              loans.push_unique(Loan { stretch, author, span })
            }
          }
        }
      }
    }
  }

  own = passages_in(text).filter(passage => passage.size >= 20).flat_map(run => spans_of(text, run))
  kept = loans.filter(loan => {
    own.any(run => is_within(run, loan.span))
      and not loans.any(
        it => it != loan and it.author == loan.author and is_within(loan.span, it.span)
      )
  })

  (due, kept, composed)
}

// Returns which of the posts have the span's letters in one piece, as far as the broker looks.
// That's all of them, unless their words are spaced differently.
fn copies_of(
  seen: [Post],
  known: Map<Text, List<Source>>,
  text: Str,
  span: (Int, Int),
) -> List<Int> {
  pieces = known.keys()
    .filter(passage => passage.size >= 20)
    .flat_map(run => spans_of(text, run))
    .filter(it => is_within(it, span))
  is_covered = List
    .filled_by(span.1 - span.0, at => span.0 + at)
    .all(at => pieces.any(it => it.0 <= at < it.1))
  if not is_covered { return [] }

  rarest = pieces.min_by(it => (seen.count(post => post.passages.has(letters_at(text, it))), it))
    else panic("it's covered")
  stretch = letters_at(text, span)
  bringers = pieces.flat_map(it => known[letters_at(text, it)].map(source => source.brought_by))
  List.filled_by(seen.size, index => index).filter(index => {
    post = seen[index]
    letters(post.text).contains(stretch)
      and (bringers.has(index)
        or post.passages.has(letters_at(text, rarest))
        or post.all_stretches().has(stretch))
  })
}

fn readers_of(copies: [Int], seen: [Post], stretch: Str, points: List<Int>) -> Set<Text> {
  alike = copies.filter(index => forms_of(seen[index].text, stretch).has(points))
  Set.of(alike.flat_map(index => seen[index].room.members))
}

// Each command returns its reply.
pub fn Broker.say(edit self, sender: Str, room_name: Str, text: Str) -> Text {
  room = @room_for(sender, room_name) else return "ERR no_room"
  @send(@post_for(sender, room, text))
}

pub fn Broker.forward(edit self, sender: Text, number: Int, room_name: Str) -> Text {
  room = @room_for(sender, room_name) else return "ERR no_room"
  text = @text_of(sender, number) else return "ERR not_found"
  var post = @post_for(sender, room, text)
  if post.holding().any(secret => secret.owner == sender) { return @say(sender, room_name, text) }

  post.approvers.push(sender)
  post.asked.push(sender)
  @send(post)
}

fn Broker.room_for(self, sender: Str, name: Str) -> Room? {
  @rooms.first_where(room => room.name == name and room.members.has(sender))
}

fn Broker.post_for(self, sender: Str, room: Room, text: Str) -> Post {
  credits = credits_for(@posts_sent_to(sender), sender, room.members, text)
  (stretches, loans, composed) =
    stretches_for(@posts_sent_to(sender), sender, room.members, text, credits)
  heard = @texts_sent_to(sender).map(earlier => letters(earlier))
  known = @secrets.filter(secret => secret.open.any(each => each.0 == sender))
  Post {
    room,
    sender,
    text,
    passages: passages_in(text),
    credits,
    stretches,
    loans,
    composed,
    heard,
    known,
  }
}

fn Broker.send(edit self, post: Post) -> Text {
  entries = post.credits.size
    + post.stretches.sum(credit => credit.passage.size.ceil_div(31))
    + post.holding().size
    + post.text.size.ceil_div(100)
  if not @pay(post.sender, post.room.members.size * entries) { return "ERR over_quota" }

  if not post.missing().is_empty() { return "OK held {@hold(post)}" }
  @deliver(post)
  "OK sent {@history(post.sender).size}"
}

fn Broker.pay(edit self, person: Str, cost: Int) -> Bool {
  spent = @costs.filter(entry => entry.0 == person).sum(entry => entry.1)
  if spent + cost > @quota { return false }
  @costs.push((person, cost))
  true
}

fn Broker.hold(edit self, take post: Post) -> Int {
  authors = post.missing()
  quoted = post.due().filter(credit => authors.has(credit.author))
  terms = post.holding().filter(secret => authors.has(secret.owner)).map(secret => secret.term)
  spans =
    quoted.map(credit => post.span_of(credit)) + terms.map(term => span_of_term(post.text, term))
  words = excerpts(post.text, spans).join(" … ")
  post.number = @tell(post.sender, "HELD", "{post.room.name} {authors.join(",")} {words}")
  at = @held.size
  @held.push(copy post)
  @ask_automatically(at)

  unasked = authors.filter(author => not @held[at].asked.has(author))
  if not unasked.is_empty() {
    _ = @tell(post.sender, "UNASKED", "{post.number} {unasked.join(",")}")
  }

  post.number
}

fn Post.due(self) -> List<Credit> {
  @credits.filter(credit => not credit.new_readers.is_empty()) + @stretches
}

fn Post.span_of(self, credit: Credit) -> (Int, Int) {
  spans_of(@text, credit.passage).filter(span => points_at(@text, span) == credit.points)[0]
}

// The secrets that hold the post.
fn Post.holding(self) -> List<Secret> {
  @known.filter(secret => letters(@text).contains(secret.term) and not @outside(secret).is_empty())
}

fn Post.outside(self, secret: Secret) -> List<Text> {
  @room.members.filter(member => not is_marked_for(@known, secret, member))
}

fn Post.authors(self) -> List<Text> {
  in_order(@due().map(credit => credit.author) + @holding().map(secret => secret.owner))
}

fn Post.missing(self) -> List<Text> { @authors().filter(author => not @approvers.has(author)) }

fn Broker.ask_automatically(edit self, at: Int) {
  post = copy @held[at]
  for author in post.authors().filter(author => not post.asked.has(author)) {
    if author == post.sender or (post.room.members.has(author) and post.missing() == [author]) {
      @ask(at, author)
    }
  }
}

pub fn Broker.request(edit self, sender: Str, number: Int, author: Text) -> Text {
  at = @open_holds().find((sender, number)) else return "ERR not_open"
  if not @held[at].authors().has(author) { return "ERR not_open" }
  if @held[at].asked.has(author) { return "OK" }
  if not @rooms.has(@held[at].room) { return @close(at, "outdated") }
  @ask(at, author)
  "OK"
}

fn Broker.ask(edit self, at: Int, author: Text) {
  post = copy @held[at]
  own = post.due().filter(credit => credit.author == author)
  var readers = own.flat_map(credit => credit.new_readers)
  var parts = @as_first_seen(author, post, own)
  for secret in post.holding().filter(secret => secret.owner == author) {
    readers.append(post.outside(secret))
    parts.push(secret.words)
  }

  names = in_order(readers).join(",")
  number = @tell(author, "ASK", "{post.room.name} {post.sender} {names} {parts.join(" … ")}")
  @held[at].asked.push(author)
  @held[at].asks.push((author, number))
}

fn in_order(names: [Text]) -> List<Text> { Set.of(names).keys().sorted() }

// Returns its digits, with a full stop at each point.
fn Credit.figures(self) -> Text {
  var figures = ""
  for at, byte in @passage.bytes {
    if @points.has(at) { figures.push('.') }
    if byte.is_digit() { figures.push_char(Char(byte)) }
  }

  figures
}

// A passage is shown from the first message that had it, unless another has the quoted figures.
fn Broker.as_first_seen(self, author: Str, held: Post, quoted: [Credit]) -> List<Text> {
  seen = @posts_sent_to(author)
  var firsts = List<Int>(), corrected = List<Int>()
  for credit in quoted {
    written = credit.original else credit.passage
    is_stretch = credit.brought_by < 0
    having = List.filled_by(seen.size, index => index).filter(index => {
      post = seen[index]
      if is_stretch {
        post.sender == author and letters(post.text).contains(written)
      } else {
        post.passages.has(written)
      }
    })

    firsts.push(having[0])
    exact = having.first_where(index => {
      if is_stretch {
        return forms_of(seen[index].text, written).has(credit.points)
      }

      seen[index].credits.any(it => it.passage == written and it.figures() == credit.figures())
    }) else continue

    if exact > having[0] { corrected.push(exact) }
  }

  var spans = List.filled(seen.size, List<(Int, Int)>())
  for at, credit in quoted {
    choices = (corrected.sorted() + [firsts[at]] + firsts.sorted()).flat_map(index => {
      spans_of(seen[index].text, credit.passage)
        .filter(span => are_alike(seen[index].text, span, held.text, held.span_of(credit)))
        .map(span => (index, span))
    })

    written = credit.original else credit.passage
    (index, span) = choices.first() else (firsts[at], first_span(seen[firsts[at]].text, written))
    spans[index].push(span)

    // A respaced run may start or end inside a word, so it's shown with what it came from.
    if written != credit.passage and letters(held.text).contains(written) {
      spans[index].extend(spans_of(seen[index].text, written).first_items(1))
    }
  }

  List.filled_by(seen.size, index => excerpts(seen[index].text, spans[index])).flatten()
}

fn Broker.deliver(edit self, take post: Post) {
  @expect_no_leak(post)
  @expect_secrets_kept(post)
  for member in post.room.members {
    number = @tell(member, "MESSAGE", "{post.room.name} {post.sender} {post.text}")
    if member == post.sender { post.number = number }
  }

  @sent.push(post)
}

// Rule 1, going by the texts alone, in case the credits share a mistake with the real broker's. If
// only one message brought a passage up, it reaches nobody new unless that message's sender
// approves, whoever has passed it on, and however they've spelled it. But once it has been sent
// inside something longer, or respaced, that only binds those who read the first message.
fn Broker.expect_no_leak(self, post: Post) {
  for original in @sent {
    for passage in passages_in(original.text).filter(each => post.repeats(each)) {
      origins =
        @sent.filter(each => letters(each.text).contains(passage) and not each.repeats(passage))
      is_new_to_somebody = post.room.members.any(member => {
        not @texts_sent_to(member).any(text => letters(text).contains(passage))
      })

      is_bound = original.room.members.has(post.sender)
        or @sent.all(each => each.passages.has(passage) or not letters(each.text).contains(passage))
      if origins == [original] and is_new_to_somebody and is_bound {
        expect post.approvers.has(original.sender)
      }
    }
  }
}

// Rule 9, going by everybody for whom the owner has ever marked the term.
fn Broker.expect_secrets_kept(self, post: Post) {
  for secret in post.known.filter(each => letters(post.text).contains(each.term)) {
    expect post.approvers.has(secret.owner)
      or post.room.members.all(member => is_marked_for(@secrets, secret, member))
  }
}

fn Post.repeats(self, passage: Str) -> Bool {
  letters(@text).contains(passage) and @heard.any(earlier => earlier.contains(passage))
}

// ## Answers

pub fn Broker.approve(edit self, author: Str, number: Int) -> Text {
  at = @held.find_where(post => post.asks.has((author, number))) else return "ERR not_open"
  if not @rooms.has(@held[at].room) { return @close(at, "outdated") }

  @answer(at, author, number, "approved")
  @held[at].approvers.push(author)
  @ask_automatically(at)
  if @held[at].missing().is_empty() {
    post = copy @held[at]
    _ = @close(at, "released")
    @deliver(post)
  }

  "OK"
}

pub fn Broker.refuse(edit self, author: Str, number: Int) -> Text {
  at = @held.find_where(post => post.asks.has((author, number))) else return "ERR not_open"
  @answer(at, author, number, "refused")
  @close(at, "refused")
}

pub fn Broker.withdraw(edit self, sender: Str, number: Int) -> Text {
  at = @open_holds().find((sender, number)) else return "ERR not_open"
  @close(at, "withdrawn")
}

fn Broker.answer(edit self, at: Int, author: Str, number: Int, outcome: Str) {
  @held[at].asks.retain(ask => ask.0 != author)
  _ = @tell(author, "CLOSED", "{number} {outcome}")
}

fn Broker.close(edit self, at: Int, outcome: Str) -> Text {
  post = @held.remove(at)
  for (author, number) in post.asks { _ = @tell(author, "CLOSED", "{number} dropped") }

  _ = @tell(post.sender, "CLOSED", "{post.number} {outcome}")
  "OK"
}

// ## Secrets

// Whether the person is in the circle of one of these that has the secret's owner and term.
fn is_marked_for(secrets: [Secret], secret: Secret, person: Text) -> Bool {
  secrets.any(
    each => each.owner == secret.owner and each.term == secret.term and each.circle.has(person)
  )
}

pub fn Broker.mark(edit self, owner: Text, number: Int, spelled: Str) -> Text {
  term = letters(spelled)
  if term.size < 3 or term.size > 30 { return "ERR bad" }
  at = @sent_messages().find((owner, number)) else return "ERR not_found"
  post = copy @sent[at]
  if not letters(post.text).contains(term) { return "ERR not_found" }
  if not @rooms.has(post.room) { return "ERR outdated" }
  unlifted = @secrets.count(secret => secret.owner == owner and not secret.open.is_empty())
  if unlifted == 100 { return "ERR too_many" }
  if not @pay(owner, post.room.members.size) { return "ERR over_quota" }

  words = excerpts(post.text, [span_of_term(post.text, term)]).join(" … ")
  var secret = Secret { owner, term, words, circle: post.room.members, open: [] }
  for reader in post.room.members {
    secret.open.push((reader, @tell(reader, "SECRET", "{post.room.name} {owner} {words}")))
  }

  @secrets.push(secret)
  "OK secret {@history(owner).size}"
}

pub fn Broker.lift(edit self, owner: Str, number: Int) -> Text {
  at = @secrets.find_where(secret => secret.owner == owner and secret.open.has((owner, number)))
    else return "ERR not_open"
  for (person, own) in replace(edit @secrets[at].open, []) {
    _ = @tell(person, "CLOSED", "{own} lifted")
  }

  "OK"
}

pub fn Broker.ignore(edit self, person: Str, number: Int) -> Text {
  at = @secrets.find_where(secret => secret.owner != person and secret.open.has((person, number)))
    else return "ERR not_open"
  @secrets[at].open.retain(each => each.0 != person)
  _ = @tell(person, "CLOSED", "{number} ignored")
  "OK"
}
