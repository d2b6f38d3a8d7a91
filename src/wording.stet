// Says where a text has a passage, and shows it to a person as it was written.
part of passages

// The positions of some of a text's letters, from the first to just after the last.
pub data Place { start: Int, end: Int }

pub type Wording {
  chars: List<Char>,
  letters: Text,
  offsets: List<Int>,  // where each letter starts in `letters`, and then where they end
  origins: List<Int>,  // the position of the character that each letter came from
}

pub spec fn Wording.is_of(self, text: Str) -> Bool { @chars == text.chars.remaining() }

pub fn Wording.new(text: Str) -> Wording {
  claim result.is_of(text)

  chars = text.char_list()
  var letters = "", offsets: List<Int> = [0], origins = List<Int>()
  for position, c in chars {
    for letter in letters_in_char(c) {
      letters.push_char(letter)
      offsets.push(letters.size)
      origins.push(position)
    }
  }

  Wording { chars, letters, offsets, origins }
}

// Returns each place that has the passage's letters, in order.
pub fn Wording.places(self, passage: Passage) -> List<Place> {
  wanted = Text(passage)
  var places = List<Place>(), next = 0
  while @letters.bytes[@offsets[next]..].find_bytes(wanted) is some(skipped) {
    start = @offsets.partition_point(offset => offset < @offsets[next] + skipped)
    places.push(Place { start, end: start + wanted.char_count() })
    next = start + 1
  }

  places
}

pub fn Wording.first_place(self, passage: Passage) -> Place {
  @places(passage).first() else panic("the text has the passage")
}

// A term also matches inside and across words, where a reader might not recognize it.
pub fn Wording.place_of_term(self, term: Passage) -> Place {
  @places(term).first_where(place => @is_word_edge(place.start) and @is_word_edge(place.end))
    else @first_place(term)
}

// Whether a word starts or ends after that many letters. An accent or an invisible character
// doesn't split one.
fn Wording.is_word_edge(self, at: Int) -> Bool {
  not (0 < at < @origins.size)
    or @gap_before(at).any(c => not is_mark(c) and not unicode.is_default_ignorable(c))
}

// The characters between a letter and the one before it. A ligature's letters have none.
fn Wording.gap_before(self, at: Int) -> [Char] {
  @chars[min(@origins[at - 1] + 1, @origins[at])..@origins[at]]
}

pub fn Wording.passage_at(self, place: Place) -> Passage {
  Passage(@letters[@offsets[place.start]..@offsets[place.end]])
}

// ## Figures

// Returns a place's digits, with a full stop wherever a mark changes their meaning. Two places with
// the same letters have the same figures just if these are equal.
pub fn Wording.figures_at(self, place: Place) -> Text {
  var figures = ""
  for at in place.start..place.end {
    if not @is_digit(at) { continue }
    if at > place.start and @has_point_before(at) { figures.push('.') }
    figures.add(@letter(at))
  }

  figures
}

// The same, and whether the place starts or ends at such a mark, as "5 percent" does in "1.5
// percent".
pub fn Wording.figures_around(self, place: Place) -> (Bool, Text, Bool) {
  (@has_point_before(place.start), @figures_at(place), @has_point_before(place.end))
}

// Returns the figures of each place that has the passage, once each.
pub fn Wording.figures_of(self, passage: Passage) -> List<Text> {
  if not passage.has_digit() { return [""] }
  Set.of(@places(passage).map(place => @figures_at(place))).keys()
}

pub fn Passage.has_digit(self) -> Bool { Text(self).chars.any(c => unicode.is_digit(c)) }

// A mark between two digits makes another figure, unless it only sets off a group of three.
fn Wording.has_point_before(self, at: Int) -> Bool {
  @is_digit(at - 1)
    and @is_digit(at)
    and @gap_before(at).any(c => unicode.is_punctuation_or_symbol(c))
    and not (@continues_digits(at + 1)
      and @continues_digits(at + 2)
      and not @continues_digits(at + 3))
}

fn Wording.continues_digits(self, at: Int) -> Bool { @is_digit(at) and not @is_word_edge(at) }

fn Wording.is_digit(self, at: Int) -> Bool {
  0 <= at < @origins.size and @letter(at).chars.all(c => unicode.is_digit(c))
}

fn Wording.letter(self, at: Int) -> Str { @letters[@offsets[at]..@offsets[at + 1]] }

// ## Excerpts

// The most bytes that an excerpt shows from one letter to the next. An ask is paid for by its
// passages, so it mustn't repeat any amount of padding that their author put in them.
const max_step_size = 20

pub spec fn is_excerpt(part: Str, text: Str) -> Bool {
  is_part(part.chars.remaining(), text.chars.remaining())
}

// Returns the parts of the text at these places, as they were written. Places that touch or overlap
// make one part, and a long gap between two letters ends one.
pub fn Wording.excerpts(self, wanted: [Place]) -> List<Text> {
  claim every part in result { is_part(part.chars.remaining(), @chars) }

  var is_wanted = List.filled(@origins.size, false)
  for place in wanted { is_wanted[place.start..place.end].fill(true) }

  // These are the positions of each part's first and last letters.
  var parts = List<(Int, Int)>()
  for at, position in @origins {
    if not is_wanted[at] { continue }
    if at > 0 and is_wanted[at - 1] and is_short_step(@chars[@origins[at - 1]..position]) {
      parts[parts.size - 1].1 = position
    } else {
      parts.push((position, position))
    }
  }

  parts.map(((first, last)) => text_of(@chars[first..end_of_letter(@chars, last)]))
}

pub fn excerpts_of_term(text: Str, term: Passage) -> List<Text> {
  claim every part in result { is_excerpt(part, text) }

  wording = Wording(text)
  wording.excerpts([wording.place_of_term(term)])
}

// Returns the position after a letter and the accents or vowel signs that are written on it.
fn end_of_letter(chars: [Char], at: Int) -> Int {
  var end = at + 1
  while end < chars.size and is_mark(chars[end]) and is_short_step(chars[at..end + 1]) { end += 1 }
  end
}

fn is_mark(c: Char) -> Bool {
  unicode.category(c) is :nonspacing_mark | :spacing_mark | :enclosing_mark
}

fn is_short_step(chars: [Char]) -> Bool { chars.sum(c => Int(c.utf8_size())) <= max_step_size }
