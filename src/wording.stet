// Says where a text has some letters and with which figures, and shows them as they were written.
part of passages

// Some of a text's letters, from the first to just after the last. It counts their bytes.
pub data Place { start: Int, end: Int }

pub fn Place.size(self) -> Int { @end - @start }

pub fn Place.is_within(self, other: Place) -> Bool { other.start <= @start and @end <= other.end }

pub fn Place.overlap(self, other: Place) -> Int { min(@end, other.end) - max(@start, other.start) }

// A text's letters, and where it has a mark that makes a figure differ from its bare digits.
pub type Spelling { letters: Text, points: Set<Int> }

pub spec fn Spelling.is_of(self, text: Str) -> Bool {
  @letters.chars.remaining() == spelling(text.chars.remaining())
}

// Whether the text has all of the other's letters in a row, and they're enough for a passage.
pub spec fn has_all_of(text: Str, other: Str) -> Bool {
  any outer: Spelling {
    any inner: Spelling {
      outer.is_of(text) and inner.is_of(other) and outer.has_all_of(inner)
    }
  }
}

pub spec fn Spelling.has_all_of(self, other: Spelling) -> Bool {
  other.letters.char_count() >= 12 and @letters.bytes.find_bytes(other.letters) is not none
}

pub fn Spelling.new(text: Str) -> Spelling {
  claim result.is_of(text)

  wording = Wording(text)
  Spelling { letters: wording.letters, points: wording.points() }
}

pub fn Spelling.has(self, letters: Str) -> Bool { @letters.contains(letters) }

// Returns the places that have the letters, in order. They don't overlap, so that a text that
// repeats itself doesn't have one at every letter.
pub fn Spelling.places(self, letters: Str) -> List<Place> {
  places_in(@letters, letters, step: letters.size)
}

pub fn Spelling.places_with(self, letters: Str, figures: Str) -> List<Place> {
  @places(letters).filter(place => @figures_at(place) == figures)
}

// Returns the places that have all of another text, with the same figures, if it has a passage.
pub fn Spelling.places_of_all(self, other: Spelling) -> List<Place> {
  claim result.is_empty() or @has_all_of(other)

  places = @places(other.letters)
  if places.is_empty() or other.letters.char_count() < min_size { return [] }
  places.filter(place => @figures_at(place) == other.figures_at(other.whole()))
}

pub fn Spelling.whole(self) -> Place { Place { start: 0, end: @letters.size } }

pub fn Spelling.first_place(self, letters: Str) -> Place {
  @places(letters).first() else panic("the text has the letters")
}

fn places_in(letters: Str, wanted: Str, step: Int) -> List<Place> {
  claim result.is_empty() or letters.bytes.find_bytes(wanted) is not none

  var places = List<Place>(), next = 0
  while letters.bytes[next..].find_bytes(wanted) is some(skipped) {
    start = next + skipped
    places.push(Place { start, end: start + wanted.size })
    next = start + step
  }

  places
}

pub fn Spelling.letters_at(self, place: Place) -> Str { @letters[place.start..place.end] }

// ## Figures

// Returns a place's digits, with a full stop at each point between them. Two places with the same
// letters have the same figures just if these are equal.
pub fn Spelling.figures_at(self, place: Place) -> Text {
  var figures = "", at = place.start
  for c in @letters[place.start..place.end].chars {
    if unicode.is_digit(c) {
      if at > place.start and @points.has(at) { figures.push('.') }
      figures.push_char(c)
    }

    at += c.utf8_size()
  }

  figures
}

// Whether another text has the same figures at a place with the same letters. That includes any
// that run past its ends, as "1.5" does for "5 percent", for as long as their digits are the same.
pub fn Spelling.has_figures_of(self, place: Place, other: Spelling, at: Place) -> Bool {
  var before = @letters[..place.start].common_suffix(other.letters[..at.start].last_bytes(max_size))
  after = @letters[place.end..].common_prefix(other.letters[at.end..].first_bytes(max_size))
  var start = 0, end = place.size()
  while before.next_back() is some(c) and unicode.is_digit(c) { start -= c.utf8_size() }
  for c in after.chars {
    if not unicode.is_digit(c) { break }
    end += c.utf8_size()
  }

  every offset in start..=end {
    @points.has(place.start + offset) == other.points.has(at.start + offset)
  }
}

// Returns the figures of each place that has the letters, once each.
pub fn Spelling.figures_of(self, letters: Str) -> List<Text> {
  claim not result.is_empty() and (has_digit(letters) or result == [""])

  if not has_digit(letters) { return [""] }
  found = Set.of(@places(letters).map(place => @figures_at(place))).keys()
  if found.is_empty() { panic("the text has the letters") }
  found
}

fn has_digit(letters: Str) -> Bool { letters.chars.any(c => unicode.is_digit(c)) }

pub fn Passage.has_digit(self) -> Bool { has_digit(Str(self)) }

// ## What's between the letters

// For each byte of `letters`, `origins` has the position of the character that it came from.
type Wording { chars: List<Char>, letters: Text, origins: List<Int> }

fn Wording.new(text: Str) -> Wording {
  claim result.chars == text.chars.remaining()
  claim result.letters.chars.remaining() == spelling(text.chars.remaining())

  chars = text.char_list()
  var letters = "", origins = List<Int>()
  for position, c in chars {
    for letter in letters_in_char(c) { letters.push_char(letter) }
    origins.grow_to(letters.size, position)
  }

  Wording { chars, letters, origins }
}

// A mark between two digits is a point, unless exactly three digits follow it.
fn Wording.points(self) -> Set<Int> {
  var points = Set<Int>(), at = 0, follows_digit = false
  for c in @letters.chars {
    is_digit = unicode.is_digit(c)
    if follows_digit
        and is_digit
        and @gap_before(at).any(mark => unicode.is_punctuation_or_symbol(mark))
        and @count_digits_from(at) != 3 {
      points.add(at)
    }

    follows_digit = is_digit
    at += c.utf8_size()
  }

  points
}

fn Wording.count_digits_from(self, start: Int) -> Int {
  var count = 0, at = start
  for c in @letters[start..].chars {
    if not unicode.is_digit(c) or (at > start and @is_word_edge(at)) { break }
    count += 1
    at += c.utf8_size()
  }

  count
}

// An accent or an invisible character doesn't split a word.
fn Wording.is_word_edge(self, at: Int) -> Bool {
  not (0 < at < @origins.size)
    or @gap_before(at).any(c => not is_mark(c) and not unicode.is_default_ignorable(c))
}

// The characters between a letter and the one before it. A ligature's letters have none.
fn Wording.gap_before(self, at: Int) -> [Char] {
  @chars[min(@origins[at - 1] + 1, @origins[at])..@origins[at]]
}

// A term also matches inside and across words, where a reader might not recognize it.
fn Wording.place_of_term(self, term: Term) -> Place {
  places = places_in(@letters, Str(term), step: 1)
  places.first_where(place => @is_word_edge(place.start) and @is_word_edge(place.end))
    else places.first()
    else panic("the text has the term")
}

// ## Excerpts

// The most bytes that an excerpt shows from one letter to the next. An ask is paid for by its
// passages, so it mustn't repeat any amount of padding that their author put in them.
const max_step_size = 20

pub spec fn is_excerpt(part: Str, text: Str) -> Bool {
  is_part(part.chars.remaining(), text.chars.remaining())
}

// Returns the parts of the text that have these places and terms, as they were written. Those that
// touch or overlap make one part, and a long gap between two letters ends one.
pub fn excerpts(text: Str, places: [Place], terms: [Term]) -> List<Text> {
  claim every part in result { is_excerpt(part, text) }

  wording = Wording(text)
  Wording { chars, origins, .. } = wording
  var is_wanted = List.filled(origins.size, false)
  for place in places + terms.map(term => wording.place_of_term(term)) {
    is_wanted[place.start..place.end].fill(true)
  }

  // These are the positions of each part's first and last letters.
  var parts = List<(Int, Int)>()
  for at, position in origins {
    if not is_wanted[at] { continue }
    if at > 0 and is_wanted[at - 1] and is_short_step(chars[origins[at - 1]..position]) {
      parts[parts.size - 1].1 = position
    } else {
      parts.push((position, position))
    }
  }

  parts.map(((first, last)) => text_of(chars[first..end_of_letter(chars, last)]))
}

// Returns the position after a letter and the accents or vowel signs that are written on it.
fn end_of_letter(chars: [Char], at: Int) -> Int {
  var end = at + 1
  while end < chars.size and is_mark(chars[end]) and is_short_step(chars[at..end + 1]) { end += 1 }
  end
}

fn is_mark(c: Char) -> Bool {
  unicode.category(c) is :nonspacing_mark | :spacing_mark | :enclosing_mark
}

fn is_short_step(chars: [Char]) -> Bool { chars.sum(c => Int(c.utf8_size())) <= max_step_size }
