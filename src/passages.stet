// Cuts a message into passages, and finds them again in other messages.
//
// A passage is a *run* of whole words, or a *short sentence*. Only its letters are kept, and it's
// searched for at every letter of a later message. So it doesn't matter where that message has
// spaces or punctuation.
part wording, proofs/passages

import unicode

// A run of words is a passage once it has this many letters, which takes four or five English
// words.
const run_size = 20

// A sentence or a message that's shorter than a run is a passage too, if it has this many letters.
const min_size = 12

// Each letter of a longer word counts as a word. That suits languages that don't use spaces, and
// limits how far a run's last word can take it past `run_size`.
const max_word_size = 12
const max_size = run_size - 1 + max_word_size

// The letters of a run or of a short sentence, so 12 to 31 of them.
pub type Passage = distinct Text

// How many passages it would take to hold the letters.
pub fn size_in_passages(letters: Str) -> Int { letters.char_count().ceil_div(max_size) }

pub fn Passage.is_run(self) -> Bool { Text(self).char_count() >= run_size }

spec fn Passage.letters(self) -> [Char] { Text(self).chars.remaining() }

// Whether a passage is of a size that messages are searched for. This doesn't use the constants,
// since saved passages would still have these sizes if those changed.
pub spec fn Passage.is_findable(self) -> Bool { 12 <= @letters().size <= 31 }

// Whether the text has the passage's letters in a row, whatever else is between them.
pub spec fn Passage.is_in(self, text: Str) -> Bool {
  is_part(@letters(), spelling(text.chars.remaining()))
}

spec fn is_part(part: [Char], whole: [Char]) -> Bool {
  any at in 0..=whole.size { is_at(part, whole, at) }
}

spec fn is_at(part: [Char], whole: [Char], at: Int) -> Bool {
  0 <= at <= whole.size - part.size and whole[at..at + part.size] == part
}

fn passage_of(letters: [Char]) -> Passage {
  claim result.letters() == letters

  Passage(text_of(letters))
}

fn text_of(chars: [Char]) -> Text {
  claim result.chars.remaining() == chars

  var text = ""
  for c in chars { text.push_char(c) }

  text
}

// ## Letters

// Returns the letters and digits that a character stands for, without case or accents. There are
// none for a space, a punctuation mark or anything invisible.
fn letters_in_char(c: Char) -> List<Char> {
  // Earlier messages are spelled again to compare them with a new one, so this has to be quick.
  if c is 'a'..='z' | 'A'..='Z' | '0'..='9' { return [c.lower_ascii()] }
  if Int(c) < 128 { return [] }

  // Going through upper case brings together letters that folding keeps apart, such as i and ı.
  plain = unicode.fold_full(unicode.upper(unicode.nfkd("{c}")))
  plain.char_list().filter(part => is_spelled_with(part))
}

// Modifier letters don't count, since they include apostrophes and the Arabic line that stretches
// a word.
fn is_spelled_with(c: Char) -> Bool {
  is_letter_or_number = unicode.category(c) is :uppercase_letter | :lowercase_letter
    | :titlecase_letter | :other_letter | :decimal_number | :letter_number | :other_number
  is_letter_or_number and not unicode.is_default_ignorable(c)
}

fn letters_in(chars: [Char]) -> List<Char> {
  claim result == spelling(chars)

  chars.flat_map(c => letters_in_char(c))
}

// The same for claims, where a list can be of any size.
spec fn spelling(chars: [Char]) -> [Char] { chars.flat_map(c => letters_in_char(c)) }

// ## The passages that a message adds to the index

// The positions of some of a text's characters.
spec data Span { start: Int, end: Int }

spec fn Span.is_whole_words(self, chars: [Char]) -> Bool {
  0 <= @start <= @end <= chars.size
    and is_between_words(chars, @start)
    and is_between_words(chars, @end)
}

spec fn Span.letters(self, chars: [Char]) -> [Char] {
  require 0 <= @start <= @end <= chars.size

  spelling(chars[@start..@end])
}

spec fn is_between_words(chars: [Char], at: Int) -> Bool {
  not (0 < at < chars.size)
    or spelling([chars[at - 1]]).is_empty()
    or spelling([chars[at]]).is_empty()
}

spec fn Span.is_whole_sentences(self, chars: [Char]) -> Bool {
  0 <= @start <= @end <= chars.size
    and is_between_sentences(chars, @start)
    and is_between_sentences(chars, @end)
}

spec fn is_between_sentences(chars: [Char], at: Int) -> Bool {
  not (0 < at < chars.size) or ends_sentence(chars, at - 1)
}

spec fn has_part_of(passages: [Passage], letters: [Char]) -> Bool {
  any passage in passages { is_part(passage.letters(), letters) }
}

spec fn has_exactly(passages: [Passage], letters: [Char]) -> Bool {
  any passage in passages { passage.letters() == letters }
}

pub fn passages_in(text: Str) -> Set<Passage> {
  // `candidates_in` finds each of these in any text that has its letters.
  claim every passage in result { passage.is_findable() and passage.is_in(text) }

  // **No words are left out.** Whole words with 20 letters always include a passage, and so does a
  // whole message with 12.
  claim every quote: Span {
    if quote.is_whole_words(text.char_list()) and quote.letters(text.char_list()).size >= 20 {
      has_part_of(result.keys(), quote.letters(text.char_list()))
    }
  }

  claim if spelling(text.char_list()).size >= 12 { not result.is_empty() }

  // **Nor is a short sentence,** even if something inside it looks like the end of one.
  claim every quote: Span {
    if quote.is_whole_sentences(text.char_list())
        and 12 <= quote.letters(text.char_list()).size < 20 {
      has_exactly(result.keys(), quote.letters(text.char_list()))
    }
  }

  chars = text.char_list()
  words = words_in(chars)
  runs = runs_in(words)
  prove every quote: Span {
    if quote.is_whole_words(chars) and quote.letters(chars).size >= 20 {
      has_part_of(runs, quote.letters(chars))
    }
  } by {
    quote_is_words(chars, words, quote)
  }

  sentences = short_sentences_in(chars)
  prove Span { start: 0, end: chars.size }.letters(chars) == spelling(chars)

  Set.of(runs + sentences)
}

// Returns each word's letters.
fn words_in(chars: [Char]) -> List<List<Char>> {
  claim every word in result { word.size <= max_word_size }
  claim joined(result) == spelling(chars)
  claim every at in 0..=chars.size {
    if is_between_words(chars, at) { starts_with_words(result, spelling(chars[..at])) }
  }

  var words = List<List<Char>>(), letters = List<Char>()
  for at, c in chars {
    invariant joined(words) + letters == spelling(chars[..at])
    invariant every earlier in 0..at {
      if is_between_words(chars, earlier) { starts_with_words(words, spelling(chars[..earlier])) }
    }

    more = letters_in_char(c)
    if more.is_empty() { add_word(edit words, replace(edit letters, [])) }
    letters.append(more)
  }

  add_word(edit words, letters)
  words
}

fn add_word(edit words: List<List<Char>>, take letters: List<Char>) {
  claim (old words).is_prefix_of(words) and joined(words) == joined(old words) + letters
  claim every word in words[old words.size..] { word.size <= max_word_size }

  if letters.size > max_word_size {
    for letter in letters { words.push([letter]) }
  } else if not letters.is_empty() {
    words.push(letters)
  }
}

// Returns the shortest run that starts at each word, and the shortest that ends at it. With both,
// every word of a quote is in some run that the quote contains, so its author is shown all of it.
fn runs_in(words: [List<Char>]) -> List<Passage> {
  proved require every word in words { word.size <= max_word_size }
  claim every run in result { run.is_findable() and is_part(run.letters(), joined(words)) }
  claim every start in 0..words.size { has_runs_from(result, words, start) }

  var runs = List<Passage>()
  for at in 0..words.size {
    if run_length(words[at..], :forward) is some(count) {
      proof joined_part(words, at, at + count)
      runs.push(join(words[at..at + count]))

      // Any longer quote that starts at this word includes the run.
      proof starts_longer_quotes(words, at, count)
    }

    prove has_runs_from(runs, words, at)

    if run_length(words[..at + 1], :backward) is some(count) {
      proof joined_part(words, at + 1 - count, at + 1)
      runs.push(join(words[at + 1 - count..at + 1]))
    }
  }

  runs
}

type Direction = forward | backward

// Returns how many words it takes to make a run, or none if there aren't enough.
fn run_length(words: [List<Char>], direction: Direction) -> Int? {
  proved require every word in words { word.size <= max_word_size }
  claim if result is some(count) {
    1 <= count <= words.size
      and run_size <= joined(first_words(words, direction, count)).size <= max_size
  }

  claim every fewer in 0..(result else words.size + 1) {
    joined(first_words(words, direction, fewer)).size < run_size
  }

  var size = 0
  for count in 1..=words.size {
    invariant size == joined(first_words(words, direction, count - 1)).size

    proof one_more_word(words, direction, count)
    size += words[if direction is :forward { count - 1 } else { words.size - count }].size
    if size >= run_size { return count }
  }

  none
}

fn join(words: [List<Char>]) -> Passage {
  claim result.letters() == joined(words)

  passage_of(words.flat_map(word => copy word))
}

// Returns each whole sentence that's a passage, but too short for a run. A few in a row count as
// one, since "I paid Dr. Smith cash" looks like two.
fn short_sentences_in(chars: [Char]) -> List<Passage> {
  claim every passage in result {
    passage.is_findable() and is_part(passage.letters(), spelling(chars))
  }

  claim every quote: Span {
    if quote.is_whole_sentences(chars) and 12 <= quote.letters(chars).size < 20 {
      has_exactly(result, quote.letters(chars))
    }
  } by {
    letters_of_span(chars, quote)
  }

  short_sentences_between(letters_in(chars), sentence_breaks(chars))
}

// Returns how many letters come before each place where a sentence may start or end.
fn sentence_breaks(chars: [Char]) -> Set<Int> {
  claim every at in 0..=chars.size {
    if is_between_sentences(chars, at) { result.has(spelling(chars[..at]).size) }
  }

  var breaks = Set.of([0]), count = 0
  for at, c in chars {
    invariant count == spelling(chars[..at]).size
    invariant every earlier in 0..=at {
      if is_between_sentences(chars, earlier) { breaks.has(spelling(chars[..earlier]).size) }
    }

    count += letters_in_char(c).size
    if at + 1 == chars.size or ends_sentence(chars, at) { breaks.add(count) }
  }

  breaks
}

fn short_sentences_between(letters: [Char], breaks: Set<Int>) -> List<Passage> {
  claim every passage in result {
    passage.is_findable() and is_part(passage.letters(), letters)
  }

  claim every start in 0..letters.size {
    every end in start + 12..min(start + 20, letters.size + 1) {
      if breaks.has(start) and breaks.has(end) { has_exactly(result, letters[start..end]) }
    }
  }

  var sentences = List<Passage>()
  for start in 0..letters.size {
    for end in start + min_size..min(start + run_size, letters.size + 1) {
      if breaks.has(start) and breaks.has(end) { sentences.push(passage_of(letters[start..end])) }
    }
  }

  sentences
}

// The marks that end a sentence, in any script.
const sentence_marks: List<(Int, Int)> = code_ranges("Sentence_Terminal")

// Returns the first and last code point of each range of characters that has the property.
fn code_ranges(property: Str) -> List<(Int, Int)> {
  codes = unicode.property_ranges(property) else panic("Unicode has that property")
  codes.chunks(2).map(range => (range[0], range[1]))
}

// A full stop or a colon doesn't end one between two digits, as in "1.5 million" or "10:30".
fn ends_sentence(chars: [Char], at: Int) -> Bool {
  c = chars[at]
  if c is '.' | ':' | '：' {
    return not (is_digit_at(chars, at - 1) and is_digit_at(chars, at + 1))
  }

  c == '…' or sentence_marks.any(((first, last)) => first <= Int(c) <= last)
}

fn is_digit_at(chars: [Char], at: Int) -> Bool { chars.get(at) is some(c) and unicode.is_digit(c) }

// ## Stretches

// A stretch has up to this many sentences, since "Let Dr. Smith tell Mr. Jones" looks like three.
const max_stretch_sentences = 3

// A *stretch* is a whole message, or a few whole sentences, with at least as many letters as a run.
// It's compared with other messages in one piece, however long it is.
pub fn stretches_in(text: Str) -> List<Place> {
  chars = text.char_list()
  var offsets: List<Int> = [0]
  for letter in letters_in(chars) { offsets.push(offsets[offsets.size - 1] + letter.utf8_size()) }

  breaks = sentence_breaks(chars).keys().sorted()
  var stretches = Set.of([(0, offsets.size - 1)])
  for at, start in breaks {
    for end in breaks[at + 1..].first_items(max_stretch_sentences) { stretches.add((start, end)) }
  }

  stretches.keys()
    .filter(((start, end)) => end - start >= run_size)
    .map(((start, end)) => Place { start: offsets[start], end: offsets[end] })
}

// ## The passages that a message may be quoting

// Returns all the letters in a row that are the right size to be a passage, once each.
pub fn candidates_in(text: Str) -> List<Passage> {
  claim every passage: Passage {
    result.has(passage) == (passage.is_findable() and passage.is_in(text))
  }

  Set.of(candidates_among(letters_in(text.char_list()))).keys()
}

// **A quote is found.** If a later text has the letters of some whole words of an earlier one, 20
// or more of them, then it has one of the earlier text's passages, which `candidates_in` finds.
pub proof fn quote_is_found(earlier: Str, quote: Span, later: Str) {
  require quote.is_whole_words(earlier.char_list()), quote.letters(earlier.char_list()).size >= 20
  require is_part(quote.letters(earlier.char_list()), spelling(later.char_list()))
  claim any passage in passages_in(earlier).keys() {
    passage.is_findable() and passage.is_in(later)
  }

  quoted = quote.letters(earlier.char_list())
  known = passages_in(earlier).keys()
  prove has_part_of(known, quoted)
  if known.first_where(each => is_part(each.letters(), quoted)) is some(passage) {
    part_of_part(passage.letters(), quoted, spelling(later.char_list()))
  }
}

// **Disguises.** Writing some characters another way, or leaving them out, changes nothing about
// what a message may be quoting, so long as they stand for the same letters.
pub proof fn only_letters_matter(
  before: [Char],
  plain: [Char],
  disguised: [Char],
  after: [Char],
  a: Str,
  b: Str,
) {
  require a.char_list() == before + plain + after, b.char_list() == before + disguised + after
  require letters_in(plain) == letters_in(disguised)
  claim candidates_in(a) == candidates_in(b)
}

fn candidates_among(letters: [Char]) -> List<Passage> {
  claim every passage in result {
    passage.is_findable() and is_part(passage.letters(), letters)
  }

  claim every passage: Passage {
    if passage.is_findable() and is_part(passage.letters(), letters) { result.has(passage) }
  }

  var candidates = List<Passage>()
  for start in 0..letters.size {
    for end in start + min_size..min(start + max_size, letters.size) + 1 {
      invariant every passage: Passage {
        if passage.is_findable()
            and (starts_before(passage.letters(), letters, start)
              or (start + passage.letters().size < end
                and is_at(passage.letters(), letters, start))) {
          candidates.has(passage)
        }
      }

      candidates.push(passage_of(letters[start..end]))
    }
  }

  candidates
}

// ## Terms

// The letters of a secret. It's matched and shown as a passage is, but its author chooses it, and
// it can be shorter.
pub type Term = distinct Text

spec fn Term.letters(self) -> [Char] { Text(self).chars.remaining() }

// Whether the text has the term's letters in a row, whatever else is between them.
pub spec fn Term.is_in(self, text: Str) -> Bool {
  is_part(@letters(), spelling(text.chars.remaining()))
}

// Returns none if the text has too few letters for a term, or too many.
pub fn term_of(text: Str) -> Term? {
  claim (result is not none) == (3 <= spelling(text.char_list()).size <= 30)
  claim if result is some(term) { term.letters() == spelling(text.char_list()) }

  letters = letters_in(text.char_list())
  if 3 <= letters.size <= 30 { Term(text_of(letters)) } else { none }
}

// Returns those of the terms that the text has.
pub fn found_in(text: Str, terms: [Term]) -> Set<Term> {
  claim every term: Term { result.has(term) == (terms.has(term) and term.is_in(text)) }

  if terms.is_empty() { return Set() }  // Most senders have none, and spelling a text takes time.
  letters = letters_in(text.char_list())
  Set.of(terms.filter(term => has_part(letters, Text(term).char_list())))
}

fn has_part(whole: [Char], part: [Char]) -> Bool {
  claim result == is_part(part, whole)

  for at in 0..=whole.size - part.size {
    if whole[at..at + part.size] == part { return true }
  }

  false
}
