// The lemmas behind the claims about passages.
part of passages

spec fn joined(words: [List<Char>]) -> [Char] { words.flat_map(word => word) }

spec fn first_words(words: [List<Char>], direction: Direction, count: Int) -> [List<Char>] {
  require 0 <= count <= words.size

  if direction is :forward { words[..count] } else { words[words.size - count..] }
}

proof fn letters_identify(a: Passage, b: Passage) {
  about a.letters(), b.letters()
  claim if a.letters() == b.letters() { a == b }

  prove Text(a).char_list() == a.letters() and Text(b).char_list() == b.letters()
  unicode.utf8_round_trips_text(Text(a))
  unicode.utf8_round_trips_text(Text(b))
}

spec fn starts_before(part: [Char], whole: [Char], limit: Int) -> Bool {
  any at in 0..limit { is_at(part, whole, at) }
}

proof fn joined_part(words: [List<Char>], start: Int, end: Int) {
  require 0 <= start <= end <= words.size
  claim is_part(joined(words[start..end]), joined(words))
}

proof fn letters_of_span(chars: [Char], quote: Span) {
  require 0 <= quote.start <= quote.end <= chars.size
  claim spelling(chars[..quote.end]) == spelling(chars[..quote.start]) + quote.letters(chars)
  claim spelling(chars[..quote.end]).is_prefix_of(spelling(chars))
}

proof fn one_more_word(words: [List<Char>], direction: Direction, count: Int) {
  require 1 <= count <= words.size
  claim joined(first_words(words, direction, count)).size
    == joined(first_words(words, direction, count - 1)).size
      + words[if direction is :forward { count - 1 } else { words.size - count }].size

  prove words[..count] == words[..count - 1] + [words[count - 1]]
  prove words[words.size - count..] == [words[words.size - count]] + words[words.size - count + 1..]
}

spec fn starts_with_words(words: [List<Char>], letters: [Char]) -> Bool {
  any count in 0..=words.size { joined(words[..count]) == letters }
}

spec fn has_runs_from(runs: [Passage], words: [List<Char>], start: Int) -> Bool {
  every end in start..=words.size {
    if 0 <= start and joined(words[start..end]).size >= 20 {
      has_part_of(runs, joined(words[start..end]))
    }
  }
}

proof fn quote_is_words(chars: [Char], words: [List<Char>], quote: Span) {
  require 0 <= quote.start <= quote.end <= chars.size, quote.letters(chars).size > 0
  require starts_with_words(words, spelling(chars[..quote.start]))
  require starts_with_words(words, spelling(chars[..quote.end]))
  claim any start in 0..words.size {
    any end in start..=words.size { joined(words[start..end]) == quote.letters(chars) }
  }

  before = spelling(chars[..quote.start])
  prove every start in 0..=words.size {
    every end in 0..=words.size {
      if joined(words[..start]) == before
          and joined(words[..end]) == before + quote.letters(chars) {
        start < end and joined(words[start..end]) == quote.letters(chars)
      }
    }
  }
}

proof fn part_of_part(part: [Char], middle: [Char], whole: [Char]) {
  require is_part(part, middle), is_part(middle, whole)
  claim is_part(part, whole)

  prove every inner in 0..=middle.size {
    every outer in 0..=whole.size {
      if is_at(part, middle, inner) and is_at(middle, whole, outer) {
        is_at(part, whole, outer + inner)
      }
    }
  }
}

proof fn starts_longer_quotes(words: [List<Char>], start: Int, count: Int) {
  require 0 <= start <= start + count <= words.size
  require every fewer in 0..count {
    joined(first_words(words[start..], :forward, fewer)).size < 20
  }

  claim every end in start..=words.size {
    if joined(words[start..end]).size >= 20 {
      is_part(joined(words[start..start + count]), joined(words[start..end]))
    }
  } by {
    // A quote with 20 letters has at least `count` words.
    prove first_words(words[start..], :forward, end - start) == words[start..end]
    prove end - start >= count
  }
}
