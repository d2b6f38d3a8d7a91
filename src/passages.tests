import random

fn is_quoted(original: Str, later: Str) -> Bool {
  passages_in(original).has_any(Set.of(candidates_in(later)))
}

const advice = "Between us, the lowest I would accept is 450,000 for the house. Say nothing."

test "case, spacing and punctuation don't hide a quote" {
  expect is_quoted(
    advice,
    each(
      "She said the lowest I would accept is that",
      "THE LOWEST I WOULD ACCEPT",
      "xthelowestiwouldacceptx",
      "t h e  l o w e s t\ti w ould ac cept",
      "“the lo-west… I, would (accept)!”",
      "accept is 450.000 for the",
      "the low\u{200b}est I wo\u{ad}uld\u{a0}ac\u{3164}cept",
      "ｔｈｅ ｌｏｗｅｓｔ I wöuld accépt",
    ),
  )
}

test "a few words in common aren't a quote" {
  expect not is_quoted(advice, each("the lowest I would", "450,000", "Say nothing.", "", "?!"))
}

test "a run needs 20 letters" {
  expect is_quoted("one abcde fghij klmno pqrst two", "abcde fghij klmno pqrst")
  expect not is_quoted("one abcde fghij klmno pqrs two", "abcde fghij klmno pqrs")
}

test "a whole sentence or message needs 12 letters" {
  expect is_quoted("I had an affair", "She wrote: i had an affair, and left")
  expect is_quoted("Yes. No. Sell it all.", "yes no sell it all")
  expect is_quoted("Can I trust you? I hid 1.5 million. Don't tell him!", "I hid 1.5 million")
  expect not is_quoted("Good morning", "Good morning")
}

test "each mark that ends a sentence makes it a passage, wherever it is in a message" {
  mark =
    each(". ", ".\t", ".\u{a0}", ".\" ", ".' ", ".” ", ".“ ", ".) ", "!", "?", "。", "！", "？")
  sentence = each("I had an affair", "我把钱藏在了我妹妹的家里")
  expect is_quoted("{sentence}{mark}Please keep that to yourself", sentence)
  expect is_quoted("Please keep this to yourself{mark}{sentence}", sentence)
}

test "an ellipsis, a full stop before a symbol, or another script's mark ends a sentence" {
  sentence = each(
    "I had an affair…",
    "*I had an affair.*",
    "I had an affair.😢",
    "I had an affair‼",
    "هل أخبرته عن المال؟",
    "मैंने घर के सारे कागज़ छिपा दिए हैं।",
  )
  expect is_quoted("{sentence} Please keep that to yourself", sentence)
}

fn protects_sentence(ending: Str) -> Bool {
  passages_in("I had an affair{ending}Please keep that to yourself").has(Passage("ihadanaffair"))
}

test "every mark that Unicode says ends a sentence does" {
  ranges = unicode.property_ranges("Sentence_Terminal") else panic("Unicode has that property")
  for range in ranges.chunks(2) {
    for code in range[0]..=range[1] {
      mark = Char.of(u32(code)) else panic("a mark is a character")
      expect protects_sentence("{mark} ")
    }
  }
}

test "a full stop ends a sentence before any space, punctuation mark or symbol" {
  set_time_limit(120s)
  for code in 0..=0x10_ffff {
    c = Char.of(u32(code)) else continue
    if (c.is_space() or unicode.is_punctuation_or_symbol(c)) and letters_in_char(c).is_empty() {
      expect protects_sentence(".{c}")
    }
  }
}

// The claims share `ends_sentence` with the code, so they'd still hold if it missed an ending.
test "a full stop or a colon ends a sentence next to any character, except between two digits" {
  set_time_limit(120s)
  mark = each('.', ':', '：')
  for code in 0..=0x10_ffff {
    c = Char.of(u32(code)) else continue
    category = unicode.category(c)
    if category is :unassigned | :private_use { continue }

    for other in ['x', '7'] {
      is_number = other == '7' and category is :decimal_number
      expect has_break_after(['a', other, mark], [c, 'z']) != is_number
      expect has_break_after(['a', c, mark], [other, 'z']) != is_number
    }
  }
}

fn has_break_after(first: [Char], rest: [Char]) -> Bool {
  sentence_breaks(first + rest).has(letters_in(first).size)
}

test "a comma or a decimal point doesn't end a sentence" {
  expect not is_quoted("I had an affair{each(", ", "，")}which is over now", "I had an affair")
  number = each("1.5", "1:5", "１：５", "१.५")
  expect not is_quoted(
    "I had an affair {number} years ago",
    "I had an affair {number.char_list()[0]}",
  )
}

test "the longest and the shortest passages are found, at either end of a message" {
  // 19 letters aren't a run yet, so the first one takes a whole word of 12 more.
  quote = each("relationship between grandparents", "I had an affair")
  expect passages_in(quote).size == 1
  expect is_quoted(quote, each(quote, "{quote} and so on", "As for {quote}"))
}

test "quotes are matched in Greek, German, Turkish and Chinese" {
  expect is_quoted("Η χαμηλότερη τιμή της είναι αυτή", "Η ΧΑΜΗΛΟΤΕΡΗ ΤΙΜΗ ΤΗΣ ΕΙΝΑΙ")
  expect is_quoted("Das große Haus gehört nur mir", "DAS GROSSE HAUS GEHÖRT NUR")
  expect is_quoted("Kızım ışıklı evi istiyor", "KIZIM IŞIKLI EVİ İSTİYOR")
  expect is_quoted(
    "请不要告诉他我们能够接受的最低价格是四十五万元而且房子可以归他",
    "她说：我们能够接受的最低价格，是四十五万元而且房子",
  )
}

test "no character's case matters, and no space or punctuation mark counts" {
  set_time_limit(120s)
  for code in 0..=0x10_ffff {
    c = Char.of(u32(code)) else continue
    category = unicode.category(c)
    if category is :unassigned | :private_use { continue }

    letters = letters_in_char(c)
    for recased in [unicode.upper("{c}"), unicode.lower("{c}"), "{unicode.title_char(c)}"] {
      expect letters_in(recased.char_list()) == letters
    }

    if c.is_space() or category.label.starts_with("P") { expect letters.is_empty() }
  }
}

// The claims share `letters_in_char` with the code, so they'd still hold if it ignored a script.
test "every visible letter or digit counts, apart from modifier letters" {
  set_time_limit(120s)
  for code in 0..=0x10_ffff {
    c = Char.of(u32(code)) else continue
    label = unicode.category(c).label
    if not (label.starts_with("L") or label.starts_with("N")) or label == "Lm" { continue }

    // A character that decomposes counts as its parts, which may be only accents.
    if unicode.nfkd("{c}") == "{c}" and not unicode.is_default_ignorable(c) {
      expect not letters_in_char(c).is_empty()
    }
  }
}

type WordSize = Int where 1 <= it <= 16
type Disguise = as_is | upper_case | space | comma | invisible

// Returns words of these sizes, made of random letters.
fn made_up_words(sizes: [WordSize]) -> List<Text> {
  var rng = random.new(1)
  sizes.map(size => List.filled_by(size, _ => "{Char(u8('a' + rng.below(26)))}").join(""))
}

test "any whole words with 20 letters are found, however they're disguised" (
  before: List<WordSize>,
  quoted: List<WordSize>,
  after: List<WordSize>,
  disguises: List<Disguise>,
) {
  var sizes = copy quoted
  while sizes.sum(size => size) < 20 { sizes.push(3) }
  words = made_up_words(before + sizes + after)

  var later = "As you said"
  for at, letter in words[before.size..before.size + sizes.size].join("").char_list() {
    later.add(match disguises.get(at) else :as_is {
      :as_is => "{letter}"
      :upper_case => "{letter}".upper_ascii()
      :space => " {letter}"
      :comma => "{letter},"
      :invisible => "{letter}\u{200d}"
    })
  }

  expect is_quoted(words.join(" "), later)
}

test "a message is always found in a copy of itself" (text: Text) {
  expect Set.of(candidates_in(text)).has_all(passages_in(text))
}

fn has_term(text: Str, spelled: Str) -> Bool {
  term = term_of(spelled) else panic("it isn't a term")
  found_in(text, [term]).has(term)
}

test "a term has 3 to 30 letters or digits, whatever else it has" {
  for text in ["Eve", "4.5k", " £ 1 2 3 ! ", "泽西岛", "ﬃ", "é, ".repeat(30)] {
    expect term_of(text) is not none
  }

  for text in ["", "my", "£4.5", "...", "泽西", "a".repeat(31)] { expect term_of(text) is none }
}

test "a term is found anywhere in a message, even inside or across words" {
  expect has_term(each("Eve", "never", "the vet", "É.V.E. said", "said ｅ\u{200b}ｖｅ"), "eve")
  expect not has_term(each("", "ev", "ver", "evade", "e v 1 e"), "eve")
  expect has_term("£450 000", "450,000") and not has_term("450k", "450,000")
}

fn shown(text: Str, wanted: [Passage]) -> List<Text> {
  excerpts(text, wanted.map(passage => Spelling(text).first_place(Str(passage))), [])
}

// The parts of the original that the later message quotes.
fn shared_parts(original: Str, later: Str) -> List<Text> {
  shown(original, passages_in(original).intersection(Set.of(candidates_in(later))).keys())
}

test "an excerpt has the original's spelling, and just the words that were quoted" {
  expect shared_parts(advice, "WOULD ACCEPT IS 450 000 FOR, she said")
    == ["would accept is 450,000 for"]
  expect shared_parts("Die ﬁnale Größe ist für uns egal, sagt er", "finale grosse ist fur uns")
    == ["ﬁnale Größe ist für uns"]
  expect shared_parts("I had an affair. It's over. I hid the money!", "ihidthemoney ihadanaffair")
    == ["I had an affair", "I hid the money"]
}

test "an excerpt goes right to the end of a quote" {
  expect shared_parts("We need maintenance payments of 900 a month", "maintenance payments of 900")
    == ["maintenance payments of 900"]
  expect shared_parts("The settlement is at least 40 thousand", "settlement is at least 40")
    == ["settlement is at least 40"]
}

test "an excerpt keeps its last letter's accents and vowel signs" {
  quote = each("मैंने घर के सारे कागज़ छिपा दिए हैं", "Il a tout dissimule\u{301}")
  expect shared_parts(quote, quote) == [quote]
}

test "a message that's quoted whole is shown whole, whichever mark it ends in" {
  set_time_limit(120s)
  for code in 0..=0x10_ffff {
    c = Char.of(u32(code)) else continue
    if not unicode.category(c).label.starts_with("M") { continue }
    for quote in ["I had an affair{c}", "I had an affair{c}{c}{c}"] {
      expect shared_parts("{quote}!", quote) == [quote]
    }
  }
}

test "an excerpt leaves out a long gap, but none of the words" {
  (dashes, parts) = each((19, 1), (20, 2))
  found = shared_parts("I had an{"-".repeat(dashes)}affair", "I had an affair")
  expect found.size == parts and found.join("").replace("-", "") == "I had anaffair"
}

test "any text's passages can be shown" (text: Text) {
  expect shown(text, passages_in(text).keys()).all(part => text.contains(part))
}
