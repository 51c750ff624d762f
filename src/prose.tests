expect words("Don’t go, Miss O'Hara—not to the tea-room!")
  == ["don't", "go", "miss", "o'hara", "not", "to", "the", "tea-room"]

expect words("1,000 drains,gutters -- 'all' at 9:30.")
  == ["1,000", "drains", "gutters", "all", "at", "9:30"]

expect words("CAFÉ nai\u{308}ve") == ["café", "naïve"]
expect words("İzmir नमस्ते").size == 2
expect words("ade\u{ad}quate du\u{200b}ly \u{3164} \u{301}") == ["adequate", "duly"]
expect words(" ?! - ").is_empty()

expect clauses("No, not 1,000 tea-rooms - or so.")
  == [["no"], ["not", "1,000", "tea-rooms"], ["or", "so"]]

expect is_form_of("moths", "moth") and is_form_of("moth's", "moth")
expect not is_form_of("mother", "moth")

expect sentences("it rained.  I \t stayed in") == ["It rained.", "I stayed in."]

expect sentences("Ask Mr. Tapp. He said \"No!\" Why?")
  == ["Ask Mr. Tapp.", "He said \"No!\"", "Why?"]

expect sentences("Ask him (Mr. Tapp) on the 1st. Do") == ["Ask him (Mr. Tapp) on the 1st.", "Do."]
expect sentences("... well ! ! So be it") == ["... well ! !", "So be it."]
expect sentences("\"hello there. (so it is)") == ["\"Hello there.", "(So it is)."]
expect sentences("?!").is_empty() and sentences("").is_empty()

expect is_question("Really?!") and is_question("(Do you?)")
expect not is_question("You asked \"why?\" of me.")

test "a stray mark after a sentence brings no second stop, and leaves a question a question" {
  expect sentences("drain ? , Mr.") == ["Drain ? ,", "Mr."]
  expect sentences("Do you? :)") == ["Do you? :)"] and is_question("Do you? :)")
}

test "a question is still a question inside square brackets, or with a smile after it" {
  question = each("[Do you?]", "Do you?:)", "Do you?🙂", "Do you?\u{200b}")
  expect sentences("{question} I do") == [question, "I do."] and is_question(question)
}

test "whatever mark, symbol or invisible character follows a stop, the sentence has ended" {
  for code in 0..0x20000 {
    c = Char.of(u32(code)) else continue
    is_mark = unicode.is_punctuation_or_symbol(c) or unicode.is_default_ignorable(c)
    if not is_mark or ".?!,;:".chars.any(each => each == c) { continue }
    if unicode.category(c) is :dash_punctuation { continue }
    for stop in [".", "?", "!"] {
      expect sentences("Go{stop}{c} So{stop}{c}") == ["Go{stop}{c}", "So{stop}{c}"]
      expect is_question("Go{stop}{c}") == (stop == "?")
    }
  }
}

test "a pause after a stop carries the sentence on" {
  text = "Pens, etc.{each(",", ";", ":", "-", "—")}{each("", "\"", "”")} and so on."
  expect sentences(text) == [text]
}

expect not is_question("I see a tree (or is it a bush?).")

table Piece | text: Str {
  word      | "drain"
  accented  | "é"
  title     | "Mr."
  space     | " "
  stop      | "."
  question  | "?"
  comma     | ","
  quote     | "\""
  hyphen    | "-"
}

test "splitting loses no word, and each sentence stays one sentence" (pieces: List<Piece>) {
  text = pieces.map(piece => piece.text).join("")
  found = sentences(text)
  expect found.flat_map(sentence => words(sentence)) == words(text)
  for sentence in found {
    expect not words(sentence).is_empty()
    expect sentences(sentence) == [sentence]
  }
}

test "clauses have just the words of their text" (pieces: List<Piece>, rest: Text) {
  text = "{pieces.map(piece => piece.text).join("")}{rest}"
  expect clauses(text).flat_map(clause => clause) == words(text)
}

test "each sentence is as it was typed, apart from its spacing, its capital and its stop" (
  pieces: List<Piece>,
) {
  typed = "drain {pieces.map(piece => piece.text).join("")}"
  shown = sentences(typed).join(" ")
  spaced = typed.words().list().join(" ")
  (_, tail) = unicode.split_suffix_where(spaced, c => not unicode.is_letter(c))
  marks = "{tail} ".replace("\"", "")
  has_stop = marks.contains(". ") or marks.contains("? ")
  (unfinished, _) = unicode.split_suffix_where(spaced, c => c is ',' | ' ')
  expect unicode.lower(shown) == unicode.lower(if has_stop { spaced } else { "{unfinished}." })
  expect shown.count("Mr.") == typed.count("Mr.") and shown.count("rain") == typed.count("rain")
}

table Dangling     | text: Str {
  comma            | ","
  colon            | ":"
  semicolon        | ";"
  spaced           | " ,"
  widely_spaced    | "\u{a0} :"
  before_invisible | ";\u{200b}"
  among_invisibles | " \u{ad} , \u{200b}"
}

test "a supplied stop replaces all the commas, colons and semicolons at the end, and nothing else" (
  first: Dangling,
  rest: List<Dangling>,
) {
  marks = ([first] + rest).map(mark => mark.text).join("")
  for kept in [
    "I waited",
    "So, so; so",
    "At 9:30",
    "Oh —",
    "Oh :)",
    "\"Oh,\"",
    "Cafe\u{301}",
    "Oh ❤\u{fe0f}",
  ] {
    expect sentences(kept) == ["{kept}."]
    expect sentences("Yes. {kept}{marks}") == ["Yes.", "{kept}."]
  }
}

test "a character that can't be seen moves no sentence's end, and hides no question" (
  before: List<Piece>,
  after: List<Piece>,
) {
  readings = ["", "\u{200b}"].map(hidden => {
    text = [before, after].map(pieces => pieces.map(piece => piece.text).join("")).join(hidden)
    sentences(text).map(sentence => (words(sentence), is_question(sentence)))
  })

  expect readings[0] == readings[1]
}

test "a sentence gets its capital, whatever marks its first word begins with" (marks: Text) {
  var before = ""
  for c in "({marks}".chars {
    if unicode.is_punctuation_or_symbol(c) { before.push_char(c) }
  }

  expect sentences("{before}élan vital") == ["{before}Élan vital."]
}

test "any text gives sentences that have words" (text: Text) {
  for sentence in sentences(text) { expect not words(sentence).is_empty() }
}

expect with_phrase_replaced("This drain is a drain.", "DRAIN", "moth") == "This moth is a drain."
expect with_phrase_replaced("This is it.", "is", "was") == "This was it."
expect with_phrase_replaced("Well, café, yes.", ", yes", "") == "Well, café."
expect with_phrase_replaced("Drains.", "drain", "moth") is none
expect with_phrase_replaced("I'm sure I can.", "I", "we") == "I'm sure we can."

// Swaps the first word that's `from` alone, and expects all the other words to stay as they were.
fn expect_whole_word_swapped(text: Str, from: Str, to: Str) {
  var expected = words(text)
  swapped = with_phrase_replaced(text, from, to)
  if expected.find(from) is some(at) {
    expected[at] = to
    expect swapped.map(changed => words(changed)) == expected
  } else {
    expect swapped is none
  }
}

test "a swap takes the first whole word, as the words are counted, and no part of another" {
  bits = ["", "i", "1", " ", "'", "’", "-", ",", ".", "\u{301}", "\u{200b}"]
  for first in bits {
    for second in bits {
      for third in bits {
        for (from, to) in [("i", "u"), ("1", "2")] {
          beside = "{first}{second}{third}"
          expect_whole_word_swapped("{from}{beside}", from, to)
          expect_whole_word_swapped("{beside}{from} {from}", from, to)
        }
      }
    }
  }
}

// Ways to type some words. Those that have the same `word` look alike, apart from their case.
table Typed       | text: Str                 | word: Str {
  straight        | "don't"                   | "don't"
  curly           | "Don’t"                   | "don't"
  don             | "don"                     | "don"
  hyphen          | "tea-room"                | "tea-room"
  printers_hyphen | "tea\u{2010}room"         | "tea-room"
  unbroken_hyphen | "tea\u{200b}\u{2011}room" | "tea-room"
  room            | "room"                    | "room"
  joined          | "tearoom"                 | "tearoom"
  soft_hyphen     | "tea\u{ad}room"           | "tearoom"
  unaccented      | "cafe"                    | "cafe"
  accented        | "CAFÉ"                    | "café"
  separate        | "cafe\u{301}"             | "café"
  held_apart      | "cafe\u{200b}\u{301}"     | "café"
  grave           | "cafe\u{300}"             | "cafè"
  one_accent      | "tê"                      | "tê"
  two_accents     | "tệ"                      | "tệ"
  below_first     | "te\u{323}\u{302}"        | "tệ"
  above_first     | "tê\u{323}"               | "tệ"
}

fn expect_swapped_by_look(sentence: [Typed], phrase: [Typed]) {
  (texts, words) = (sentence.map(each => "{each.text}"), sentence.map(each => each.word))
  var expected: Text? = none
  for at in reverse 0..sentence.size {
    if words[at..].first_items(phrase.size) == phrase.map(each => each.word) {
      expected = (texts[..at] + ["hat"] + texts[at + phrase.size..]).join(" ")
    }
  }

  expect with_phrase_replaced(texts.join(" "), phrase.map(each => each.text).join(" "), "hat")
    == expected
}

test "a swap takes the first words that look like its phrase, and keeps every other character" (
  sentence: List<Typed>,
) {
  for typed in Typed.all {
    expect_swapped_by_look(sentence, [typed])
    if sentence.last() is some(last) { expect_swapped_by_look(sentence, [typed, last]) }
  }
}

test "each way to type a word finds each other way, and no other word" {
  for in_sentence in Typed.all {
    for in_phrase in Typed.all { expect_swapped_by_look([in_sentence], [in_phrase]) }
  }
}

test "invisible characters around a phrase are ignored, and stay in the sentence" {
  phrase = each("b", "\u{200b}b\u{ad}", "\u{200b} b \u{200b}")
  expect with_phrase_replaced("A \u{200b}b\u{ad} c.", phrase, "x") == "A \u{200b}x\u{ad} c."
}

expect with_phrase_replaced("A \u{200b} b.", "\u{200b}", "x") is none
expect with_phrase_replaced("1 ≮ 0 < 2.", "<", "x") == "1 ≮ 0 x 2."

test "each byte of a spelling has an origin" (text: Text) {
  expect spelling_origins(text).size == spelling(text).size
}
