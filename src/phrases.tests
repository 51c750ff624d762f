import ./prose { words }

expect with_phrase_replaced("This drain is a drain.", "DRAIN", "moth") == "This moth is a drain."
expect with_phrase_replaced("This is it.", "is", "was") == "This was it."
expect with_phrase_replaced("Well, café, yes.", ", yes", "") == "Well, café."
expect with_phrase_replaced("Drains.", "drain", "moth") is none
expect with_phrase_replaced("I'm sure I can.", "I", "we") == "I'm sure we can."

// Swaps the first word that's `from` alone, and expects all the other words to stay as they were.
fn expect_whole_word_swapped(text: Str, from: Str, to: Str) {
  var expected = words(text)
  swapped = with_phrase_replaced(text, from, to)
  if expected.find(from) is some(at) {
    expected[at] = to
    expect swapped.map(changed => words(changed)) == expected
  } else {
    expect swapped is none
  }
}

test "a swap takes the first whole word, as the words are counted, and no part of another" {
  bits = ["", "i", "1", " ", "'", "’", "-", ",", ".", "\u{301}", "\u{200b}"]
  for first in bits {
    for second in bits {
      for third in bits {
        for (from, to) in [("i", "u"), ("1", "2")] {
          beside = "{first}{second}{third}"
          expect_whole_word_swapped("{from}{beside}", from, to)
          expect_whole_word_swapped("{beside}{from} {from}", from, to)
        }
      }
    }
  }
}

// Ways to type some words. Those that have the same `word` look alike, apart from their case.
table Typed       | text: Str                 | word: Str {
  straight        | "don't"                   | "don't"
  curly           | "Don’t"                   | "don't"
  don             | "don"                     | "don"
  hyphen          | "tea-room"                | "tea-room"
  printers_hyphen | "tea\u{2010}room"         | "tea-room"
  unbroken_hyphen | "tea\u{200b}\u{2011}room" | "tea-room"
  room            | "room"                    | "room"
  joined          | "tearoom"                 | "tearoom"
  soft_hyphen     | "tea\u{ad}room"           | "tearoom"
  unaccented      | "cafe"                    | "cafe"
  accented        | "CAFÉ"                    | "café"
  separate        | "cafe\u{301}"             | "café"
  held_apart      | "cafe\u{200b}\u{301}"     | "café"
  grave           | "cafe\u{300}"             | "cafè"
  one_accent      | "tê"                      | "tê"
  two_accents     | "tệ"                      | "tệ"
  below_first     | "te\u{323}\u{302}"        | "tệ"
  above_first     | "tê\u{323}"               | "tệ"
}

fn expect_swapped_by_look(sentence: [Typed], phrase: [Typed]) {
  (texts, words) = (sentence.map(each => "{each.text}"), sentence.map(each => each.word))
  var expected: Text? = none
  for at in reverse 0..sentence.size {
    if words[at..].first_items(phrase.size) == phrase.map(each => each.word) {
      expected = (texts[..at] + ["hat"] + texts[at + phrase.size..]).join(" ")
    }
  }

  expect with_phrase_replaced(texts.join(" "), phrase.map(each => each.text).join(" "), "hat")
    == expected
}

test "a swap takes the first words that look like its phrase, and keeps every other character" (
  sentence: List<Typed>,
) {
  for typed in Typed.all {
    expect_swapped_by_look(sentence, [typed])
    if sentence.last() is some(last) { expect_swapped_by_look(sentence, [typed, last]) }
  }
}

test "each way to type a word finds each other way, and no other word" {
  for in_sentence in Typed.all {
    for in_phrase in Typed.all { expect_swapped_by_look([in_sentence], [in_phrase]) }
  }
}

test "invisible characters around a phrase are ignored, and stay in the sentence" {
  phrase = each("b", "\u{200b}b\u{ad}", "\u{200b} b \u{200b}")
  expect with_phrase_replaced("A \u{200b}b\u{ad} c.", phrase, "x") == "A \u{200b}x\u{ad} c."
}

expect with_phrase_replaced("A \u{200b} b.", "\u{200b}", "x") is none
expect with_phrase_replaced("1 ≮ 0 < 2.", "<", "x") == "1 ≮ 0 x 2."

test "each byte of a spelling has an origin" (text: Text) {
  expect spelling_origins(text).size == spelling(text).size
}
