import ./prose { Piece, words }

expect sentences_in("it rained.  I \t stayed in") == ["It rained.", "I stayed in."]

expect sentences_in("Ask Mr. Tapp. He said \"No!\" Why?")
  == ["Ask Mr. Tapp.", "He said \"No!\"", "Why?"]

expect sentences_in("Ask him (Mr. Tapp) on the 1st. Do")
  == ["Ask him (Mr. Tapp) on the 1st.", "Do."]

expect sentences_in("... well ! ! So be it") == ["... well ! !", "So be it."]
expect sentences_in("\"hello there. (so it is)") == ["\"Hello there.", "(So it is)."]
expect sentences_in("?!").is_empty() and sentences_in("").is_empty()

expect is_question("Really?!") and is_question("(Do you?)")
expect not is_question("You asked \"why?\" of me.")

test "a stray mark after a sentence brings no second stop, and leaves a question a question" {
  expect sentences_in("drain ? , Mr.") == ["Drain ? ,", "Mr."]
  expect sentences_in("Do you? :)") == ["Do you? :)"] and is_question("Do you? :)")
}

test "a question is still a question inside square brackets, or with a smile after it" {
  question = each("[Do you?]", "Do you?:)", "Do you?🙂", "Do you?\u{200b}")
  expect sentences_in("{question} I do") == [question, "I do."] and is_question(question)
}

test "whatever mark, symbol or invisible character follows a stop, the sentence has ended" {
  for code in 0..0x20000 {
    c = Char.of(u32(code)) else continue
    is_mark = unicode.is_punctuation_or_symbol(c) or unicode.is_default_ignorable(c)
    if not is_mark or ".?!,;:".chars.any(each => each == c) { continue }
    if unicode.category(c) is :dash_punctuation { continue }
    for stop in [".", "?", "!"] {
      expect sentences_in("Go{stop}{c} So{stop}{c}") == ["Go{stop}{c}", "So{stop}{c}"]
      expect is_question("Go{stop}{c}") == (stop == "?")
    }
  }
}

test "a pause after a stop carries the sentence on" {
  text = "Pens, etc.{each(",", ";", ":", "-", "—")}{each("", "\"", "”")} and so on."
  expect sentences_in(text) == [text]
}

expect not is_question("I see a tree (or is it a bush?).")

test "splitting loses no word, and each sentence stays one sentence" (pieces: List<Piece>) {
  text = pieces.map(piece => piece.text).join("")
  found = sentences_in(text)
  expect found.flat_map(sentence => words(sentence)) == words(text)
  for sentence in found {
    expect not words(sentence).is_empty()
    expect sentences_in(sentence) == [sentence]
  }
}

test "each sentence is as it was typed, apart from its spacing, its capital and its stop" (
  pieces: List<Piece>,
) {
  typed = "drain {pieces.map(piece => piece.text).join("")}"
  shown = sentences_in(typed).join(" ")
  spaced = typed.words().list().join(" ")
  (_, tail) = unicode.split_suffix_where(spaced, c => not unicode.is_letter(c))
  marks = "{tail} ".replace("\"", "")
  has_stop = marks.contains(". ") or marks.contains("? ")
  (unfinished, _) = unicode.split_suffix_where(spaced, c => c is ',' | ' ')
  expect unicode.lower(shown) == unicode.lower(if has_stop { spaced } else { "{unfinished}." })
  expect shown.count("Mr.") == typed.count("Mr.") and shown.count("rain") == typed.count("rain")
}

table Dangling     | text: Str {
  comma            | ","
  colon            | ":"
  semicolon        | ";"
  spaced           | " ,"
  widely_spaced    | "\u{a0} :"
  before_invisible | ";\u{200b}"
  among_invisibles | " \u{ad} , \u{200b}"
}

test "a supplied stop replaces all the commas, colons and semicolons at the end, and nothing else" (
  first: Dangling,
  rest: List<Dangling>,
) {
  marks = ([first] + rest).map(mark => mark.text).join("")
  for kept in [
    "I waited",
    "So, so; so",
    "At 9:30",
    "Oh —",
    "Oh :)",
    "\"Oh,\"",
    "Cafe\u{301}",
    "Oh ❤\u{fe0f}",
  ] {
    expect sentences_in(kept) == ["{kept}."]
    expect sentences_in("Yes. {kept}{marks}") == ["Yes.", "{kept}."]
  }
}

test "a character that can't be seen moves no sentence's end, and hides no question" (
  before: List<Piece>,
  after: List<Piece>,
) {
  readings = ["", "\u{200b}"].map(hidden => {
    text = [before, after].map(pieces => pieces.map(piece => piece.text).join("")).join(hidden)
    sentences_in(text).map(sentence => (words(sentence), is_question(sentence)))
  })

  expect readings[0] == readings[1]
}

test "a sentence gets its capital, whatever marks its first word begins with" (marks: Text) {
  var before = ""
  for c in "({marks}".chars {
    if unicode.is_punctuation_or_symbol(c) { before.push_char(c) }
  }

  expect sentences_in("{before}élan vital") == ["{before}Élan vital."]
}

test "any text gives sentences that have words" (text: Text) {
  for sentence in sentences_in(text) { expect not words(sentence).is_empty() }
}
