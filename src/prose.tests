expect words("Don’t go, Miss O'Hara—not to the tea-room!")
  == ["don't", "go", "miss", "o'hara", "not", "to", "the", "tea-room"]

expect words("1,000 drains,gutters -- 'all' at 9:30.")
  == ["1,000", "drains", "gutters", "all", "at", "9:30"]

expect words("CAFÉ nai\u{308}ve") == ["café", "naïve"]
expect words("İzmir नमस्ते").size == 2
expect words("ade\u{ad}quate du\u{200b}ly \u{3164} \u{301}") == ["adequate", "duly"]
expect words(" ?! - ").is_empty()

expect clauses("No, not 1,000 tea-rooms - or so.")
  == [["no"], ["not", "1,000", "tea-rooms"], ["or", "so"]]

expect is_form_of("moths", "moth") and is_form_of("moth's", "moth")
expect not is_form_of("mother", "moth")

expect sentences("it rained.  I \t stayed in") == ["It rained.", "I stayed in."]

expect sentences("Ask Mr. Tapp. He said \"No!\" Why?")
  == ["Ask Mr. Tapp.", "He said \"No!\"", "Why?"]

expect sentences("Ask him (Mr. Tapp) on the 1st. Do") == ["Ask him (Mr. Tapp) on the 1st.", "Do."]
expect sentences("... well ! ! So be it") == ["... well ! !", "So be it."]
expect sentences("\"hello there. (so it is)") == ["\"Hello there.", "(So it is)."]
expect sentences("?!").is_empty() and sentences("").is_empty()

expect is_question("Really?!") and is_question("(Do you?)")
expect not is_question("You asked \"why?\" of me.")

test "a stray mark after a sentence brings no second stop, and leaves a question a question" {
  expect sentences("drain ? , Mr.") == ["Drain ? ,", "Mr."]
  expect sentences("Do you? :)") == ["Do you? :)"] and is_question("Do you? :)")
}

test "a question is still a question inside square brackets, or with a smile after it" {
  question = each("[Do you?]", "Do you?:)", "Do you?🙂", "Do you?\u{200b}")
  expect sentences("{question} I do") == [question, "I do."] and is_question(question)
}

test "whatever mark, symbol or invisible character follows a stop, the sentence has ended" {
  for code in 0..0x20000 {
    c = Char.of(u32(code)) else continue
    is_mark = unicode.is_punctuation_or_symbol(c) or unicode.is_default_ignorable(c)
    if not is_mark or ".?!,;:".chars.any(each => each == c) { continue }
    if unicode.category(c) is :dash_punctuation { continue }
    for stop in [".", "?", "!"] {
      expect sentences("Go{stop}{c} So{stop}{c}") == ["Go{stop}{c}", "So{stop}{c}"]
      expect is_question("Go{stop}{c}") == (stop == "?")
    }
  }
}

test "a pause after a stop carries the sentence on" {
  text = "Pens, etc.{each(",", ";", ":", "-", "—")}{each("", "\"", "”")} and so on."
  expect sentences(text) == [text]
}

expect not is_question("I see a tree (or is it a bush?).")

table Piece | text: Str {
  word      | "drain"
  accented  | "é"
  title     | "Mr."
  space     | " "
  stop      | "."
  question  | "?"
  comma     | ","
  quote     | "\""
  hyphen    | "-"
}

test "splitting loses no word, and each sentence stays one sentence" (pieces: List<Piece>) {
  text = pieces.map(piece => piece.text).join("")
  found = sentences(text)
  expect found.flat_map(sentence => words(sentence)) == words(text)
  for sentence in found {
    expect not words(sentence).is_empty()
    expect sentences(sentence) == [sentence]
  }
}

test "clauses have just the words of their text" (pieces: List<Piece>, rest: Text) {
  text = "{pieces.map(piece => piece.text).join("")}{rest}"
  expect clauses(text).flat_map(clause => clause) == words(text)
}

test "each sentence is as it was typed, apart from its spacing, its capital and its stop" (
  pieces: List<Piece>,
) {
  typed = "drain {pieces.map(piece => piece.text).join("")}"
  shown = sentences(typed).join(" ")
  spaced = typed.words().list().join(" ")
  (_, tail) = unicode.split_suffix_where(spaced, c => not unicode.is_letter(c))
  marks = "{tail} ".replace("\"", "")
  has_stop = marks.contains(". ") or marks.contains("? ")
  (unfinished, _) = unicode.split_suffix_where(spaced, c => c is ',' | ' ')
  expect unicode.lower(shown) == unicode.lower(if has_stop { spaced } else { "{unfinished}." })
  expect shown.count("Mr.") == typed.count("Mr.") and shown.count("rain") == typed.count("rain")
}

table Dangling     | text: Str {
  comma            | ","
  colon            | ":"
  semicolon        | ";"
  spaced           | " ,"
  widely_spaced    | "\u{a0} :"
  before_invisible | ";\u{200b}"
  among_invisibles | " \u{ad} , \u{200b}"
}

test "a supplied stop replaces all the commas, colons and semicolons at the end, and nothing else" (
  first: Dangling,
  rest: List<Dangling>,
) {
  marks = ([first] + rest).map(mark => mark.text).join("")
  for kept in [
    "I waited",
    "So, so; so",
    "At 9:30",
    "Oh —",
    "Oh :)",
    "\"Oh,\"",
    "Cafe\u{301}",
    "Oh ❤\u{fe0f}",
  ] {
    expect sentences(kept) == ["{kept}."]
    expect sentences("Yes. {kept}{marks}") == ["Yes.", "{kept}."]
  }
}

test "a character that can't be seen moves no sentence's end, and hides no question" (
  before: List<Piece>,
  after: List<Piece>,
) {
  readings = ["", "\u{200b}"].map(hidden => {
    text = [before, after].map(pieces => pieces.map(piece => piece.text).join("")).join(hidden)
    sentences(text).map(sentence => (words(sentence), is_question(sentence)))
  })

  expect readings[0] == readings[1]
}

test "a sentence gets its capital, whatever marks its first word begins with" (marks: Text) {
  var before = ""
  for c in "({marks}".chars {
    if unicode.is_punctuation_or_symbol(c) { before.push_char(c) }
  }

  expect sentences("{before}élan vital") == ["{before}Élan vital."]
}

test "any text gives sentences that have words" (text: Text) {
  for sentence in sentences(text) { expect not words(sentence).is_empty() }
}
