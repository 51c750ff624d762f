expect words("Don’t go, Miss O'Hara—not to the tea-room!")
  == ["don't", "go", "miss", "o'hara", "not", "to", "the", "tea-room"]

expect words("1,000 drains,gutters -- 'all' at 9:30.")
  == ["1,000", "drains", "gutters", "all", "at", "9:30"]

expect words("CAFÉ nai\u{308}ve") == ["café", "naïve"]
expect words("İzmir नमस्ते").size == 2
expect words("ade\u{ad}quate du\u{200b}ly \u{3164} \u{301}") == ["adequate", "duly"]
expect words(" ?! - ").is_empty()

expect clauses("No, not 1,000 tea-rooms - or so.")
  == [["no"], ["not", "1,000", "tea-rooms"], ["or", "so"]]

expect is_form_of("moths", "moth") and is_form_of("moth's", "moth")
expect not is_form_of("mother", "moth")

pub table Piece | text: Str {
  word          | "drain"
  accented      | "é"
  title         | "Mr."
  space         | " "
  stop          | "."
  question      | "?"
  comma         | ","
  quote         | "\""
  hyphen        | "-"
}

test "clauses have just the words of their text" (pieces: List<Piece>, rest: Text) {
  text = "{pieces.map(piece => piece.text).join("")}{rest}"
  expect clauses(text).flat_map(clause => clause) == words(text)
}
