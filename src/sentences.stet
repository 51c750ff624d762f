// Splits what somebody has written into sentences, and gives each its capital and its stop.
import unicode
import ./characters {
  is_in_word, is_invisible, is_comma_colon_or_semicolon, is_stroke, is_letter_or_digit, plain,
  visible,
}

// A full stop after one of these doesn't end a sentence.
const titles: List<Text> = ["mr", "mrs", "ms", "dr", "st"]

fn has_word(text: Str) -> Bool { text.chars.any(is_letter_or_digit) }

fn is_stop(c: Char) -> Bool { c is '.' | '?' | '!' }

// After a stop, one of these shows that the sentence goes on, as in "etc.,".
fn carries_sentence_on(c: Char) -> Bool { is_comma_colon_or_semicolon(c) or is_stroke(plain(c)) }

fn is_quote(c: Char) -> Bool { c is '"' | '\'' | '”' | '’' }

// A piece is what lies between two spaces. This returns the last run of stops after its last word,
// or none if the piece carries the sentence on.
fn stops_ending_piece(piece: Str) -> Str {
  (unquoted, _) = unicode.split_suffix_where(piece, c => is_quote(c) or is_invisible(c))
  if not unicode.split_suffix_where(unquoted, carries_sentence_on).1.is_empty() { return "" }
  (stopped, _) =
    unicode.split_suffix_where(unquoted, c => not (is_stop(c) or is_letter_or_digit(c)))
  unicode.split_suffix_where(stopped, c => is_stop(c) or is_invisible(c)).1
}

// Returns the stops of every piece from the last word on, since stray marks may follow the one that
// ends the sentence, as in "Do you? :)".
fn stops_ending_sentence(sentence: Str) -> Text {
  (_, tail) = unicode.split_suffix_where(sentence, c => not is_letter_or_digit(c))
  tail.words().map(piece => stops_ending_piece(piece)).join("")
}

pub fn is_question(sentence: Str) -> Bool { stops_ending_sentence(sentence).has('?') }

// This looks at what's visible and not what's legible, so a stray accent just before "Mr." makes it
// another word.
fn ends_with_title(piece: Str) -> Bool {
  seen = visible(piece)
  stem = seen.strip_suffix(".") else return false
  titles.has(unicode.split_suffix_where(stem, is_in_word).1.lower_ascii())
}

fn ends_sentence(piece: Str) -> Bool {
  not stops_ending_piece(piece).is_empty() and not ends_with_title(piece)
}

pub fn capitalized(text: Str) -> Text {
  first = text.first_chars(1)
  "{unicode.upper(first)}{text[first.size..]}"
}

// Drops any commas, colons and semicolons at the very end, with the spaces before them.
fn without_dangling_marks(sentence: Str) -> Str {
  (_, tail) = unicode.split_suffix_where(
    sentence,
    c => is_comma_colon_or_semicolon(c) or c == ' ' or is_invisible(c),
  )
  if not tail.chars.any(is_comma_colon_or_semicolon) { return sentence }

  // An invisible character that comes first may be part of an emoji.
  (_, dropped) = unicode.split_prefix_where(tail, is_invisible)
  sentence[..sentence.size - dropped.size]
}

// Gives a sentence its capital letter and its full stop, if it lacks them.
fn tidied(sentence: Str) -> Text {
  (body, stop) = if stops_ending_sentence(sentence).is_empty() {
    (without_dangling_marks(sentence), ".")
  } else {
    (sentence, "")
  }

  (marks, rest) = unicode.split_prefix_where(body, c => not (is_letter_or_digit(c) or c == ' '))
  "{marks}{capitalized(rest)}{stop}"
}

// Splits text into tidy sentences, each of which has a word. Stray marks stay with the sentence
// before them, and text that has no word has no sentences.
pub fn sentences_in(text: Str) -> List<Text> {
  var found = List<Text>(), current = "", has_begun = false, has_ended = false
  for piece in unicode.words(text) {
    if has_word(piece) {
      if has_ended { found.push(tidied(replace(edit current, ""))) }
      has_begun = true
      has_ended = false
    }

    if not current.is_empty() { current.push(' ') }
    current.add(piece)
    if has_begun and ends_sentence(piece) { has_ended = true }
  }

  if has_begun { found.push(tidied(current)) }
  found
}
