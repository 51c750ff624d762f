// Finds the words, dashes and clauses in what somebody has written.
import unicode
import ./characters { is_in_word, is_comma_colon_or_semicolon, is_stroke, legible }

// Whether a legible character belongs to a word, as all do in "don't", "tea-room" and "1,000".
pub fn is_part_of_word(chars: [Char], at: Size) -> Bool {
  if is_in_word(chars[at]) { return true }
  if not 0 < at < chars.size - 1 { return false }
  (before, after) = (chars[at - 1], chars[at + 1])
  match chars[at] {
    '\'' | '-' => is_in_word(before) and is_in_word(after)
    '.' | ',' | ':' => unicode.is_digit(before) and unicode.is_digit(after)
    else => false
  }
}

fn legible_lower_case(text: Str) -> List<Char> { legible(unicode.lower(unicode.nfc(text))) }

// Returns the words in lower case, without the punctuation around them.
pub fn words(text: Str) -> List<Text> { words_in(legible_lower_case(text)) }

fn words_in(chars: [Char]) -> List<Text> {
  var found = List<Text>(), word = ""
  for at, c in chars {
    if is_part_of_word(chars, at) {
      word.push_char(c)
    } else if not word.is_empty() {
      found.push(replace(edit word, ""))
    }
  }

  if not word.is_empty() { found.push(word) }
  found
}

// `begins_dash` looks at the characters on both sides, so a space at each end lets it find a dash
// that begins or ends the text.
fn padded(text: Str) -> Text { " {text} " }

// A run of strokes is one dash, unless it's a single hyphen that touches a word.
fn begins_dash(chars: [Char], at: Size) -> Bool {
  require 0 < at < chars.size - 1

  (before, c, after) = (chars[at - 1], chars[at], chars[at + 1])
  if not is_stroke(c) or is_stroke(before) { return false }
  c != '-' or is_stroke(after) or not (is_in_word(before) or is_in_word(after))
}

pub fn count_dashes(text: Str) -> Size {
  chars = legible(padded(text))
  var count = 0
  for at in 1..chars.size - 1 {
    if begins_dash(chars, at) { count += 1 }
  }

  count
}

// A comma, colon, semicolon or dash does, unless it's inside a word, as in "1,000".
fn ends_clause(chars: [Char], at: Size) -> Bool {
  require 0 < at < chars.size - 1

  (is_comma_colon_or_semicolon(chars[at]) and not is_part_of_word(chars, at))
    or begins_dash(chars, at)
}

// Returns the same words as `words`, split wherever a clause ends.
pub fn clauses(text: Str) -> List<List<Text>> {
  chars = legible_lower_case(padded(text))
  var found = List<List<Text>>(), start = 0
  for at in 1..chars.size - 1 {
    if ends_clause(chars, at) {
      found.push(words_in(chars[start..at]))
      start = at
    }
  }

  found.push(words_in(chars[start..]))
  found
}

// Whether the word is the keyword, or its plural or possessive.
pub fn is_form_of(word: Str, keyword: Str) -> Bool {
  word.strip_prefix(keyword) is some(ending) and (ending is "" | "s" | "'s")
}
