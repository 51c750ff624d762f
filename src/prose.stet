// Finds the sentences and words in what somebody has written.
import unicode
import ./characters {
  is_in_word, is_invisible, is_separator, is_stroke, is_word_char, legible, plain,
}

// A full stop after one of these doesn't end a sentence.
const titles: List<Text> = ["mr", "mrs", "ms", "dr", "st"]

fn has_word(text: Str) -> Bool { text.chars.any(is_word_char) }

// Whether a legible character belongs to a word, as all do in "don't", "tea-room" and "1,000".
pub fn is_part_of_word(chars: [Char], at: Size) -> Bool {
  if is_in_word(chars[at]) { return true }
  if not 0 < at < chars.size - 1 { return false }
  (before, after) = (chars[at - 1], chars[at + 1])
  match chars[at] {
    '\'' | '-' => is_in_word(before) and is_in_word(after)
    '.' | ',' | ':' => unicode.is_digit(before) and unicode.is_digit(after)
    else => false
  }
}

fn legible_lower_case(text: Str) -> List<Char> { legible(unicode.lower(unicode.nfc(text))) }

// Returns the words in lower case, without the punctuation around them.
pub fn words(text: Str) -> List<Text> { words_in(legible_lower_case(text)) }

fn words_in(chars: [Char]) -> List<Text> {
  var found = List<Text>(), word = ""
  for at, c in chars {
    if is_part_of_word(chars, at) {
      word.push_char(c)
    } else if not word.is_empty() {
      found.push(replace(edit word, ""))
    }
  }

  if not word.is_empty() { found.push(word) }
  found
}

// A run of strokes is one dash, unless it's a single hyphen that touches a word.
fn begins_dash(chars: [Char], at: Size) -> Bool {
  require 0 < at < chars.size - 1

  (before, c, after) = (chars[at - 1], chars[at], chars[at + 1])
  if not is_stroke(c) or is_stroke(before) { return false }
  c != '-' or is_stroke(after) or not (is_in_word(before) or is_in_word(after))
}

pub fn count_dashes(text: Str) -> Size {
  chars = legible(" {text} ")
  var count = 0
  for at in 1..chars.size - 1 {
    if begins_dash(chars, at) { count += 1 }
  }

  count
}

// Returns the same words as `words`, split at each comma, colon, semicolon or dash between them.
pub fn clauses(text: Str) -> List<List<Text>> {
  chars = legible_lower_case(" {text} ")
  var found = List<List<Text>>(), start = 0
  for at in 1..chars.size - 1 {
    is_mark = is_separator(chars[at]) and not is_part_of_word(chars, at)
    if is_mark or begins_dash(chars, at) {
      found.push(words_in(chars[start..at]))
      start = at
    }
  }

  found.push(words_in(chars[start..]))
  found
}

// Whether the word is the keyword, or its plural or possessive.
pub fn is_form_of(word: Str, keyword: Str) -> Bool {
  word.strip_prefix(keyword) is some(ending) and (ending is "" | "s" | "'s")
}

fn is_stop(c: Char) -> Bool { c is '.' | '?' | '!' }

fn is_pause(c: Char) -> Bool { is_separator(c) or is_stroke(plain(c)) }

fn is_quote(c: Char) -> Bool { c is '"' | '\'' | '”' | '’' }

// Returns the last run of stops after the piece's last word. There are none if the piece ends in a
// pause, as "etc.," does.
fn final_marks(piece: Str) -> Str {
  (unquoted, _) = unicode.split_suffix_where(piece, c => is_quote(c) or is_invisible(c))
  if not unicode.split_suffix_where(unquoted, is_pause).1.is_empty() { return "" }
  (stopped, _) = unicode.split_suffix_where(unquoted, c => not (is_stop(c) or is_word_char(c)))
  unicode.split_suffix_where(stopped, c => is_stop(c) or is_invisible(c)).1
}

// Returns the marks that end the sentence, which stray ones may follow, as in "Do you? :)".
fn stops_of(sentence: Str) -> Text {
  (_, tail) = unicode.split_suffix_where(sentence, c => not is_word_char(c))
  tail.words().map(piece => final_marks(piece)).join("")
}

pub fn is_question(sentence: Str) -> Bool { stops_of(sentence).has('?') }

fn ends_with_title(piece: Str) -> Bool {
  seen = unicode.split_where(piece, is_invisible).join("")
  stem = seen.strip_suffix(".") else return false
  titles.has(unicode.split_suffix_where(stem, is_in_word).1.lower_ascii())
}

fn ends_sentence(piece: Str) -> Bool {
  not final_marks(piece).is_empty() and not ends_with_title(piece)
}

pub fn capitalized(text: Str) -> Text {
  first = text.first_chars(1)
  "{unicode.upper(first)}{text[first.size..]}"
}

// Drops any commas, colons and semicolons at the very end, with the spaces before them.
fn without_dangling_marks(sentence: Str) -> Str {
  (_, tail) =
    unicode.split_suffix_where(sentence, c => is_separator(c) or c == ' ' or is_invisible(c))
  if not tail.chars.any(is_separator) { return sentence }

  // An invisible character that comes first may be part of an emoji.
  (_, dropped) = unicode.split_prefix_where(tail, is_invisible)
  sentence[..sentence.size - dropped.size]
}

// Gives a sentence its capital letter and its full stop, if it lacks them.
fn tidied(sentence: Str) -> Text {
  (body, stop) = if stops_of(sentence).is_empty() {
    (without_dangling_marks(sentence), ".")
  } else {
    (sentence, "")
  }

  (marks, rest) = unicode.split_prefix_where(body, c => not (is_word_char(c) or c == ' '))
  "{marks}{capitalized(rest)}{stop}"
}

// Splits text into tidy sentences, each of which has a word. Stray marks stay with the sentence
// before them, and text that has no word has no sentences.
pub fn sentences(text: Str) -> List<Text> {
  var found = List<Text>(), current = "", has_begun = false, has_ended = false
  for piece in unicode.words(text) {
    if has_word(piece) {
      if has_ended { found.push(tidied(replace(edit current, ""))) }
      has_begun = true
      has_ended = false
    }

    if not current.is_empty() { current.push(' ') }
    current.add(piece)
    if has_begun and ends_sentence(piece) { has_ended = true }
  }

  if has_begun { found.push(tidied(current)) }
  found
}
