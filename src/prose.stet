// Finds the sentences and words in what somebody has written.
import unicode

// A full stop after one of these doesn't end a sentence.
const titles: List<Text> = ["mr", "mrs", "ms", "dr", "st"]

// Pasted text can bring these with it, such as a soft hyphen or a space with no width.
fn is_invisible(c: Char) -> Bool { c > '~' and unicode.is_default_ignorable(c) }

fn is_accent(c: Char) -> Bool {
  c > '~' and (unicode.category(c) is :nonspacing_mark | :spacing_mark | :enclosing_mark)
}

fn is_word_char(c: Char) -> Bool {
  (unicode.is_letter(c) or unicode.is_digit(c)) and not is_invisible(c)
}

fn is_in_word(c: Char) -> Bool { is_word_char(c) or is_accent(c) }

// A printer's apostrophe and hyphens are the same as those on the keyboard.
table plain(c: Char) -> Char {
  '’'                      => '\''
  '\u{2010}' or '\u{2011}' => '-'
  else                     => c
}

// Returns the characters that can be seen, in their plain forms, without any accent that has no
// word to sit on.
fn legible(text: Str) -> List<Char> {
  var chars = text.char_list(), previous = ' '
  if text.is_ascii() { return chars }
  for edit c in chars { c = plain(c) }
  chars.retain(c => {
    if is_invisible(c) or (is_accent(c) and not is_in_word(previous)) { return false }
    previous = c
    true
  })

  chars
}

fn has_word(text: Str) -> Bool { text.chars.any(is_word_char) }

// Whether a legible character belongs to a word, as all do in "don't", "tea-room" and "1,000".
fn is_part_of_word(chars: [Char], at: Size) -> Bool {
  if is_in_word(chars[at]) { return true }
  if not 0 < at < chars.size - 1 { return false }
  (before, after) = (chars[at - 1], chars[at + 1])
  match chars[at] {
    '\'' | '-' => is_in_word(before) and is_in_word(after)
    '.' | ',' | ':' => unicode.is_digit(before) and unicode.is_digit(after)
    else => false
  }
}

fn legible_lower_case(text: Str) -> List<Char> { legible(unicode.lower(unicode.nfc(text))) }

// Returns the words in lower case, without the punctuation around them.
pub fn words(text: Str) -> List<Text> { words_in(legible_lower_case(text)) }

fn words_in(chars: [Char]) -> List<Text> {
  var found = List<Text>(), word = ""
  for at, c in chars {
    if is_part_of_word(chars, at) {
      word.push_char(c)
    } else if not word.is_empty() {
      found.push(replace(edit word, ""))
    }
  }

  if not word.is_empty() { found.push(word) }
  found
}

fn is_stroke(c: Char) -> Bool { c is '-' | '‒' | '–' | '—' | '―' }

// A run of strokes is one dash, unless it's a single hyphen that touches a word.
fn begins_dash(chars: [Char], at: Size) -> Bool {
  require 0 < at < chars.size - 1

  (before, c, after) = (chars[at - 1], chars[at], chars[at + 1])
  if not is_stroke(c) or is_stroke(before) { return false }
  c != '-' or is_stroke(after) or not (is_in_word(before) or is_in_word(after))
}

pub fn count_dashes(text: Str) -> Size {
  chars = legible(" {text} ")
  var count = 0
  for at in 1..chars.size - 1 {
    if begins_dash(chars, at) { count += 1 }
  }

  count
}

fn is_separator(c: Char) -> Bool { c is ',' | ';' | ':' }

// Returns the same words as `words`, split at each comma, colon, semicolon or dash between them.
pub fn clauses(text: Str) -> List<List<Text>> {
  chars = legible_lower_case(" {text} ")
  var found = List<List<Text>>(), start = 0
  for at in 1..chars.size - 1 {
    is_mark = is_separator(chars[at]) and not is_part_of_word(chars, at)
    if is_mark or begins_dash(chars, at) {
      found.push(words_in(chars[start..at]))
      start = at
    }
  }

  found.push(words_in(chars[start..]))
  found
}

// Whether the word is the keyword, or its plural or possessive.
pub fn is_form_of(word: Str, keyword: Str) -> Bool {
  word.strip_prefix(keyword) is some(ending) and (ending is "" | "s" | "'s")
}

fn is_stop(c: Char) -> Bool { c is '.' | '?' | '!' }

fn is_pause(c: Char) -> Bool { is_separator(c) or is_stroke(plain(c)) }

fn is_quote(c: Char) -> Bool { c is '"' | '\'' | '”' | '’' }

// Returns the last run of stops after the piece's last word. There are none if the piece ends in a
// pause, as "etc.," does.
fn final_marks(piece: Str) -> Str {
  (unquoted, _) = unicode.split_suffix_where(piece, c => is_quote(c) or is_invisible(c))
  if not unicode.split_suffix_where(unquoted, is_pause).1.is_empty() { return "" }
  (stopped, _) = unicode.split_suffix_where(unquoted, c => not (is_stop(c) or is_word_char(c)))
  unicode.split_suffix_where(stopped, c => is_stop(c) or is_invisible(c)).1
}

// Returns the marks that end the sentence, which stray ones may follow, as in "Do you? :)".
fn stops_of(sentence: Str) -> Text {
  (_, tail) = unicode.split_suffix_where(sentence, c => not is_word_char(c))
  tail.words().map(piece => final_marks(piece)).join("")
}

pub fn is_question(sentence: Str) -> Bool { stops_of(sentence).has('?') }

fn ends_with_title(piece: Str) -> Bool {
  seen = unicode.split_where(piece, is_invisible).join("")
  stem = seen.strip_suffix(".") else return false
  titles.has(unicode.split_suffix_where(stem, is_in_word).1.lower_ascii())
}

fn ends_sentence(piece: Str) -> Bool {
  not final_marks(piece).is_empty() and not ends_with_title(piece)
}

pub fn capitalized(text: Str) -> Text {
  first = text.first_chars(1)
  "{unicode.upper(first)}{text[first.size..]}"
}

// Drops any commas, colons and semicolons at the very end, with the spaces before them.
fn without_dangling_marks(sentence: Str) -> Str {
  (_, tail) =
    unicode.split_suffix_where(sentence, c => is_separator(c) or c == ' ' or is_invisible(c))
  if not tail.chars.any(is_separator) { return sentence }

  // An invisible character that comes first may be part of an emoji.
  (_, dropped) = unicode.split_prefix_where(tail, is_invisible)
  sentence[..sentence.size - dropped.size]
}

// Gives a sentence its capital letter and its full stop, if it lacks them.
fn tidied(sentence: Str) -> Text {
  (body, stop) = if stops_of(sentence).is_empty() {
    (without_dangling_marks(sentence), ".")
  } else {
    (sentence, "")
  }

  (marks, rest) = unicode.split_prefix_where(body, c => not (is_word_char(c) or c == ' '))
  "{marks}{capitalized(rest)}{stop}"
}

// Splits text into tidy sentences, each of which has a word. Stray marks stay with the sentence
// before them, and text that has no word has no sentences.
pub fn sentences(text: Str) -> List<Text> {
  var found = List<Text>(), current = "", has_begun = false, has_ended = false
  for piece in unicode.words(text) {
    if has_word(piece) {
      if has_ended { found.push(tidied(replace(edit current, ""))) }
      has_begun = true
      has_ended = false
    }

    if not current.is_empty() { current.push(' ') }
    current.add(piece)
    if has_begun and ends_sentence(piece) { has_ended = true }
  }

  if has_begun { found.push(tidied(current)) }
  found
}

// Texts that look alike, apart from their case, have the same spelling.
fn spelling(text: Str) -> Text {
  if text.is_ascii() { return text.lower_ascii() }
  var seen = ""
  for c in text.chars {
    if not is_invisible(c) { seen.push_char(plain(c)) }
  }

  unicode.fold_simple(unicode.nfd(seen))
}

data Span { start: Int, end: Int }

// For each byte of the text's spelling, says where in the text its character is.
fn spelling_origins(text: Str) -> List<Span> {
  var origins = List<Span>()
  for (start, c) in unicode.char_indices(text) {
    end = start + c.utf8_size()
    size = if c <= '~' { 1 } else { spelling(text[start..end]).size }
    origins.grow_by(size, Span { start, end })
  }

  origins
}

// Replaces the first place that's spelled like the phrase, without cutting into a word. Returns
// none if there's no such place.
pub fn with_phrase_replaced(text: Str, phrase: Str, replacement: Str) -> Text? {
  // Only the phrase goes, never from inside a word, and the text on both sides of it stays.
  claim if result is some(changed) {
    any start in 0..=text.size {
      any end in start..=text.size {
        text.slice(start, end) is some(found)
          and spelling(found) == spelling(phrase).trim()
          and not (mid_word_offsets(text)[start] or mid_word_offsets(text)[end])
          and changed.bytes == text.bytes[..start] + replacement.bytes + text.bytes[end..]
      }
    }
  }

  spelled_phrase = spelling(phrase)
  wanted = spelled_phrase.trim()
  if wanted.is_empty() { return none }

  (spelled, origins, is_mid_word) = (spelling(text), spelling_origins(text), mid_word_offsets(text))
  for at in 0..=spelled.size - wanted.size {
    (start, end) = (origins[at].start, origins[at + wanted.size - 1].end)
    if is_mid_word[start] or is_mid_word[end] { continue }
    if not spelled.bytes[at..].starts_with(wanted) { continue }

    // The bytes that matched may be only part of a character, as "<" is of "≮".
    if spelling(text[start..end]) == wanted { return "{text[..start]}{replacement}{text[end..]}" }
  }

  none
}

// For each offset in the text, up to its end, says whether a cut there would split a word.
fn mid_word_offsets(text: Str) -> List<Bool> {
  chars = legible(text)
  var is_mid_word = List.filled(text.size + 1, false), passed = 0
  for (offset, c) in unicode.char_indices(text) {
    if passed == chars.size { break }
    is_mid_word[offset] =
      passed > 0 and is_part_of_word(chars, passed - 1) and is_part_of_word(chars, passed)

    if plain(c) == chars[passed] { passed += 1 }  // Any other character isn't legible.
  }

  is_mid_word
}
