// Sorts characters into kinds, and leaves out of a text those that can't be seen.
import unicode

// Nearly all that's typed is ASCII, so asking this first saves a search of Unicode's tables. It
// never changes an answer, since no ASCII character is invisible or an accent.
pub fn is_ascii(c: Char) -> Bool { c <= '\u{7f}' }

// Pasted text can bring these with it, such as a soft hyphen or a space with no width.
pub fn is_invisible(c: Char) -> Bool { not is_ascii(c) and unicode.is_default_ignorable(c) }

fn is_accent(c: Char) -> Bool {
  not is_ascii(c) and (unicode.category(c) is :nonspacing_mark | :spacing_mark | :enclosing_mark)
}

pub fn is_letter_or_digit(c: Char) -> Bool {
  if is_ascii(c) { return c is 'a'..='z' | 'A'..='Z' | '0'..='9' }
  (unicode.is_letter(c) or unicode.is_digit(c)) and not is_invisible(c)
}

pub fn is_in_word(c: Char) -> Bool { is_letter_or_digit(c) or is_accent(c) }

// A hyphen or a long dash. Whether it counts as a dash depends on its neighbours.
pub fn is_stroke(c: Char) -> Bool { c is '-' | '‒' | '–' | '—' | '―' }

pub fn is_comma_colon_or_semicolon(c: Char) -> Bool { c is ',' | ';' | ':' }

// A printer's apostrophe and hyphens are the same as those on the keyboard.
pub table plain(c: Char) -> Char {
  '’'                      => '\''
  '\u{2010}' or '\u{2011}' => '-'
  else                     => c
}

// The character in its plain form, or none if it can't be seen. Words, titles and `swap` all go by
// this.
fn as_seen(c: Char) -> Char? {
  if is_invisible(c) { none } else { plain(c) }
}

// Returns the text as it's seen.
pub fn visible(text: Str) -> Text {
  if text.is_ascii() { return text }
  var found = ""
  for c in text.chars {
    if as_seen(c) is some(seen) { found.push_char(seen) }
  }

  found
}

// Returns what's `visible`, less any accent that has no word to sit on, which would otherwise count
// as a word. It doesn't call `visible`, since building that text first slows down every count.
pub fn legible(text: Str) -> List<Char> {
  if text.is_ascii() { return text.char_list() }
  var found = List<Char>(), previous = ' '
  found.reserve(text.size)
  for c in text.chars {
    seen = as_seen(c) else continue
    if is_accent(seen) and not is_in_word(previous) { continue }
    found.push(seen)
    previous = seen
  }

  found
}
