// Sorts characters into kinds, and leaves out of a text those that can't be seen.
import unicode

// Pasted text can bring these with it, such as a soft hyphen or a space with no width.
pub fn is_invisible(c: Char) -> Bool { c > '~' and unicode.is_default_ignorable(c) }

fn is_accent(c: Char) -> Bool {
  c > '~' and (unicode.category(c) is :nonspacing_mark | :spacing_mark | :enclosing_mark)
}

pub fn is_word_char(c: Char) -> Bool {
  (unicode.is_letter(c) or unicode.is_digit(c)) and not is_invisible(c)
}

pub fn is_in_word(c: Char) -> Bool { is_word_char(c) or is_accent(c) }

// A printer's apostrophe and hyphens are the same as those on the keyboard.
pub table plain(c: Char) -> Char {
  '’'                      => '\''
  '\u{2010}' or '\u{2011}' => '-'
  else                     => c
}

// Returns the characters that can be seen, in their plain forms, without any accent that has no
// word to sit on.
pub fn legible(text: Str) -> List<Char> {
  var chars = text.char_list(), previous = ' '
  if text.is_ascii() { return chars }
  for edit c in chars { c = plain(c) }
  chars.retain(c => {
    if is_invisible(c) or (is_accent(c) and not is_in_word(previous)) { return false }
    previous = c
    true
  })

  chars
}

pub fn is_stroke(c: Char) -> Bool { c is '-' | '‒' | '–' | '—' | '―' }

pub fn is_separator(c: Char) -> Bool { c is ',' | ';' | ':' }
