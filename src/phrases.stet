// Finds a phrase in a sentence by how it looks, and replaces it, for `swap`.
import unicode
import ./characters { is_ascii, legible, plain, visible }
import ./prose { is_part_of_word }

// Texts that look alike, apart from their case, have the same spelling. Unlike `legible`, this
// keeps an accent that has no word to sit on, so that "≮", which is "<" and an accent, differs from
// "<".
fn spelling(text: Str) -> Text {
  if text.is_ascii() { return text.lower_ascii() }
  unicode.fold_simple(unicode.nfd(visible(text)))
}

data Span { start: Int, end: Int }

// For each byte of the text's spelling, says where in the text its character is.
fn spelling_origins(text: Str) -> List<Span> {
  var origins = List<Span>()
  for (start, c) in unicode.char_indices(text) {
    end = start + c.utf8_size()
    size = if is_ascii(c) { 1 } else { spelling(text[start..end]).size }
    origins.grow_by(size, Span { start, end })
  }

  origins
}

// Replaces the first place that's spelled like the phrase, without cutting into a word. Returns
// none if there's no such place.
pub fn with_phrase_replaced(text: Str, phrase: Str, replacement: Str) -> Text? {
  // Only the phrase goes, never from inside a word, and the text on both sides of it stays.
  claim if result is some(changed) {
    any start in 0..=text.size {
      any end in start..=text.size {
        text.slice(start, end) is some(found)
          and spelling(found) == spelling(phrase).trim()
          and not (mid_word_offsets(text)[start] or mid_word_offsets(text)[end])
          and changed.bytes == text.bytes[..start] + replacement.bytes + text.bytes[end..]
      }
    }
  }

  spelled_phrase = spelling(phrase)
  wanted = spelled_phrase.trim()
  if wanted.is_empty() { return none }

  (spelled, origins, is_mid_word) = (spelling(text), spelling_origins(text), mid_word_offsets(text))
  for at in 0..=spelled.size - wanted.size {
    (start, end) = (origins[at].start, origins[at + wanted.size - 1].end)
    if is_mid_word[start] or is_mid_word[end] { continue }
    if not spelled.bytes[at..].starts_with(wanted) { continue }

    // The bytes that matched may be only part of a character, as "<" is of "≮".
    if spelling(text[start..end]) == wanted { return "{text[..start]}{replacement}{text[end..]}" }
  }

  none
}

// For each offset in the text, up to its end, says whether a cut there would split a word.
fn mid_word_offsets(text: Str) -> List<Bool> {
  chars = legible(text)
  var is_mid_word = List.filled(text.size + 1, false), passed = 0
  for (offset, c) in unicode.char_indices(text) {
    if passed == chars.size { break }
    is_mid_word[offset] =
      passed > 0 and is_part_of_word(chars, passed - 1) and is_part_of_word(chars, passed)

    if plain(c) == chars[passed] { passed += 1 }  // Any other character isn't legible.
  }

  is_mid_word
}
