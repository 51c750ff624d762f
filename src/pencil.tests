// Counts the habits in a printed letter, as a player would with a pencil. The tests check the
// game's own count against this one, so the two must share no code.
import unicode

// Returns the numbered sentences of the letter that a page begins with.
pub fn printed_sentences(lines: [Text]) -> List<Text> {
  end = lines.find("") else lines.size
  var sentences = List<Text>()
  for line in lines[1..end - 1] {
    if line.starts_with("     ") {
      sentences[sentences.size - 1].add(line)
    } else {
      sentences.push(line.trim().strip_prefix("{sentences.size + 1}. ") else panic("misnumbered"))
    }
  }

  sentences
}

// Copies out what can be seen, in ASCII. Any other letter is an x, a digit is a 9, a long dash is
// two hyphens, and brackets are round. It asks Unicode which general punctuation is a stroke.
fn fair_copy(printed: Str) -> Text {
  var fair = "  "
  for c in printed.chars {
    if unicode.is_default_ignorable(c) { continue }
    is_accent = unicode.category(c).label.starts_with("M")
    is_stroke = '\u{2000}' <= c <= '\u{206f}' and unicode.category(c) is :dash_punctuation
    fair.add(match c {
      _ if is_accent => if is_alphanumeric(fair[fair.size - 1]) { "x" } else { "" }
      _ if unicode.is_digit(c) => "9"
      _ if is_stroke => if c < '‒' { "-" } else { "--" }
      '[' | '{' => "("
      ']' | '}' => ")"
      '’' => "'"
      ' '..='~' => "{c.lower_ascii()}"
      else => if unicode.is_letter(c) { "x" } else { "*" }
    })
  }

  "{fair}  "
}

fn is_alphanumeric(byte: u8) -> Bool { byte.is_letter() or byte.is_digit() }

// Rubs out each character that `is_kept` doesn't accept between its neighbours, and returns the
// runs that are left.
fn runs(fair: Str, is_kept: fn(u8, u8, u8) -> Bool) -> List<Text> {
  var left = ""
  for at in 1..fair.size - 1 {
    left.push_char(if is_kept(fair[at - 1], fair[at], fair[at + 1]) { Char(fair[at]) } else { ' ' })
  }

  left.words().map(run => "{run}")
}

// Returns the counts in the order that `check` lists them, after the greeting.
pub fn pencil_counts(sentences: [Text]) -> List<Int> {
  fair = fair_copy(sentences.join(" "))
  words = runs(fair, (before, middle, after) => {
    is_alphanumeric(middle)
      or ("'-".has(middle) and is_alphanumeric(before) and is_alphanumeric(after))
      or (".,:".has(middle) and before == '9' and after == '9')
  })

  dashes = runs(fair, (before, middle, after) => {
    is_doubled = before == '-' or after == '-'
    middle == '-' and (is_doubled or not (is_alphanumeric(before) or is_alphanumeric(after)))
  })

  average = (F64(words.size) / F64(sentences.size)).round().to_int() else panic("no sentences")
  asides = dashes.size + max(fair.count("("), fair.count(")")) + fair.count(";")
  pet_words =
    ["adequate", "duly", "anyway", "honestly"].map(pet => Int(words.count(word => word == pet)))
  [sentences.size, average, fair.count(","), fair.count("!"), asides] + pet_words
}
