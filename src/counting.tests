// Compares the game's count of drawn text with a count of the letter that it prints.
import ./game { Game }
import ./letter { Habit, Letter }
import ./page { Page }
import ./pencil { pencil_counts, printed_sentences }
import ./scenes

table Piece   | text: Str {
  word        | "drain"
  spaced_word | " moth "
  long_line   | " and so on and so forth, at great length, until the line has to be wrapped "
  adequate    | " adequate"
  duly        | " DULY"
  anyway      | "Anyway "
  honestly    | " honestly"
  number      | "10"
  title       | "Mr. "
  space       | " "
  wide_space  | "\u{a0}\t"
  stop        | "."
  question    | "? "
  exclamation | "!"
  comma       | ","
  colon       | ":"
  semicolon   | ";"
  apostrophe  | "'"
  curly       | "’"
  quote       | "\""
  hyphen      | "-"
  lone_hyphen | " -"
  en_dash     | "–"
  em_dash     | "—"
  bar         | "―"
  open        | "("
  close       | ")"
  open_square | "["
  close_brace | "}"
  dotted      | "İ"  // In lower case, this is a letter and an accent.
  accent      | "\u{301}"
  invisible   | "\u{200b}"
}

// Each line is typed after one of these, so that sentences are also split, joined and replaced.
table Start | text: Str {
  add       | "add "
  rewrite   | "1 "
  insert    | "after 0 "
  swap      | "swap 2 drain = "
}

data Line { start: Start, pieces: List<Piece> }
type Lines = List<Line> where it.size <= 3

// Returns the column headed "this letter", after the greeting.
fn counts_shown(check: [Text]) -> List<Int> {
  start = check[0].find_bytes("this letter") else panic("no such column")
  check[2..11].map(row => row[start..start + 11].trim().to_int() else panic("not a count"))
}

fn text_of(pieces: [Piece]) -> Text { pieces.map(piece => piece.text).join("") }

test "the counts that check shows are those of the printed letter" (lines: Lines) {
  var game = Game.new(1)
  for line in lines { _ = game.respond("{line.start.text}{text_of(line.pieces)}") }
  sentences = printed_sentences(game.respond("show").lines)
  expect counts_shown(game.respond("check").lines) == pencil_counts(sentences)
}

// Each sentence is also tried alone, so that a word that's miscounted can't hide in the average.
fn expect_true_counts(typed: Str) {
  whole = Letter.of(1, typed)
  for letter in [whole] + whole.sentences.map(each => Letter { fondness: 1, sentences: [each] }) {
    var page = Page.new()
    scenes.show_letter(edit page, letter, :norbert)
    expect Habit.all[1..].map(habit => Int(letter.count(habit)))
      == pencil_counts(printed_sentences(page.lines))
  }
}

test "drawn punctuation is counted as it's printed" (before: List<Piece>, after: List<Piece>) {
  expect_true_counts("{text_of(before)}I{text_of(after)}")
}

test "any two pieces are counted as they're printed, inside a word or on their own" {
  for first in Piece.all {
    for second in Piece.all {
      pair = text_of([first, second])
      expect_true_counts("{pair} so{pair}on {pair}")
    }
  }
}

test "all of Unicode's general punctuation is counted as it's printed" {
  for code in 0x2000..0x2070 {
    c = Char.of(u32(code)) else panic("not a character")
    if c.is_unsafe_to_print() { continue }
    expect_true_counts("So{c}on. So {c} on. So{c}{c}on. So {c}on. Duly{c}duly. 1{c}0.")
  }
}

// The game refuses a line that has a character that's unsafe to print.
test "any text that can be typed is counted as it's printed" (text: Text) {
  var typed = "I "
  for c in text.chars {
    if not c.is_unsafe_to_print() { typed.push_char(c) }
  }

  expect_true_counts(typed)
}
