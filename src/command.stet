// Turns a line that the player typed into a command.
import unicode
import ./cast { Fondness }
import ./desk { Revision }

pub type Command =
  | revise(Revision)
  | undo
  | show
  | greetings
  | check
  | rehearse
  | notes
  | letters
  | rules
  | send
  | burn
  | help
  | quit

pub table Mistake | message: Str {
  unreadable      | "That line has characters that can't go in a letter."
  unknown         | "The aunts don't know that command. To put a sentence in, begin with add."
  takes_nothing   | "That command goes on a line by itself."
  bad_rewrite     | "To rewrite a sentence, type its number and the new one, as in: 2 I keep moths."
  bad_add         | "Say what to add, as in: add I keep moths."
  bad_after       | "Say where it goes and what it is, as in: after 2 I keep moths."
  bad_cut         | "Say which sentence to cut, as in: cut 2"
  bad_swap        | "Give the sentence, the old words and the new, as in: swap 2 drain = moth"
  bad_greet       | "Choose a greeting from 1 to 5, or type greet by itself to see them."
}

fn first_word(text: Str) -> (Str, Str) {
  (word, rest) = unicode.split_prefix_where(text, c => not c.is_space())
  (word, unicode.trim(rest))
}

// A sentence is shown as "2.", so its number may be typed that way too.
fn sentence_number(word: Str) -> Int? { word.trim_suffix(".").parse_digits(10) }

table command_named(name: Str) -> Command? {
  "reset"       => :revise(:reset)
  "undo"        => :undo
  "show" or ""  => :show
  "check"       => :check
  "rehearse"    => :rehearse
  "notes"       => :notes
  "letters"     => :letters
  "rules"       => :rules
  "send"        => :send
  "burn"        => :burn
  "help" or "?" => :help
  "quit"        => :quit
  else          => none
}

pub fn parse(line: [u8]) -> Command {
  text = (line.utf8() else fail Mistake.unreadable).replace("\t", " ")
  if text.chars.any(c => c.is_unsafe_to_print()) { fail Mistake.unreadable }

  (word, rest) = first_word(unicode.trim(text))
  name = word.lower_ascii()

  // "Send my love to your aunt" must not post the letter.
  if command_named(name) is some(command) {
    if not rest.is_empty() { fail Mistake.takes_nothing }
    return command
  }

  if name == "greet" and rest.is_empty() { return :greetings }
  :revise(parse_revision(name, rest))
}

fn parse_revision(name: Str, rest: Str) -> Revision {
  match name {
    "add" => if rest.is_empty() { fail Mistake.bad_add } else { :add(rest) }
    "after" => {
      (word, text) = first_word(rest)
      number = sentence_number(word) else fail Mistake.bad_after
      if text.is_empty() { fail Mistake.bad_after }
      :insert_after(number, text)
    }
    "cut" => :cut(sentence_number(rest) else fail Mistake.bad_cut)
    "swap" => {
      (word, phrases) = first_word(rest)
      number = sentence_number(word) else fail Mistake.bad_swap
      (from, some(to)) = phrases.cut('=') else fail Mistake.bad_swap
      if from.is_empty() { fail Mistake.bad_swap }
      :swap(number, unicode.trim(from), unicode.trim(to))
    }
    "greet" => {
      number = rest.parse_digits(10) else fail Mistake.bad_greet
      :greet(Fondness.of(number) else fail Mistake.bad_greet)
    }
    else => {
      number = sentence_number(name) else fail Mistake.unknown
      if rest.is_empty() { fail Mistake.bad_rewrite }
      :rewrite(number, rest)
    }
  }
}
