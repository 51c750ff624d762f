// The letter that's being revised, and the changes that can be made to it.
import ./cast { Fondness }
import ./letter { Letter }
import ./phrases
import ./sentences { sentences_in }

// Sentences are numbered from 1, as they're shown.
pub type Revision =
  | rewrite(number: Int, text: Text)
  | add(text: Text)
  | insert_after(number: Int, text: Text)
  | cut(number: Int)
  | swap(number: Int, from: Text, to: Text)
  | greet(Fondness)
  | reset

pub table Refusal  | message: Str {
  no_such_sentence | "There is no sentence with that number."
  no_words         | "A sentence needs at least one word."
  last_sentence    | "A letter needs at least one sentence."
  not_in_sentence  | "Those words aren't in that sentence."
  nothing_to_undo  | "There is nothing to undo."
}

pub type Desk { pub readonly draft: Letter, pub readonly letter: Letter, past: List<Letter> }

pub fn Desk.new(draft: Letter) -> Desk { Desk { draft, letter: draft, past: [] } }

pub fn Desk.revise(edit self, revision: Revision) {
  // A change that's refused loses nothing, and one that's made can be undone.
  claim if fails { self == old self } else { @past == old @past + [old @letter] }

  // A change is made whenever it can be, and does just what it says.
  claim succeeds == is_possible(revision, old @letter)
  claim if succeeds { is_carried_out(revision, old @letter, @letter, @draft) }
  claim @draft == old @draft

  changed = revised(@letter, @draft, revision)
  @past.push(replace(edit @letter, changed))
}

pub fn Desk.undo(edit self) {
  claim fails == (old @past).is_empty()
  claim if fails { self == old self } else { @past + [@letter] == old @past }
  claim @draft == old @draft

  @letter = @past.pop() else fail Refusal.nothing_to_undo
}

// Whether this is `later` with its last change taken back, if it has had one.
pub spec fn Desk.is_undone(self, later: Desk) -> Bool {
  if later.past.size == 0 { return self == later }
  @draft == later.draft and @past + [@letter] == later.past
}

pub spec fn is_possible(revision: Revision, letter: Letter) -> Bool {
  size = letter.sentences.size
  match revision {
    :rewrite(number, text) => 1 <= number <= size and sentences_in(text).size > 0
    :add(text) => sentences_in(text).size > 0
    :insert_after(number, text) => 0 <= number <= size and sentences_in(text).size > 0
    :cut(number) => 1 <= number <= size and size > 1
    :swap(number, from, to) => 1 <= number <= size
      and phrases.with_phrase_replaced(letter.sentences[number - 1], from, to) is some(text)
      and sentences_in(text).size > 0
    :greet(_) | :reset => true
  }
}

// Whether `after` is `before` with the revision made, and all the rest of it as it was.
pub spec fn is_carried_out(
  revision: Revision,
  before: Letter,
  after: Letter,
  draft: Letter,
) -> Bool {
  (was, now) = (before.sentences, after.sentences)
  has_right_greeting = after.fondness == match revision {
    :greet(fondness) => fondness
    :reset => draft.fondness
    else => before.fondness
  }

  has_right_greeting and match revision {
    :rewrite(number, text) =>
      1 <= number <= was.size and now == was[..number - 1] + sentences_in(text) + was[number..]
    :add(text) => now == was + sentences_in(text)
    :insert_after(number, text) =>
      0 <= number <= was.size and now == was[..number] + sentences_in(text) + was[number..]
    :cut(number) => 1 <= number <= was.size and now == was[..number - 1] + was[number..]
    :swap(number, from, to) => 1 <= number <= was.size
      and phrases.with_phrase_replaced(was[number - 1], from, to) is some(text)
      and now == was[..number - 1] + sentences_in(text) + was[number..]
    :greet(_) => now == was
    :reset => now == draft.sentences
  }
}

fn revised(letter: Letter, draft: Letter, revision: Revision) -> Letter {
  size = letter.sentences.size
  match revision {
    :rewrite(number, text) => spliced(letter, position_of(number, letter), 1, written(text))
    :add(text) => spliced(letter, size, 0, written(text))
    :insert_after(0, text) => spliced(letter, 0, 0, written(text))
    :insert_after(number, text) =>
      spliced(letter, position_of(number, letter) + 1, 0, written(text))
    :cut(number) => spliced(letter, position_of(number, letter), 1, [])
    :swap(number, from, to) => {
      at = position_of(number, letter)
      text = phrases.with_phrase_replaced(letter.sentences[at], from, to)
        else fail Refusal.not_in_sentence

      spliced(letter, at, 1, written(text))
    }
    :greet(fondness) => Letter { ..letter, fondness }
    :reset => draft
  }
}

fn position_of(number: Int, letter: Letter) -> Size {
  if not 1 <= number <= letter.sentences.size { fail Refusal.no_such_sentence }
  number - 1
}

fn written(text: Str) -> List<Text> {
  sentences = sentences_in(text)
  if sentences.is_empty() { fail Refusal.no_words }
  sentences
}

fn spliced(letter: Letter, at: Size, removed: Size, added: [Text]) -> Letter {
  sentences = letter.sentences[..at] + added + letter.sentences[at + removed..]
  if sentences.is_empty() { fail Refusal.last_sentence }
  Letter { ..letter, sentences }
}
