// A letter, and the habits that can be counted in it.
import ./cast { Fondness }
import ./prose
import ./sentences { sentences_in }

pub type Sentences = List<Text> where it.size > 0

pub data Letter { fondness: Fondness, sentences: Sentences }

// Makes a letter from text that the program supplies, which always has a sentence.
pub fn Letter.of(fondness: Fondness, body: Str) -> Letter {
  Letter { fondness, sentences: sentences_in(body) }
}

pub table Habit   | label: Str {
  greeting        | "greeting"
  sentences       | "sentences"
  sentence_length | "words a sentence"
  commas          | "commas"
  exclamations    | "exclamation marks"
  asides          | "dashes, brackets, semicolons"
  adequate        | "\"adequate\""
  duly            | "\"duly\""
  anyway          | "\"anyway\""
  honestly        | "\"honestly\""
}

// Apart from `greeting`, every habit is counted in the body alone.
pub fn Letter.count(self, habit: Habit) -> Size {
  match habit {
    :greeting => @fondness
    :sentences => @sentences.size
    :sentence_length => (@word_count() + @sentences.size / 2) / @sentences.size  // To the nearest.
    :commas => @marks(",")
    :exclamations => @marks("!")
    :asides => @marks(";") + @brackets() + @sentences.sum(prose.count_dashes)
    :adequate | :duly | :anyway | :honestly => @uses_of(habit.name)
  }
}

pub fn Letter.word_count(self) -> Size { @sentences.sum(sentence => prose.words(sentence).size) }

fn Letter.uses_of(self, pet_word: Str) -> Size {
  @sentences.sum(sentence => prose.words(sentence).count(word => word == pet_word))
}

// Counts the characters that are any of these ASCII ones.
fn Letter.marks(self, marks: Str) -> Size {
  @sentences.sum(sentence => sentence.bytes.count(byte => marks.bytes.has(byte)))
}

// A pair of brackets counts once, even around several sentences, and so does one that has no
// partner.
fn Letter.brackets(self) -> Size { max(@marks("([\{"), @marks(")]}")) }
