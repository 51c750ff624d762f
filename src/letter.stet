// A letter, and the habits that can be counted in it.
import ./cast { Fondness }
import ./prose

pub type Sentences = List<Text> where it.size > 0

pub data Letter { fondness: Fondness, sentences: Sentences }

// Makes a letter from text that the program supplies, which always has a sentence.
pub fn Letter.of(fondness: Fondness, body: Str) -> Letter {
  Letter { fondness, sentences: prose.sentences(body) }
}

pub table Habit   | label: Str {
  greeting        | "greeting"
  sentences       | "sentences"
  sentence_length | "words a sentence"
  commas          | "commas"
  exclamations    | "exclamation marks"
  asides          | "dashes, brackets, semicolons"
  adequate        | "\"adequate\""
  duly            | "\"duly\""
  anyway          | "\"anyway\""
  honestly        | "\"honestly\""
}

// Apart from `greeting`, every habit is counted in the body alone.
pub fn Letter.count(self, habit: Habit) -> Size {
  match habit {
    :greeting => @fondness
    :sentences => @sentences.size
    :sentence_length => (@word_count() + @sentences.size / 2) / @sentences.size  // To the nearest.
    :commas => @sentences.sum(sentence => sentence.count(","))
    :exclamations => @sentences.sum(sentence => sentence.count("!"))
    :asides => @sentences.sum(count_asides)
    :adequate | :duly | :anyway | :honestly => @uses_of(habit.name)
  }
}

pub fn Letter.word_count(self) -> Size { @sentences.sum(sentence => prose.words(sentence).size) }

fn Letter.uses_of(self, pet_word: Str) -> Size {
  @sentences.sum(sentence => prose.words(sentence).count(word => word == pet_word))
}

// A pair of brackets counts once, and a hyphen isn't a dash unless it's doubled or stands alone.
const aside_marks: List<Text> = [";", "(", "—", "–", "--", " - "]

fn count_asides(sentence: Str) -> Int { aside_marks.sum(mark => sentence.count(mark)) }
