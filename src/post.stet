// The correspondence: whose turn it is, and which letters reach which reader.
import ./cast { Person }
import ./drafts { Mood, News }
import ./gist { Question }
import ./letter { Letter }
import ./reader { Judgment, Reader, suspicion_limit }
import ./story { LetterNumber, Story, first_revised, last_letter, writer_of }

// `next` is the number of the letter on the desk, or one more than the last.
pub type Correspondence {
  pub readonly story: Story,
  norbert: Reader,
  winifred: Reader,
  next: Int,
  news: News,
} where first_revised <= next <= last_letter + 1

pub fn Correspondence.new(story: Story) -> Correspondence {
  Correspondence {
    story,
    norbert: reader_of_first_letter(story, 2),
    winifred: reader_of_first_letter(story, 1),
    next: first_revised,
    news: :letter(none),
  }
}

fn reader_of_first_letter(story: Story, number: LetterNumber) -> Reader {
  writer = writer_of(number)
  letter = drafts.draft(story, number, :cool, :no_letter)
  Reader.new(writer, story.loves(writer.other()), number, letter)
}

pub fn Correspondence.reader(self, person: Person) -> read Reader {
  match person {
    :norbert => @norbert
    :winifred => @winifred
  }
}

pub fn Correspondence.mood(self, person: Person) -> Mood { Mood.at(@reader(person).warmth()) }

pub fn Correspondence.is_finished(self) -> Bool { @next > last_letter }

// Returns the reader who has seen through the aunts, if either has.
pub fn Correspondence.discoverer(self) -> Person? {
  Person.all.first_where(person => @reader(person).suspicion() >= suspicion_limit)
}

pub fn Correspondence.number(self) -> LetterNumber {
  require not @is_finished()

  @next
}

pub fn Correspondence.writer(self) -> Person { writer_of(@number()) }

pub fn Correspondence.question(self) -> Question { @story.question_for(@number()) }

pub fn Correspondence.draft(self) -> Letter {
  drafts.draft(@story, @number(), @mood(@writer()), @news)
}

// Posts the letter in place of the draft, and returns what the reader made of it.
pub fn Correspondence.send(edit self, letter: Letter) -> Judgment {
  require not @is_finished()

  number = @number()
  question = @question()
  edit recipient = if @writer() is :norbert { @winifred } else { @norbert }
  judgment = recipient.read(number, letter, question)
  @news = :letter(gist.topic_asked(letter))
  @next += 1
  judgment
}
