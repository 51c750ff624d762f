// The correspondence: whose turn it is, and which letters reach which reader.
import ./cast { Person }
import ./drafts { Mood, News }
import ./gist { Question }
import ./letter { Letter }
import ./reader { Judgment, Reader, suspicion_limit }
import ./story { LetterNumber, Story, first_revised, last_letter, writer_of }

// `next` is the number of the letter on the desk, or one more than the last. `held` is the letter
// that was sent into the flood, if one was.
pub type Correspondence {
  pub readonly story: Story,
  norbert: Reader,
  winifred: Reader,
  next: Int,
  news: News,
  held: Letter?,
} where first_revised <= next <= last_letter + 1

pub fn Correspondence.new(story: Story) -> Correspondence {
  Correspondence {
    story,
    norbert: reader_of_first_letter(story, 2),
    winifred: reader_of_first_letter(story, 1),
    next: first_revised,
    news: :letter(none),
    held: none,
  }
}

fn reader_of_first_letter(story: Story, number: LetterNumber) -> Reader {
  writer = writer_of(number)
  letter = drafts.draft(story, number, :cool, :no_letter)
  Reader.new(writer, story.loves(writer.other()), number, letter)
}

pub fn Correspondence.reader(self, person: Person) -> read Reader {
  match person {
    :norbert => @norbert
    :winifred => @winifred
  }
}

pub fn Correspondence.mood(self, person: Person) -> Mood { Mood.at(@reader(person).warmth()) }

pub fn Correspondence.is_finished(self) -> Bool { @next > last_letter }

// Returns the reader who has seen through the aunts, if either has.
pub fn Correspondence.discoverer(self) -> Person? {
  Person.all.first_where(person => @reader(person).suspicion() >= suspicion_limit)
}

pub fn Correspondence.number(self) -> LetterNumber {
  require not @is_finished()

  @next
}

pub fn Correspondence.writer(self) -> Person { writer_of(@number()) }

pub fn Correspondence.question(self) -> Question { @story.question_for(@number()) }

pub fn Correspondence.draft(self) -> Letter {
  drafts.draft(@story, @number(), @mood(@writer()), @news)
}

pub fn Correspondence.is_flooded(self) -> Bool { @next == @story.flooded }

// Ends the turn by sending a letter, or by burning it if `letter` is none. Returns what the
// recipient made of each letter that arrived.
pub fn Correspondence.dispatch(edit self, letter: Letter?) -> List<Judgment> {
  require not @is_finished()

  // The recipient reads just the letters that arrive, and the writer reads none.
  claim result.map(judgment => judgment.letter)
    == (old self).arrivals(letter).map(mail => mail.letter)
  claim every person: Person {
    @reader(person).opened
      == (old self).reader(person).opened + if person == (old self).writer() { [] } else { result }
  }

  // Nobody's suspicion moves because of a letter that's burned, or stuck behind the flood.
  claim if (letter is none or (old self).is_flooded())
      and (old self).next != (old self).story.flooded + 2 {
    every person: Person {
      @reader(person).suspicion() == (old self).reader(person).suspicion()
    }
  }

  arrivals = @arrivals(letter)
  is_flooded = @is_flooded()
  if is_flooded { @held = letter }

  edit recipient = if @writer() is :norbert { @winifred } else { @norbert }
  if arrivals.is_empty() and not is_flooded { recipient.wait_in_vain() }

  var judgments = List<Judgment>()
  for mail in arrivals {
    judgments.push(recipient.read(mail.number, mail.letter, @story.question_for(mail.number)))
  }

  asked = arrivals.filter_map(mail => gist.topic_asked(mail.letter)).first()
  @news = if arrivals.is_empty() { :no_letter } else { :letter(asked) }
  @next += 1
  judgments
}

data Mail { number: LetterNumber, letter: Letter }

// The letter that the flood held up arrives just behind its writer's next one.
fn Correspondence.arrivals(self, sent: Letter?) -> List<Mail> {
  claim if sent is some(letter) and @next != @story.flooded {
    result.size > 0 and result[0].letter == letter
  }

  claim every mail in result {
    (sent == mail.letter and @next != @story.flooded)
      or (@held == mail.letter and @next == @story.flooded + 2)
  }

  var arrivals = List<Mail>()
  if sent is some(letter) and not @is_flooded() {
    arrivals.push(Mail { number: @number(), letter })
  }

  if @held is some(letter) and @next == @story.flooded + 2 {
    arrivals.push(Mail { number: @story.flooded, letter })
  }

  arrivals
}
