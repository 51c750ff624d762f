// The correspondence: whose turn it is, and which letters reach which reader.
import ./cast { Person, Steps }
import ./drafts { Mood, News }
import ./gist { Question, Topic }
import ./letter { Letter }
import ./reader { Forecast, Judgment, Reader, suspicion_limit }
import ./story { LetterNumber, Story, first_revised, last_letter, writer_of }
import ./warmth

// A letter is judged on the answers that it owed when it was written, however late it arrives.
data Mail { number: LetterNumber, letter: Letter, owed: List<Question> }

data Readers { norbert: Reader, winifred: Reader }

fn Readers.of(self, person: Person) -> edit Reader {
  match person {
    :norbert => @norbert
    :winifred => @winifred
  }
}

pub type Correspondence {
  pub readonly story: Story,
  readers: Readers,
  next: Int,  // The number of the letter on the desk, or one more than the last.
  news: News,

  // Each topic that a writer's drafts have replied about.
  pub readonly replies: List<(Person, Topic)>,

  // The questions that arrived on the last turn, in the order of reading.
  pub readonly owed: List<Question>,

  // The letter that was sent into the flood, if one was. It stays set after it's read, so that a
  // claim can say that it wasn't lost. `still_held` says whether it's in the flood today.
  held: Mail?,
} where first_revised <= next <= last_letter + 1
  claim every person: Person { @reader(person).writer == person.other() }
  claim every person: Person { @reader(person).keeps_to(@story) }

  // Nobody has read a letter that's still to be written, or still behind the flood.
  claim every person: Person {
    every judgment in @reader(person).opened { has_arrived(judgment.number, @next, @story.flooded) }
  }

  // The letter that the flood held keeps its number, and isn't lost.
  claim if @held is some(mail) { mail.number == @story.flooded }
  claim if @held is some(mail) and has_arrived(@story.flooded, @next, @story.flooded) {
    has_read(@reader(whose_turn(@story.flooded).other()), @story.flooded, mail.letter)
  }

  // No letter gains or loses over the answer to a question that its writer hadn't read.
  claim every person: Person {
    is_fair(@reader(person), @reader(person.other()), @story.flooded)
  }

  // That's because a letter that's still to be read owes no other.
  claim every question in @owed {
    was_asked(@reader(whose_turn(@next)), question, @next, @story.flooded)
  }

  claim if @held is some(mail) {
    writer = @reader(whose_turn(@story.flooded))
    every question in mail.owed { was_asked(writer, question, mail.number, @story.flooded) }
  }

pub fn Correspondence.new(story: Story) -> Correspondence {
  claim every person: Person { result.steps(person) == 0 }

  norbert = reader_of_first_letter(story, 2)
  Correspondence {
    story,
    readers: Readers { norbert, winifred: reader_of_first_letter(story, 1) },
    next: first_revised,
    news: :letter(none),
    replies: [],
    owed: questions_in(norbert.opened, story),
    held: none,
  }
}

fn reader_of_first_letter(story: Story, number: LetterNumber) -> Reader {
  writer = writer_of(number)
  letter = drafts.draft(story, number, :cool, 0, :no_letter)
  Reader.new(writer, story.loves(writer.other()), number, letter)
}

// The questions that these letters bring. Each brings its draft's, if it still asks that.
fn questions_in(opened: [Judgment], story: Story) -> List<Question> {
  opened.filter_map(judgment => {
    question = try story.question_in(judgment.number)
    if gist.asks(judgment.letter, question) { question } else { none }
  })
}

pub fn Correspondence.reader(self, person: Person) -> read Reader { @readers.of(person) }

pub fn Correspondence.mood(self, person: Person) -> Mood { Mood.at(@reader(person).warmth()) }

pub fn Correspondence.steps(self, person: Person) -> Steps { @reader(person).steps() }

pub fn Correspondence.is_finished(self) -> Bool { @next > last_letter }

// Returns the reader who has seen through the aunts, if either has.
pub fn Correspondence.discoverer(self) -> Person? {
  // Only suspicion gives the aunts away, and enough of it always does.
  claim if result is some(person) {
    @reader(person).suspicion() >= suspicion_limit
  } else {
    every person: Person { @reader(person).suspicion() < suspicion_limit }
  }

  Person.all.first_where(person => @reader(person).suspicion() >= suspicion_limit)
}

pub fn Correspondence.number(self) -> LetterNumber {
  require not @is_finished()

  @next
}

pub fn Correspondence.writer(self) -> Person { writer_of(@number()) }

fn Correspondence.recipient(self) -> Person { @writer().other() }

pub fn Correspondence.draft(self) -> Letter {
  drafts.draft(@story, @number(), @mood(@writer()), @steps(@writer()), @news)
}

pub fn Correspondence.is_flooded(self) -> Bool { @next == @story.flooded }

// The letter that's in the flood, from when it's sent until it's read.
pub fn Correspondence.still_held(self) -> Letter? {
  if @story.flooded < @next <= @story.overtaker() { @held?.letter } else { none }
}

// What the recipient would notice if this letter arrived today, and then in the one from the flood,
// if that's due and the aunts haven't been found out by then.
pub fn Correspondence.forecasts(self, letter: Letter) -> List<Forecast> {
  first = @reader(@recipient()).forecast(letter)
  held = @leaving_flood() else return [first]
  if first.suspicion >= suspicion_limit { return [first] }
  [first, @recipient_after(letter).forecast(held.letter)]
}

// The recipient as they would be, once they had read this letter.
fn Correspondence.recipient_after(self, letter: Letter) -> Reader {
  var later = copy @reader(@recipient())
  _ = later.read(@number(), letter, @owed)
  later
}

// Ends the turn by sending a letter, or by burning it if `letter` is none. Returns what the
// recipient made of each letter that arrived.
pub fn Correspondence.dispatch(edit self, letter: Letter?) -> List<Judgment> {
  require not @is_finished()

  claim @follows(old self, letter)
  claim @has_delivered(old self, letter, result)
  claim @owes_questions_in(result)
  claim @has_recorded_reply(old self)
  claim @has_no_unread_suspicion(old self, letter)
  claim @has_taken_steps(old self, result)

  // The type's claims don't hold partway through a turn, and `self` can't be passed to a method
  // until they do again. So the methods are all called before anything changes.
  (recipient, arrivals, is_flooded) = (@recipient(), @arrivals(letter), @is_flooded())
  if is_flooded { @held = letter.map(sent => @mail(sent)) }

  if arrivals.is_empty() and not is_flooded { @readers.of(recipient).wait_in_vain() }
  judgments = read_all(edit @readers.of(recipient), arrivals)
  @news = news_in(arrivals)
  if @news is :letter(some(topic)) { @replies.push((recipient, topic)) }
  @owed = questions_in(judgments, @story)
  @next += 1

  proof reading_keeps_it_fair(old self, letter, judgments, @readers.of(recipient))
  judgments
}

// This takes the reader alone, so that it can be called partway through a turn.
fn read_all(edit recipient: Reader, arrivals: [Mail]) -> List<Judgment> {
  claim recipient.opened == (old recipient).opened + result and mail_of(result) == arrivals
  claim every judgment in result { warmth.scores_only(judgment.reactions, judgment.owed) }
  claim every story: Story {
    if (old recipient).keeps_to(story) { recipient.keeps_to(story) }
  }

  var judgments = List<Judgment>()
  for mail in arrivals {
    judgments.push(recipient.read(mail.number, mail.letter, mail.owed))
  }

  judgments
}

fn news_in(arrivals: [Mail]) -> News {
  if arrivals.is_empty() { return :no_letter }
  :letter(arrivals.filter_map(mail => gist.topic_asked(mail.letter)).first())
}

fn Correspondence.mail(self, letter: Letter) -> Mail {
  Mail { number: @number(), letter, owed: @owed }
}

// The letter that the flood held up arrives just behind its writer's next one.
fn Correspondence.leaving_flood(self) -> Mail? {
  if @next == @story.overtaker() { @held } else { none }
}

fn Correspondence.arrivals(self, sent: Letter?) -> List<Mail> {
  require not @is_finished()
  claim result == @due(sent)

  var arrivals = List<Mail>()
  if sent is some(letter) and not @is_flooded() { arrivals.push(@mail(letter)) }
  if @leaving_flood() is some(held) { arrivals.push(held) }
  arrivals
}

// The rest of this file is the terms that the claims use, and then the proofs. None of it runs.

// The claims say for themselves whose turn it is, and that the flood takes two turns, so that they
// check the story's `writer_of` and `overtaker`. This also goes past the last letter.
spec fn whose_turn(number: Int) -> Person {
  if number % 2 == 1 { :norbert } else { :winifred }
}

spec fn has_arrived(number: Int, next: Int, flooded: Int) -> Bool {
  next > if number == flooded { number + 2 } else { number }
}

spec fn has_read(reader: Reader, number: Int, letter: Letter) -> Bool {
  any judgment in reader.opened { judgment.number == number and judgment.letter == letter }
}

spec fn is_fair(reader: Reader, writer: Reader, flooded: Int) -> Bool {
  every judgment in reader.opened {
    every reaction in judgment.reactions {
      if reaction is :answered(question) | :ignored(question) {
        was_asked(writer, question, judgment.number, flooded)
      }
    }
  }
}

// Whether the writer had read a letter that asks this, by the time that they wrote letter `number`.
spec fn was_asked(writer: Reader, question: Question, number: Int, flooded: Int) -> Bool {
  any judgment in writer.opened {
    has_arrived(judgment.number, number, flooded) and gist.asks(judgment.letter, question)
  }
}

// The letters that have to arrive on this turn, in order.
spec fn Correspondence.due(self, sent: Letter?) -> [Mail] {
  if @next > last_letter or @next == @story.flooded { return [] }
  fresh: [Mail] = if sent is some(letter) {
    [Mail { number: @next, letter, owed: @owed }]
  } else {
    []
  }

  if @held is some(held) and @next == @story.flooded + 2 { fresh + [held] } else { fresh }
}

// Whether this is `before` one turn later, given what was sent on that turn.
pub spec fn Correspondence.follows(self, before: Correspondence, sent: Letter?) -> Bool {
  writer = whose_turn(before.next)
  (recipient, recipient_before) = (@reader(writer.other()), before.reader(writer.other()))
  due = before.due(sent)
  is_flooded = before.next == @story.flooded
  is_silence = due.size == 0 and not is_flooded
  @story == before.story
    and @next == before.next + 1
    and @held
      == (if is_flooded {
        sent.map(letter => Mail { number: @story.flooded, letter, owed: before.owed })
      } else {
        before.held
      })
    and @reader(writer) == before.reader(writer)
    and mail_of(recipient.opened) == mail_of(recipient_before.opened) + due
    and recipient.silences == recipient_before.silences + (if is_silence { 1 } else { 0 })
}

// Whether the recipient has read just the letters that arrived, and the writer has read none.
spec fn Correspondence.has_delivered(
  self,
  before: Correspondence,
  sent: Letter?,
  judgments: [Judgment],
) -> Bool {
  judgments.map(judgment => judgment.letter) == before.due(sent).map(mail => mail.letter)
    and every person: Person {
      @reader(person).opened
        == before.reader(person).opened
          + if person == whose_turn(before.next) { [] } else { judgments }
    }
}

// Whether the next letter owes an answer to each question in these letters, and to no other.
spec fn Correspondence.owes_questions_in(self, judgments: [Judgment]) -> Bool {
  every question: Question {
    @owed.has(question) == any judgment in judgments {
      @story.question_in(judgment.number) == question and gist.asks(judgment.letter, question)
    }
  }
}

// Whether the reply that the next draft will have is on record, with nothing else added or lost.
spec fn Correspondence.has_recorded_reply(self, before: Correspondence) -> Bool {
  @replies
    == before.replies
      + if @news is :letter(some(topic)) { [(whose_turn(before.next).other(), topic)] } else { [] }
}

// Whether nobody's suspicion has moved because of a letter that's burned, or stuck behind the
// flood.
spec fn Correspondence.has_no_unread_suspicion(
  self,
  before: Correspondence,
  sent: Letter?,
) -> Bool {
  if (sent is none or before.next == before.story.flooded)
      and before.next != before.story.flooded + 2 {
    every person: Person {
      @reader(person).suspicion() == before.reader(person).suspicion()
    }
  }
}

// Whether each new step came from a letter that its taker read, and none was lost.
spec fn Correspondence.has_taken_steps(
  self,
  before: Correspondence,
  judgments: [Judgment],
) -> Bool {
  every person: Person {
    gained = if person == whose_turn(before.next) {
      0
    } else {
      judgments.count(each => reader.is_catching(each))
    }

    @steps(person) == min(before.steps(person) + gained, 2)
  }
}

spec fn mail_of(opened: [Judgment]) -> [Mail] {
  opened.map(judgment => Mail {
    number: judgment.number,
    letter: judgment.letter,
    owed: judgment.owed,
  })
}

// Each letter that's due owes only what its writer was asked, so reading it leaves both sides fair.
proof fn reading_keeps_it_fair(
  before: Correspondence,
  sent: Letter?,
  judgments: [Judgment],
  recipient: Reader,
) {
  spec writer = before.reader(whose_turn(before.next))
  spec flooded = before.story.flooded

  require mail_of(judgments) == before.due(sent)
  require recipient.opened == before.reader(whose_turn(before.next).other()).opened + judgments
  require every judgment in judgments { warmth.scores_only(judgment.reactions, judgment.owed) }

  claim is_fair(recipient, writer, flooded) and is_fair(writer, recipient, flooded)
}

// A letter that's sent into the flood is read two turns later, whatever is sent or burned on those.
pub proof fn the_flooded_letter_arrives(
  at_flood: Correspondence,
  letter: Letter,
  later: [Correspondence; 3],
  reply: Letter?,
  overtaker: Letter?,
) {
  require at_flood.is_flooded()
  require later[0].follows(at_flood, letter)
  require later[1].follows(later[0], reply) and later[2].follows(later[1], overtaker)
  claim has_read(later[2].reader(at_flood.writer().other()), at_flood.number(), letter)

  // It's in the flood on just the turns between.
  claim at_flood.still_held() is none and later[2].still_held() is none
  claim later[0].still_held() == letter and later[1].still_held() == letter
}

// Sending a letter brings no remark on style and no discovery that the aunts didn't foresee.
pub proof fn the_post_holds_no_surprise(
  before: Correspondence,
  letter: Letter,
  after: Correspondence,
) {
  require not before.is_finished() and not before.is_flooded()
  require after.follows(before, letter)

  spec recipient = before.writer().other()
  claim if before.forecasts(letter) returns forecasts {
    after.reader(recipient).bears_out(forecasts, before.reader(recipient).opened.size)
      and forecasts.any(forecast => forecast.suspicion >= suspicion_limit)
        == (after.reader(recipient).suspicion() >= suspicion_limit)
  }

  spec opened = after.reader(recipient).opened
  prove opened.size == before.reader(recipient).opened.size + before.due(letter).size
  reader.a_forecast_comes_true(before.reader(recipient), letter, after.reader(recipient))
  if before.leaving_flood() is some(held) and before.recipient_after(letter) returns later {
    reader.a_forecast_comes_true(later, held.letter, after.reader(recipient))
  }
}

// In one story, what a reader makes of each letter depends only on the letters that they've read,
// and the answers that each owed. Their warmth also depends on how often they waited in vain.
pub proof fn same_correspondence_same_judgments(
  a: Correspondence,
  b: Correspondence,
  person: Person,
) {
  require a.story == b.story
  require mail_of(a.reader(person).opened) == mail_of(b.reader(person).opened)
  claim a.reader(person).opened == b.reader(person).opened
  claim a.reader(person).suspicion() == b.reader(person).suspicion()
  claim a.steps(person) == b.steps(person)
  claim if a.reader(person).silences == b.reader(person).silences {
    a.reader(person).warmth() == b.reader(person).warmth()
  }

  count = a.reader(person).opened.size
  reader.same_letters_same_judgments(a.reader(person), b.reader(person), a.story, count)
}
