// What one sweetheart makes of the other's letters. A Reader holds only what it has read, and so
// can't be swayed by a draft, or by a letter that's still in the post.
import ./cast { Person, Steps, max_steps }
import ./gist { Question, Topic }
import ./letter { Letter }
import ./story { LetterNumber, Story }
import ./style { Remark }
import ./warmth { Hopes, Reaction }

// The voice that a reader knows is that of this many letters, the last that they read.
pub const memory = 2

// At this much suspicion, the aunts are found out.
pub const suspicion_limit = 8

// The warmth that's lost when no letter comes, and no flood explains it.
pub const silence_cost = 2

// A letter that has been read, the answers that it owed, and what its reader made of it.
pub data Judgment {
  number: LetterNumber,
  letter: Letter,
  owed: List<Question>,
  remarks: List<Remark>,
  reactions: List<Reaction>,
}

pub fn Judgment.warmth(self) -> Int { @reactions.sum(reaction => reaction.warmth()) }

pub type Reader {
  pub readonly writer: Person,
  loves: List<Topic>,
  pub readonly opened: List<Judgment>,
  pub readonly silences: Size,
}
  // Every remark on record compares a letter with ones that had been read before it.
  claim every at in 0..@opened.size {
    @opened[at].remarks == style.remarks_on(@opened[at].letter, @writer, voice_in(@opened[..at]))
  }

  // No topic on record was only denied, or earned warmth in a letter that's rude about it.
  claim every judgment in @opened {
    warmth.scores_topics_as_meant(judgment.reactions, judgment.letter)
  }

// The first letter was read before the aunts stepped in, and made no impression.
pub fn Reader.new(writer: Person, loves: [Topic], number: LetterNumber, first: Letter) -> Reader {
  opened: List<Judgment> = [
    Judgment { number, letter: first, owed: [], remarks: [], reactions: [] },
  ]
  Reader { writer, loves, opened, silences: 0 }
}

fn voice_in(opened: [Judgment]) -> List<Letter> {
  claim result.size == min(opened.size, memory)
  claim every at, letter in result { letter == opened[opened.size - result.size + at].letter }

  opened.last_items(memory).map(judgment => judgment.letter)
}

pub fn Reader.known_voice(self) -> List<Letter> { voice_in(@opened) }

pub fn Reader.remarks_on(self, letter: Letter) -> List<Remark> {
  style.remarks_on(letter, @writer, @known_voice())
}

// What a reader would notice in a letter, and how suspicious they'd be after it.
pub data Forecast { remarks: List<Remark>, suspicion: Int }

pub fn Reader.forecast(self, letter: Letter) -> Forecast {
  remarks = @remarks_on(letter)
  Forecast { remarks, suspicion: next_suspicion(@suspicion(), remarks, @writer) }
}

// Whether the forecasts came true of each letter that was read after the first `count`. They may
// stop short only at a letter that gave the aunts away.
pub spec fn Reader.bears_out(self, forecasts: [Forecast], count: Size) -> Bool {
  end = count + forecasts.size
  end <= @opened.size
    and (end == @opened.size or specified_suspicion(@opened[..end], @writer) >= suspicion_limit)
    and every at, forecast in forecasts { @has_borne_out(forecast, count + at) }
}

spec fn Reader.has_borne_out(self, forecast: Forecast, at: Int) -> Bool {
  0 <= at < @opened.size
    and forecast.remarks == @opened[at].remarks
    and forecast.suspicion == specified_suspicion(@opened[..at + 1], @writer)
}

// The loves that the writer's letters have claimed to share.
pub fn Reader.shared_loves(self) -> List<Topic> {
  claim every topic in result {
    any judgment in @opened { gist.brings_up(judgment.letter, topic) }
  }

  loves_shared_in(@opened)
}

fn loves_shared_in(opened: [Judgment]) -> List<Topic> {
  opened
    .flat_map(judgment => judgment.reactions)
    .filter_map(reaction => if reaction is :mentioned(topic, :delighted) { topic } else { none })
}

fn reactions_after(
  opened: [Judgment],
  letter: Letter,
  writer: Person,
  loves: [Topic],
  owed: [Question],
) -> List<Reaction> {
  warmth.reactions_to_letter(letter, writer, Hopes { owed, loves, shared: loves_shared_in(opened) })
}

pub fn Reader.read(edit self, number: LetterNumber, letter: Letter, owed: [Question]) -> Judgment {
  claim @opened == old @opened + [result]
  claim result.number == number and result.letter == letter and result.owed == owed
  claim @writer == old @writer and @loves == old @loves and @silences == old @silences
  claim result.reactions == reactions_after(old @opened, letter, @writer, @loves, owed)

  // An answer and this reader's own loves are rewarded, and every point goes into their warmth.
  claim warmth.rewards_answers(result.reactions, letter, owed)
    and warmth.scores_only(result.reactions, owed)
  claim warmth.rewards_loves(result.reactions, letter, @loves)
  claim warmth.rewards_working_in(result.reactions, letter, owed, @loves)
    and warmth.working_in_only_adds(result.reactions, letter, owed)
  claim @warmth() == (old self).warmth() + result.reactions.sum(reaction => reaction.warmth())

  reactions = reactions_after(@opened, letter, @writer, @loves, owed)
  judgment = Judgment { number, letter, owed, remarks: @remarks_on(letter), reactions }
  @opened.push(judgment)
  judgment
}

pub fn Reader.wait_in_vain(edit self) { @silences += 1 }

pub fn Reader.warmth(self) -> Int {
  @opened.sum(judgment => judgment.warmth()) - silence_cost * @silences
}

// The steps that this reader has taken in their own writing.
pub fn Reader.steps(self) -> Steps {
  claim result == min(@opened.count(judgment => is_catching(judgment)), 2)

  steps_from(@opened)
}

// Which step this reader took on reading the letter with this number, if it brought one.
pub fn Reader.step_on_reading(self, number: LetterNumber) -> Steps? {
  at = try @opened.find_where(judgment => judgment.number == number)
  steps = steps_from(@opened[..at + 1])
  if steps > steps_from(@opened[..at]) { steps } else { none }
}

fn steps_from(opened: [Judgment]) -> Steps {
  min(opened.count(judgment => judgment.can_bring_step()), max_steps)
}

fn Judgment.can_bring_step(self) -> Bool {
  @remarks.is_empty() and @reactions.any(reaction => reaction is :paced(_))
}

// Whether the letter earned warmth for its sentence length, and drew no remark on style.
pub spec fn is_catching(judgment: Judgment) -> Bool {
  judgment.remarks.size == 0
    and any reaction in judgment.reactions { reaction is :paced(_) and reaction.warmth() > 0 }
}

pub fn Reader.suspicion(self) -> Int {
  claim result == specified_suspicion(@opened, @writer)

  var suspicion = 0
  for judgment in @opened {
    suspicion = next_suspicion(suspicion, judgment.remarks, @writer)
  }

  suspicion
}

// The suspicion that one remark adds.
pub fn remark_cost(remark: Remark, writer: Person) -> Int {
  if remark.is_glaring(writer) { 2 } else { 1 }
}

// The suspicion after one more letter. One that sounds right takes a little away, unless it comes
// too late.
fn next_suspicion(before: Int, remarks: [Remark], writer: Person) -> Int {
  require before >= 0
  claim result >= 0
  claim (result > before) == not remarks.is_empty()
  claim if before >= suspicion_limit { result >= suspicion_limit }

  if remarks.is_empty() and 0 < before < suspicion_limit { return before - 1 }
  before + remarks.sum(remark => remark_cost(remark, writer))
}

// These two specify `Reader.suspicion`. They never run, and must stay apart from the code above.
spec fn specified_suspicion(opened: [Judgment], writer: Person) -> Int {
  specified_total(opened.map(judgment => judgment.remarks), writer)
}

// The suspicion that the remarks on each letter add up to, as the `rules` command tells it.
spec fn specified_total(remarks: [List<Remark>], writer: Person) -> Int {
  claim result >= 0

  latest = remarks.last() else return 0
  before = specified_total(remarks[..remarks.size - 1], writer)
  if latest.size == 0 {
    return if before >= suspicion_limit { before } else { max(before - 1, 0) }
  }

  before + latest.size + latest.count(remark => remark.is_glaring(writer))
}

// Two readers who have read the same letters in the same order notice the same in the next one,
// whatever else has happened to them.
pub proof fn same_letters_same_remarks(a: Reader, b: Reader, letter: Letter) {
  require a.writer == b.writer
  require a.opened.map(judgment => judgment.letter) == b.opened.map(judgment => judgment.letter)
  claim a.remarks_on(letter) == b.remarks_on(letter)
}

// They're just as suspicious, too, even in different stories.
pub proof fn same_letters_same_suspicion(a: Reader, b: Reader) {
  require a.writer == b.writer
  require a.opened.map(judgment => judgment.letter) == b.opened.map(judgment => judgment.letter)
  claim a.suspicion() == b.suspicion()

  prove every at in 0..a.opened.size { voice_in(a.opened[..at]) == voice_in(b.opened[..at]) }
}

// A forecast comes true for any reader who has read the same letters, and then that one.
pub proof fn a_forecast_comes_true(before: Reader, letter: Letter, after: Reader) {
  spec count = before.opened.size

  require before.writer == after.writer and count < after.opened.size
  require every at in 0..count { before.opened[at].letter == after.opened[at].letter }
  require after.opened[count].letter == letter

  claim if before.forecast(letter) returns forecast { after.has_borne_out(forecast, count) }

  prove every at in 0..=count {
    voice_in(before.opened[..at]) == voice_in(after.opened[..at])
  }

  prove before.opened.map(judgment => judgment.remarks)
    == after.opened[..count].map(judgment => judgment.remarks)
}

// Whether each reaction on record comes from the story, its letter, what that owed and the letters
// read before it.
pub spec fn Reader.keeps_to(self, story: Story) -> Bool {
  @loves == story.loves(@writer.other())
    and @opened.size > 0
    and @opened[0].reactions.size == 0
    and every at in 1..@opened.size {
      judgment = @opened[at]
      judgment.reactions
        == reactions_after(@opened[..at], judgment.letter, @writer, @loves, judgment.owed)
    }
}

// In one story, two readers whose first `count` letters are the same, and owed the same answers,
// made the same of each.
pub proof fn same_letters_same_judgments(a: Reader, b: Reader, story: Story, count: Size) {
  require a.writer == b.writer and a.keeps_to(story) and b.keeps_to(story)
  require count <= a.opened.size and count <= b.opened.size
  require every at in 0..count {
    a.opened[at].number == b.opened[at].number
      and a.opened[at].letter == b.opened[at].letter
      and a.opened[at].owed == b.opened[at].owed
  }

  claim a.opened[..count] == b.opened[..count]

  if count > 0 { same_letters_same_judgments(a, b, story, count - 1) }
}
