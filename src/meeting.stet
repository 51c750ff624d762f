// The meeting, where each reader compares every letter with the person across the table.
import ./cast { Person, Steps, max_steps }
import ./drafts
import ./gist { Topic }
import ./letter { Habit, Letter }
import ./post { Correspondence }
import ./reader { Judgment }
import ./story { LetterNumber, writer_of }
import ./style { Remark }
import ./warmth { Reaction }

// What each has to keep, after the meeting, for the two happy endings.
pub const courtship_warmth = 14
pub const wedding_warmth = 33

// A fib costs this on top of what it earned.
pub const fib_cost = 2

// At tea every letter is with its reader. A rehearsal also takes in those that may be by then.
pub type Place = with_reader | in_flood | on_desk

// A letter, and the ways in which it isn't like its supposed writer's note.
pub data Comparison {
  number: LetterNumber,
  place: Place,
  letter: Letter,
  reactions: List<Reaction>,  // What it earned in the post, which is nothing until it's read.
  differences: List<Remark>,
}

pub fn Comparison.rings_true(self) -> Bool { @differences.is_empty() }

// The warmth from a letter that doesn't ring true was for somebody else. Its chill stays.
// What it earned by fibbing is left out, since the fibs lose that.
pub fn Comparison.cost(self, fibs: [Fib]) -> Int {
  if @rings_true() { return 0 }
  earned = @reactions.sum(reaction => reaction.warmth())
  max(earned - fibs.sum(fib => earned_by(fib.topic, @reactions)), 0)
}

// A love that the letters claimed to share, and that their writer doesn't.
pub data Fib { topic: Topic, cost: Int }

// What one reader finds out about the writer, whose real voice, after their `steps`, is in `note`.
pub data Reckoning {
  writer: Person,
  steps: Steps,
  note: Letter,
  comparisons: List<Comparison>,
  fibs: List<Fib>,
  warmth: Int,
  suspicion: Int,
}

pub fn Reckoning.kept(self) -> Int {
  @warmth - @suspicion - @comparisons.sum(each => each.cost(@fibs)) - @fibs.sum(fib => fib.cost)
}

pub fn reckoning(post: Correspondence, writer: Person) -> Reckoning {
  claim result.note == drafts.menu_note(writer, post.mood(writer), post.steps(writer))
  claim result.steps == post.steps(writer)

  // They discuss each letter that was read, and no other.
  claim result.comparisons == post.reader(writer.other()).opened
    .map(judgment => compare_read(judgment, writer, result.note))

  // A topic is no fib unless one of those letters did more than deny it.
  claim every fib in result.fibs {
    any judgment in post.reader(writer.other()).opened {
      gist.brings_up(judgment.letter, fib.topic)
    }
  }

  reader = post.reader(writer.other())
  note = note_today(post, writer)
  comparisons = reader.opened.map(judgment => compare_read(judgment, writer, note))
  fibs = reader.shared_loves()
    .filter(topic => not post.story.loves(writer).has(topic))
    .map(topic => Fib {
      topic,
      cost: fib_cost + reader.opened.sum(each => earned_by(topic, each.reactions)),
    })

  Reckoning {
    writer,
    steps: post.steps(writer),
    note,
    comparisons,
    fibs,
    warmth: reader.warmth(),
    suspicion: reader.suspicion(),
  }
}

fn note_today(post: Correspondence, writer: Person) -> Letter {
  drafts.menu_note(writer, post.mood(writer), post.steps(writer))
}

fn compare_read(judgment: Judgment, writer: Person, note: Letter) -> Comparison {
  claim result.number == judgment.number and result.place is :with_reader
  claim result.letter == judgment.letter and result.reactions == judgment.reactions
  claim every remark in result.differences { style.is_true_of(remark, judgment.letter, [note]) }

  // How the letter got this far from the note makes no difference.
  claim every habit: Habit {
    result.differences.any(remark => remark.habit == habit)
      == style.has_changed(judgment.letter, [note], habit, 2 * style.allowance(writer, habit))
  }

  Comparison {
    number: judgment.number,
    place: :with_reader,
    letter: judgment.letter,
    reactions: judgment.reactions,
    differences: differences_in(judgment.letter, writer, note),
  }
}

fn compare_unread(
  number: LetterNumber,
  place: Place,
  letter: Letter,
  writer: Person,
  note: Letter,
) -> Comparison {
  Comparison {
    number,
    place,
    letter,
    reactions: [],
    differences: differences_in(letter, writer, note),
  }
}

// People are never quite like their letters, so only a glaring difference counts here.
fn differences_in(letter: Letter, writer: Person, note: Letter) -> List<Remark> {
  style.remarks_on(letter, writer, [note]).filter(remark => remark.is_glaring(writer))
}

// What tea would find if they met today. The comparisons are in the order of reading, with the
// unread letters last.
pub data Rehearsal { note: Letter, comparisons: List<Comparison> }

pub fn rehearsal(post: Correspondence, writer: Person, on_desk: Letter) -> Rehearsal {
  require not post.is_finished()

  // It has the writer's letters that were read, one that's held and one on the desk, and no other.
  claim result.comparisons.map(each => (each.number, each.place, each.letter))
    == post.reader(writer.other()).opened.map(each => (each.number, Place.with_reader, each.letter))
      + (if writer_of(post.story.flooded) == writer and post.still_held() is some(held) {
        [(post.story.flooded, Place.in_flood, held)]
      } else {
        []
      })
      + (if post.writer() == writer { [(post.number(), Place.on_desk, on_desk)] } else { [] })

  note = note_today(post, writer)
  var comparisons =
    post.reader(writer.other()).opened.map(judgment => compare_read(judgment, writer, note))

  if writer_of(post.story.flooded) == writer and post.still_held() is some(held) {
    comparisons.push(compare_unread(post.story.flooded, :in_flood, held, writer, note))
  }

  if post.writer() == writer {
    comparisons.push(compare_unread(post.number(), :on_desk, on_desk, writer, note))
  }

  Rehearsal { note, comparisons }
}

// Tea finds just the differences that a rehearsal found in the same letter, so long as its writer's
// steps and own greeting are the same.
pub proof fn a_rehearsal_comes_true(
  today: Correspondence,
  on_desk: Letter,
  at_tea: Correspondence,
  writer: Person,
) {
  require not today.is_finished()
  require today.steps(writer) == at_tea.steps(writer)
  require today.mood(writer).fondness == at_tea.mood(writer).fondness

  claim if rehearsal(today, writer, on_desk) returns rehearsed
      and reckoning(at_tea, writer) returns found {
    rehearsed.note == found.note and every foreseen in rehearsed.comparisons {
      every comparison in found.comparisons {
        if comparison.letter == foreseen.letter { comparison.differences == foreseen.differences }
      }
    }
  }
}

// The warmth that a letter earned by speaking up for the topic, and by working it into an answer.
fn earned_by(topic: Topic, reactions: [Reaction]) -> Int {
  reactions
    .filter(
      reaction => reaction is :mentioned(named, :delighted | :pleased_again) | :worked_in(named)
        and named == topic
    )
    .sum(reaction => reaction.warmth())
}

pub type Ending =
  | wedding
  | courtship
  | in_love_with_the_letters(Person)
  | one_sided(admirer: Person)
  | christmas_cards

pub fn ending(reckonings: [Reckoning]) -> Ending {
  claim (result is :wedding) == every each in reckonings { each.kept() >= 33 and each.steps == 2 }

  // Missing steps cost no more than the wedding.
  claim (result is :wedding | :courtship) == every each in reckonings { each.kept() >= 14 }

  if reckonings.all(each => each.kept() >= wedding_warmth and each.steps == max_steps) {
    return :wedding
  }

  if reckonings.all(each => each.kept() >= courtship_warmth) { return :courtship }
  if reckonings.first_where(each => each.kept() < courtship_warmth <= each.warmth) is some(misled) {
    return :in_love_with_the_letters(misled.writer.other())
  }

  if reckonings.first_where(each => each.kept() >= courtship_warmth) is some(won) {
    return :one_sided(won.writer.other())
  }

  :christmas_cards
}
