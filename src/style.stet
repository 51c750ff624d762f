// Compares a letter's style with other letters by the same writer.
import ./cast { Person }
import ./letter { Habit, Letter }

// How far a count can move before the reader notices. Winifred's counts are larger than Norbert's,
// so a change is easier to hide in them.
pub table allowance(writer: Person, habit: Habit) -> Size {
  claim result >= 1

  _         | :sentences                  => 2
  :norbert  | :sentence_length or :commas => 2
  :winifred | :sentence_length            => 3
  :winifred | :commas                     => 4
  _         | _                           => 1
}

// The habit's count in the letter that's being judged, and in each that it was compared with.
pub data Remark { habit: Habit, found: Size, known: List<Size> }

// Whether a count is more than `margin` above all of the known ones, or that far below them all.
fn stands_out(found: Size, known: [Size], margin: Int) -> Bool {
  not known.is_empty()
    and (known.all(count => found - count > margin) or known.all(count => count - found > margin))
}

// A glaring change is more than twice the allowance.
pub fn Remark.is_glaring(self, writer: Person) -> Bool {
  // It's that far from every letter that the reader remembers, and on the same side of them all.
  claim result
    == (@known.size > 0
      and ((every count in @known { @found > count + 2 * allowance(writer, @habit) })
        or (every count in @known { @found < count - 2 * allowance(writer, @habit) })))

  stands_out(@found, @known, 2 * allowance(writer, @habit))
}

// The lowest and highest counts that draw no remark, out of those that a letter can have.
pub fn passing_range(writer: Person, habit: Habit, known: [Size]) -> (Int, Int) {
  claim every count: Size {
    if can_be_count(count, habit) {
      (result.0 <= count <= result.1) == not stands_out(count, known, allowance(writer, habit))
    }
  }

  (some(lowest), some(highest)) = (known.min(), known.max()) else panic("a letter is always known")
  margin = allowance(writer, habit)
  least = if habit is :greeting | :sentences | :sentence_length { 1 } else { 0 }
  (
    max(lowest - margin, least),
    if habit is :greeting { min(highest + margin, 5) } else { highest + margin },
  )
}

spec fn can_be_count(count: Int, habit: Habit) -> Bool {
  match habit {
    :greeting => 1 <= count <= 5
    :sentences | :sentence_length => count >= 1
    else => true
  }
}

// Returns what a reader who knows the writer by the `known` letters notices in this one.
pub fn remarks_on(letter: Letter, writer: Person, known: [Letter]) -> List<Remark> {
  // Each remark gives the true counts, and they really differ.
  claim every remark in result { is_true_of(remark, letter, known) }

  // A habit draws a remark just when it has changed by more than its allowance.
  claim every habit: Habit {
    result.any(remark => remark.habit == habit)
      == has_changed(letter, known, habit, allowance(writer, habit))
  }

  Habit.all.filter_map(habit => remark_on(habit, letter, writer, known))
}

fn remark_on(habit: Habit, letter: Letter, writer: Person, known: [Letter]) -> Remark? {
  claim (result is not none) == has_changed(letter, known, habit, allowance(writer, habit))
  claim if result is some(remark) { remark.habit == habit and is_true_of(remark, letter, known) }

  found = letter.count(habit)
  counts = known.map(each => each.count(habit))
  if not stands_out(found, counts, allowance(writer, habit)) { return none }
  Remark { habit, found, known: counts }
}

pub spec fn is_true_of(remark: Remark, letter: Letter, known: [Letter]) -> Bool {
  remark.found == letter.count(remark.habit)
    and remark.known.size == known.size > 0
    and every at in 0..known.size {
      remark.known[at] == known[at].count(remark.habit) and remark.known[at] != remark.found
    }
}

pub spec fn has_changed(letter: Letter, known: [Letter], habit: Habit, margin: Int) -> Bool {
  known.size > 0
    and ((every each in known { letter.count(habit) > each.count(habit) + margin })
      or (every each in known { letter.count(habit) < each.count(habit) - margin }))
}

// Nobody is suspected for writing as they did in a letter that the reader remembers.
pub proof fn a_familiar_letter_passes(letter: Letter, writer: Person, known: [Letter]) {
  require known.has(letter)
  claim remarks_on(letter, writer, known).is_empty()
}
