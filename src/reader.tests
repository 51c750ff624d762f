fn of_length(words: Size) -> Letter { Letter.of(1, "word ".repeat(words)) }

fn new_reader() -> Reader { Reader.new(:norbert, [:moths], 1, of_length(5)) }

// Measures a new reader after each of some letters, whose one sentence has this many words.
fn after_each(lengths: [Size], owed: [Question], measure: fn(Reader) -> Int) -> List<Int> {
  var reader = new_reader(), found = List<Int>()
  for length in lengths {
    _ = reader.read(3, of_length(length), owed)
    found.push(measure(reader))
  }

  found
}

fn suspicions(lengths: [Size]) -> List<Int> {
  after_each(lengths, [:breakfast], reader => reader.suspicion())
}

// Each letter ignores two questions, so that its length alone needn't leave it warm.
fn steps_taken(lengths: [Size]) -> List<Int> {
  after_each(lengths, [:breakfast, :fear], reader => reader.steps())
}

test "a gradual change passes, where the same change at once is glaring" {
  expect suspicions([7, 9, 11, 13]) == [0, 0, 0, 0]
  expect suspicions([13]) == [2]
}

test "a return to the old voice is noticed, once that voice is forgotten" {
  expect suspicions([7, 5]) == [0, 0]
  expect suspicions([7, 9, 11, 5]) == [0, 0, 0, 1]
}

test "suspicion fades while the letters sound right" {
  expect suspicions([13, 13, 13, 13]) == [2, 1, 0, 0]
}

test "a shared love delights once, and pleases after that" {
  var reader = new_reader()
  letter = Letter.of(1, "Moths ate my toast today.")
  expect reader.read(3, letter, [:breakfast]).warmth() == 3 + 4 + 1
  expect reader.read(5, letter, [:breakfast]).warmth() == 3 + 1 + 1
  expect reader.warmth() == 13
}

test "silence costs warmth, and leaves suspicion alone" {
  var reader = new_reader()
  _ = reader.read(3, of_length(8), [:breakfast])
  (warmth_before, suspicion_before) = (reader.warmth(), reader.suspicion())
  reader.wait_in_vain()
  expect reader.warmth() == warmth_before - 2
  expect reader.suspicion() == suspicion_before == 1
}

test "a step takes warmth for sentence length and no remark, however cold the rest is" {
  expect steps_taken([7, 7, 8]) == [0, 0, 1]
  expect steps_taken([8, 8]) == [0, 1]
  expect steps_taken([11, 11]) == [0, 1]
}

test "a remark on any other habit costs the step too" {
  var reader = new_reader()
  _ = reader.read(3, of_length(7), [])
  _ = reader.read(5, Letter { ..of_length(8), fondness: 3 }, [])
  expect reader.steps() == 0
}

test "a reader takes two steps at most, and never loses one" {
  expect steps_taken([7, 9, 11, 13, 1]) == [0, 1, 2, 2, 2]
}

test "each step is put down to the letter that brought it, in the order of reading" {
  var reader = new_reader()
  for (number, length) in [(3, 7), (7, 9), (5, 11), (9, 13)] {
    _ = reader.read(number, of_length(length), [])
  }

  expect reader.step_on_reading(7) == 1 and reader.step_on_reading(5) == 2
  for number in [1, 3, 9] { expect reader.step_on_reading(number) is none }
}
