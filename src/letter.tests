pub fn with_sentence(letter: Letter, sentence: Str) -> Letter {
  Letter { ..letter, sentences: letter.sentences + [sentence] }
}

test "each habit is what a person would count" {
  letter = Letter.of(
    2,
    "Honestly, it was adequate; ADEQUATE, I say! The tea-room (inadequate) was duly shut - why?!",
  )

  expect letter.word_count() == 14
  expect Habit.all.map(habit => letter.count(habit)) == [2, 2, 7, 2, 2, 3, 2, 1, 0, 1]
}

expect Letter.of(1, "Yes. Oh no.").count(:sentence_length) == 2
expect Letter.of(1, "Yes. No. Oh no.").count(:sentence_length) == 1
expect Letter.of(1, "Well--no—yes–so.").count(:asides) == 3
expect Letter.of(1, "Anyway, anyway.").count(:anyway) == 2

test "a dash counts once, wherever it stands and however long it is" {
  body = each("- so it is", "It is -", "It is ---- so", "It is——so", "It is ― so")
  expect Letter.of(1, body).count(:asides) == 1
}

expect Letter.of(1, "Well - - - no").count(:asides) == 3
expect Letter.of(1, "A tea-room at -5, pre- and post-war").count(:asides) == 0
expect Letter.of(1, "It [was] \{so}. (Yes. It was.) Oh :)").count(:asides) == 4

test "a printer's hyphen is a hyphen" {
  expect Letter.of(1, "A tea\u{2011}room").word_count() == 2
  expect Letter.of(1, "It is \u{2010} so").count(:asides) == 1
}
