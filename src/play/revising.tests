// Changing the letter on the desk, and slips in doing so.
import ../game { Game, enter }

test "a slip is explained, and changes nothing" {
  var game = Game.new(1)
  _ = enter(edit game, ["add Toast is nice"])
  before = copy game
  (line, explanation) = each(
    ("cut 99", "There is no sentence with that number."),
    ("send my regards", "That command goes on a line by itself."),
  )

  expect enter(edit game, [line]) == explanation
  expect game == before
}

test "undo takes back one change, and can't reach a letter that has gone" {
  var game = Game.new(1), control = Game.new(1)
  expect enter(edit game, ["add Toast", "cut 1", "undo"]) == enter(edit control, ["add Toast"])
  expect enter(edit game, ["send", "undo"]) == "There is nothing to undo."
}

test "the full stop that's supplied replaces the marks at the end, which then aren't counted" {
  var game = Game.new(1)
  expect enter(edit game, [
    "2 I waited,",
    "3 I waited;",
    "4 I waited, and waited :",
    "swap 5 adequate. = adequate,,",
  ])
    .contains(
      "2. I waited. 3. I waited. 4. I waited, and waited. 5. My lodgings remain adequate. 6."
    )

  counts = enter(edit game, ["check"])
  expect counts.contains("commas 1 0 0-2") and counts.contains("semicolons 0 0 0-1")
}

test "swap finds words as they look, and leaves the rest of the sentence its characters" {
  var game = Game.new(1)
  (sentence, swap, swapped) = each(
    ("I don’t dance.", "don't = do", "I do dance."),
    ("It's Dot’s tea\u{2011}room.", "it’s = This is", "This is Dot’s tea\u{2011}room."),
    ("It's Dot’s tea\u{2011}room.", "tea-room = hat", "It's Dot’s hat."),
    ("The cafe\u{301} is ade\u{ad}quate.", "adequate = shut", "The cafe\u{301} is shut."),
    ("The cafe\u{301} is shut.", "café = shop", "The shop is shut."),
  )

  expect enter(edit game, ["2 {sentence}", "swap 2 {swap}"]).contains("2. {swapped} 3.")
}

test "swap takes no word for part of another, or for one that has an accent" {
  var game = Game.new(1)
  _ = enter(edit game, ["2 The tea\u{2011}room is a cafe\u{301} or café."])
  expect enter(edit game, ["swap 2 {each("tea", "cafe")} = hat"])
    == "Those words aren't in that sentence."
}
