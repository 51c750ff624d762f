// Changing the letter on the desk, and slips in doing so.
import ../game { Game, enter }

test "a slip is explained, and changes nothing" {
  var game = Game.new(1)
  _ = enter(edit game, ["add Toast is nice"])
  before = copy game
  (line, explanation) = each(
    ("cut 99", "There is no sentence with that number."),
    ("send my regards", "That command goes on a line by itself."),
  )

  expect enter(edit game, [line]) == explanation
  expect game == before
}

test "each kind of slip has its own reply, and undo passes over them all" {
  var game = Game.new(1), control = Game.new(1)
  expect enter(edit game, ["undo"]) == "There is nothing to undo."
  expect enter(edit game, ["after 0 good day", "after 3. I keep moths"]).starts_with(
    "Madam, 1. Good day. 2. Your letter was duly received. 3. The Pump Street drain is adequate. "
      + "4. I keep moths. 5. The Mill Lane"
  )

  for (slip, reply) in [
    ("I keep moths.", "The aunts don't know that command. To put a sentence in, begin with add."),
    ("send my regards", "That command goes on a line by itself."),
    ("cut 99", "There is no sentence with that number."),
    ("cut", "Say which sentence to cut, as in: cut 2"),
    ("2", "To rewrite a sentence, type its number and the new one, as in: 2 I keep moths."),
    ("add", "Say what to add, as in: add I keep moths."),
    ("add ?!", "A sentence needs at least one word."),
    ("after all", "Say where it goes and what it is, as in: after 2 I keep moths."),
    ("swap 2 drain", "Give the sentence, the old words and the new, as in: swap 2 drain = moth"),
    ("greet 6", "Choose a greeting from 1 to 5, or type greet by itself to see them."),
    ("add \u{1b}[2J", "That line has characters that can't go in a letter."),
  ] {
    expect enter(edit game, [slip]) == reply
  }

  expect enter(edit game, ["undo"]) == enter(edit control, ["after 0 good day"])
  _ = enter(edit game, ["undo"])
  expect game == Game.new(1)
  expect enter(edit game, ["undo"]) == "There is nothing to undo."
  expect enter(edit game, ["1 So.", "send", "undo"]) == "There is nothing to undo."
}

test "a letter can be cut down to one sentence, and no further" {
  var game = Game.new(3)
  expect enter(edit game, ["send", "cut 1", "cut 1", "cut 1", "cut 1"])
    .contains("suspicion to 8 of 8. We should be found out.\" ? 1 sentence, where the one before")
  expect enter(edit game, ["cut 1"]) == "A letter needs at least one sentence."
  expect enter(edit game, ["quit"]) == "The aunts put the kettle away." and game.is_over
}

test "undo takes back one change, and can't reach a letter that has gone" {
  var game = Game.new(1), control = Game.new(1)
  expect enter(edit game, ["add Toast", "cut 1", "undo"]) == enter(edit control, ["add Toast"])
  expect enter(edit game, ["send", "undo"]) == "There is nothing to undo."
}

test "the full stop that's supplied replaces the marks at the end, which then aren't counted" {
  var game = Game.new(1)
  expect enter(edit game, [
    "2 I waited,",
    "3 I waited;",
    "4 I waited, and waited :",
    "swap 5 adequate. = adequate,,",
  ])
    .contains(
      "2. I waited. 3. I waited. 4. I waited, and waited. 5. My lodgings remain adequate. 6."
    )

  counts = enter(edit game, ["check"])
  expect counts.contains("commas 1 0 0-2") and counts.contains("semicolons 0 0 0-1")
}

test "swap finds words as they look, and leaves the rest of the sentence its characters" {
  var game = Game.new(1)
  (sentence, swap, swapped) = each(
    ("I don’t dance.", "don't = do", "I do dance."),
    ("It's Dot’s tea\u{2011}room.", "it’s = This is", "This is Dot’s tea\u{2011}room."),
    ("It's Dot’s tea\u{2011}room.", "tea-room = hat", "It's Dot’s hat."),
    ("The cafe\u{301} is ade\u{ad}quate.", "adequate = shut", "The cafe\u{301} is shut."),
    ("The cafe\u{301} is shut.", "café = shop", "The shop is shut."),
  )

  expect enter(edit game, ["2 {sentence}", "swap 2 {swap}"]).contains("2. {swapped} 3.")
}

test "swap takes no word for part of another, or for one that has an accent" {
  var game = Game.new(1)
  _ = enter(edit game, ["2 The tea\u{2011}room is a cafe\u{301} or café."])
  expect enter(edit game, ["swap 2 {each("tea", "cafe")} = hat"])
    == "Those words aren't in that sentence."
}
