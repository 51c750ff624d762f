// The point for working one of the reader's loves into an answer.
import ../game { Game, enter, send_each }
import ./samples { underlined }

test "each letter can earn the point for a love in an answer, and the aunts don't mention it" {
  var game = Game.new(1)
  expect enter(edit game, ["greet 2", "2 My window overlooks an adequate dance hall."]).contains(
    "\"It answers the question about the view, speaks up for dancing and has 2 sentences about "
      + "drains.\""
  )

  expect enter(edit game, ["send"])
    .contains("hatstand. {underlined("dancing", "She")} -1 2 sentences")
  apart = enter(edit game, [
    "2 Anyway, I was a small child, all knees, and not much has changed since!",
    "3 Anyway, I do love a good murder, though honestly, only in books and never on the premises.",
    "send",
  ])
  expect not apart.contains("underlines") and apart.contains("Norbert: warmth 7,")

  again = enter(edit game, ["2 Green is an adequate colour for dancing.", "send"])
  expect again.contains("their subject. {underlined("dancing", "She")}")
  expect again.contains("Winifred: warmth 12,") and again.contains("Dear Mr Tapp,")
}

test "there's no point for a topic that isn't loved, is in a question or is scorned later" {
  var game = Game.new(1)
  turns: List<List<Text>> = [
    ["2 My window shows an adequate moon."],
    [
      "2 Anyway, was there ever a child, however small, who did not want to go dancing?",
      "3 Anyway, I liked school well enough, but honestly, it took up a great deal of the day.",
      "4 Anyway, I can waltz, and I can tango, and I have been known to do both at once!",
    ],
    ["2 Brown is an adequate colour for moths.", "3 I duly hate moths."],
  ]

  for changes in turns {
    expect not send_each(edit game, [changes]).contains("underlines")
  }
}

test "the point goes to the letter's first topic, and not to a third or an answer that isn't owed" {
  var game = Game.new(1)
  turns: List<List<Text>> = [
    ["2 I have read an adequate mystery.", "3 My window is adequate for dancing or murder."],
    [
      "2 Anyway, I do love a waltz, and a murder, and if possible in that order!",
      "3 Anyway, as a child, honestly, I was so often at the lamp that they took me for a moth.",
    ],
    ["2 Green is an adequate colour.", "3 My window duly admits moths."],
  ]

  expect send_each(edit game, turns[..1])
    .contains("hatstand. {underlined("mysteries", "She")} It sounds")
  for changes in turns[1..] {
    expect not send_each(edit game, [changes]).contains("underlines")
  }
}

test "the point is kept at the meeting, unless its letter doesn't ring true" {
  var game = Game.new(2)
  tea = send_each(edit game, [
    ["greet 2", "2 As a boy I kept an adequate moth.", "3 My marrow is adequate."],
    [
      "greet 2",
      "2 Anyway, we have had rain, and more rain, which the roses take as a personal compliment!",
    ],
    ["greet 2", "2 I fear my dahlias are not adequate.", "3 The moths duly send regards."],
    ["greet 2", "2 Anyway, a moth was handed in, and nobody has claimed him, so I have!"],
    [
      "greet 3",
      "2 I was born at an adequate seaside.",
      "3 It was, I recall, wet, cold, large, and adequate.",
    ],
    [
      "greet 3",
      "2 Anyway, I have a grey cat, who sits in the garden, mostly on the things that are coming up!",
    ],
    ["3 My window faces the sea."],
    ["2 Anyway, I have toast, but I should like it better on a beach, even with the sand!"],
  ])

  expect tea.contains(underlined("the sea", "He"))
  expect tea.contains("+34 Her warmth") and tea.contains("-9 \"Letter 7:")
  expect tea.contains("the real Norbert: 25")
  expect tea.contains("+28 His warmth") and tea.contains("the real Winifred: 28")
}
