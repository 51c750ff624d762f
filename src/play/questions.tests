// Which questions a letter owes an answer to. Those behind the flood are in flood.tests.
import ../game { Game, enter }
import ./samples { nothing_for_norbert, nothing_for_winifred }

test "a question that's cut is owed nothing, and answering it earns nothing" {
  var game = Game.new(1)
  expect enter(edit game, ["cut 6"]).contains(
    "\"It doesn't answer the question about the view, has 3 sentences about drains and no longer "
      + "asks about childhood.\""
  )

  expect enter(edit game, ["send"]).contains(nothing_for_winifred)
  expect enter(edit game, ["notes"]).ends_with(nothing_for_winifred)
  answer = "2 Anyway, I was a small child, all knees, and honestly, I have not changed much since!"
  expect enter(edit game, ["cut 2", "cut 2", answer]).contains("\"It says nothing in particular.\"")
  report = enter(edit game, ["send"])
  expect report.starts_with("Norbert reads letter 4. Then he frowns")
  expect report.contains("Norbert: warmth 0, suspicion 2 of 8")
}

test "a question can be reworded, but one on another subject or in the stove is owed nothing" {
  var game = Game.new(1)
  expect not enter(edit game, ["6 Did you like school?"]).contains("no longer")
  expect enter(edit game, ["send"]).contains("Norbert is waiting to hear about childhood.")
  other = "5 By the way, and do say, how is your aunt, and is she still in the same hat?"
  expect enter(edit game, [other]).contains("and no longer asks about colours.\"")
  expect enter(edit game, ["send"]).contains(nothing_for_norbert)
  expect enter(edit game, ["burn"]).contains(nothing_for_winifred)
  expect enter(edit game, ["burn"]).contains(nothing_for_norbert)
  expect enter(edit game, ["send"])
    .starts_with("Winifred reads letter 7. -2 3 sentences about drains.")
}
