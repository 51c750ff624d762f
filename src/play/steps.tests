// The steps that a reader takes toward the other's way of writing.
import ../game { Game, enter, post_of }
import ./samples { add_postman, add_silence, add_wall, add_waltz, her_step }

test "each of two steps is told after the letter that brings it, and there's no third" {
  var game = Game.new(1)
  expect not enter(edit game, [add_wall, "send"]).contains("blotter")
  expect enter(edit game, ["send", add_waltz, "send"]).contains("{her_step(1)} Winifred: warmth 3,")
  expect enter(edit game, ["send", add_postman, "send"])
    .contains("{her_step(2)} Winifred: warmth 2,")
  expect enter(edit game, ["send", add_silence, "send"])
    .contains("long enough to sit down in. It sounds just like Norbert. Winifred: warmth")
}

test "a letter that draws a remark brings no step, and nor does one that's burned" {
  var game = Game.new(1)
  report = enter(edit game, [add_postman, "send"])
  expect report.contains("sit down in. Then she frowns") and not report.contains("blotter")
  expect not enter(edit game, ["send", add_waltz, "burn"]).contains("blotter")
  expect post_of(game).steps(:winifred) == 0
}

test "the new sentence is counted and cut like any other, and reset restores it" {
  var game = Game.new(1)
  ending = "6. I could go on, but that seems adequate. Must dash"
  expect enter(edit game, [add_wall, "send", "send", add_waltz, "send"]).contains(ending)
  expect enter(edit game, ["cut 6"]).contains("as a rule? Must dash")
  counts = enter(edit game, ["check"])
  expect counts.contains(
    "sentences 5 5, 5 3-7 6 words a sentence 20 20, 20 17-23 18 commas 15 15, 16 11-20 16"
  )
  expect counts.contains("\"adequate\" 0 0, 0 0-1 1")
  expect enter(edit game, ["reset"]).contains(ending)

  // Letter 6 is in the flood when she takes her second step, and arrives as it was sent.
  expect enter(edit game, ["send", add_postman, "send"])
    .contains("hers is me? 6. I duly stop. Must dash")
  letters = enter(edit game, ["send", "letters"])
  expect letters.count(ending) == 1 and letters.count("I duly stop.") == 1
}

test "letter 10 brings a step in time for the note" {
  var game = Game.new(1)
  _ = enter(edit game, ["send"; 5])
  expect not enter(edit game, ["add I stop.", "send"]).contains("blotter")
  tea = enter(edit game, ["send", "add I stop. I do.", "send"])
  expect tea.contains("Norbert tries a long sentence on the blotter. (step 1 of 2)")
  expect tea.contains("Please pass the sugar. 8. Anyway, there is room for one more line")
}
