// What the aunts say of a letter's style before it's sent.
import ../game { Game, enter }

test "the aunts warn of just what the reader then notices" {
  var game = Game.new(1)
  difference = "greeting number 3 ('Dear Winifred'), where the one before had 1"
  warning = enter(edit game, ["greet 3"])
  expect warning.contains("her suspicion to 1 of 8") and warning.ends_with(difference)
  report = enter(edit game, ["send"])
  expect report.contains(difference) and report.contains("suspicion 1 of 8")
}

test "a letter in another voice ends the game, after a warning" {
  var game = Game.new(1)
  warning =
    enter(edit game, ["greet 5", "add Oh, oh, oh, oh, oh, oh!!! Honestly, honestly, honestly!"])
  expect warning.contains("We should be found out.")
  expect enter(edit game, ["send"]).contains("THE END: Steamed Open") and game.is_over
}

test "check sets the counts side by side" {
  var game = Game.new(1)
  reply = enter(edit game, ["cut 2", "check"])
  expect reply.contains("\"adequate\" 2 3 2-4 3 ")
  expect reply.contains("only the numbered sentences are counted")
}

test "dashes, brackets and semicolons are one habit, and a comma counts wherever it is" {
  var game = Game.new(2)
  expect enter(edit game, [
    "2 Mr. Pratt - a man (tall) - duly came; so did 1,000 others.",
    "3 ... and so it is adequate",
    "4 I took pens, etc., as usual",
  ]).contains("1,000 others. 3. ... and so it is adequate. 4. I took pens, etc., as usual. 5.")

  expect enter(edit game, ["check"]).contains(
    "sentences 6 7 5-9 6 words a sentence 6 5 3-7 6 commas 3 0 0-2 0 exclamation marks 0 0 0-1 0 "
      + "dashes, brackets, semicolons 4 0 0-1 0"
  )

  expect enter(edit game, ["send"]).contains(
    "? \"This has 4 dashes, brackets or semicolons, where the one before had 0. Somebody has had an "
      + "education.\" (suspicion +2) Winifred: warmth -1, suspicion 3 of 8"
  )
}
