// The letter that the flood holds up, and all that changes because it's read late.
import ../game { Game, enter, post_of, send_each }
import ./samples {
  add_postman, add_wall, add_waltz, her_step, norbert_at_first, nothing_for_norbert,
  nothing_for_winifred, ringing_true, underlined, winifred_after,
}

test "the aunts warn when the letter from the flood would give them away" {
  var game = Game.new(1)
  _ = enter(edit game, ["send", "cut 2", "cut 2", "cut 2", "send", "send", "send", "send"])
  passes = "Aunt Hester: \"The style will pass.\""
  then = "{passes} (Then letter 6 arrives from the flood:)"
  expect enter(edit game, ["cut 2"]).ends_with("{then} {passes}")
  expect enter(edit game, ["cut 2"]).ends_with(
    "{then} Aunt Hester: \"That takes his suspicion to 7 of 8. Do be careful.\" "
      + "? 15 commas, where the two before had 6 and 10 "
      + "? 3 uses of 'anyway', where the two before had 0 and 1"
  )

  warning = "{then} Aunt Hester: \"That takes his suspicion to 11 of 8. We should be found out.\" "
    + "? 5 sentences, where the two before had 2 and 2 "
    + "? 15 commas, where the two before had 6 and 6 "
    + "? 3 exclamation marks, where the two before had 1 and 1 "
    + "? 3 uses of 'anyway', where the two before had 0 and 0"

  for line in ["cut 2", "show", "check"] { expect enter(edit game, [line]).ends_with(warning) }
  report = enter(edit game, ["send"])
  expect report.contains("suspicion 11 of 8") and report.contains("THE END: Steamed Open")
}

test "the letter from the flood is judged with the suspicion that the one on the desk leaves" {
  var game = Game.new(2)
  _ = enter(edit game, ["send", "send", "greet 3", "send", "send"])
  then = "(Then letter 5 arrives from the flood:) Aunt Dot:"
  expect enter(edit game, ["show"]).contains("{then} \"That takes her suspicion to 1 of 8.")
  expect enter(edit game, ["add Oh!!!"]).contains("{then} \"That takes her suspicion to 3 of 8.")
  expect enter(edit game, ["greet 5"]).ends_with("{then} \"The style will pass.\"")
}

test "the aunts don't look past a letter that gives them away, or for one that was burned" {
  var game = Game.new(1), burned = Game.new(1)
  _ = enter(edit game, ["send"; 5])
  warning =
    enter(edit game, ["greet 5", "add Adequate, adequate adequate duly duly duly (((oh!!!!"])
  expect warning.contains("We should be found out.") and not warning.contains("flood")

  _ = enter(edit burned, ["send", "send", "send", "burn", "send"])
  expect not enter(edit burned, ["check"]).contains("flood")
}

test "burning costs nothing when the held letter arrives that turn" {
  var game = Game.new(1)
  _ = enter(edit game, ["send"; 5])
  expect enter(edit game, ["burn"])
    .starts_with("Aunt Dot lights the stove with it. The postman brings")
  expect post_of(game).reader(:norbert).silences == 0
}

test "a question behind the flood is owed an answer only once it has arrived" {
  var game = Game.new(1)
  expect enter(edit game, ["send"; 4]).contains(nothing_for_norbert)
  expect enter(edit game, ["2 I have an adequate egg."])
    .contains("\"It has 2 sentences about drains.\"")
  expect enter(edit game, ["send"]).starts_with(
    "Winifred reads letter 7. -1 2 sentences about drains. She counted. "
      + "It sounds just like Norbert. Winifred: warmth -7,"
  )

  _ = enter(edit game, ["send"])
  expect enter(edit game, ["5 I am afraid of adequate toast."]).contains(
    "\"It answers the question about fears, answers the question about breakfast and has 3 "
      + "sentences about drains.\""
  )

  expect enter(edit game, ["send"]).starts_with(
    "Winifred reads letter 9. +3 She asked about fears, and has actually been told. "
      + "+3 She asked about breakfast, and has actually been told. -2 3 sentences"
  )
}

test "two questions in one post get a reminder each, in the order of reading" {
  var game = Game.new(2)
  expect enter(edit game, ["send"; 3]).contains(nothing_for_winifred)
  reminders = "Aunt Hester: \"Norbert is waiting to hear about animals. He will look for a word "
    + "like 'animal', 'cat', 'dog' or 'tortoise'.\" "
    + "Aunt Hester: \"Norbert is waiting to hear about colours. He will look for a word "
    + "like 'colour', 'green', 'blue' or 'red'.\""

  expect enter(edit game, ["send", "send"]).contains(reminders)
  expect enter(edit game, ["notes"]).ends_with(
    "Norbert: warmth -5, suspicion 0 of 8 Winifred: warmth -9, suspicion 0 of 8 {reminders}"
  )
}

test "a held letter earns the point by what it owed, and one that owes two answers earns it once" {
  var game = Game.new(1)
  turns: List<List<Text>> = [
    [],
    [],
    [],
    ["2 Anyway, my birthday is in June, and I should like a detective!"],
    ["2 Breakfast is an adequate time for dancing."],
    ["2 Anyway, I have no cat, but a moth visits, and I call him Inspector!"],
    ["2 I fear my waltz is not adequate.", "3 I read mysteries at breakfast."],
  ]

  for changes in turns[..5] {
    expect not send_each(edit game, [changes]).contains("underlines")
  }

  both = send_each(edit game, turns[5..6])
  expect both.contains("shoebox. {underlined("moths", "He")}")
  expect both.contains("tenderly. {underlined("mysteries", "He")}")

  last = send_each(edit game, turns[6..])
  expect last.contains(underlined("dancing", "She")) and last.count("underlines") == 1
}

test "a held letter brings its step when it's read, so one post can bring both" {
  var game = Game.new(2)
  _ = enter(edit game, [add_wall, "send", "send", add_waltz, "send", "send"])
  expect post_of(game).steps(:winifred) == 0
  report = enter(edit game, [add_postman, "send"])
  expect report.contains("{her_step(1)} The postman brings an older letter")
  expect report.contains("{her_step(2)} Winifred: warmth -3, suspicion 0 of 8")
}

test "a rehearsal marks a held letter until it's read, and lists it by its number" {
  var game = Game.new(2)
  expect enter(edit game, [add_wall, "send", "send", add_waltz, "send", "rehearse"])
    == "{norbert_at_first} {ringing_true(["1", "3", "5 (in the flood)"])} "
      + "{winifred_after(0, 21)} {ringing_true(["2", "4", "6 (on the desk)"])}"

  expect enter(edit game, ["send", add_postman, "rehearse"])
    == "{norbert_at_first} {ringing_true(["1", "3", "5 (in the flood)", "7 (on the desk)"])} "
      + "{winifred_after(0, 21)} {ringing_true(["2", "4", "6"])}"

  expect enter(edit game, ["send", "rehearse"])
    == "{norbert_at_first} {ringing_true(["1", "3", "5", "7"])} "
      + "{winifred_after(2, 18)} {ringing_true(["2", "4", "6", "8 (on the desk)"])}"
}

// The numbers of the letters that `letters` shows, in its order.
fn numbers_reread(edit game: Game) -> Text {
  headings = enter(edit game, ["letters"]).split_text("=== Letter ")[1..]
  headings.map(each => "{each.cut(' ').0}").join(" ")
}

test "a letter from the flood is reread after the two that it was compared with" {
  var game = Game.new(1)
  _ = enter(edit game, ["send"; 3])
  report = enter(edit game, ["add Oh{", oh".repeat(11)}", "send", "send", "cut 2", "send"])
  expect report.contains("This has 26 commas, where the two before had 16 and 13.")
  expect numbers_reread(edit game) == "1 2 3 4 5 7 8 6"
}

test "a letter from the flood is reread after the one that overtook it, unless that was burned" {
  var overtaken = Game.new(2), game = Game.new(1)
  _ = enter(edit overtaken, ["send"; 5])
  expect numbers_reread(edit overtaken) == "1 2 3 4 6 7 5"

  _ = enter(edit game, ["send"; 5] + ["burn"])
  expect numbers_reread(edit game) == "1 2 3 4 5 6 7"
}
