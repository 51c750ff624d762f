// The `rehearse` command.
import ../game { Game, enter, send_each }
import ./samples {
  add_postman, add_waltz, by_inches, norbert_at_first, ringing_true, winifred_after,
}

test "a rehearsal gives each difference in the letter on the desk, as it stands" {
  var game = Game.new(1)
  expect enter(edit game, ["rehearse"]).contains("Letter 3 (on the desk) would ring true.")
  _ = enter(edit game, ["greet 4", "add Oh! Oh! Oh!"])
  expect game.respond("rehearse").lines.join("\n") == """
    Norbert has taken 0 of 2 steps. At tea today, his note would have an average
    of 5 words a sentence.
           Letter 1 would ring true.
        ?  Letter 3 (on the desk) would not ring true. It has greeting number 4
           ('My dear Winifred'), where his note would have 1. It has 3 exclamation
           marks, where his note would have 0.

    Winifred has taken 0 of 2 steps. At tea today, her note would have an average
    of 21 words a sentence.
           Letter 2 would ring true.

    """
}

test "a rehearsal leaves out a burned letter" {
  var game = Game.new(each(1, 2))
  expect enter(edit game, [add_postman, "send", "send", add_waltz, "burn", "rehearse"])
    == "{norbert_at_first} {ringing_true(["1", "3"])} "
      + "{winifred_after(0, 21)} {ringing_true(["2", "4", "6 (on the desk)"])}"
}

test "a letter that wouldn't ring true today may do so after its writer's steps" {
  var game = Game.new(1)
  _ = send_each(edit game, by_inches[..4])
  for change in by_inches[4] { _ = game.respond(change) }
  early = enter(edit game, ["rehearse"])
  expect early.contains(
    "? Letter 7 (on the desk) would not ring true. It has an average of 11 words a sentence, where "
      + "his note would have 5. {winifred_after(1, 19)}"
  )

  _ = enter(edit game, ["send"])
  _ = send_each(edit game, by_inches[5..7])
  late = enter(edit game, ["rehearse"])
  expect late.contains("2 of 2 steps. At tea today, his note would have an average of 7 words")
  expect late.contains("Letter 7 would ring true.")
}
