// The pages that look things up: `greet`, `notes`, `letters`, `help` and `rules`.
import ../game { Game, enter, post_of }

test "looking things up changes nothing" {
  var game = Game.new(1)
  line = each("show", "greet", "check", "rehearse", "notes", "letters", "rules", "help")
  reply = enter(edit game, [line])
  expect not reply.is_empty() and game == Game.new(1)
}

test "an empty line shows the letter, and greet lists its writer's greetings" {
  var game = Game.new(3)
  expect enter(edit game, [""]).starts_with("Madam, 1. Your letter was duly received.")
  expect enter(edit game, ["greet"])
    == "greet 1 Madam ... Yours faithfully, N. Tapp (Drains) "
      + "greet 2 Dear Miss Ottley ... Yours sincerely, Norbert Tapp "
      + "greet 3 Dear Winifred ... Yours, Norbert "
      + "greet 4 My dear Winifred ... Ever yours, Norbert "
      + "greet 5 Dearest Winnie ... Entirely yours, Bertie"

  expect enter(edit game, ["send", "greet"])
    == "greet 1 Good morning Mr Tapp ... Must dash, W. Ottley (Miss) "
      + "greet 2 Dear Mr Tapp ... Kind regards, Winifred Ottley "
      + "greet 3 Dear Norbert ... Your friend, Winifred "
      + "greet 4 My dear Norbert ... Fondly, Winifred "
      + "greet 5 Darling Bertie ... All my love, Winnie"
}

test "the notes give away only what gossip and the letters have shown" {
  var game = Game.new(1)
  notes = enter(edit game, ["notes"])
  expect notes.contains("dancing loves loves") and notes.contains("mysteries loves ?")
  expect notes.count("loves") == 3 and notes.contains("moths ? ?")

  feeling = if post_of(game).story.loves(:winifred).has(:moths) { "loves" } else { "no" }
  expect enter(edit game, ["add Do you like moths?", "send", "notes"]).contains("moths ? {feeling}")
}

test "the notes keep what a reply has told, even if it's cut or burned" {
  var game = Game.new(1)
  _ = enter(edit game, [
    "2 I bake by the sea.",
    "3 Do you like moths?",
    "4 Is your bicycle adequate?",
  ])
  expect enter(edit game, ["notes"]).contains("moths ? ?")
  for line in ["send", "cut 2", "burn"] {
    notes = enter(edit game, [line, "notes"])
    expect notes.contains("moths ? loves") and notes.contains("bicycles ? ?")
  }
}

test "a reply that says no goes in the notes, beside each topic's first four keywords" {
  var game = Game.new(1)
  expect enter(edit game, ["2 Do you like the stars?", "send"])
    .contains("2. Since you mention it, I do not care for the stars, and never have,")

  asking = "2 Anyway, do you bake, or is that a thing, as my aunt says, that one cannot ask a man?"
  expect enter(edit game, [asking, "send"]).contains("2. I do not like baking.")
  expect enter(edit game, ["notes"]).starts_with(
    "Norbert Winifred words that count, among others "
      + "moths ? ? moth, caterpillar, cocoon, butterfly "
      + "the stars loves no star, comet, moon, planet "
      + "baking no ? baking, bake, baked, cake "
      + "the sea ? ? sea, seaside, beach, tide "
      + "mysteries loves loves mystery, mysteries, detective, murder "
      + "dancing loves loves dancing, dance, danced, waltz "
      + "gardening ? ? gardening, garden, rose, marrow "
      + "bicycles ? ? bicycle, bike, cycle, cycled "
      + "Norbert: warmth -3, suspicion 1 of 8 Winifred: warmth -2, suspicion 0 of 8"
  )

  // His reply is read like any other sentence.
  expect enter(edit game, ["send"]).contains("-3 She happens to love baking, and goes very quiet.")
}

test "the letters that can be reread are the ones that were read" {
  var game = Game.new(1)
  reply = enter(edit game, ["add Toast", "send", "add Kippers", "burn", "add Bacon", "letters"])
  expect reply.count("=== Letter") == 3 and reply.contains("7. Toast.")
  expect not reply.contains("Kippers") and not reply.contains("Bacon")
}

test "the rules say which questions are owed" {
  var game = Game.new(1)
  expect enter(edit game, ["rules"]).contains("each question that arrived on the turn before it")
}

test "the rules say when burning costs nothing" {
  var game = Game.new(1)
  expect enter(edit game, ["rules"]).contains("or when the held letter arrives that turn.")
}

test "the rules list the point for a love in an answer under WARMTH" {
  var game = Game.new(1)
  rules = enter(edit game, ["rules"])
  expect rules.cut_text("QUESTIONS.").0.contains("+1 Speaking up for it in the very sentence")
}

test "the opening and the rules tell of steps" {
  var game = Game.new(1)
  expect game.opening().lines
    .join(" ")
    .contains(
      "own voices.\"  \"Lengthen his sentences and shorten hers,\" says Aunt Hester, \"and they may "
        + "start to do it themselves. There will be no wedding until they do.\""
    )

  rules = enter(edit game, ["rules"])
  expect rules.contains("After two steps, 11 words a sentence from him, or 12 from her, rings true")
  expect rules.contains("A wedding takes 33 kept by each, and two steps from each.")
}

test "the help and the rules tell of rehearsing" {
  var game = Game.new(1)
  expect enter(edit game, ["help"])
    .contains("go rehearse see which letters would ring true at tea today notes")
  expect enter(edit game, ["rules"]).contains("Type rehearse")
}
