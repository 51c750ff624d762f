// Types the lines, and returns the reply to the last as one line.
fn Game.enter(edit self, lines: [Str]) -> Text {
  var reply = Page.new()
  for line in lines { reply = @respond(line) }
  reply.lines.join(" ").words().list().join(" ")
}

test "the reader gets the revised letter, and the next draft arrives" {
  var game = Game.new(1)
  reply = game.enter(["greet 2", "add Toast is nice", "send"])
  expect reply.contains("She lingers over \"Dear Miss Ottley\".")
  expect reply.contains("Letter 4 of 10: Winifred to Norbert")
  expect game.post.reader(:winifred).opened[1].letter.sentences.last() == "Toast is nice."
}

test "a slip is explained, and changes nothing" {
  var game = Game.new(1)
  _ = game.enter(["add Toast is nice"])
  before = copy game
  (line, explanation) = each(
    ("cut 99", "There is no sentence with that number."),
    ("send my regards", "That command goes on a line by itself."),
  )

  expect game.enter([line]) == explanation
  expect game == before
}

test "the game is over after the eighth revision" {
  var game = Game.new(1)
  _ = game.enter(["send"; 7])
  expect not game.is_over
  _ = game.enter(["send"])
  expect game.is_over
}

test "the aunts warn of just what the reader then notices" {
  var game = Game.new(1)
  difference = "greeting number 3 ('Dear Winifred'), where the one before had 1"
  warning = game.enter(["greet 3"])
  expect warning.contains("her suspicion to 1 of 8") and warning.ends_with(difference)
  report = game.enter(["send"])
  expect report.contains(difference) and report.contains("suspicion 1 of 8")
}

test "the aunts say what the letter amounts to" {
  var game = Game.new(1)
  expect game.enter(["add I see a tree. I hate moths. Do you swim?"]).contains(
    "It answers the question about the view, is rude about moths, asks about the sea and has 3 "
      + "sentences about drains."
  )
}

test "check sets the counts side by side" {
  var game = Game.new(1)
  expect game.enter(["cut 2", "check"]).contains("\"adequate\" 2 3 2-4 3 ")
}

test "the notes give away only what gossip and the letters have shown" {
  var game = Game.new(1)
  notes = game.enter(["notes"])
  expect notes.contains("dancing loves loves") and notes.contains("mysteries loves ?")
  expect notes.count("loves") == 3 and notes.contains("moths ? ?")

  feeling = if game.post.story.loves(:winifred).has(:moths) { "loves" } else { "no" }
  expect game.enter(["add Do you like moths?", "send", "notes"]).contains("moths ? {feeling}")
}

test "what a burned letter said makes no difference" {
  var game = Game.new(1), control = Game.new(1)
  reply = game.enter(["greet 5", "add Oh!!! Oh, oh, oh, oh!!!", "burn"])
  expect reply.contains("-2 Winifred waits by the door")
  expect reply == control.enter(["burn"]) and game == control
}
