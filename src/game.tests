// Types the lines, and returns the reply to the last as one line.
fn Game.enter(edit self, lines: [Str]) -> Text {
  var reply = Page.new()
  for line in lines { reply = @respond(line) }
  reply.lines.join(" ").words().list().join(" ")
}

test "the reader gets the revised letter, and the next draft arrives" {
  var game = Game.new(1)
  reply = game.enter(["greet 2", "add Toast is nice", "send"])
  expect reply.contains("She lingers over \"Dear Miss Ottley\".")
  expect reply.contains("Letter 4 of 10: Winifred to Norbert")
  expect game.post.reader(:winifred).opened[1].letter.sentences.last() == "Toast is nice."
}

test "a slip is explained, and changes nothing" {
  var game = Game.new(1)
  _ = game.enter(["add Toast is nice"])
  before = copy game
  (line, explanation) = each(
    ("cut 99", "There is no sentence with that number."),
    ("send my regards", "That command goes on a line by itself."),
  )

  expect game.enter([line]) == explanation
  expect game == before
}

test "the game is over after the eighth revision" {
  var game = Game.new(1)
  _ = game.enter(["send"; 7])
  expect not game.is_over
  _ = game.enter(["send"])
  expect game.is_over
}
