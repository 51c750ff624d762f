// The helpers that type into a game, and the tests of taking turns. The other tests that type into
// one are in play/, with a file for each subject.

// Types the lines, and returns the reply to the last as one line.
pub fn enter(edit game: Game, lines: [Str]) -> Text {
  var reply = Page.new()
  for line in lines { reply = game.respond(line) }
  reply.lines.join(" ").words().list().join(" ")
}

// Makes each turn's changes and sends the letter, and returns the last reply.
pub fn send_each(edit game: Game, turns: [List<Text>]) -> Text {
  var reply = ""
  for changes in turns {
    for change in changes { _ = game.respond(change) }
    reply = enter(edit game, ["send"])
  }

  reply
}

// The tests in play/ can't see a Game's private fields, so they look through these two.
pub fn post_of(game: Game) -> read Correspondence { game.post }

pub fn letter_on_desk(game: Game) -> read Letter { game.desk.letter }

test "the reader gets the revised letter, and the next draft arrives" {
  var game = Game.new(1)
  reply = enter(edit game, ["greet 2", "add Toast is nice", "send"])
  expect reply.contains("She lingers over \"Dear Miss Ottley\".")
  expect reply.contains("Letter 4 of 10: Winifred to Norbert")
  expect game.post.reader(:winifred).opened[1].letter.sentences.last() == "Toast is nice."
}

test "the game is over after the eighth revision" {
  var game = Game.new(1)
  _ = enter(edit game, ["send"; 7])
  expect not game.is_over
  _ = enter(edit game, ["send"])
  expect game.is_over
}

test "what a burned letter said makes no difference" {
  var game = Game.new(1), control = Game.new(1)
  reply = enter(edit game, ["greet 5", "add Oh!!! Oh, oh, oh, oh!!!", "burn"])
  expect reply.contains("-2 Winifred waits by the door")
  expect reply == enter(edit control, ["burn"]) and game == control
}

test "a burn can lower its recipient's own greeting" {
  var game = Game.new(1)
  draft = enter(edit game, ["2 I dance by the window.", "3 My buns are adequate.", "send"])
  expect draft.contains("Winifred: warmth 12,") and draft.contains("Dear Mr Tapp,")
  expect enter(edit game, ["send", "burn"]).contains("Good morning Mr Tapp,")
}
