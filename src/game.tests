import ./cast { Person }
import ./meeting
import ./play/samples {
  add_postman, add_silence, add_wall, add_waltz, by_inches, her_step, norbert_at_first,
  nothing_for_norbert, nothing_for_winifred, ringing_true, underlined, winifred_after,
}

// Types the lines, and returns the reply to the last as one line.
pub fn enter(edit game: Game, lines: [Str]) -> Text {
  var reply = Page.new()
  for line in lines { reply = game.respond(line) }
  reply.lines.join(" ").words().list().join(" ")
}

// Makes each turn's changes and sends the letter, and returns the last reply.
pub fn send_each(edit game: Game, turns: [List<Text>]) -> Text {
  var reply = ""
  for changes in turns {
    for change in changes { _ = game.respond(change) }
    reply = enter(edit game, ["send"])
  }

  reply
}

pub fn post_of(game: Game) -> read Correspondence { game.post }

test "the reader gets the revised letter, and the next draft arrives" {
  var game = Game.new(1)
  reply = enter(edit game, ["greet 2", "add Toast is nice", "send"])
  expect reply.contains("She lingers over \"Dear Miss Ottley\".")
  expect reply.contains("Letter 4 of 10: Winifred to Norbert")
  expect game.post.reader(:winifred).opened[1].letter.sentences.last() == "Toast is nice."
}

test "the game is over after the eighth revision" {
  var game = Game.new(1)
  _ = enter(edit game, ["send"; 7])
  expect not game.is_over
  _ = enter(edit game, ["send"])
  expect game.is_over
}

test "the rules say which questions are owed" {
  var game = Game.new(1)
  expect enter(edit game, ["rules"]).contains("each question that arrived on the turn before it")
}

test "the notes give away only what gossip and the letters have shown" {
  var game = Game.new(1)
  notes = enter(edit game, ["notes"])
  expect notes.contains("dancing loves loves") and notes.contains("mysteries loves ?")
  expect notes.count("loves") == 3 and notes.contains("moths ? ?")

  feeling = if game.post.story.loves(:winifred).has(:moths) { "loves" } else { "no" }
  expect enter(edit game, ["add Do you like moths?", "send", "notes"]).contains("moths ? {feeling}")
}

test "what a burned letter said makes no difference" {
  var game = Game.new(1), control = Game.new(1)
  reply = enter(edit game, ["greet 5", "add Oh!!! Oh, oh, oh, oh!!!", "burn"])
  expect reply.contains("-2 Winifred waits by the door")
  expect reply == enter(edit control, ["burn"]) and game == control
}

test "letters that are left alone all ring true, and lead to Christmas cards" (story: Int) {
  var game = Game.new(story)
  reply = enter(edit game, ["send"; 8])
  expect not reply.contains("isn't you") and reply.contains("THE END: Christmas Cards")
}

test "burning everything still ends at the tea room" {
  var game = Game.new(1)
  expect enter(edit game, ["burn"; 8]).contains("THE END: Christmas Cards")
}

// Replaces the shop talk with an answer and two shared loves, and keeps the pet words. Each turn
// makes the greeting fonder, and the first two move the sentences' length. `extra` is added to
// Norbert's letters once more than before.
fn Game.play_well(edit self, extra: Str) -> Text {
  var reply = ""
  while not @is_over {
    turn = (@post.number() - 3) / 2
    story = @post.story
    shared = story.loves(:norbert).filter(topic => story.loves(:winifred).has(topic))
    (one, other) = (shared[turn % 3].noun, shared[(turn + 1) % 3].noun)
    subject = if @post.owed.is_empty() {
      "the post"
    } else {
      @post.owed.map(question => question.subject).join(" and ")
    }

    (his_padding, her_padding) = if turn == 0 {
      ("", " and on about it, and one of these days I surely will")
    } else {
      (" until the office opens on Monday", "")
    }

    lines = match @post.writer() {
      :norbert => [
        "I find {subject} adequate.",
        "I duly find {one} adequate.",
        "I find {other} adequate too.",
        "That is all for now as I have run out of ink and of paper{his_padding}{extra.repeat(turn + 1)}.",
      ]
      :winifred => [
        "Anyway, as to {subject}, I could go on{her_padding}!",
        "Anyway, I do adore {one}, and honestly, I think I always shall.",
        "Anyway, there is {other} too, which I mention, as you will understand!",
      ]
    }

    if @post.steps(@post.writer()) > 0 {
      _ = enter(edit self, ["cut {@desk.letter.sentences.size}"])
    }

    while @desk.letter.sentences.size > 2 { _ = enter(edit self, ["cut 2"]) }
    for line in reverse lines { _ = enter(edit self, ["after 1 {line}"]) }
    reply = enter(edit self, ["greet {turn + 2}", "send"])
  }

  reply
}

test "every story can end in a wedding" (story: Int) {
  var game = Game.new(story)
  expect game.play_well("").contains("THE END: More Than Adequate")
}

test "a voice that drifts too far passes in the post, and costs the wedding at the table" {
  var game = Game.new(1)
  reply = game.play_well(", yes, yes")
  expect game.post.reader(:winifred).opened.all(judgment => judgment.remarks.is_empty())
  expect reply.contains("That isn't you. It has 8 commas, where your note had 2.")
  expect game.post.steps(:norbert) == 2 and game.post.steps(:winifred) == 2
  expect reply.contains("THE END: Walking Out")
}

test "the letters that can be reread are the ones that were read" {
  var game = Game.new(1)
  reply = enter(edit game, ["add Toast", "send", "add Kippers", "burn", "add Bacon", "letters"])
  expect reply.count("=== Letter") == 3 and reply.contains("7. Toast.")
  expect not reply.contains("Kippers") and not reply.contains("Bacon")
}

test "looking things up changes nothing" {
  var game = Game.new(1)
  reply = enter(edit game, [
    each("show", "greet", "check", "rehearse", "notes", "letters", "rules", "help"),
  ])
  expect not reply.is_empty() and game == Game.new(1)
}

test "voices that are changed by inches ring true, and end in a wedding" {
  var game = Game.new(1)
  report = send_each(edit game, by_inches[..6])
  expect report.contains("Norbert tries a long sentence on the blotter. (step 1 of 2) The postman")
  expect report.contains("on the blotter. (step 2 of 2) Norbert: warmth 33,")

  tea = send_each(edit game, by_inches[6..])
  expect tea.contains("+3 Her sentences are brisk") and not tea.contains("isn't you")
  expect tea.contains("7. Please pass the sugar. 8. Anyway, I meant to stop there,")
  expect tea.contains("as I am. 6. I duly stop. Your friend")
  expect tea.contains("the real Norbert: 39") and tea.contains("the real Winifred: 43")
  expect tea.contains(
    "(A courtship takes 14 warmth on both sides. A wedding takes 33, and two steps from each.) "
      + "THE END: More Than Adequate"
  )
}

const by_keywords: List<List<Text>> = [
  ["swap 2 drain = window", "swap 3 drain = dancing", "swap 4 grating = hat", "greet 2"],
  ["swap 2 umbrella = child", "swap 3 umbrella = dancing", "swap 4 umbrellas = mystery", "greet 2"],
  ["swap 2 culvert = colour", "swap 3 culvert = mystery", "swap 4 culvert = dancing", "greet 3"],
  [
    "swap 2 umbrellas = birthday",
    "swap 3 umbrella = dancing",
    "swap 4 umbrellas = mystery",
    "greet 3",
  ],
  ["swap 2 gutters = moth", "swap 3 gutters = dancing", "greet 4"],
  ["swap 2 umbrella = animal", "swap 3 umbrellas = moth", "swap 4 umbrellas = dancing", "greet 4"],
  [
    "swap 3 drains = afraid mystery",
    "swap 4 drains = breakfast",
    "swap 6 drainage = dancing",
    "greet 5",
  ],
  [
    "swap 2 umbrella = weather",
    "swap 3 umbrella = dancing",
    "swap 4 umbrella = mystery",
    "greet 5",
  ],
]

test "keywords and fond greetings, with no steps, end in a courtship" {
  var game = Game.new(1)
  expect send_each(edit game, by_keywords).contains("THE END: Walking Out")
  expect Person.all.all(writer => meeting.reckoning(game.post, writer).kept() >= 33)
}

test "the opening and the rules tell of steps" {
  var game = Game.new(1)
  expect game.opening().lines
    .join(" ")
    .contains(
      "own voices.\"  \"Lengthen his sentences and shorten hers,\" says Aunt Hester, \"and they may "
        + "start to do it themselves. There will be no wedding until they do.\""
    )

  rules = enter(edit game, ["rules"])
  expect rules.contains("After two steps, 11 words a sentence from him, or 12 from her, rings true")
  expect rules.contains("A wedding takes 33 kept by each, and two steps from each.")
}

test "the help and the rules tell of rehearsing" {
  var game = Game.new(1)
  expect enter(edit game, ["help"])
    .contains("go rehearse see which letters would ring true at tea today notes")
  expect enter(edit game, ["rules"]).contains("Type rehearse")
}

test "the rules list the point for a love in an answer under WARMTH" {
  var game = Game.new(1)
  rules = enter(edit game, ["rules"])
  expect rules.cut_text("QUESTIONS.").0.contains("+1 Speaking up for it in the very sentence")
}

test "the notes keep what a reply has told, even if it's cut or burned" {
  var game = Game.new(1)
  _ = enter(edit game, [
    "2 I bake by the sea.",
    "3 Do you like moths?",
    "4 Is your bicycle adequate?",
  ])
  expect enter(edit game, ["notes"]).contains("moths ? ?")
  for line in ["send", "cut 2", "burn"] {
    notes = enter(edit game, [line, "notes"])
    expect notes.contains("moths ? loves") and notes.contains("bicycles ? ?")
  }
}

test "a burn can lower its recipient's own greeting" {
  var game = Game.new(1)
  draft = enter(edit game, ["2 I dance by the window.", "3 My buns are adequate.", "send"])
  expect draft.contains("Winifred: warmth 12,") and draft.contains("Dear Mr Tapp,")
  expect enter(edit game, ["send", "burn"]).contains("Good morning Mr Tapp,")
}
