import ./cast { Person }
import ./meeting
import ./play/samples {
  add_postman, add_silence, add_wall, add_waltz, by_inches, her_step, norbert_at_first,
  nothing_for_norbert, nothing_for_winifred, ringing_true, underlined, winifred_after,
}

// Types the lines, and returns the reply to the last as one line.
pub fn enter(edit game: Game, lines: [Str]) -> Text {
  var reply = Page.new()
  for line in lines { reply = game.respond(line) }
  reply.lines.join(" ").words().list().join(" ")
}

// Makes each turn's changes and sends the letter, and returns the last reply.
pub fn send_each(edit game: Game, turns: [List<Text>]) -> Text {
  var reply = ""
  for changes in turns {
    for change in changes { _ = game.respond(change) }
    reply = enter(edit game, ["send"])
  }

  reply
}

pub fn post_of(game: Game) -> read Correspondence { game.post }

test "the reader gets the revised letter, and the next draft arrives" {
  var game = Game.new(1)
  reply = enter(edit game, ["greet 2", "add Toast is nice", "send"])
  expect reply.contains("She lingers over \"Dear Miss Ottley\".")
  expect reply.contains("Letter 4 of 10: Winifred to Norbert")
  expect game.post.reader(:winifred).opened[1].letter.sentences.last() == "Toast is nice."
}

test "the game is over after the eighth revision" {
  var game = Game.new(1)
  _ = enter(edit game, ["send"; 7])
  expect not game.is_over
  _ = enter(edit game, ["send"])
  expect game.is_over
}

test "the rules say which questions are owed" {
  var game = Game.new(1)
  expect enter(edit game, ["rules"]).contains("each question that arrived on the turn before it")
}

test "the notes give away only what gossip and the letters have shown" {
  var game = Game.new(1)
  notes = enter(edit game, ["notes"])
  expect notes.contains("dancing loves loves") and notes.contains("mysteries loves ?")
  expect notes.count("loves") == 3 and notes.contains("moths ? ?")

  feeling = if game.post.story.loves(:winifred).has(:moths) { "loves" } else { "no" }
  expect enter(edit game, ["add Do you like moths?", "send", "notes"]).contains("moths ? {feeling}")
}

test "what a burned letter said makes no difference" {
  var game = Game.new(1), control = Game.new(1)
  reply = enter(edit game, ["greet 5", "add Oh!!! Oh, oh, oh, oh!!!", "burn"])
  expect reply.contains("-2 Winifred waits by the door")
  expect reply == enter(edit control, ["burn"]) and game == control
}

test "letters that are left alone all ring true, and lead to Christmas cards" (story: Int) {
  var game = Game.new(story)
  reply = enter(edit game, ["send"; 8])
  expect not reply.contains("isn't you") and reply.contains("THE END: Christmas Cards")
}

test "burning everything still ends at the tea room" {
  var game = Game.new(1)
  expect enter(edit game, ["burn"; 8]).contains("THE END: Christmas Cards")
}

// Replaces the shop talk with an answer and two shared loves, and keeps the pet words. Each turn
// makes the greeting fonder, and the first two move the sentences' length. `extra` is added to
// Norbert's letters once more than before.
fn Game.play_well(edit self, extra: Str) -> Text {
  var reply = ""
  while not @is_over {
    turn = (@post.number() - 3) / 2
    story = @post.story
    shared = story.loves(:norbert).filter(topic => story.loves(:winifred).has(topic))
    (one, other) = (shared[turn % 3].noun, shared[(turn + 1) % 3].noun)
    subject = if @post.owed.is_empty() {
      "the post"
    } else {
      @post.owed.map(question => question.subject).join(" and ")
    }

    (his_padding, her_padding) = if turn == 0 {
      ("", " and on about it, and one of these days I surely will")
    } else {
      (" until the office opens on Monday", "")
    }

    lines = match @post.writer() {
      :norbert => [
        "I find {subject} adequate.",
        "I duly find {one} adequate.",
        "I find {other} adequate too.",
        "That is all for now as I have run out of ink and of paper{his_padding}{extra.repeat(turn + 1)}.",
      ]
      :winifred => [
        "Anyway, as to {subject}, I could go on{her_padding}!",
        "Anyway, I do adore {one}, and honestly, I think I always shall.",
        "Anyway, there is {other} too, which I mention, as you will understand!",
      ]
    }

    if @post.steps(@post.writer()) > 0 {
      _ = enter(edit self, ["cut {@desk.letter.sentences.size}"])
    }

    while @desk.letter.sentences.size > 2 { _ = enter(edit self, ["cut 2"]) }
    for line in reverse lines { _ = enter(edit self, ["after 1 {line}"]) }
    reply = enter(edit self, ["greet {turn + 2}", "send"])
  }

  reply
}

test "every story can end in a wedding" (story: Int) {
  var game = Game.new(story)
  expect game.play_well("").contains("THE END: More Than Adequate")
}

test "a voice that drifts too far passes in the post, and costs the wedding at the table" {
  var game = Game.new(1)
  reply = game.play_well(", yes, yes")
  expect game.post.reader(:winifred).opened.all(judgment => judgment.remarks.is_empty())
  expect reply.contains("That isn't you. It has 8 commas, where your note had 2.")
  expect game.post.steps(:norbert) == 2 and game.post.steps(:winifred) == 2
  expect reply.contains("THE END: Walking Out")
}

test "the letters that can be reread are the ones that were read" {
  var game = Game.new(1)
  reply = enter(edit game, ["add Toast", "send", "add Kippers", "burn", "add Bacon", "letters"])
  expect reply.count("=== Letter") == 3 and reply.contains("7. Toast.")
  expect not reply.contains("Kippers") and not reply.contains("Bacon")
}

test "looking things up changes nothing" {
  var game = Game.new(1)
  reply = enter(edit game, [
    each("show", "greet", "check", "rehearse", "notes", "letters", "rules", "help"),
  ])
  expect not reply.is_empty() and game == Game.new(1)
}

test "each of two steps is told after the letter that brings it, and there's no third" {
  var game = Game.new(1)
  expect not enter(edit game, [add_wall, "send"]).contains("blotter")
  expect enter(edit game, ["send", add_waltz, "send"]).contains("{her_step(1)} Winifred: warmth 3,")
  expect enter(edit game, ["send", add_postman, "send"])
    .contains("{her_step(2)} Winifred: warmth 2,")
  expect enter(edit game, ["send", add_silence, "send"])
    .contains("long enough to sit down in. It sounds just like Norbert. Winifred: warmth")
}

test "a letter that draws a remark brings no step, and nor does one that's burned" {
  var game = Game.new(1)
  report = enter(edit game, [add_postman, "send"])
  expect report.contains("sit down in. Then she frowns") and not report.contains("blotter")
  expect not enter(edit game, ["send", add_waltz, "burn"]).contains("blotter")
  expect game.post.steps(:winifred) == 0
}

test "the new sentence is counted and cut like any other, and reset restores it" {
  var game = Game.new(1)
  ending = "6. I could go on, but that seems adequate. Must dash"
  expect enter(edit game, [add_wall, "send", "send", add_waltz, "send"]).contains(ending)
  expect enter(edit game, ["cut 6"]).contains("as a rule? Must dash")
  counts = enter(edit game, ["check"])
  expect counts.contains(
    "sentences 5 5, 5 3-7 6 words a sentence 20 20, 20 17-23 18 commas 15 15, 16 11-20 16"
  )
  expect counts.contains("\"adequate\" 0 0, 0 0-1 1")
  expect enter(edit game, ["reset"]).contains(ending)

  // Letter 6 is in the flood when she takes her second step, and arrives as it was sent.
  expect enter(edit game, ["send", add_postman, "send"])
    .contains("hers is me? 6. I duly stop. Must dash")
  letters = enter(edit game, ["send", "letters"])
  expect letters.count(ending) == 1 and letters.count("I duly stop.") == 1
}

test "voices that are changed by inches ring true, and end in a wedding" {
  var game = Game.new(1)
  report = send_each(edit game, by_inches[..6])
  expect report.contains("Norbert tries a long sentence on the blotter. (step 1 of 2) The postman")
  expect report.contains("on the blotter. (step 2 of 2) Norbert: warmth 33,")

  tea = send_each(edit game, by_inches[6..])
  expect tea.contains("+3 Her sentences are brisk") and not tea.contains("isn't you")
  expect tea.contains("7. Please pass the sugar. 8. Anyway, I meant to stop there,")
  expect tea.contains("as I am. 6. I duly stop. Your friend")
  expect tea.contains("the real Norbert: 39") and tea.contains("the real Winifred: 43")
  expect tea.contains(
    "(A courtship takes 14 warmth on both sides. A wedding takes 33, and two steps from each.) "
      + "THE END: More Than Adequate"
  )
}

const by_keywords: List<List<Text>> = [
  ["swap 2 drain = window", "swap 3 drain = dancing", "swap 4 grating = hat", "greet 2"],
  ["swap 2 umbrella = child", "swap 3 umbrella = dancing", "swap 4 umbrellas = mystery", "greet 2"],
  ["swap 2 culvert = colour", "swap 3 culvert = mystery", "swap 4 culvert = dancing", "greet 3"],
  [
    "swap 2 umbrellas = birthday",
    "swap 3 umbrella = dancing",
    "swap 4 umbrellas = mystery",
    "greet 3",
  ],
  ["swap 2 gutters = moth", "swap 3 gutters = dancing", "greet 4"],
  ["swap 2 umbrella = animal", "swap 3 umbrellas = moth", "swap 4 umbrellas = dancing", "greet 4"],
  [
    "swap 3 drains = afraid mystery",
    "swap 4 drains = breakfast",
    "swap 6 drainage = dancing",
    "greet 5",
  ],
  [
    "swap 2 umbrella = weather",
    "swap 3 umbrella = dancing",
    "swap 4 umbrella = mystery",
    "greet 5",
  ],
]

test "keywords and fond greetings, with no steps, end in a courtship" {
  var game = Game.new(1)
  expect send_each(edit game, by_keywords).contains("THE END: Walking Out")
  expect Person.all.all(writer => meeting.reckoning(game.post, writer).kept() >= 33)
}

test "letter 10 brings a step in time for the note" {
  var game = Game.new(1)
  _ = enter(edit game, ["send"; 5])
  expect not enter(edit game, ["add I stop.", "send"]).contains("blotter")
  tea = enter(edit game, ["send", "add I stop. I do.", "send"])
  expect tea.contains("Norbert tries a long sentence on the blotter. (step 1 of 2)")
  expect tea.contains("Please pass the sugar. 8. Anyway, there is room for one more line")
}

test "the opening and the rules tell of steps" {
  var game = Game.new(1)
  expect game.opening().lines
    .join(" ")
    .contains(
      "own voices.\"  \"Lengthen his sentences and shorten hers,\" says Aunt Hester, \"and they may "
        + "start to do it themselves. There will be no wedding until they do.\""
    )

  rules = enter(edit game, ["rules"])
  expect rules.contains("After two steps, 11 words a sentence from him, or 12 from her, rings true")
  expect rules.contains("A wedding takes 33 kept by each, and two steps from each.")
}

test "a rehearsal gives each difference in the letter on the desk, as it stands" {
  var game = Game.new(1)
  expect enter(edit game, ["rehearse"]).contains("Letter 3 (on the desk) would ring true.")
  _ = enter(edit game, ["greet 4", "add Oh! Oh! Oh!"])
  expect game.respond("rehearse").lines.join("\n") == """
    Norbert has taken 0 of 2 steps. At tea today, his note would have an average
    of 5 words a sentence.
           Letter 1 would ring true.
        ?  Letter 3 (on the desk) would not ring true. It has greeting number 4
           ('My dear Winifred'), where his note would have 1. It has 3 exclamation
           marks, where his note would have 0.

    Winifred has taken 0 of 2 steps. At tea today, her note would have an average
    of 21 words a sentence.
           Letter 2 would ring true.

    """
}

test "a rehearsal leaves out a burned letter" {
  var game = Game.new(each(1, 2))
  expect enter(edit game, [add_postman, "send", "send", add_waltz, "burn", "rehearse"])
    == "{norbert_at_first} {ringing_true(["1", "3"])} "
      + "{winifred_after(0, 21)} {ringing_true(["2", "4", "6 (on the desk)"])}"
}

test "a letter that wouldn't ring true today may do so after its writer's steps" {
  var game = Game.new(1)
  _ = send_each(edit game, by_inches[..4])
  for change in by_inches[4] { _ = game.respond(change) }
  early = enter(edit game, ["rehearse"])
  expect early.contains(
    "? Letter 7 (on the desk) would not ring true. It has an average of 11 words a sentence, where "
      + "his note would have 5. {winifred_after(1, 19)}"
  )

  _ = enter(edit game, ["send"])
  _ = send_each(edit game, by_inches[5..7])
  late = enter(edit game, ["rehearse"])
  expect late.contains("2 of 2 steps. At tea today, his note would have an average of 7 words")
  expect late.contains("Letter 7 would ring true.")
}

test "the help and the rules tell of rehearsing" {
  var game = Game.new(1)
  expect enter(edit game, ["help"])
    .contains("go rehearse see which letters would ring true at tea today notes")
  expect enter(edit game, ["rules"]).contains("Type rehearse")
}

test "the rules list the point for a love in an answer under WARMTH" {
  var game = Game.new(1)
  rules = enter(edit game, ["rules"])
  expect rules.cut_text("QUESTIONS.").0.contains("+1 Speaking up for it in the very sentence")
}

test "each letter can earn the point for a love in an answer, and the aunts don't mention it" {
  var game = Game.new(1)
  expect enter(edit game, ["greet 2", "2 My window overlooks an adequate dance hall."]).contains(
    "\"It answers the question about the view, speaks up for dancing and has 2 sentences about "
      + "drains.\""
  )

  expect enter(edit game, ["send"])
    .contains("hatstand. {underlined("dancing", "She")} -1 2 sentences")
  apart = enter(edit game, [
    "2 Anyway, I was a small child, all knees, and not much has changed since!",
    "3 Anyway, I do love a good murder, though honestly, only in books and never on the premises.",
    "send",
  ])
  expect not apart.contains("underlines") and apart.contains("Norbert: warmth 7,")

  again = enter(edit game, ["2 Green is an adequate colour for dancing.", "send"])
  expect again.contains("their subject. {underlined("dancing", "She")}")
  expect again.contains("Winifred: warmth 12,") and again.contains("Dear Mr Tapp,")
}

test "there's no point for a topic that isn't loved, is in a question or is scorned later" {
  var game = Game.new(1)
  turns: List<List<Text>> = [
    ["2 My window shows an adequate moon."],
    [
      "2 Anyway, was there ever a child, however small, who did not want to go dancing?",
      "3 Anyway, I liked school well enough, but honestly, it took up a great deal of the day.",
      "4 Anyway, I can waltz, and I can tango, and I have been known to do both at once!",
    ],
    ["2 Brown is an adequate colour for moths.", "3 I duly hate moths."],
  ]

  for changes in turns {
    expect not send_each(edit game, [changes]).contains("underlines")
  }
}

test "the point goes to the letter's first topic, and not to a third or an answer that isn't owed" {
  var game = Game.new(1)
  turns: List<List<Text>> = [
    ["2 I have read an adequate mystery.", "3 My window is adequate for dancing or murder."],
    [
      "2 Anyway, I do love a waltz, and a murder, and if possible in that order!",
      "3 Anyway, as a child, honestly, I was so often at the lamp that they took me for a moth.",
    ],
    ["2 Green is an adequate colour.", "3 My window duly admits moths."],
  ]

  expect send_each(edit game, turns[..1])
    .contains("hatstand. {underlined("mysteries", "She")} It sounds")
  for changes in turns[1..] {
    expect not send_each(edit game, [changes]).contains("underlines")
  }
}

test "the point is kept at the meeting, unless its letter doesn't ring true" {
  var game = Game.new(2)
  tea = send_each(edit game, [
    ["greet 2", "2 As a boy I kept an adequate moth.", "3 My marrow is adequate."],
    [
      "greet 2",
      "2 Anyway, we have had rain, and more rain, which the roses take as a personal compliment!",
    ],
    ["greet 2", "2 I fear my dahlias are not adequate.", "3 The moths duly send regards."],
    ["greet 2", "2 Anyway, a moth was handed in, and nobody has claimed him, so I have!"],
    [
      "greet 3",
      "2 I was born at an adequate seaside.",
      "3 It was, I recall, wet, cold, large, and adequate.",
    ],
    [
      "greet 3",
      "2 Anyway, I have a grey cat, who sits in the garden, mostly on the things that are coming up!",
    ],
    ["3 My window faces the sea."],
    ["2 Anyway, I have toast, but I should like it better on a beach, even with the sand!"],
  ])

  expect tea.contains(underlined("the sea", "He"))
  expect tea.contains("+34 Her warmth") and tea.contains("-9 \"Letter 7:")
  expect tea.contains("the real Norbert: 25")
  expect tea.contains("+28 His warmth") and tea.contains("the real Winifred: 28")
}

test "the notes keep what a reply has told, even if it's cut or burned" {
  var game = Game.new(1)
  _ = enter(edit game, [
    "2 I bake by the sea.",
    "3 Do you like moths?",
    "4 Is your bicycle adequate?",
  ])
  expect enter(edit game, ["notes"]).contains("moths ? ?")
  for line in ["send", "cut 2", "burn"] {
    notes = enter(edit game, [line, "notes"])
    expect notes.contains("moths ? loves") and notes.contains("bicycles ? ?")
  }
}

test "a burn can lower its recipient's own greeting" {
  var game = Game.new(1)
  draft = enter(edit game, ["2 I dance by the window.", "3 My buns are adequate.", "send"])
  expect draft.contains("Winifred: warmth 12,") and draft.contains("Dear Mr Tapp,")
  expect enter(edit game, ["send", "burn"]).contains("Good morning Mr Tapp,")
}
