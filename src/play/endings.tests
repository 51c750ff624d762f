// Whole games, and the ending that each comes to.
import ../cast { Person }
import ../game { Game, enter, letter_on_desk, post_of, send_each }
import ../meeting
import ./samples { by_inches }

// Replaces the shop talk with an answer and two shared loves, and keeps the pet words. Each turn
// makes the greeting fonder, and the first two move the sentences' length. `extra` is added to
// Norbert's letters once more than before.
fn play_well(edit game: Game, extra: Str) -> Text {
  var reply = ""
  while not game.is_over {
    turn = (post_of(game).number() - 3) / 2
    story = post_of(game).story
    shared = story.loves(:norbert).filter(topic => story.loves(:winifred).has(topic))
    (one, other) = (shared[turn % 3].noun, shared[(turn + 1) % 3].noun)
    subject = if post_of(game).owed.is_empty() {
      "the post"
    } else {
      post_of(game).owed.map(question => question.subject).join(" and ")
    }

    (his_padding, her_padding) = if turn == 0 {
      ("", " and on about it, and one of these days I surely will")
    } else {
      (" until the office opens on Monday", "")
    }

    lines = match post_of(game).writer() {
      :norbert => [
        "I find {subject} adequate.",
        "I duly find {one} adequate.",
        "I find {other} adequate too.",
        "That is all for now as I have run out of ink and of paper{his_padding}{extra.repeat(turn + 1)}.",
      ]
      :winifred => [
        "Anyway, as to {subject}, I could go on{her_padding}!",
        "Anyway, I do adore {one}, and honestly, I think I always shall.",
        "Anyway, there is {other} too, which I mention, as you will understand!",
      ]
    }

    if post_of(game).steps(post_of(game).writer()) > 0 {
      _ = enter(edit game, ["cut {letter_on_desk(game).sentences.size}"])
    }

    while letter_on_desk(game).sentences.size > 2 { _ = enter(edit game, ["cut 2"]) }
    for line in reverse lines { _ = enter(edit game, ["after 1 {line}"]) }
    reply = enter(edit game, ["greet {turn + 2}", "send"])
  }

  reply
}

// Each turn's changes in a game of story 1 that never alters the length of a sentence by much.
const by_keywords: List<List<Text>> = [
  ["swap 2 drain = window", "swap 3 drain = dancing", "swap 4 grating = hat", "greet 2"],
  ["swap 2 umbrella = child", "swap 3 umbrella = dancing", "swap 4 umbrellas = mystery", "greet 2"],
  ["swap 2 culvert = colour", "swap 3 culvert = mystery", "swap 4 culvert = dancing", "greet 3"],
  [
    "swap 2 umbrellas = birthday",
    "swap 3 umbrella = dancing",
    "swap 4 umbrellas = mystery",
    "greet 3",
  ],
  ["swap 2 gutters = moth", "swap 3 gutters = dancing", "greet 4"],
  ["swap 2 umbrella = animal", "swap 3 umbrellas = moth", "swap 4 umbrellas = dancing", "greet 4"],
  [
    "swap 3 drains = afraid mystery",
    "swap 4 drains = breakfast",
    "swap 6 drainage = dancing",
    "greet 5",
  ],
  [
    "swap 2 umbrella = weather",
    "swap 3 umbrella = dancing",
    "swap 4 umbrella = mystery",
    "greet 5",
  ],
]

test "every story can end in a wedding" (story: Int) {
  var game = Game.new(story)
  expect play_well(edit game, "").contains("THE END: More Than Adequate")
}

test "voices that are changed by inches ring true, and end in a wedding" {
  var game = Game.new(1)
  report = send_each(edit game, by_inches[..6])
  expect report.contains("Norbert tries a long sentence on the blotter. (step 1 of 2) The postman")
  expect report.contains("on the blotter. (step 2 of 2) Norbert: warmth 33,")

  tea = send_each(edit game, by_inches[6..])
  expect tea.contains("+3 Her sentences are brisk") and not tea.contains("isn't you")
  expect tea.contains("7. Please pass the sugar. 8. Anyway, I meant to stop there,")
  expect tea.contains("as I am. 6. I duly stop. Your friend")
  expect tea.contains("the real Norbert: 39") and tea.contains("the real Winifred: 43")
  expect tea.contains(
    "(A courtship takes 14 warmth on both sides. A wedding takes 33, and two steps from each.) "
      + "THE END: More Than Adequate"
  )
}

test "a voice that drifts too far passes in the post, and costs the wedding at the table" {
  var game = Game.new(1)
  reply = play_well(edit game, ", yes, yes")
  expect post_of(game).reader(:winifred).opened.all(judgment => judgment.remarks.is_empty())
  expect reply.contains("That isn't you. It has 8 commas, where your note had 2.")
  expect post_of(game).steps(:norbert) == 2 and post_of(game).steps(:winifred) == 2
  expect reply.contains("THE END: Walking Out")
}

test "keywords and fond greetings, with no steps, end in a courtship" {
  var game = Game.new(1)
  expect send_each(edit game, by_keywords).contains("THE END: Walking Out")
  expect Person.all.all(writer => meeting.reckoning(post_of(game), writer).kept() >= 33)
}

test "letters that are left alone all ring true, and lead to Christmas cards" (story: Int) {
  var game = Game.new(story)
  reply = enter(edit game, ["send"; 8])
  expect not reply.contains("isn't you") and reply.contains("THE END: Christmas Cards")
}

test "burning everything still ends at the tea room" {
  var game = Game.new(1)
  expect enter(edit game, ["burn"; 8]).contains("THE END: Christmas Cards")
}

test "a fib is found out at tea, where even a denial can be the sentence that's quoted" {
  var game = Game.new(1)
  tea = send_each(edit game, [
    ["2 I bake at an adequate window."],
    [],
    ["2 I have never cycled."],
    [],
    ["2 My buns are adequate."],
    [],
    ["add Oh! Oh!"],
    [],
  ])

  expect tea.contains(
    "+1 Her warmth when she sat down. "
      + "\"Letter 1: 'My aunt says I must write.' That is you all over.\" "
      + "\"Letter 3: 'I bake at an adequate window.' Yes, that's you.\" "
      + "\"Letter 5: 'I have never cycled.' I can hear you saying it.\" "
      + "\"Letter 7: 'My buns are adequate.' Nobody else would have put it like that.\" "
      + "\"Letter 9: 'Your letter was duly received.' I would know you anywhere.\" "
      + "-8 \"And I am so glad about baking.\" Norbert looks entirely blank. "
      + "-2 She has not quite put the pencil away. Winifred's warmth for the real Norbert: -9"
  )

  expect tea.contains("THE END: Christmas Cards")
}

test "a reader whose warmth was for somebody else is in love with the letters" {
  var game = Game.new(1)
  tea = send_each(edit game, [
    ["greet 2", "2 I dance at an adequate window.", "3 My mysteries are adequate!"],
    [],
    ["greet 3", "2 My moths are an adequate green!", "3 I duly bake!", "4 I do!"],
    [],
    ["greet 4", "2 I dance adequate waltzes!", "3 I duly keep adequate moths!", "4 I do!"],
    [],
    [],
    [],
  ])

  expect tea.contains(
    "-9 \"Letter 5: 'My moths are an adequate green!' That isn't you. "
      + "It has 3 exclamation marks, where your note had 0.\" "
      + "-4 \"Letter 7: 'I dance adequate waltzes!' That isn't you. "
      + "It has greeting number 4 ('My dear Winifred'), where your note had 1. "
      + "It has 3 exclamation marks, where your note had 0.\""
  )

  expect tea.contains("+26 Her warmth") and tea.contains("the real Norbert: 4 ")
  expect tea.contains("\"I was so fond of whoever wrote these,\" says Winifred.")
  expect tea.contains("THE END: In Love with the Letters")
}

test "warmth that's kept on one side alone goes unclaimed" {
  var game = Game.new(1)
  _ = send_each(edit game, [
    ["greet 2", "2 I dance at an adequate window.", "3 My mysteries are adequate."],
    [],
    ["greet 2", "2 My moths are an adequate green."],
  ])

  tea = enter(edit game, ["send"; 5])
  expect tea.contains("the real Norbert: 15") and tea.contains("the real Winifred: -8")
  expect tea.contains("Winifred would gladly stay for another pot")
  expect tea.contains("THE END: Unclaimed")
}
