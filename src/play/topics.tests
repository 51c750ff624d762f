// What a letter is taken to say: praise, rudeness, denial or a question.
import ../game { Game, enter }

// The aunts' summary of Norbert's first draft in story 1, if its second sentence only does this.
fn summary_with(clause: Str) -> Text {
  "\"It doesn't answer the question about the view, {clause} and has 2 sentences about drains.\""
}

test "the aunts say what the letter amounts to" {
  var game = Game.new(1)
  expect enter(edit game, ["add I see a tree. I hate moths. Do you swim?"]).contains(
    "It answers the question about the view, is rude about moths, asks about the sea and has 3 "
      + "sentences about drains."
  )
}

test "the aunts know \"bored\" and \"churches\", but not \"may\"" {
  var game = Game.new(1)
  (sentence, clauses) = each(
    ("Dancing bored me.", "doesn't answer the question about the view, is rude about dancing"),
    (
      "I am never bored by dancing.",
      "doesn't answer the question about the view, speaks up for dancing",
    ),
    ("I see two churches.", "answers the question about the view"),
    ("It may be so.", "doesn't answer the question about the view"),
  )

  expect enter(edit game, ["2 {sentence}"])
    .contains("\"It {clauses} and has 2 sentences about drains.\"")
}

test "a \"no\" that's set off by a mark doesn't turn the rest of the sentence round" {
  var game = Game.new(1)
  (sentence, clause, warmth) = each(
    ("No, I love dancing.", "speaks up for dancing", 2),
    ("No - I love dancing.", "speaks up for dancing", 2),
    ("No, I hate dancing.", "is rude about dancing", -5),
    ("I have no cat; I love moths.", "speaks up for moths", 2),
    ("No, I do not much like dancing.", "is rude about dancing", -5),
    ("No, dancing is never dull.", "speaks up for dancing", 2),
  )

  expect enter(edit game, ["2 {sentence}"]).contains(summary_with(clause))
  expect enter(edit game, ["send"]).contains("Winifred: warmth {warmth},")
}

test "a denial earns nothing in the post, and is no fib at tea" {
  var game = Game.new(1)
  report = enter(edit game, ["1 I have never baked.", "send"])
  expect not report.contains("Baking") and report.contains("Winifred: warmth -3,")
  tea = enter(edit game, ["send"; 7])
  expect not tea.contains("so glad") and tea.contains("the real Norbert: -12")
}

test "a keyword after a negation counts in rudeness, in a question, or if anything comes between" {
  var game = Game.new(1)
  (sentence, clause) = each(
    ("I don't dance, I hate it.", "is rude about dancing"),
    ("Do you not dance?", "asks about dancing"),
    ("No, dancing is adequate.", "speaks up for dancing"),
    ("I never stop dancing.", "speaks up for dancing"),
  )

  expect enter(edit game, ["2 {sentence}"]).contains(summary_with(clause))
}

test "a negation hides no answer and no shop talk" {
  var game = Game.new(1)
  expect enter(edit game, ["2 I have no window and no drains."])
    .contains("\"It answers the question about the view and has 3 sentences about drains.\"")
}

test "a denied keyword takes no place among the topics, and works no love into an answer" {
  var game = Game.new(1)
  expect enter(edit game, ["2 I never dance by the window.", "3 My buns and waltzes are adequate."])
    .contains(
      "\"It answers the question about the view, speaks up for baking and speaks up for dancing.\""
    )

  report = enter(edit game, ["send"])
  expect not report.contains("underlines") and report.contains("Winifred: warmth 11,")
}

test "a rude question outweighs praise, and takes the point for a love in an answer" {
  var game = Game.new(1)
  report = enter(edit game, ["2 I dance by the window.", "3 Why is dancing so dull?", "send"])
  expect report.contains("-3 She happens to love dancing")
    and report.contains("Winifred: warmth 0,")
  expect report.contains("I have a great weakness for dancing")
}

test "a question is rude only for a word of scorn that no negation reaches" {
  var game = Game.new(1)
  (sentence, clause) = each(
    ("I hate dancing, don't you?", "is rude about dancing"),
    ("Isn't dancing dull?", "asks about dancing"),
    ("Don't you love dancing?", "asks about dancing"),
  )

  expect enter(edit game, ["2 {sentence}"]).contains(summary_with(clause))
}

test "a false love that ends in a question is no fib" {
  var game = Game.new(1)
  expect enter(edit game, ["1 I love baking, don't you?", "send"]).contains("+1 She loves baking")
  expect enter(edit game, ["send"; 7]).contains("the real Norbert: -11")
}
