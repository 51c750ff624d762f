// Plays both sides of whole games by typing commands, and compares what's printed with the model.
import random
import ./cast { Person }
import ./drafts { Mood }
import ./game { Game }
import ./gist { Question, Stance, Topic }
import ./model { Content, Model, Saying, Summary, Trait, drafted }
import ./pencil { pencil_counts, printed_sentences }
import ./story { Story }

type Fate = rewritten | left_alone | burned
type Treatment = stated | asked | missing
type Sayings = List<Saying> where it.size <= 4
type Few = Int where 0 <= it <= 3
type Step = Int where -9 <= it <= 9
type Shifts = List<(Trait, Step)> where it.size <= 5

// What the player does with one letter. The shifts last into the writer's later letters, so that a
// voice can drift. `subjects` says how it treats the questions in its own draft, and in the other
// writer's last draft and the one before that, whether or not those arrived.
data Plan { fate: Fate, subjects: [Treatment; 3], sayings: Sayings, shop_talk: Few, shifts: Shifts }

const attentive: [Treatment; 3] = [:asked, :stated, :stated]

fn Plan.content(self, story: Story, number: Int) -> Content {
  var content = Content { stated: [], asked: [], sayings: @sayings, shop_talk: @shop_talk }
  for at, earlier in [0, 1, 3] {
    questions = drafted(story, number - earlier)
    if @subjects[at] is :stated { content.stated += questions }
    if @subjects[at] is :asked { content.asked += questions }
  }

  content
}

fn shift(edit voice: List<Int>, shifts: Shifts) {
  for (habit, step) in shifts {
    count = voice[Int(habit)] + step
    voice[Int(habit)] = if habit is :greeting { count.clamp(1, 5) } else { max(count, 0) }
  }
}

// Writes a letter that says what's planned, and comes as near to the voice's counts as it can.
fn compose(content: Content, writer: Person, voice: [Int]) -> Text {
  var sentences = List<Text>()
  for (questions, stop) in [(content.stated, "."), (content.asked, "?")] {
    subjects = questions.map(question => question.subject).join(" and ")
    if not subjects.is_empty() { sentences.push("And {subjects}{stop}") }
  }

  sentences += content.sayings.map(saying => {
    also = if saying.subject is some(question) { " and {question.subject}" } else { "" }
    match saying.stance {
      :tells => "I like {saying.topic.noun}{also}."
      :asks => "And {saying.topic.noun}{also}?"
      :scorns if saying.is_scorn_asked => "Who hates {saying.topic.noun}{also}?"
      :scorns => "I never liked {saying.topic.noun}{also}."
    }
  })

  sentences.grow_by(content.shop_talk, if writer is :norbert { "Drains." } else { "Umbrellas." })
  while sentences.size + 1 < voice[Int(Trait.sentences)] { sentences.push("Well.") }

  var body = "{sentences.join(" ")} So"
  for habit in [Trait.adequate, :duly, :anyway, :honestly] {
    body.add(" {habit.name}".repeat(voice[Int(habit)]))
  }

  missing_words = voice[Int(Trait.sentence_length)] * (sentences.size + 1) - body.words().count()
  body.add(" so".repeat(max(missing_words, 0)))
  for (habit, mark) in [(Trait.commas, ","), (:asides, ";"), (:exclamations, "!")] {
    body.add(mark.repeat(voice[Int(habit)]))
  }

  body
}

// Counts each Trait in the letter that the lines begin with.
fn counts_in(lines: [Text], writer: Person) -> List<Int> {
  greeting = [1, 2, 3, 4, 5].filter(number => lines[0].trim() == "{cast.greeting(writer, number)},")
  greeting + pencil_counts(printed_sentences(lines))
}

fn lines_under(heading: Str, lines: [Text]) -> [Text] {
  at = lines.find_where(line => line.starts_with("=== {heading}")) else panic("no such heading")
  lines[at + 2..]
}

fn counts_under(heading: Str, lines: [Text], writer: Person) -> List<Int> {
  counts_in(lines_under(heading, lines), writer)
}

// Tells how many steps a writer has taken, by the last sentence of their draft or note.
fn steps_under(heading: Str, lines: [Text], writer: Person) -> Int {
  sentences = printed_sentences(lines_under(heading, lines))
  endings = if writer is :norbert { ["wasted.", "concerned."] } else { ["adequate.", "stop."] }
  at = endings.find_where(ending => sentences[sentences.size - 1].ends_with(ending)) else return 0
  at + 1
}

// Returns each paragraph or item as one line.
fn unwrapped(lines: [Text]) -> List<Text> {
  var entries: List<Text> = [""]
  for line in lines {
    has_margin_note = line.slice(5, 7) == "  " and line[4] != ' '
    is_speech = matches(line, "Aunt …: …") or line.starts_with("       \"Letter ")
    is_aside = line.starts_with("(")
    is_prospect = line.starts_with("       Letter ")
    if line.is_empty() or has_margin_note or is_speech or is_aside or is_prospect {
      entries.push("")
    }

    entries[entries.size - 1].add(" {line}")
  }

  entries.map(entry => entry.words().list().join(" "))
}

// In the pattern, … stands for any text.
fn matches(text: Str, pattern: Str) -> Bool {
  (literal, some(more)) = pattern.cut_text("…") else return text == pattern
  rest = text.strip_prefix(literal) else return false
  for at in 0..=rest.size {
    if rest.slice(at, rest.size) is some(end) and matches(end, more) { return true }
  }

  false
}

// The model has to account for every entry that's like one of these.
const verdicts: List<Text> = [
  "+…",
  "-…",
  "0 …",
  "? …",
  "Aunt …: \"… is waiting to hear about …",
  "Aunt …: \"No question …",
  "Aunt …: \"It …",
  "Aunt …: \"The style will pass.\"",
  "Aunt …: \"That takes …",
  "(Then letter …",
  "It sounds just like …",
  "… on the blotter. …",
  "Norbert reads letter …",
  "Winifred reads letter …",
  "Norbert: …",
  "Winifred: …",
  "… has taken … steps. …",
  "Letter … would ring true.",
  "\"Letter …",
  "Norbert's warmth …",
  "Winifred's warmth …",
  "\"I was so fond …",
  "Norbert would gladly …",
  "Winifred would gladly …",
  "THE END…",
]

fn expect_verdicts(lines: [Text], expected: [Text]) {
  shown = unwrapped(lines).filter(entry => verdicts.any(pattern => matches(entry, pattern)))
  for at, pattern in expected {
    entry = shown.get(at) else "nothing"
    if not matches(entry, pattern) { expect entry == pattern }
    expect entry.count(", where ") == pattern.count(", where ")  // No remark hides in a gap.
  }

  expect shown.size == expected.size
}

// Whatever the model says, the report on a letter that's sent brings no bad news that the advice
// didn't give. The aunts needn't look past a letter that gives them away.
fn expect_foretold(advice: [Text], report: [Text]) {
  warnings = unwrapped(advice).filter(entry => entry.starts_with("? "))
  remarks = unwrapped(report).filter(entry => entry.starts_with("? "))
  is_found_out = report.has("THE END: Steamed Open")
  expect unwrapped(advice).any(entry => entry.ends_with("We should be found out.\""))
    == is_found_out
  expect if is_found_out { warnings.size <= remarks.size } else { warnings.size == remarks.size }
  for at, warning in warnings {
    expect remarks[at].starts_with("? \"This has {warning[2..]}. ")
  }
}

// A player can check a remark only if `letters` has what was compared, in the same order.
fn expect_letters(lines: [Text], model: Model) {
  for writer in Person.all {
    var shown = List<(Int, List<Int>)>()
    for at, line in lines {
      if not matches(line, "=== Letter … of 10: {writer.first_name} to …") { continue }
      number = line.words().list()[2].to_int() else panic("not a number")
      shown.push((number, counts_in(lines[at + 2..], writer)))
    }

    expect shown == model.letters_read(writer.other()).map(letter => (letter.number, letter.counts))
  }
}

fn expect_notes(lines: [Text], expected: [Text]) {
  for at, pattern in expected {
    row = lines[at + 1].words().list().join(" ")
    if not matches(row, pattern) { expect row == pattern }
  }
}

// The model has no text of its own, so this counts the note for the model's greeting and steps.
fn note_counts(model: Model, writer: Person) -> List<Int> {
  greeting = model.own_greeting(writer)
  [greeting]
    + pencil_counts(drafts.menu_note(writer, Mood.all[greeting - 1], model.steps(writer)).sentences)
}

// Returns all the verdicts that were expected, and were shown.
fn play(story_number: Int, plans: [Plan]) -> List<Text> {
  story = Story.new(story_number)
  var game = Game.new(story_number), page = game.opening(), checked = List<Text>()
  firsts = Person.all.map(writer => {
    number = Int(writer) + 1
    content = Content { stated: [], asked: [], sayings: [], shop_talk: 0 }
    Summary { number, counts: counts_under("Letter {number} ", page.lines, writer), content }
  })

  var model = Model.new(story, firsts[0], firsts[1]), voices = firsts.map(first => first.counts)
  for turn, plan in plans {
    (number, writer, reader) = (turn + 3, Person.all[turn % 2], Person.all[1 - turn % 2])
    var counts = counts_under("Letter {number} ", page.lines, writer)
    var content = model.draft_content(number, writer)
    expect counts[0] == model.own_greeting(writer)
    expect steps_under("Letter {number} ", page.lines, writer) == model.steps(writer)

    if plan.fate is not :left_alone {
      edit voice = voices[Int(writer)]
      shift(edit voice, plan.shifts)
      for _ in 1..counts[Int(Trait.sentences)] { _ = game.respond("cut 1") }
      _ = game.respond("greet {voice[0]}")
      content = plan.content(story, number)
      shown = game.respond("1 {compose(content, writer, voice)}")
      counts = counts_in(shown.lines, writer)
      expect_verdicts(shown.lines, model.warning(Summary { number, counts, content }, reader))
    }

    advice = game.respond("check").lines
    warning = model.warning(Summary { number, counts, content }, reader)
    expect_verdicts(advice, warning)

    rehearsal = Person.all.flat_map(
      each => model.rehearsal(each, Summary { number, counts, content }, note_counts(model, each))
    )

    expect_verdicts(game.respond("rehearse").lines, rehearsal)
    expect_notes(game.respond("notes").lines, model.notes(number))

    is_burned = plan.fate is :burned
    page = game.respond(if is_burned { "burn" } else { "send" })
    if not is_burned and number != story.flooded { expect_foretold(advice, page.lines) }

    sent = if is_burned { none } else { some(Summary { number, counts, content }) }
    var expected = model.end_turn(number, reader, sent)
    if number == 10 and not model.has_found_out(reader) {
      notes = Person.all.map(each => counts_under("{each.first_name}'s note", page.lines, each))
      expect notes.map(note => note[0]) == Person.all.map(each => model.own_greeting(each))
      for each in Person.all {
        expect steps_under("{each.first_name}'s note", page.lines, each) == model.steps(each)
      }

      expected += model.meet(notes)
    } else if not model.has_found_out(reader) {
      expected += model.reminders(number + 1, reader)
    }

    expect_verdicts(page.lines, expected)
    checked += warning + rehearsal + expected
    expect game.is_over == (model.has_found_out(reader) or number == 10)
    if game.is_over { break }
    expect_letters(game.respond("letters").lines, model)
  }

  // Whatever the model says, nobody disowns a letter that was left alone.
  for turn, plan in plans {
    disowned = "…\"Letter {turn + 3}: …That isn't you…"
    if plan.fate is :left_alone {
      expect not checked.any(verdict => matches(verdict, disowned))
    }
  }

  checked
}

test "any game goes as the model says" (story: Int, plans: [Plan; 8]) {
  set_time_limit(120s)
  _ = play(story, plans)
}

// The fixed games below don't land on each side of every threshold, so these do.
test "each length of sentence earns what the model says" {
  step = Step(each(0..=9))
  (his, hers) = (step, Step(-step))
  _ = play(1, [his, hers].map(change => {
    shifts: Shifts = [(:sentence_length, change)]
    Plan { fate: :rewritten, subjects: attentive, sayings: [], shop_talk: 0, shifts }
  }))
}

fn draw_treatment(edit rng: random.Rng) -> Treatment { Treatment.all[rng.below(3)] }

// Plans a letter as a player might who takes this much care, out of 10.
fn draw_plan(edit rng: random.Rng, care: Int, story: Story, writer: Person) -> Plan {
  shared = story.loves(:norbert).filter(topic => story.loves(:winifred).has(topic))
  if rng.below(10) < care {
    sayings = rng.sample(shared, 2).map(topic => Saying { topic, stance: :tells })
    return Plan {
      fate: :rewritten,
      subjects: attentive,
      sayings,
      shop_talk: 0,
      shifts: [
        (:greeting, rng.below(2)),
        (:sentence_length, if writer is :norbert { rng.between(1, 2) } else { -2 }),
      ],
    }
  }

  Plan {
    fate: if rng.below(2) == 0 { :rewritten } else { Fate.all[rng.below(3)] },
    subjects: [draw_treatment(edit rng), draw_treatment(edit rng), draw_treatment(edit rng)],
    sayings: List.filled_by(rng.below(5), _ => Saying {
      topic: Topic.all[rng.below(8)],
      stance: Stance.all[rng.below(3)],
    }),
    shop_talk: rng.below(4),
    shifts: rng.sample(Trait.all, rng.below(5)).map(habit => (habit, Step(rng.between(-5, 9)))),
  }
}

// Games that are drawn blindly seldom end well, so these are drawn to reach every outcome.
test "careful and careless players meet every outcome, and each is as the model says" {
  set_time_limit(120s)
  var seen = List<Text>()
  for seed in 0..121 {
    var rng = random.new(seed)
    (story, care) = (Story.new(seed), [seed % 11, seed / 11])
    plans =
      List.filled_by(8, turn => draw_plan(edit rng, care[turn % 2], story, Person.all[turn % 2]))
    shown = play(seed, plans)
    seen += shown
    if shown.any(verdict => verdict.ends_with("reads letter {story.flooded}.")) {
      seen.push("letter {story.flooded} came out of the flood")
    }
  }

  // The draws seldom repeat a fib. In story 1, only Winifred loves baking.
  sayings: Sayings = [Saying { topic: :baking, stance: :tells }]
  fib = Plan { fate: :rewritten, subjects: attentive, sayings, shop_talk: 0, shifts: [] }
  seen += play(1, [fib; 4] + [Plan { ..fib, sayings: [] }; 4])

  outcomes: List<Text> = [
    "letter 5 came out of the flood",
    "letter 6 came out of the flood",
    "(Then letter 5 arrives…",
    "(Then letter 6 arrives…",
    "…No question has reached Norbert…",
    "…No question has reached Winifred…",
    "…It answers the question…doesn't answer the question…",
    "…It doesn't answer the question…answers the question…",
    "…no longer asks about…",
    "…It says nothing in particular…",
    "Norbert tries … (step 2 of 2)",
    "Winifred tries … (step 2 of 2)",
    "? Letter 5 (in the flood) would not…",
    "? Letter 6 (in the flood) would not…",
    "-2 Norbert waits…",
    "-2 Winifred waits…",
    "-6 \"And I am so glad…",
    "-7 \"And I am so glad…",
    "-… pencil away.",
    "THE END: More Than Adequate",
    "THE END: Walking Out",
    "\"I was so fond…Norbert…",
    "\"I was so fond…Winifred…",
    "Norbert would gladly…",
    "Winifred would gladly…",
    "THE END: Christmas Cards",
    "THE END: Steamed Open",
  ]

  amounts = Trait.all.map(habit => habit.wording.replace("#", "…"))
  remarks = amounts.map(amount => "? \"This has {amount}, where…")
    + amounts.map(amount => "…It has {amount}, where your note…")
    + amounts.map(amount => "…It has {amount}, where … note would have…")
  expect (outcomes + remarks).filter(outcome => not seen.any(verdict => matches(verdict, outcome)))
    == []
}

// Draws a sentence that's likely to name both a love of the reader's and a subject that's owed.
fn draw_answer(edit rng: random.Rng, story: Story, number: Int) -> Saying {
  topics = story.loves(Person.all[number % 2]) + [Topic.all[rng.below(8)]]
  Saying {
    topic: topics[rng.below(topics.size)],
    stance: if rng.below(2) == 0 { :tells } else { Stance.all[rng.below(3)] },
    subject: drafted(story, number - [0, 1, 1, 3][rng.below(4)]).first(),
    is_scorn_asked: rng.below(2) == 0,
  }
}

test "answers that work in topics, true or not, earn and keep what the model says" {
  set_time_limit(120s)
  var seen = List<Text>()
  for seed in 0..30 {
    var rng = random.new(seed)
    story = Story.new(seed)
    seen += play(seed, List.filled_by(8, turn => Plan {
      fate: :rewritten,
      subjects: [:asked, draw_treatment(edit rng), draw_treatment(edit rng)],
      sayings: List.filled_by(rng.between(1, 4), _ => draw_answer(edit rng, story, turn + 3)),
      shop_talk: 0,
      shifts: [(:exclamations, rng.below(2))],
    }))
  }

  outcomes: List<Text> = [
    "…He underlines…", "…She underlines…", "…so glad about…", "…That isn't you…",
  ]
  expect outcomes.filter(outcome => not seen.any(verdict => matches(verdict, outcome))) == []
}
