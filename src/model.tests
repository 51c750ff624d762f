// A plain model of the whole game, written from NOTES.md and the `rules` command. It takes the
// story's loves, questions and flood from the game, and must share none of its rules or amounts. It
// returns the lines that the player should be shown, with … for wording that's left open.
import ./cast { Person }
import ./gist { Question, Stance, Topic }
import ./page { listed }
import ./story { Story }

// In the order that `check` lists them. In the wording, # is the count.
pub table Trait   | his_allowance: Int | her_allowance: Int | wording: Str {
  greeting        | 1                  | 1                  | "greeting number # (…)"
  sentences       | 2                  | 2                  | "# sentence…"
  sentence_length | 2                  | 3                  | "an average of # word… a sentence"
  commas          | 2                  | 4                  | "# comma…"
  exclamations    | 1                  | 1                  | "# exclamation mark…"
  asides          | 1                  | 1                  | "# dash… or semicolon…"
  adequate        | 1                  | 1                  | "# use… of 'adequate'"
  duly            | 1                  | 1                  | "# use… of 'duly'"
  anyway          | 1                  | 1                  | "# use… of 'anyway'"
  honestly        | 1                  | 1                  | "# use… of 'honestly'"
}

// A sentence about one topic, which may name the subject of a question too. Scorn may be put as a
// statement or as a question.
pub data Saying {
  topic: Topic,
  stance: Stance,
  subject: Question? = none,
  is_scorn_asked: Bool = false,
}

fn Saying.is_question(self) -> Bool { @stance is :asks or (@stance is :scorns and @is_scorn_asked) }

// What a letter says. It names some subjects in statements, and asks about others. `shop_talk` is
// the number of sentences about work.
pub data Content {
  stated: List<Question>,
  asked: List<Question>,
  sayings: List<Saying>,
  shop_talk: Int,
}

fn Saying.states(self, question: Question) -> Bool { not @is_question() and @subject == question }

fn Content.states(self, question: Question) -> Bool {
  @stated.has(question) or @sayings.any(saying => saying.states(question))
}

fn Content.asks(self, question: Question) -> Bool {
  @asked.has(question)
    or @sayings.any(saying => saying.is_question() and saying.subject == question)
}

// All that the model knows of a letter. There's a count for each Trait.
pub data Summary { number: Int, counts: List<Int>, content: Content }

// `gains` has what the letter earned by speaking up for each of the reader's loves, in an answer
// too.
data Reading { letter: Summary, warmth: Int = 0, gains: Map<Topic, Int> = Map() }

// `asked` is the topic that the last post asked this person about. `revealed` has those on which a
// score line or a reply has shown their feeling.
data Heart {
  readings: List<Reading>,
  warmth: Int = 0,
  suspicion: Int = 0,
  steps: Int = 0,
  asked: Topic? = none,
  revealed: List<Topic> = [],
}

// `arrived` has the questions that arrived on each turn, by its number.
pub type Model {
  story: Story,
  hearts: List<Heart>,
  held: Summary?,
  arrived: Map<Int, List<Question>>,
}

// Returns the question in the draft of this letter, if it has one.
pub fn drafted(story: Story, number: Int) -> List<Question> {
  if 2 <= number <= 9 { [story.question_in(number) else panic("no question")] } else { [] }
}

pub fn Model.new(story: Story, his_first: Summary, her_first: Summary) -> Model {
  hearts = [her_first, his_first].map(letter => Heart { readings: [Reading { letter }] })
  Model { story, hearts, held: none, arrived: Map.of_pairs([(2, drafted(story, 2))]) }
}

fn Model.owed_by(self, number: Int) -> List<Question> {
  @arrived.get(number - 1) else panic("that turn hasn't been played")
}

pub fn Model.has_found_out(self, reader: Person) -> Bool { @hearts[Int(reader)].suspicion >= 8 }

// The letters that the reader has read, in the order that their remarks go by.
pub fn Model.letters_read(self, reader: Person) -> List<Summary> {
  @hearts[Int(reader)].readings.map(reading => reading.letter)
}

pub fn Model.own_greeting(self, writer: Person) -> Int {
  1 + [12, 24].count(step => @hearts[Int(writer)].warmth >= step)
}

pub fn Model.steps(self, person: Person) -> Int { @hearts[Int(person)].steps }

pub fn Model.draft_content(self, number: Int, writer: Person) -> Content {
  var sayings = List<Saying>()
  if @hearts[Int(writer)].asked is some(topic) {
    sayings.push(Saying {
      topic,
      stance: if @story.loves(writer).has(topic) { :tells } else { :scorns },
    })
  }

  Content { stated: [], asked: drafted(@story, number), sayings, shop_talk: 3 }
}

pub fn Model.reminders(self, number: Int, writer: Person) -> List<Text> {
  aunt = writer.other().aunt
  owed = @owed_by(number)
  if owed.is_empty() {
    return [
      "{aunt}: \"No question has reached {writer.first_name}, so there is nothing to answer.\"",
    ]
  }

  owed.map(question => "{aunt}: \"… is waiting to hear about {question.subject}. …")
}

// Returns each topic's row in `notes`. An aunt gives away one love with each letter up to this one.
pub fn Model.notes(self, number: Int) -> List<Text> {
  Topic.all.map(topic => {
    feelings = Person.all.map(person => {
      loves = @story.loves(person)
      is_known = loves[..(number + 1 - Int(person)) / 2].has(topic)
        or @hearts[Int(person)].revealed.has(topic)
      if not is_known { "?" } else if loves.has(topic) { "loves" } else { "no" }
    })

    "{topic.noun} {feelings.join(" ")} …"
  })
}

fn Model.gist_of(self, letter: Summary, writer: Person) -> Text {
  content = letter.content
  var clauses = @owed_by(letter.number).map(question => {
    verb = if content.states(question) { "answers" } else { "doesn't answer" }
    "{verb} the question about {question.subject}"
  })

  clauses += taken_in(content.sayings).map(saying => match saying.stance {
    :tells => "speaks up for {saying.topic.noun}"
    :asks => "asks about {saying.topic.noun}"
    :scorns => "is rude about {saying.topic.noun}"
  })

  shop = if writer is :norbert { "drains" } else { "umbrellas" }
  if content.shop_talk > 1 {
    clauses.push("has {content.shop_talk} sentences about {shop}")
  }

  for question in drafted(@story, letter.number) {
    if not content.asks(question) { clauses.push("no longer asks about {question.subject}") }
  }

  if clauses.is_empty() { clauses.push("says nothing in particular") }
  "{writer.aunt}: \"It {listed(clauses)}.\""
}

// Returns what the aunts should say of the letter, while it's still on the desk.
pub fn Model.warning(self, letter: Summary, reader: Person) -> List<Text> {
  var heart = copy @hearts[Int(reader)]
  shown = [@gist_of(letter, reader.other())] + heart.warning(letter, reader)
  _ = heart.inspect(letter, reader)
  heart.readings.push(Reading { letter })
  if letter.number != @story.flooded + 2 or heart.suspicion >= 8 { return shown }
  held = @held else return shown
  shown + ["(Then letter {held.number} arrives from the flood:)"] + heart.warning(held, reader)
}

fn Heart.warning(self, letter: Summary, reader: Person) -> List<Text> {
  changes = @changes_in(letter, reader)
  if changes.is_empty() { return ["{reader.aunt}: \"The style will pass.\""] }

  suspicion = @suspicion + changes.sum(change => change.0)
  outcome = if suspicion >= 8 { "We should be found out." } else { "Do be careful." }
  shown: List<Text> = ["{reader.aunt}: \"That takes … suspicion to {suspicion} of 8. {outcome}\""]
  shown + changes.map(change => "? {change.1}")
}

// `sent` is none if the letter is burned.
pub fn Model.end_turn(edit self, number: Int, reader: Person, sent: Summary?) -> List<Text> {
  var arrivals = List<Summary>(), shown = List<Text>()
  if number == @story.flooded {
    @held = sent
  } else if sent is some(letter) {
    arrivals.push(letter)
  }

  if number == @story.flooded + 2 and @held is some(letter) { arrivals.push(letter) }

  @arrived[number] = arrivals.flat_map(
    letter => drafted(@story, letter.number).filter(question => letter.content.asks(question))
  )

  debts = arrivals.map(letter => @owed_by(letter.number))
  edit heart = @hearts[Int(reader)]
  if arrivals.is_empty() and number != @story.flooded {
    heart.warmth -= 2
    shown.push("-2 {reader.first_name} waits by the door…")
  }

  for at, letter in arrivals {
    shown.push("{reader.first_name} reads letter {letter.number}.")
    remarks = heart.inspect(letter, reader)
    shown += heart.warm_to(letter, debts[at], reader, @story) + remarks
  }

  sayings = arrivals.flat_map(letter => letter.content.sayings)
  heart.asked = sayings.first_where(saying => saying.is_question())?.topic
  if heart.asked is some(topic) { heart.revealed.push(topic) }
  shown.push("{reader.first_name}: warmth {heart.warmth}, suspicion {heart.suspicion} of 8")
  if heart.suspicion >= 8 { shown.push("THE END: Steamed Open") }
  shown
}

fn signed(points: Int) -> Text {
  if points > 0 { "+{points}" } else { "{points}" }
}

// Returns 0 for a count that passes, 1 for one that's noticed and 2 for one that's glaring.
fn Trait.oddness(self, count: Int, known: [Int], reader: Person) -> Int {
  allowance = if reader is :winifred { @his_allowance } else { @her_allowance }
  in_order = known.sorted()
  distance = max(in_order[0] - count, count - in_order[in_order.size - 1])
  [allowance, 2 * allowance].count(limit => distance > limit)
}

fn Trait.amount(self, count: Int) -> Text { @wording.replace("#", "{count}") }

// Returns the suspicion that each change of style adds, and its wording.
fn Heart.changes_in(self, letter: Summary, reader: Person) -> List<(Int, Text)> {
  var changes = List<(Int, Text)>()
  for at, habit in Trait.all {
    known = @readings.last_items(2).map(reading => reading.letter.counts[at])
    points = habit.oddness(letter.counts[at], known, reader)
    if points == 0 { continue }
    before = if known is [first, second] {
      "two before had {first} and {second}"
    } else {
      "one before had {known[0]}"
    }

    changes.push((points, "{habit.amount(letter.counts[at])}, where the {before}"))
  }

  changes
}

fn Heart.inspect(edit self, letter: Summary, reader: Person) -> List<Text> {
  changes = @changes_in(letter, reader)
  if changes.is_empty() {
    if 0 < @suspicion < 8 { @suspicion -= 1 }
    return ["It sounds just like …"] + @take_step(letter, reader)
  }

  @suspicion += changes.sum(change => change.0)
  changes.map(((points, wording)) => "? \"This has {wording}. …(suspicion +{points})")
}

// This is for a letter that drew no remark.
fn Heart.take_step(edit self, letter: Summary, reader: Person) -> List<Text> {
  length = letter.counts[Int(Trait.sentence_length)]
  is_pleasing = if reader is :winifred { length >= 8 } else { length <= 16 }
  if not is_pleasing or @steps == 2 { return [] }
  @steps += 1
  tries = if reader is :winifred { "Winifred tries a short" } else { "Norbert tries a long" }
  ["{tries} sentence on the blotter. (step {@steps} of 2)"]
}

// Returns how the letter treats each of the first two topics that it names.
fn taken_in(sayings: [Saying]) -> List<Saying> {
  var topics = List<Topic>()
  for saying in sayings { _ = topics.push_unique(saying.topic) }
  topics.first_items(2).map(topic => {
    strongest = [Stance.scorns, :tells, :asks].map(stance => Saying { topic, stance })
    strongest.filter(
      saying => sayings.any(each => each.topic == topic and each.stance == saying.stance)
    )[0]
  })
}

fn Heart.warm_to(
  edit self,
  letter: Summary,
  owed: [Question],
  reader: Person,
  story: Story,
) -> List<Text> {
  var scores = List<(Int, Text)>(), gains = Map<Topic, Int>()
  for question in owed {
    asked = "…asked about {question.subject}"
    is_answered = letter.content.states(question)
    scores.push(if is_answered { (3, "{asked}…told.") } else { (-1, "{asked}…wiser.") })
  }

  for saying in taken_in(letter.content.sayings) {
    noun = saying.topic.noun
    is_news = not @readings.any(reading => reading.gains.has(saying.topic))
    is_loved = story.loves(reader).has(saying.topic)
    score: (Int, Text) = match (saying.stance, is_loved) {
      (:tells, true) => if is_news { (4, "…{noun[1..]}! …") } else { (1, "…{noun[1..]} again. …") }
      (:tells, false) => (-1, "…no feeling for {noun}…clock.")
      (:asks, true) => (1, "…loves {noun}…asked.")
      (:scorns, true) => (-3, "…love {noun}…quiet.")
      else => (0, "…no feeling for {noun}…reads on.")
    }

    if is_loved and saying.stance is :tells { gains[saying.topic] = score.0 }
    scores.push(score)
    @revealed.push(saying.topic)
  }

  answers = letter.content.sayings.filter(saying => owed.any(question => saying.states(question)))
  underlined = gains.keys().filter(topic => answers.any(saying => saying.topic == topic))
  if underlined is [topic, ..] {
    he = if reader is :norbert { "He" } else { "She" }
    scores.push((1, "Even the answer has {topic.noun} in it. {he} underlines that part."))
    gains.increment(topic)
  }

  shop_talk = letter.content.shop_talk
  if shop_talk > 1 {
    scores.push((1 - shop_talk, "{shop_talk} sentences about …"))
  }

  greeting = letter.counts[Int(Trait.greeting)]
  if greeting > 1 { scores.push(([1, 1, 2, 3][greeting - 2], "…lingers over …")) }

  length = letter.counts[Int(Trait.sentence_length)]
  (is_better, is_lovely) = if reader is :winifred {
    (length >= 8, length >= 11)
  } else {
    (length <= 16, length <= 12)
  }

  if is_better {
    scores.push((if is_lovely { 3 } else { 1 }, "… sentences …"))
  }

  warmth = scores.sum(score => score.0)
  @warmth += warmth
  @readings.push(Reading { letter, warmth, gains })
  scores.map(((points, wording)) => "{signed(points)} {wording}")
}

// Returns what `rehearse` should say of one writer, given the counts in today's note.
pub fn Model.rehearsal(self, writer: Person, on_desk: Summary, note: [Int]) -> List<Text> {
  var letters = @letters_read(writer.other()).map(letter => (letter, "Letter {letter.number}"))
  if @held is some(held) and not letters.any(each => each.0.number == held.number) {
    letters.push((held, "Letter {held.number} (in the flood)"))
  }

  letters.push((on_desk, "Letter {on_desk.number} (on the desk)"))
  letters.retain(each => (each.0.number % 2 == 1) == (writer is :norbert))
  var shown: List<Text> = [
    "{writer.first_name} has taken {@steps(writer)} of 2 steps. At tea today, {writer.his} note "
      + "would have an average of {note[Int(Trait.sentence_length)]} words a sentence.",
  ]

  for (letter, name) in letters.sorted_by(each => each.0.number) {
    differences = unlike_note(letter, note, writer.other(), "{writer.his} note would have")
    shown.push(
      if differences.is_empty() {
        "{name} would ring true."
      } else {
        "? {name} would not ring true.{differences}"
      }
    )
  }

  shown
}

fn unlike_note(letter: Summary, note: [Int], reader: Person, wording: Str) -> Text {
  var differences = ""
  for at, habit in Trait.all {
    count = letter.counts[at]
    if habit.oddness(count, [note[at]], reader) == 2 {
      differences.add(" It has {habit.amount(count)}, where {wording} {note[at]}.")
    }
  }

  differences
}

// `notes` has the counts in Norbert's note, and then in Winifred's.
pub fn Model.meet(self, notes: [List<Int>]) -> List<Text> {
  var shown = List<Text>()
  (his, hers) = (@hearts[0], @hearts[1])
  she_keeps = hers.reckon(notes[0], :winifred, @story.loves(:norbert), edit shown)
  he_keeps = his.reckon(notes[1], :norbert, @story.loves(:winifred), edit shown)

  misled = "\"I was so fond of whoever wrote these,\" says"
  ending: List<Text> = if min(he_keeps, she_keeps) >= 33 and his.steps == 2 and hers.steps == 2 {
    ["THE END: More Than Adequate"]
  } else if min(he_keeps, she_keeps) >= 14 {
    ["THE END: Walking Out"]
  } else if hers.warmth >= 14 and she_keeps < 14 {
    ["{misled} Winifred. …", "THE END: In Love with the Letters"]
  } else if his.warmth >= 14 and he_keeps < 14 {
    ["{misled} Norbert. …", "THE END: In Love with the Letters"]
  } else if she_keeps >= 14 {
    ["Winifred would gladly stay …", "THE END: Unclaimed"]
  } else if he_keeps >= 14 {
    ["Norbert would gladly stay …", "THE END: Unclaimed"]
  } else {
    ["THE END: Christmas Cards"]
  }

  shown + ending
}

// Returns the warmth that the reader keeps.
fn Heart.reckon(
  self,
  note: [Int],
  reader: Person,
  true_loves: [Topic],
  edit shown: List<Text>,
) -> Int {
  var kept = @warmth, fib_costs = Map<Topic, Int>()
  shown.push("{signed(@warmth)} … warmth when … sat down.")
  for reading in @readings {
    for topic, _ in reading.gains {
      if not true_loves.has(topic) { fib_costs[topic] = 2 }
    }
  }

  for reading in @readings.sorted_by(each => each.letter.number) {
    differences = unlike_note(reading.letter, note, reader, "your note had")
    quoted = "\"Letter {reading.letter.number}: '…'"
    var honest_warmth = reading.warmth
    for topic, gain in reading.gains {
      edit cost = fib_costs.get(topic) else continue
      cost += gain
      honest_warmth -= gain
    }

    if differences.is_empty() {
      shown.push("{quoted} …")
    } else {
      lost = max(honest_warmth, 0)
      kept -= lost
      shown.push("{signed(-lost)} {quoted} That isn't you.{differences}\"")
    }
  }

  for topic, cost in fib_costs {
    kept -= cost
    shown.push("-{cost} \"And I am so glad about {topic.noun}.\" …")
  }

  kept -= @suspicion
  if @suspicion > 0 { shown.push("-{@suspicion} … pencil away.") }
  shown.push("{reader.first_name}'s warmth for the real …: {kept}")
  kept
}
