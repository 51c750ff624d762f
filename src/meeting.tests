import ./drafts { Mood }
import ./letter { with_sentence }
import ./story { Story }

// Plays a story in which only Norbert's letters are revised.
fn played(story: Story, revise: fn(Letter, Int) -> Letter?) -> Correspondence {
  var post = Correspondence.new(story)
  while not post.is_finished() {
    draft = post.draft()
    _ = post.dispatch(if post.writer() is :norbert { revise(draft, post.number()) } else { draft })
  }

  post
}

// Returns what Winifred finds out at the end of such a story.
fn reckon(story: Story, revise: fn(Letter, Int) -> Letter?) -> Reckoning {
  reckoning(played(story, revise), :norbert)
}

test "a drift that passed in the post is found out at the table" {
  post = played(Story.new(1), (draft, number) => {
    with_sentence(draft, "Oh{"!".repeat(if number < 7 { 1 } else { (number - 3) / 2 })}")
  })

  expect post.reader(:winifred).opened.all(judgment => judgment.remarks.is_empty())
  found = reckoning(post, :norbert)
  expect found.comparisons.filter(each => not each.rings_true()).map(each => each.differences)
    == [[Remark { habit: :exclamations, found: 3, known: [0] }]]
}

test "a burned letter isn't discussed" {
  found = reckon(Story.new(1), (draft, number) => if number == 9 { none } else { draft })
  expect found.comparisons.map(each => each.number).sorted() == [1, 3, 5, 7]
}

test "a greeting of the writer's own rings true, however their mood has changed since" {
  (then, now, writer) = (each(Mood.all), each(Mood.all), each(Person.all))
  judgment = Judgment {
    number: 3,
    letter: drafts.menu_note(writer, then, each(0..=2)),
    owed: [],
    remarks: [],
    reactions: [],
  }

  expect compare_read(judgment, writer, drafts.menu_note(writer, now, each(0..=2))).rings_true()
}

test "11 words a sentence from him, or 12 from her, rings true only after two steps" {
  ((writer, length), steps) = (each((Person.norbert, 11), (Person.winifred, 12)), each(0..=2))
  letter = Letter.of(1, "word ".repeat(length))
  judgment = Judgment { number: 3, letter, owed: [], remarks: [], reactions: [] }
  found = compare_read(judgment, writer, drafts.menu_note(writer, :cool, steps))
  expect found.differences.any(remark => remark.habit is :sentence_length) == (steps < 2)
}

test "a fib leaves you worse off than saying nothing, and the truth costs nothing" (number: Int) {
  story = Story.new(number)
  plain = reckon(story, (draft, _) => draft)
  for topic in story.loves(:winifred) {
    found = reckon(story, (draft, _) => with_sentence(draft, "I quite like {topic.noun}."))
    expect found.warmth == plain.warmth + 7
    expect found.kept() == plain.kept() + if story.loves(:norbert).has(topic) { 7 } else { -2 }
  }
}

// In story 1, letter 9 owes an answer about breakfast. Both love moths, but only she loves baking.
fn with_last_words(sentence: Str) -> Reckoning {
  reckon(Story.new(1), (draft, number) => {
    if number == 9 { with_sentence(draft, sentence) } else { draft }
  })
}

test "a fib loses what it earned in a letter that doesn't ring true, too" {
  expect with_last_words("I bake!!!").kept() == with_last_words("I sit!!!").kept() - 2
}

test "a fib in an answer loses that point too, and only once if the letter doesn't ring true" {
  stop = each(".", "!!!")
  found = with_last_words("I bake eggs{stop}")
  expect found.fibs == [Fib { topic: :baking, cost: 4 + 1 + 2 }]
  expect found.kept() == with_last_words("I boil eggs{stop}").kept() - 2
}

test "with a fib and a true love in one answer, the point goes with the topic that its line gave" {
  honest = with_last_words("Moths boil eggs.").kept()
  expect with_last_words("Moths bake eggs.").kept() == honest - 2
  expect with_last_words("Baked moth eggs.").kept() == honest - 2 - 1
}

type Few = Int where 0 <= it <= 3

// What's added to one of Norbert's drafts. Three exclamation marks don't ring true.
data Addition {
  is_answer: Bool,
  has_true_love: Bool,
  has_fib: Bool,
  is_fib_an_answer: Bool,
  shop_talk: Few,
  marks: Few,
}

// Returns what Winifred keeps, if the sentences that would fib are about `fib_word`.
fn kept_with(story: Story, additions: [Addition], fib_word: Str) -> Int {
  found = reckon(story, (draft, number) => {
    addition = additions[(number - 3) / 2]
    var body = "{draft.sentences.join(" ")} {"Drains. ".repeat(addition.shop_talk)}"
    if addition.is_answer and story.question_in(number - 1) is some(question) {
      body.add("So much for {question.subject}. ")
    }

    if addition.has_true_love { body.add("I like {story.gossip(1).noun}. ") }
    if addition.has_fib {
      if addition.is_fib_an_answer and story.question_in(number - 1) is some(question) {
        body.add("As for {question.subject} ")
      }

      body.add("I like {fib_word}. ")
    }

    Letter.of(draft.fondness, "{body}Oh{"!".repeat(addition.marks)}")
  })

  found.kept()
}

test "whatever else the letters say, a fib ends just 2 worse than idle words in its place" (
  number: Int,
  additions: [Addition; 4],
) {
  story = Story.new(number)
  fibs = story.loves(:winifred).filter(topic => not story.loves(:norbert).has(topic))
  cost = if additions.any(addition => addition.has_fib) { 2 } else { 0 }
  expect kept_with(story, additions, fibs[0].keywords.cut(' ').0)
    == kept_with(story, additions, "hats") - cost
}

// A sentence that denies a topic, and may go on to answer a question or speak up for another topic.
data Denial { topic: Topic, is_answer: Bool, praised: Topic? }
type Denials = List<Denial> where it.size <= 3

// Begins each draft with its denials, in which `name` gives the word for the denied topic. Returns
// the warmth that each letter earned, and then what each reader kept.
fn warmth_with(story: Story, letters: [Denials], name: fn(Topic) -> Text) -> List<Int> {
  var post = Correspondence.new(story), found = List<Int>()
  for denials in letters {
    subjects = post.owed.map(question => " or {question.subject}").join("")
    sentences = denials.map(denial => {
      answer = if denial.is_answer { subjects } else { "" }
      praise = if denial.praised is some(topic) { " but I like {topic.noun}" } else { "" }
      "I have no {name(denial.topic)}{answer}{praise}."
    })

    draft = post.draft()
    judgments = post.dispatch(Letter { ..draft, sentences: sentences + draft.sentences })
    found += judgments.map(judgment => judgment.warmth())
  }

  found + Person.all.map(writer => reckoning(post, writer).kept())
}

test "a denied topic does just what an idle word would, in the post and at tea" (
  number: Int,
  letters: [Denials; 8],
) {
  story = Story.new(number)
  expect warmth_with(story, letters, topic => "{topic.keywords.cut(' ').0}")
    == warmth_with(story, letters, _ => "hat")
}

test "a letter that doesn't ring true loses its warmth, but not its chill" {
  warm = Comparison {
    number: 3,
    place: :with_reader,
    letter: Letter.of(1, "Hi"),
    reactions: [:answered(:fear)],
    differences: [Remark { habit: :commas, found: 9, known: [0] }],
  }

  cold = Comparison { ..warm, reactions: [:ignored(:fear)] }
  expect warm.cost([]) == 3
  expect cold.cost([]) == 0
}

// Each pair is a reader's warmth, and how much of it they keep. Norbert's steps come first.
fn ending_for(winifred: (Int, Int), norbert: (Int, Int), taken: [Steps; 2] = [2, 2]) -> Ending {
  ending(
    [(Person.norbert, winifred), (Person.winifred, norbert)].map(((writer, (warmth, kept))) => {
      (note, steps) = (Letter.of(1, "Hello"), taken[Int(writer)])
      Reckoning { writer, steps, note, comparisons: [], fibs: [], warmth, suspicion: warmth - kept }
    })
  )
}

expect ending_for((33, 33), (40, 33)) == :wedding
expect ending_for((40, 32), (40, 40)) == :courtship
expect ending_for((40, 40), (40, 40), [2, 1]) == :courtship
expect ending_for((40, 40), (40, 40), [1, 2]) == :courtship
expect ending_for((14, 14), (14, 14), [0, 0]) == :courtship
expect ending_for((14, 14), (14, 14)) == :courtship
expect ending_for((40, 40), (14, 13)) == :in_love_with_the_letters(:norbert)
expect ending_for((14, 14), (13, 13)) == :one_sided(:winifred)
expect ending_for((13, 0), (13, 13)) == :christmas_cards
