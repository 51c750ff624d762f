import ./gist
import ./letter { Habit }
import ./story { last_letter }
import ./style

// One story for each question that a given letter can ask.
fn stories_for(number: LetterNumber) -> List<Story> {
  asker = if 1 < number < last_letter { number } else { last_letter - 1 }
  Question.all.map(question => {
    var story = Story.new(0)
    while story.question_in(asker) != question { story = Story.new(story.number + 1) }
    story
  })
}

// Returns a story in which the letter asks the same question, but its writer feels the other way
// about the topic.
fn with_other_feeling(story: Story, number: LetterNumber, topic: Topic) -> Story {
  writer = writer_of(number)
  var other = Story.new(0)
  while other.question_in(number) != story.question_in(number)
      or other.loves(writer).has(topic) == story.loves(writer).has(topic) {
    other = Story.new(other.number + 1)
  }

  other
}

// Every draft that the writer can produce after these steps and their note on the menu, apart from
// their greeting.
fn every_draft(writer: Person, steps: Steps) -> List<Letter> {
  all_news = Topic.all.map(topic => News.letter(topic)) + [News.letter(none), News.no_letter]
  var drafts: List<Letter> = [menu_note(writer, :cool, steps)]
  for number in 1..=last_letter {
    if writer_of(number) != writer or (number < first_revised and steps > 0) { continue }
    for story in stories_for(number) {
      for mood in Mood.all {
        for news in all_news {
          if number < first_revised and news is not :no_letter { continue }
          drafts.push(Letter { ..draft(story, number, mood, steps, news), fondness: 1 })
          if news is :letter(some(topic)) {
            other = with_other_feeling(story, number, topic)
            drafts.push(Letter { ..draft(other, number, mood, steps, news), fondness: 1 })
          }
        }
      }
    }
  }

  drafts
}

test "any two drafts by one writer, after as many steps, are within the allowance of each other" {
  set_time_limit(120s)
  writer = each(Person.all)
  drafts = every_draft(writer, each(0..=2))
  for habit in Habit.all {
    counts = drafts.map(letter => letter.count(habit)).sorted()
    expect counts[counts.size - 1] - counts[0] <= style.allowance(writer, habit)
  }
}

test "every draft rings true beside every note, whatever steps come before or after it" {
  set_time_limit(120s)
  writer = each(Person.all)
  drafts = every_draft(writer, each(0..=2))
  for habit in Habit.all {
    counts = drafts.map(letter => letter.count(habit))
    for steps_at_tea in 0..=2 {
      in_note = menu_note(writer, :cool, steps_at_tea).count(habit)
      expect counts.all(count => (count - in_note).abs() <= 2 * style.allowance(writer, habit))
    }
  }
}

test "a step adds one sentence to the draft and the note, and the second's replaces the first's" {
  (number, steps, sentence) = each(
    (9, 1, "Anyway, there is room for one more line and paper should not be wasted."),
    (
      9,
      2,
      "Anyway, I meant to stop there, but honestly one word leads to another where you are concerned.",
    ),
    (8, 1, "I could go on, but that seems adequate."),
    (8, 2, "I duly stop."),
  )

  (story, writer) = (Story.new(1), writer_of(number))
  expect draft(story, number, :warm, steps, :no_letter).sentences
    == draft(story, number, :warm, 0, :no_letter).sentences + [sentence]
  expect menu_note(writer, :warm, steps).sentences
    == menu_note(writer, :warm, 0).sentences + [sentence]
}

test "a draft is dull: it answers nothing, names no topic and talks shop" {
  (number, steps) = (each(first_revised..=last_letter), each(0..=2))
  for story in stories_for(number) {
    for mood in Mood.all {
      letter = draft(story, number, mood, steps, :letter(none))
      expect not Question.all.any(question => gist.answers(letter, question))
      expect gist.topics_taken_in(letter).is_empty()
      expect gist.shop_talk(letter, writer_of(number)) == 3
    }
  }
}

test "a draft asks the story's question, and no other" {
  (number, steps) = (each(1..=last_letter), each(0..=2))
  for story in stories_for(number) {
    letter = draft(story, number, :cool, steps, :no_letter)
    for question in Question.all {
      expect gist.asks(letter, question) == (story.question_in(number) == question)
    }
  }
}

test "a writer who is asked about a topic replies truthfully" {
  story = Story.new(1)
  number = each(3, 4)
  for topic in Topic.all {
    is_loved = story.loves(writer_of(number)).has(topic)
    expect gist.topics_taken_in(draft(story, number, :cool, 0, :letter(topic)))
      == [gist.Mention { topic, stance: if is_loved { :tells } else { :scorns } }]
  }
}

expect [-5, 11, 12, 23, 24].map(Mood.at) == [:cool, :cool, :warm, :warm, :smitten]
