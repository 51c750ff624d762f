import ./gist
import ./letter { Habit }
import ./story { last_letter }
import ./style

// One story for each question that a given letter can ask.
fn stories_for(number: LetterNumber) -> List<Story> {
  asker = if 1 < number < last_letter { number } else { last_letter - 1 }
  Question.all.map(question => {
    var story = Story.new(0)
    while story.question_in(asker) != question { story = Story.new(story.number + 1) }
    story
  })
}

// Returns a story in which the letter asks the same question, but its writer feels the other way
// about the topic.
fn with_other_feeling(story: Story, number: LetterNumber, topic: Topic) -> Story {
  writer = writer_of(number)
  var other = Story.new(0)
  while other.question_in(number) != story.question_in(number)
      or other.loves(writer).has(topic) == story.loves(writer).has(topic) {
    other = Story.new(other.number + 1)
  }

  other
}

// Every draft that the writer can produce and their note on the menu, apart from their greeting.
fn every_draft(writer: Person) -> List<Letter> {
  all_news = Topic.all.map(topic => News.letter(topic)) + [News.letter(none), News.no_letter]
  var drafts: List<Letter> = [menu_note(writer, :cool)]
  for number in 1..=last_letter {
    if writer_of(number) != writer { continue }
    for story in stories_for(number) {
      for mood in Mood.all {
        for news in all_news {
          if number < first_revised and news is not :no_letter { continue }
          drafts.push(Letter { ..draft(story, number, mood, news), fondness: 1 })
          if news is :letter(some(topic)) {
            other = with_other_feeling(story, number, topic)
            drafts.push(Letter { ..draft(other, number, mood, news), fondness: 1 })
          }
        }
      }
    }
  }

  drafts
}

test "any two drafts by one writer are within the allowance of each other" {
  set_time_limit(120s)
  writer = each(Person.all)
  drafts = every_draft(writer)
  for habit in Habit.all {
    counts = drafts.map(letter => letter.count(habit)).sorted()
    expect counts[counts.size - 1] - counts[0] <= style.allowance(writer, habit)
  }
}

test "a draft is dull: it answers nothing, names no topic and talks shop" {
  number = each(first_revised..=last_letter)
  for story in stories_for(number) {
    for mood in Mood.all {
      letter = draft(story, number, mood, :letter(none))
      expect not Question.all.any(question => gist.answers(letter, question))
      expect gist.mentions(letter).is_empty()
      expect gist.shop_talk(letter, writer_of(number)) == 3
    }
  }
}

test "a draft asks the story's question, and no other" {
  number = each(1..=last_letter)
  for story in stories_for(number) {
    letter = draft(story, number, :cool, :no_letter)
    for question in Question.all {
      expect gist.asks(letter, question) == (story.question_in(number) == question)
    }
  }
}

test "a writer who is asked about a topic replies truthfully" {
  story = Story.new(1)
  number = each(3, 4)
  for topic in Topic.all {
    is_loved = story.loves(writer_of(number)).has(topic)
    expect gist.mentions(draft(story, number, :cool, :letter(topic)))
      == [gist.Mention { topic, stance: if is_loved { :tells } else { :scorns } }]
  }
}

expect [-5, 11, 12, 23, 24].map(Mood.at) == [:cool, :cool, :warm, :warm, :smitten]
