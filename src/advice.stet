// What the aunts can tell the player before a letter is sent.
import unicode
import ./cast { Person, max_steps }
import ./gist { Mention, Topic }
import ./letter { Habit, Letter }
import ./meeting { Comparison, Place }
import ./page { Page, listed }
import ./post { Correspondence }
import ./reader { Forecast, Reader, suspicion_limit }
import ./report
import ./scenes
import ./style

// Says what the letter amounts to, and what its reader would notice.
pub fn verdict(edit page: Page, post: Correspondence, letter: Letter) {
  writer = post.writer()
  page.paragraph("{writer.aunt}: \"{summary(post, letter)}\"")

  if post.is_flooded() {
    page.line("(It will be judged when it arrives. If it arrived today:)")
  }

  for at, forecast in post.forecasts(letter) {
    if at > 0 {
      page.line("(Then letter {post.story.flooded} arrives from the flood:)")
    }

    style_verdict(edit page, forecast, writer)
  }
}

fn style_verdict(edit page: Page, forecast: Forecast, writer: Person) {
  if forecast.remarks.is_empty() {
    page.line("{writer.other().aunt}: \"The style will pass.\"")
    return
  }

  suspicion = forecast.suspicion
  outcome = if suspicion >= suspicion_limit { "We should be found out." } else { "Do be careful." }
  page.item(
    "",
    "{writer.other().aunt}: \"That takes {writer.other().his} suspicion to {suspicion} of "
      + "{suspicion_limit}. {outcome}\"",
  )

  for remark in forecast.remarks { page.queried(report.change(remark, writer)) }
}

fn summary(post: Correspondence, letter: Letter) -> Text {
  var points = post.owed.map(question => {
    answer = if gist.answers(letter, question) { "answers" } else { "doesn't answer" }
    "{answer} the question about {question.subject}"
  })

  points += gist.topics_taken_in(letter).map(mention_text)

  shop_talk = gist.shop_talk(letter, post.writer())
  if shop_talk > 1 {
    points.push("has {shop_talk} sentences about {gist.shop_of(post.writer()).name}")
  }

  if post.story.question_in(post.number()) is some(question) and not gist.asks(letter, question) {
    points.push("no longer asks about {question.subject}")
  }

  if points.is_empty() { "It says nothing in particular." } else { "It {listed(points)}." }
}

fn mention_text(mention: Mention) -> Text {
  match mention.stance {
    :tells => "speaks up for {mention.topic.noun}"
    :asks => "asks about {mention.topic.noun}"
    :scorns => "is rude about {mention.topic.noun}"
  }
}

// Sets the letter's counts beside those that the reader knows, and those of the writer's own draft.
pub fn counts(edit page: Page, reader: Reader, letter: Letter, draft: Letter) {
  writer = reader.writer
  var rows: List<List<Text>> = [
    ["", "this letter", "{writer.other().he} knows", "passes", "{writer.his} draft"],
  ]

  for habit in Habit.all {
    known = reader.known_voice().map(each => each.count(habit))
    (low, high) = style.passing_range(writer, habit, known)
    rows.push([
      habit.label,
      "{letter.count(habit)}",
      known.map(count => "{count}").join(", "),
      "{low}-{high}",
      "{draft.count(habit)}",
    ])
  }

  page.gap()
  page.line(unicode.format_table(rows, [:left, :right, :right, :right, :right]))
  page.line("(Apart from the greeting, only the numbered sentences are counted.)")
}

// Says which of each writer's letters would ring true, if they met today.
pub fn rehearsal(edit page: Page, post: Correspondence, on_desk: Letter) {
  for writer in Person.all {
    found = meeting.rehearsal(post, writer, on_desk)
    page.paragraph("""
      {writer.first_name} has taken {post.steps(writer)} of {max_steps} steps. At tea today, {writer.his}
      note would have an average of {found.note.count(:sentence_length)} words a sentence.
      """)

    for each in found.comparisons.sorted_by(each => each.number) {
      rehearse_letter(edit page, each, writer)
    }
  }
}

fn rehearse_letter(edit page: Page, comparison: Comparison, writer: Person) {
  name = "Letter {comparison.number}{whereabouts(comparison.place)}"
  if comparison.rings_true() {
    page.unmarked("{name} would ring true.")
    return
  }

  differences = report.unlike_note(comparison.differences, writer, "{writer.his} note would have")
  page.queried("{name} would not ring true. {differences}")
}

table whereabouts(place: Place) -> Str {
  :with_reader => ""
  :in_flood    => " (in the flood)"
  :on_desk     => " (on the desk)"
}

// Lists what's known so far of who loves what, and the words that bring each topic up.
pub fn notes(edit page: Page, post: Correspondence) {
  var rows: List<List<Text>> = [["", "Norbert", "Winifred", "words that count, among others"]]
  for topic in Topic.all {
    rows.push([
      topic.noun,
      known_feeling(post, :norbert, topic),
      known_feeling(post, :winifred, topic),
      gist.sample_keywords(topic.keywords).join(", "),
    ])
  }

  page.gap()
  page.line(unicode.format_table(rows, [:left, :left, :left, :left]))
  page.gap()
  for person in Person.all { page.line(report.standing(post.reader(person))) }
  scenes.reminders(edit page, post)
}

// A feeling is known once an aunt has told of it, or the person has replied about it or taken it in
// from a letter.
fn known_feeling(post: Correspondence, person: Person, topic: Topic) -> Text {
  is_known = post.story.gossip_until(post.number(), person).has(topic)
    or post.replies.has((person, topic))
    or post.reader(person).opened.any(
      judgment => judgment.reactions.any(
        reaction => reaction is :mentioned(named, _) and named == topic
      )
    )

  if not is_known { "?" } else if post.story.loves(person).has(topic) { "loves" } else { "no" }
}
