// How a story ends: at the tea table, or with the aunts found out before it.
import ./cast { Person }
import ./gist { Topic }
import ./letter { Letter }
import ./meeting { Comparison, Ending, Reckoning, courtship_warmth, wedding_warmth }
import ./page { Page }
import ./post { Correspondence }
import ./report
import ./scenes
import ./sentences { capitalized }

pub fn found_out(edit page: Page, post: Correspondence, discoverer: Person) {
  page.heading("Found out")
  page.paragraph("""
    {discoverer.first_name} lays the letters out in order on the floor, and goes over them once more
    with the pencil. Then {discoverer.he} holds an envelope to the light. The flap is wavy with steam.
    """)

  page.paragraph("""
    {discoverer.aunt} holds out for nearly a minute. No more letters are sent. The aunts tell
    everybody that it was your idea.
    """)

  close(edit page, post, "Steamed Open")
}

pub fn tea(edit page: Page, post: Correspondence) {
  page.heading("The tea room")
  page.paragraph("""
    They are both early, and neither can say a word. At last Norbert writes something on the back of
    the menu, and slides it across. Behind a fern, the aunts realise that there is no way to get at it.
    """)

  reckonings = Person.all.map(writer => meeting.reckoning(post, writer))
  for reckoning in reckonings { discuss(edit page, reckoning) }

  ending = meeting.ending(reckonings)
  page.heading("Afterwards")
  page.paragraph(epilogue(ending, post.story.gossip(1)))
  page.paragraph("""
    (A courtship takes {courtship_warmth} warmth on both sides. A wedding takes {wedding_warmth}, and
    two steps from each.)
    """)

  close(edit page, post, title(ending))
}

fn close(edit page: Page, post: Correspondence, ending_title: Str) {
  page.paragraph("THE END: {ending_title}")
  page.paragraph(
    "That was story {post.story.number}. Another --story gives them other secret loves."
  )
}

fn discuss(edit page: Page, reckoning: Reckoning) {
  writer = reckoning.writer
  reader = writer.other()
  page.heading("{writer.first_name}'s note")
  scenes.show_letter(edit page, reckoning.note, writer)
  page.paragraph("""
    {reader.first_name} reads it twice, takes out {writer.his} letters, and finds that {reader.he}
    can speak after all.
    """)

  page.gap()
  page.scored(reckoning.warmth, "{capitalized(reader.his)} warmth when {reader.he} sat down.")
  for comparison in reckoning.comparisons.sorted_by(each => each.number) {
    discuss_letter(edit page, comparison, reckoning)
  }

  for fib in reckoning.fibs {
    page.scored(
      -fib.cost,
      "\"And I am so glad about {fib.topic.noun}.\" {writer.first_name} looks entirely blank.",
    )
  }

  if reckoning.suspicion > 0 {
    page.scored(-reckoning.suspicion, "{capitalized(reader.he)} has not quite put the pencil away.")
  }

  page.paragraph(
    "{reader.first_name}'s warmth for the real {writer.first_name}: {reckoning.kept()}"
  )
}

fn discuss_letter(edit page: Page, comparison: Comparison, reckoning: Reckoning) {
  quoted = "Letter {comparison.number}: '{memorable(comparison.letter)}'"
  if comparison.rings_true() {
    page.unmarked("\"{quoted} {recognition(comparison.number)}\"")
    return
  }

  differences = report.unlike_note(comparison.differences, reckoning.writer, "your note had")
  page.scored(-comparison.cost(reckoning.fibs), "\"{quoted} That isn't you. {differences}\"")
}

// Prefers a sentence about a topic, which is most likely to be the player's own. One that only
// denies a topic will do, though it scored nothing, so this is the one place where a denied keyword
// counts.
fn memorable(letter: Letter) -> Text {
  letter.sentences.first_where(gist.has_topic_keyword) else letter.sentences[0]
}

table recognition(number: Int) -> Str {
  1 or 2 => "That is you all over."
  3 or 4 => "Yes, that's you."
  5 or 6 => "I can hear you saying it."
  7 or 8 => "Nobody else would have put it like that."
  else   => "I would know you anywhere."
}

table title(ending: Ending) -> Str {
  :wedding                     => "More Than Adequate"
  :courtship                   => "Walking Out"
  :in_love_with_the_letters(_) => "In Love with the Letters"
  :one_sided(_)                => "Unclaimed"
  :christmas_cards             => "Christmas Cards"
}

fn epilogue(ending: Ending, shared_love: Topic) -> Text {
  match ending {
    :wedding => """
      They talk about {shared_love.noun} until the chairs are on the tables. In June they are married,
      under an arch of ninety-four umbrellas. Years later they reread the letters together, and
      neither remembers being so eloquent, and neither says so.
      """
    :courtship => """
      It is raining when they leave, and she happens to have an umbrella. He shows her where the
      water goes. They agree to meet again on a Thursday, provisionally. The aunts price hats, but
      do not buy.
      """
    :in_love_with_the_letters(misled) => """
      "I was so fond of whoever wrote these," says {misled.first_name}. "So should I have been," says
      {misled.other().first_name}, reading one. They turn slowly towards the fern. A week later you get
      a letter from {misled.first_name}, who hopes that you will not think it forward.
      """
    :one_sided(admirer) => """
      {admirer.first_name} would gladly stay for another pot, but {admirer.other().first_name} has been
      looking at the timetable. {admirer.first_name} keeps the menu. It is held for the usual three
      months, and nobody comes for it.
      """
    :christmas_cards => """
      They split the bill exactly. Every Christmas for forty years he sends a card that says
      "Adequate", and she sends one that runs on to the envelope. The aunts turn their attention
      to you.
      """
  }
}
