// The opening, and what the aunts lay before the player on each turn.
import ./cast { Person }
import ./gist { Question, Topic }
import ./letter { Letter }
import ./page { Page, listed }
import ./post { Correspondence }
import ./reader { Judgment }
import ./sentences { capitalized }
import ./story { LetterNumber, Story, last_letter, writer_of }

pub fn opening(edit page: Page, post: Correspondence) {
  page.line("THE AUNTS WRITE BOTH SIDES (story {post.story.number})")
  page.paragraph("""
    Norbert Tapp inspects drains. Winifred Ottley minds lost umbrellas. They have never met, but
    their aunts have decided that they will do, and have set them writing to each other. One letter
    has gone each way. The aunts have steamed open both, and sent for you.
    """)

  for number in 1..=2 {
    writer = writer_of(number)
    letter_heading(edit page, number)
    show_letter(edit page, post.reader(writer.other()).opened[0].letter, writer)
    gossip(edit page, post.story, number)
  }

  page.paragraph("""
    "You see the difficulty," says Aunt Hester. "From now on every letter comes to you first. Answer
    the questions. Bring up things that they both love. Less of the drains and the umbrellas."
    """)

  page.paragraph("""
    "But they notice things," says Aunt Dot. "Commas, pet words, all of it. So change them by inches.
    And they meet for tea after letter {last_letter}, when they will have only their own voices."
    """)

  page.paragraph("""
    "Lengthen his sentences and shorten hers," says Aunt Hester, "and they may start to do it
    themselves. There will be no wedding until they do."
    """)
}

pub fn turn(edit page: Page, post: Correspondence, draft: Letter) {
  letter_heading(edit page, post.number())
  show_letter(edit page, draft, post.writer())
  gossip(edit page, post.story, post.number())
  reminders(edit page, post)

  reader = post.writer().other()
  if post.is_flooded() {
    page.paragraph("""
      The river is over the road. This letter will sit in the sorting office, and arrive just behind
      letter {post.story.overtaker()}. Until then it can teach {reader.first_name} nothing about
      {post.writer().his} voice.
      """)
  }
}

fn letter_heading(edit page: Page, number: LetterNumber) {
  writer = writer_of(number)
  page.heading(
    "Letter {number} of {last_letter}: {writer.first_name} to {writer.other().first_name}"
  )
}

pub fn show_letter(edit page: Page, letter: Letter, writer: Person) {
  page.gap()
  page.line("     {cast.greeting(writer, letter.fondness)},")
  for at, sentence in letter.sentences { page.item("{at + 1}. ".pad_start(5), sentence) }
  page.line("     {cast.farewell(writer, letter.fondness)}")
}

pub fn greetings(edit page: Page, writer: Person) {
  page.gap()
  for fondness in 1..=5 {
    page.line(
      "  greet {fondness}   {cast.greeting(writer, fondness)} ... {cast.farewell(writer, fondness)}"
    )
  }
}

pub fn reminders(edit page: Page, post: Correspondence) {
  writer = post.writer()
  for question in post.owed { page.paragraph(reminder(writer, question)) }
  if post.owed.is_empty() {
    page.paragraph(
      "{writer.other().aunt}: \"No question has reached {writer.first_name}, so there is nothing "
        + "to answer.\""
    )
  }
}

fn reminder(writer: Person, question: Question) -> Text {
  reader = writer.other()
  "{reader.aunt}: \"{reader.first_name} is waiting to hear about {question.subject}. "
    + "{capitalized(reader.he)} will look for a word like {examples(question.keywords)}.\""
}

fn examples(keywords: Str) -> Text {
  listed(gist.sample_keywords(keywords).map(keyword => "'{keyword}'"), "or")
}

fn gossip(edit page: Page, story: Story, number: LetterNumber) {
  writer = writer_of(number)
  topic = story.gossip(number)
  page.paragraph(
    "{writer.aunt}: \"{capitalized(writer.he)} would never say so, but {writer.he} loves "
      + "{topic.noun}. {evidence(writer, topic)}\""
  )
}

table evidence(person: Person, topic: Topic) -> Str {
  :norbert  | :moths     => "There is a shoebox under his bed, and it flutters."
  :norbert  | :stars     => "He has made a telescope out of a drainpipe."
  :norbert  | :baking    => "He does his scones with a spirit level."
  :norbert  | :sea       => "He says it is where it all ends up, and his eyes shine."
  :norbert  | :mysteries => "He writes to the authors when the plumbing is wrong."
  :norbert  | :dancing   => "I have found chalk footprints under his rug."
  :norbert  | :gardening => "He sat up three nights with a poorly marrow."
  :norbert  | :bicycles  => "His sleeps indoors, under a blanket."
  :winifred | :moths     => "She leaves a cardigan out for them."
  :winifred | :stars     => "She missed her own confirmation for a comet."
  :winifred | :baking    => "It is the only time that she stops talking."
  :winifred | :sea       => "She goes in at Easter, and has to be fetched out."
  :winifred | :mysteries => "She has worked out how to do away with Mr Pratt."
  :winifred | :dancing   => "The porters have seen her tango down platform two."
  :winifred | :gardening => "She grows dahlias in the unclaimed hats."
  :winifred | :bicycles  => "She tests every one that is handed in, for miles."
}

// Shows each letter as its reader had it. One that was overtaken comes after the one that overtook
// it, since remarks on style go by the order of reading.
pub fn letters_read(edit page: Page, post: Correspondence) {
  var placed = List<(Int, Judgment)>()
  for person in Person.all {
    var latest = 0
    for judgment in post.reader(person).opened {
      latest = max(latest, judgment.number)
      placed.push((latest, judgment))
    }
  }

  page.paragraph("Each one's letters are in the order that they were read.")
  for (_, judgment) in placed.sorted_by(each => each.0) {
    letter_heading(edit page, judgment.number)
    show_letter(edit page, judgment.letter, writer_of(judgment.number))
  }
}
