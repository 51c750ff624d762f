// Tells the player what a reader made of a letter.
import ./cast { Person, Steps, max_steps }
import ./gist { Topic }
import ./letter { Habit }
import ./page { Page, listed }
import ./post { Correspondence }
import ./reader { Judgment, Reader, remark_cost, silence_cost, suspicion_limit }
import ./sentences { capitalized }
import ./style { Remark }
import ./warmth { Reaction, Reception }

// Tells how the turn ended, given the correspondence as it was before, and the recipient as they
// are now.
pub fn delivery(
  edit page: Page,
  before: Correspondence,
  is_burned: Bool,
  judgments: [Judgment],
  reader: Reader,
) {
  writer = before.writer()
  recipient = writer.other()
  if is_burned { page.paragraph("{writer.aunt} lights the stove with it.") }

  if before.is_flooded() {
    page.paragraph("{recipient.first_name} looks at the floodwater, and expects no post.")
  } else if judgments.is_empty() {
    page.scored(-silence_cost, "{recipient.first_name} waits by the door, and nothing comes.")
  }

  for each in judgments {
    if each.number != before.number() {
      page.paragraph("The postman brings an older letter, still damp from the flood.")
    }

    judgment(edit page, each, writer)
    if reader.step_on_reading(each.number) is some(step) {
      page.paragraph(step_text(recipient, step))
    }
  }
}

fn step_text(person: Person, step: Steps) -> Text {
  length = if person is :norbert { "long" } else { "short" }
  "{person.first_name} tries a {length} sentence on the blotter. (step {step} of {max_steps})"
}

fn judgment(edit page: Page, judgment: Judgment, writer: Person) {
  page.paragraph("{writer.other().first_name} reads letter {judgment.number}.")
  for reaction in judgment.reactions {
    page.scored(reaction.warmth(), reaction_text(reaction, writer))
  }

  if judgment.remarks.is_empty() {
    page.paragraph("It sounds just like {writer.first_name}.")
    return
  }

  page.paragraph("Then {writer.other().he} frowns, and reads it again with a pencil.")
  for remark in judgment.remarks {
    page.queried(
      "\"This has {change(remark, writer)}. {quip(remark)}\" "
        + "(suspicion +{remark_cost(remark, writer)})"
    )
  }
}

pub fn standing(reader: Reader) -> Text {
  "{reader.writer.other().first_name}: warmth {reader.warmth()}, "
    + "suspicion {reader.suspicion()} of {suspicion_limit}"
}

pub fn change(remark: Remark, writer: Person) -> Text {
  difference(
    remark,
    writer,
    if remark.known.size == 1 { "the one before had" } else { "the two before had" },
  )
}

// Gives a sentence to each way in which a letter differs from its writer's note.
pub fn unlike_note(differences: [Remark], writer: Person, note_had: Str) -> Text {
  differences.map(remark => "It has {difference(remark, writer, note_had)}.").join(" ")
}

// Every remark on style is worded here, as in "4 commas, where the one before had 0".
fn difference(remark: Remark, writer: Person, compared: Str) -> Text {
  known = listed(remark.known.map(count => "{count}"))
  "{amount(remark.habit, remark.found, writer)}, where {compared} {known}"
}

fn amount(habit: Habit, count: Size, writer: Person) -> Text {
  match habit {
    :greeting => "greeting number {count} ('{cast.greeting(writer, count)}')"
    :sentences => count.with_noun("sentence")
    :sentence_length => "an average of {count.with_noun("word")} a sentence"
    :commas => count.with_noun("comma")
    :exclamations => count.with_noun("exclamation mark")
    :asides => count.with_noun("dash, bracket or semicolon", "dashes, brackets or semicolons")
    :adequate | :duly | :anyway | :honestly => "{count.with_noun("use")} of '{habit.name}'"
  }
}

fn quip(remark: Remark) -> Str { quip_for(remark.habit, remark.found > remark.known[0]) }

table quip_for(habit: Habit, is_more: Bool) -> Str {
  :greeting                                  | true  => "We have not even been introduced."
  :greeting                                  | false => "Was it something I wrote?"
  :sentences                                 | true  => "Who has that much to say?"
  :sentences                                 | false => "Is there a page missing?"
  :sentence_length                           | true  => "I had to stop for a rest."
  :sentence_length                           | false => "Is ink being rationed?"
  :commas                                    | true  => "Did they come by the bag?"
  :commas                                    | false => "Where is one meant to breathe?"
  :exclamations                              | true  => "Is it a fever?"
  :exclamations                              | false => "Has somebody died?"
  :asides                                    | true  => "Somebody has had an education."
  :asides                                    | false => "I had just got used to them."
  :adequate or :duly or :anyway or :honestly | true  => "Whoever is that catching from?"
  :adequate or :duly or :anyway or :honestly | false => "I never thought I should miss it."
}

fn reaction_text(reaction: Reaction, writer: Person) -> Text {
  he = capitalized(writer.other().he)
  match reaction {
    :answered(question) => "{he} asked about {question.subject}, and has actually been told."
    :ignored(question) => "{he} asked about {question.subject}, and is none the wiser."
    :mentioned(topic, taken) => reception_text(topic, taken, writer.other())
    :worked_in(topic) => "Even the answer has {topic.noun} in it. {he} underlines that part."
    :shop_talk(count) => "{count} sentences about {gist.shop_of(writer).name}. {he} counted."
    :greeted(fondness) => "{he} lingers over \"{cast.greeting(writer, fondness)}\"."
    :paced(pace) => pace_text(writer, pace)
  }
}

table pace_text(writer: Person, pace: warmth.Pace) -> Str {
  :norbert  | :better => "His sentences last long enough to sit down in."
  :norbert  | :lovely => "His sentences go on and on. She could read them all day."
  :winifred | :better => "He gets to the end of her sentences without a ruler."
  :winifred | :lovely => "Her sentences are brisk and well drained. He is stirred."
}

fn reception_text(topic: Topic, taken: Reception, reader: Person) -> Text {
  he = capitalized(reader.he)
  match taken {
    :delighted => "{capitalized(topic.noun)}! {delight(reader, topic)}"
    :pleased_again => "{capitalized(topic.noun)} again. It is becoming their subject."
    :glad_to_be_asked => "{he} loves {topic.noun}, and is glad to be asked."
    :unmoved => "{he} has no feeling for {topic.noun}, and reads on."
    :bored => "{he} has no feeling for {topic.noun}, and looks at the clock."
    :wounded => "{he} happens to love {topic.noun}, and goes very quiet."
  }
}

table delight(reader: Person, topic: Topic) -> Str {
  :norbert  | :moths     => "He reads that part aloud to the shoebox."
  :norbert  | :stars     => "He goes outside and, for once, looks up."
  :norbert  | :baking    => "He makes two buns, and sets out two plates."
  :norbert  | :sea       => "He holds the envelope to his ear."
  :norbert  | :mysteries => "He examines her signature through a lens, tenderly."
  :norbert  | :dancing   => "His left foot moves, without authorisation."
  :norbert  | :gardening => "He renames his best marrow."
  :norbert  | :bicycles  => "He works out the gradients to Saltby Junction."
  :winifred | :moths     => "She leaves the porch lamp on all night."
  :winifred | :stars     => "She walks home looking up, and into a hedge."
  :winifred | :baking    => "She ices a small N, and eats the evidence."
  :winifred | :sea       => "She looks up the price of two day returns."
  :winifred | :mysteries => "She had never once suspected him."
  :winifred | :dancing   => "She takes a turn round the office with the hatstand."
  :winifred | :gardening => "She tells the dahlias everything."
  :winifred | :bicycles  => "She rings her bell the whole length of Station Road."
}
