// What a letter does for its reader's heart.
import ./cast { Fondness, Person }
import ./gist { Mention, Question, Stance, Topic }
import ./letter { Letter }

pub const answer_warmth = 3
pub const ignored_warmth = -1
pub const worked_in_warmth = 1

// How a reader takes the mention of a topic.
pub table Reception | warmth: Int {
  delighted         | 4
  pleased_again     | 1
  glad_to_be_asked  | 1
  unmoved           | 0
  bored             | -1
  wounded           | -3
}

table reception(stance: Stance, is_loved: Bool, is_news: Bool) -> Reception {
  :tells           | true  | true  => :delighted
  :tells           | true  | false => :pleased_again
  :tells           | false | _     => :bored
  :asks            | true  | _     => :glad_to_be_asked
  :scorns          | true  | _     => :wounded
  :asks or :scorns | false | _     => :unmoved
}

// Each would like the other's sentences to be more like their own. This and a fond greeting are
// what tempt you away from the writer's style.
pub table Pace | warmth: Int {
  better       | 1
  lovely       | 3
}

pub table pace_target(writer: Person, pace: Pace) -> Int {
  :norbert  | :better => 8
  :norbert  | :lovely => 11
  :winifred | :better => 16
  :winifred | :lovely => 12
}

fn pace_of(letter: Letter, writer: Person) -> Pace? {
  length = letter.count(:sentence_length)
  Pace.all.last_where(pace => match writer {
    :norbert => length >= pace_target(writer, pace)
    :winifred => length <= pace_target(writer, pace)
  })
}

pub table greeting_warmth(fondness: Fondness) -> Int {
  1      => 0
  2 or 3 => 1
  4      => 2
  _      => 3
}

pub type Reaction =
  | answered(Question)
  | ignored(Question)
  | mentioned(Topic, Reception)
  | worked_in(Topic)  // An answer names one of the reader's loves.
  | shop_talk(sentences: Size)
  | greeted(Fondness)
  | paced(Pace)

pub fn Reaction.warmth(self) -> Int {
  match self {
    :answered(_) => answer_warmth
    :ignored(_) => ignored_warmth
    :mentioned(_, taken) => taken.warmth
    :worked_in(_) => worked_in_warmth
    :shop_talk(sentences) => 1 - sentences  // The first is forgiven.
    :greeted(fondness) => greeting_warmth(fondness)
    :paced(pace) => pace.warmth
  }
}

// What a reader brings to a letter. `owed` has the questions that it should answer, and `shared`
// has the loves that earlier letters said they share.
pub data Hopes { owed: List<Question>, loves: List<Topic>, shared: List<Topic> }

fn reaction_to_question(question: Question, letter: Letter) -> Reaction {
  if gist.answers(letter, question) { :answered(question) } else { :ignored(question) }
}

fn reaction_to_mention(mention: Mention, hopes: Hopes) -> Reaction {
  topic = mention.topic
  :mentioned(topic, reception(mention.stance, hopes.loves.has(topic), not hopes.shared.has(topic)))
}

fn is_worked_in(mention: Mention, letter: Letter, hopes: Hopes) -> Bool {
  mention.stance is :tells
    and hopes.loves.has(mention.topic)
    and hopes.owed.any(question => gist.answers_with(letter, question, mention.topic))
}

pub fn reactions_to_letter(letter: Letter, writer: Person, hopes: Hopes) -> List<Reaction> {
  // An answer that's owed always earns warmth, and nothing else is taken for one.
  claim rewards_answers(result, letter, hopes.owed)

  // So does telling of something that the reader loves.
  claim rewards_loves(result, letter, hopes.loves)

  // A question that isn't owed scores nothing, either way.
  claim scores_only(result, hopes.owed)

  // A love in an owed answer earns one more point, once, and on top of the warmth for both.
  claim rewards_working_in(result, letter, hopes.owed, hopes.loves)
  claim working_in_only_adds(result, letter, hopes.owed)

  // A topic that's only denied scores nothing, and one that any sentence is rude about earns
  // nothing.
  claim scores_topics_as_meant(result, letter)

  var reactions = hopes.owed.map(question => reaction_to_question(question, letter))
  mentions = gist.topics_taken_in(letter)
  reactions += mentions.map(mention => reaction_to_mention(mention, hopes))
  prove reactions.count(reaction => reaction is :worked_in(_)) == 0
  if mentions.first_where(mention => is_worked_in(mention, letter, hopes)) is some(love) {
    prove has_love_in_answer(letter, hopes.owed, hopes.loves)

    reactions.push(:worked_in(love.topic))
    prove reactions.count(reaction => reaction is :worked_in(_)) == 1
  }

  reactions + reactions_to_manner(letter, writer)
}

// These don't depend on what the reader hopes for.
fn reactions_to_manner(letter: Letter, writer: Person) -> List<Reaction> {
  claim every reaction in result { reaction is :shop_talk(_) | :greeted(_) | :paced(_) }

  var reactions = List<Reaction>()
  shop_talk = gist.shop_talk(letter, writer)
  if shop_talk > 1 { reactions.push(:shop_talk(shop_talk)) }
  if letter.fondness > 1 { reactions.push(:greeted(letter.fondness)) }
  if pace_of(letter, writer) is some(pace) { reactions.push(:paced(pace)) }
  reactions
}

pub spec fn rewards_answers(reactions: [Reaction], letter: Letter, owed: [Question]) -> Bool {
  every question: Question {
    reactions.any(reaction => reaction == :answered(question) and reaction.warmth() > 0)
      == (owed.has(question) and gist.answers(letter, question))
  }
}

pub spec fn scores_only(reactions: [Reaction], owed: [Question]) -> Bool {
  every reaction in reactions {
    if reaction is :answered(question) | :ignored(question) { owed.has(question) }
  }
}

pub spec fn scores_topics_as_meant(reactions: [Reaction], letter: Letter) -> Bool {
  every reaction in reactions {
    if reaction is :mentioned(topic, _) | :worked_in(topic) {
      gist.brings_up(letter, topic)
        and if gist.is_rude_about(letter, topic) { reaction.warmth() <= 0 }
    }
  }
}

pub spec fn rewards_loves(reactions: [Reaction], letter: Letter, loves: [Topic]) -> Bool {
  every mention in gist.topics_taken_in(letter) {
    if mention.stance is :tells and loves.has(mention.topic) {
      reactions.any(
        reaction => reaction is :mentioned(topic, _)
          and topic == mention.topic
          and reaction.warmth() > 0
      )
    }
  }
}

// Whether the letter earns the point just once if an owed answer names a love that it speaks up
// for, and otherwise not at all.
pub spec fn rewards_working_in(
  reactions: [Reaction],
  letter: Letter,
  owed: [Question],
  loves: [Topic],
) -> Bool {
  reactions.count(reaction => reaction is :worked_in(_))
    == if has_love_in_answer(letter, owed, loves) { 1 } else { 0 }
}

spec fn has_love_in_answer(letter: Letter, owed: [Question], loves: [Topic]) -> Bool {
  opaque

  any mention in gist.topics_taken_in(letter) {
    mention.stance is :tells
      and loves.has(mention.topic)
      and any question in owed { gist.answers_with(letter, question, mention.topic) }
  }
}

// Whether the point comes beside the warmth for its own topic, and for an owed answer that names
// it.
pub spec fn working_in_only_adds(reactions: [Reaction], letter: Letter, owed: [Question]) -> Bool {
  every point in reactions {
    if point is :worked_in(topic) {
      point.warmth() == 1
        and (reactions.has(:mentioned(topic, :delighted))
          or reactions.has(:mentioned(topic, :pleased_again)))
        and any question in owed {
          reactions.has(:answered(question)) and gist.answers_with(letter, question, topic)
        }
    }
  }
}
