// Works out what a letter says, by looking for keywords in its sentences.
import ./cast { Person }
import ./letter { Letter }
import ./prose
import ./sentences

// What a person might secretly love. The order of the keywords matters, since `notes` shows the
// player the first few (see `sample_keywords`).
pub table Topic | noun: Str   | keywords: Str {
  moths         | "moths"     | "moth caterpillar cocoon butterfly butterflies"
  stars         | "the stars" | "star comet moon planet telescope astronomy constellation"
  baking        | "baking"    | "baking bake baked cake bun scone pie loaf pastry loaves bread pastries"
  sea           | "the sea"   | "sea seaside beach tide wave swim swimming bathing swam beaches ocean"
  mysteries     | "mysteries" | "mystery mysteries detective murder novel clue whodunit"
  dancing       | "dancing"   | "dancing dance danced waltz tango foxtrot polka waltzes waltzed dancer"
  gardening     | "gardening" | "gardening garden rose marrow seed flower dahlia gardener"
  bicycles      | "bicycles"  | "bicycle bike cycle cycled cycling tandem pedal cyclist"
}

// What a person might ask, and the words that would make an answer. The order of those matters too,
// since the aunts' reminders give the first few.
pub table Question | subject: Str  | keywords: Str {
  breakfast        | "breakfast"   | "breakfast egg toast porridge kipper bacon marmalade sausage"
  weather          | "the weather" | "weather rain sun fog wind snow frost drizzle rained raining rainy sunny foggy windy cloudy"
  colour           | "colours"     | "colour green blue red yellow brown grey pink purple orange beige black white color gray"
  animal           | "animals"     | "animal cat dog tortoise pet hen goat parrot horse rabbit goldfish"
  window           | "the view"    | "window view tree chimney roof church wall yard hill overlook churches"
  birthday         | "birthdays"   | "birthday born january june february march april july august september october november december"
  fear             | "fears"       | "afraid fear frighten scared frightened terrified spider thunder dark geese heights"
  childhood        | "childhood"   | "child school young boy girl childhood grew children baby babies"
}

// Each writer's work, which bores the other.
pub table Shop | keywords: Str {
  drains       | "drain drainage gutter pipe culvert sewer grating manhole"
  umbrellas    | "umbrella brolly brollies parasol"
}

pub table shop_of(writer: Person) -> Shop {
  :norbert  => :drains
  :winifred => :umbrellas
}

// The keywords that the player is shown as examples.
pub fn sample_keywords(keywords: Str) -> List<Str> { keywords.words().list().first_items(4) }

pub type Stance = tells | asks | scorns
pub data Mention { topic: Topic, stance: Stance }

// A reader takes in only this many topics from a letter, so listing them all gains nothing.
pub const max_topics = 2

const liking_words = "like liked love loved care cared enjoy enjoyed fond keen abide stand bear"

const scornful_words =
  "hate hated detest detested loathe loathed dislike disliked despise despised "
    + "bore bored boring dull tedious horrid"

// A negation covers this many words after it, as in "not at all fond", unless its clause ends
// first.
const negation_reach = 3

fn is_among(word: Str, keywords: Str) -> Bool {
  // Most words aren't in the list at all, which is quicker to see before it's split.
  if not keywords.contains(word.trim_suffix("s").trim_suffix("'")) { return false }
  keywords.words().any(keyword => prose.is_form_of(word, keyword))
}

fn has_keyword(sentence: Str, keywords: Str) -> Bool {
  prose.words(sentence).any(word => is_among(word, keywords))
}

fn is_negation(word: Str) -> Bool {
  (word is "not" | "no" | "never" | "cannot") or word.ends_with("n't")
}

fn stance_of(clauses: [List<Text>], is_question: Bool) -> Stance {
  for words in clauses {
    for at, word in words {
      is_negated = words[..at].last_items(negation_reach).any(before => is_negation(before))
      if is_negated and is_question { continue }  // "Don't you love it?" only asks.
      if is_among(word, if is_negated { liking_words } else { scornful_words }) { return :scorns }
    }
  }

  if is_question { :asks } else { :tells }
}

// No keyword belongs to two topics, which a test checks.
fn topic_with_keyword(word: Str) -> Topic? {
  Topic.all.first_where(topic => is_among(word, topic.keywords))
}

// Whether the sentence has any topic's keyword, even one that it only denies. This is only for
// choosing what's quoted at tea. All the rest goes by `mentions_in`.
pub fn has_topic_keyword(sentence: Str) -> Bool {
  prose.words(sentence).any(word => topic_with_keyword(word) is not none)
}

// Returns a mention for each keyword, in order. In a statement that isn't rude, a keyword straight
// after a negation is only denied, and is left out.
fn mentions_in(sentence: Str) -> List<Mention> {
  clauses = prose.clauses(sentence)
  stance = stance_of(clauses, sentences.is_question(sentence))
  var found = List<Mention>()
  for words in clauses {
    for at, word in words {
      if stance is :tells and at > 0 and is_negation(words[at - 1]) { continue }
      if topic_with_keyword(word) is some(topic) { found.push(Mention { topic, stance }) }
    }
  }

  found
}

// Returns the topics that the reader takes in. If the letter comes back to one, a statement counts
// over a question, and scorn counts over both.
pub fn topics_taken_in(letter: Letter) -> List<Mention> {
  claim every mention in result { brings_up(letter, mention.topic) }
  claim every mention in result {
    if is_rude_about(letter, mention.topic) { mention.stance is :scorns }
  }

  in_order = letter.sentences.flat_map(mentions_in)
  var stances = Map<Topic, Stance>()
  for at, mention in in_order {
    invariant every topic, _ in stances {
      any each in in_order[..at] { each.topic == topic }
    }

    invariant every each in in_order[..at] {
      if each.stance is :scorns { stances.get(each.topic) == Stance.scorns }
    }

    edit so_far = stances.get_or_insert(mention.topic, mention.stance)
    if so_far is :asks or mention.stance is :scorns { so_far = mention.stance }
  }

  var found = stances.map((topic, stance) => Mention { topic, stance })
  found.truncate(max_topics)
  found
}

// Whether any sentence does more than deny the topic.
pub spec fn brings_up(letter: Letter, topic: Topic) -> Bool {
  any sentence in letter.sentences {
    any mention in mentions_in(sentence) { mention.topic == topic }
  }
}

pub spec fn is_rude_about(letter: Letter, topic: Topic) -> Bool {
  any sentence in letter.sentences {
    mentions_in(sentence).has(Mention { topic, stance: :scorns })
  }
}

// Returns the first topic that the letter asks about, which the reader will reply to.
pub fn topic_asked(letter: Letter) -> Topic? {
  for sentence in letter.sentences {
    if not sentences.is_question(sentence) { continue }
    if mentions_in(sentence).first() is some(mention) { return mention.topic }
  }

  none
}

// Only a statement can be an answer, so asking the question back isn't one.
fn is_answer(sentence: Str, question: Question) -> Bool {
  not sentences.is_question(sentence) and has_keyword(sentence, question.keywords)
}

pub fn answers(letter: Letter, question: Question) -> Bool {
  letter.sentences.any(sentence => is_answer(sentence, question))
}

// Whether one sentence both answers the question and mentions the topic.
pub fn answers_with(letter: Letter, question: Question, topic: Topic) -> Bool {
  claim if result { answers(letter, question) }

  letter.sentences.any(
    sentence => is_answer(sentence, question)
      and mentions_in(sentence).any(mention => mention.topic == topic)
  )
}

// Any question will do, if it has a word that would make an answer.
pub fn asks(letter: Letter, question: Question) -> Bool {
  letter.sentences.any(
    sentence => sentences.is_question(sentence) and has_keyword(sentence, question.keywords)
  )
}

// Counts the sentences that are about the writer's work.
pub fn shop_talk(letter: Letter, writer: Person) -> Size {
  letter.sentences.count(sentence => has_keyword(sentence, shop_of(writer).keywords))
}
