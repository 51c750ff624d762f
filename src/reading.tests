// Compares what a reader makes of drawn sentences with a plain model. The sentences are assembled
// from words and gaps whose parts are known, so the model never has to read any text.
import ./gist { Mention, Stance, Topic }
import ./letter { Letter }

type Role = negation | liking | scorn | keyword(Topic) | idle

table Word  | text: Str  | role: Role {
  plain_not | "not"      | :negation
  no        | "No"       | :negation
  not_ever  | "never"    | :negation
  cannot    | "cannot"   | :negation
  shortened | "don’t"    | :negation
  love      | "love"     | :liking
  fond      | "fond"     | :liking
  hate      | "hates"    | :scorn
  dull      | "DULL"     | :scorn
  dance     | "dance"    | :keyword(:dancing)
  waltzes   | "waltzes"  | :keyword(:dancing)
  baked     | "baked"    | :keyword(:baking)
  sea       | "sea's"    | :keyword(:sea)
  so        | "so"       | :idle
  compound  | "tea-room" | :idle
  number    | "1,000th"  | :idle
  time      | "9:30pm"   | :idle
}

// What comes between two words. A pause has a comma, a colon, a semicolon or a dash.
table Gap         | text: Str    | is_pause: Bool {
  space           | " "          | false
  bracket         | " ("         | false
  quote           | "\" "        | false
  hyphen_after    | "- "         | false
  hyphen_before   | " -"         | false
  invisible       | " \u{200b}"  | false
  wide_comma      | "，"         | false
  comma           | ", "         | true
  tight_comma     | ","          | true
  quoted_comma    | ",\" "       | true
  colon           | ": "         | true
  semicolon       | " ; "        | true
  lone_hyphen     | " - "        | true
  printers_hyphen | " \u{2010} " | true
  two_hyphens     | "--"         | true
  long_dash       | "—"          | true
}

type Wording = List<(Gap, Word)>

// Every sentence names the window, which is the subject of a question, and ends by naming moths.
fn written(wording: Wording, is_question: Bool) -> Text {
  stop = if is_question { "?" } else { "." }
  "Window{wording.map(((gap, word)) => "{gap.text}{word.text}").join("")} and moths{stop}"
}

fn model_stance(wording: Wording, is_question: Bool) -> Stance {
  var reach = 0
  for (gap, word) in wording {
    if gap.is_pause { reach = 0 }
    if word.role is :scorn and reach == 0 { return :scorns }
    if word.role is :liking and reach > 0 and not is_question { return :scorns }
    reach = if word.role is :negation { 3 } else { max(reach - 1, 0) }
  }

  if is_question { :asks } else { :tells }
}

fn model_topics(wording: Wording, stance: Stance) -> List<Topic> {
  var topics = List<Topic>(), previous = Role.idle
  for (gap, word) in wording {
    is_denied = stance is :tells and previous is :negation and not gap.is_pause
    if word.role is :keyword(topic) and not is_denied { _ = topics.push_unique(topic) }
    previous = word.role
  }

  topics + [Topic.moths]
}

fn expect_read_as_modelled(wording: Wording) {
  for is_question in [false, true] {
    letter = Letter.of(1, written(wording, is_question))
    stance = model_stance(wording, is_question)
    topics = model_topics(wording, stance)
    expect gist.topics_taken_in(letter)
      == topics.first_items(2).map(topic => Mention { topic, stance })

    // Rude or not, a question asks, gets a reply and answers nothing.
    expect gist.asks(letter, :window) == is_question
    expect gist.topic_asked(letter) == if is_question { topics.first() } else { none }
    expect gist.answers(letter, :window) == not is_question
    for topic in Topic.all {
      expect gist.answers_with(letter, :window, topic) == (topics.has(topic) and not is_question)
    }
  }
}

test "any wording is read as the model says" (wording: Wording) { expect_read_as_modelled(wording) }

test "a negation reaches as far as the model says, whatever gap comes after it and wherever" {
  for negation in Word.all.filter(word => word.role is :negation) {
    for last in [Word.love, :dull, :dance] {
      for distance in 1..=4 {
        for at in 1..=distance {
          for gap in Gap.all {
            var wording: Wording = [(:space, negation)]
            wording.grow_by(distance - 1, (:space, :number))
            wording.push((:space, last))
            wording[at].0 = gap
            expect_read_as_modelled(wording)
          }
        }
      }
    }
  }
}

// Long drawn wordings are nearly all rude, so this tries every short one from a few pieces.
test "any four of the words that matter are read as the model says" {
  pieces = [Word.plain_not, :love, :dull, :dance, :baked].map(word => (Gap.space, word))
    + [Word.dull, :waltzes].map(word => (Gap.comma, word))

  for first in pieces {
    for second in pieces {
      for third in pieces {
        for fourth in pieces { expect_read_as_modelled([first, second, third, fourth]) }
      }
    }
  }
}
