// What differs from one story to the next: who loves what, who asks what, and when it floods.
import random
import ./cast { Person }
import ./gist { Question, Topic }

// The first two letters were sent before the aunts stepped in.
pub const first_revised = 3
pub const last_letter = 10

pub type LetterNumber = Int where 1 <= it <= last_letter

// The flood comes early enough that the letter it holds up has time to arrive.
pub type FloodedNumber = Int where 5 <= it <= 6

// The letter that the flood holds up arrives this many turns late, on its writer's next turn.
const flood_delay = 2

pub fn writer_of(number: LetterNumber) -> Person {
  if number % 2 == 1 { :norbert } else { :winifred }
}

// Each one's loves are in the order that their aunt gives them away.
pub type Story {
  pub readonly number: Int,
  pub readonly flooded: FloodedNumber,  // This one is held up until its writer's next turn is over.
  norberts_loves: List<Topic>,
  winifreds_loves: List<Topic>,
  questions: List<Question>,
} where questions.size >= last_letter - 2

// The same number always gives the same story.
pub fn Story.new(number: Int) -> Story {
  var rng = random.new(number)
  topics = rng.sample(Topic.all, Topic.all.size)

  // They share three topics and have two each to themselves. Both lists begin with the same one, so
  // that the first revision has something to work with.
  var his = topics[..3] + topics[3..5], hers = topics[..3] + topics[5..7]
  rng.shuffle(edit his[1..])
  rng.shuffle(edit hers[1..])

  questions = rng.sample(Question.all, Question.all.size)
  Story {
    number,
    flooded: rng.between(5, 6),
    norberts_loves: his,
    winifreds_loves: hers,
    questions,
  }
}

// The number of the letter that the flooded one arrives just behind.
pub fn Story.overtaker(self) -> LetterNumber { @flooded + flood_delay }

pub fn Story.loves(self, person: Person) -> [Topic] {
  match person {
    :norbert => @norberts_loves
    :winifred => @winifreds_loves
  }
}

// The love that the writer's aunt gives away along with this letter.
pub fn Story.gossip(self, number: LetterNumber) -> Topic {
  @loves(writer_of(number))[(number - 1) / 2]
}

// The person's loves that have been given away by the time that this letter is on the desk.
pub fn Story.gossip_until(self, number: LetterNumber, person: Person) -> [Topic] {
  letters_written = if person is :norbert { (number + 1) / 2 } else { number / 2 }
  @loves(person)[..letters_written]
}

// The question that this letter's draft asks. The first and the last ask none.
pub fn Story.question_in(self, number: LetterNumber) -> Question? {
  if not 1 < number < last_letter { return none }
  @questions[number - 2]
}
