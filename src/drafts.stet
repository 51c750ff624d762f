// What the two write when nobody helps. A writer's drafts keep to the same habits, and their steps
// move those so little that one that's left alone always rings true at the meeting. The tests check
// that for every combination.
import ./cast { Fondness, Person, Steps }
import ./gist { Question, Topic }
import ./letter { Letter }
import ./story { LetterNumber, Story, first_revised, writer_of }

// As they warm, their own greetings grow fonder, and catch up with yours.
pub table Mood | fondness: Fondness {
  cool         | 1
  warm         | 2
  smitten      | 3
}

pub fn Mood.at(warmth: Int) -> Mood {
  if warmth >= 24 { :smitten } else if warmth >= 12 { :warm } else { :cool }
}

// What the last post brought the writer.
pub type News = no_letter | letter(asked: Topic?)

pub fn draft(story: Story, number: LetterNumber, mood: Mood, steps: Steps, news: News) -> Letter {
  writer = writer_of(number)
  var parts = List<Text>()
  if number >= first_revised { parts.push(opening(writer, news is :no_letter, mood)) }
  if news is :letter(some(topic)) {
    parts.push(reply(writer, topic, story.loves(writer).has(topic)))
  }

  parts.push(tidings(number))
  if story.question_in(number) is some(question) { parts.push(asking(writer, question)) }
  in_own_voice(writer, mood, steps, parts.join(" "))
}

// What the writer puts on the back of the menu at the meeting, where nobody can revise it.
pub fn menu_note(writer: Person, mood: Mood, steps: Steps) -> Letter {
  in_own_voice(writer, mood, steps, match writer {
    :norbert => """
      I have duly arrived. I find I cannot speak. This menu is an adequate substitute.
      The table is of adequate height. Your hat is duly noted. It is more than adequate.
      Please pass the sugar.
      """
    :winifred => """
      I had a speech ready, and honestly, it was a good one, but I have left it on the train!
      Anyway, you are taller than your handwriting, which is not a complaint, only I had been
      looking lower down, by the door!
      Anyway, I have never been lost for words before, and honestly, I do not know where one goes
      to claim them, do you?
      Anyway, I have brought all of your letters, in order, with a band round them, and I have
      some questions!
      Here is the sugar, and the tongs, and the milk in case you were working up to it, as I am.
      """
  })
}

fn in_own_voice(writer: Person, mood: Mood, steps: Steps, body: Str) -> Letter {
  letter = Letter.of(mood.fondness, body)
  last = afterthought(writer, steps) else return letter
  Letter { ..letter, sentences: letter.sentences + [last] }
}

table afterthought(writer: Person, steps: Steps) -> Str? {
  _         | 0 => none
  :norbert  | 1 => "Anyway, there is room for one more line and paper should not be wasted."
  :norbert  | _ => "Anyway, I meant to stop there, but honestly one word leads to another where you are concerned."
  :winifred | 1 => "I could go on, but that seems adequate."
  :winifred | _ => "I duly stop."
}

table opening(writer: Person, had_no_letter: Bool, mood: Mood) -> Str {
  :norbert  | true | _        => "No letter was duly received."
  :norbert  | _    | :cool    => "Your letter was duly received."
  :norbert  | _    | :warm    => "I duly read your letter twice."
  :norbert  | _    | :smitten => "Your letter is duly treasured."
  :winifred | true | _        => "No letter came, and honestly, I hardly noticed, apart from asking the postman four times and searching his bag!"
  :winifred | _    | :cool    => "Your letter came, and honestly, it was just the right thickness, so it is now under the short table leg!"
  :winifred | _    | :warm    => "Your letter came, and honestly, I read it twice at the counter, and kept a bishop waiting while I did!"
  :winifred | _    | :smitten => "Your letter came, and honestly, I have it by heart, which is lucky as it has worn through at the folds!"
}

fn reply(writer: Person, topic: Topic, is_loved: Bool) -> Text {
  match (writer, is_loved) {
    (:norbert, true) => "I admit to liking {topic.noun}."
    (:norbert, false) => "I do not like {topic.noun}."
    (:winifred, true) => "Since you mention it, I have a great weakness for {topic.noun}, and always have had, only nobody ever asks."
    (:winifred, false) => "Since you mention it, I do not care for {topic.noun}, and never have, though I am sure somebody must."
  }
}

fn tidings(number: LetterNumber) -> Str {
  match number {
    1 => """
      My aunt says I must write. I have now duly written.
      I inspect drains for the council. The work is adequate. The pay is also adequate.
      Most of the drains are adequate. Any reply will be duly filed.
      """
    2 => """
      My aunt says I must reply, and honestly, I had nothing else on, so here I am with a pen!
      Anyway, I mind the lost property at Saltby Junction, which is mostly umbrellas, though we
      did once have a leg!
      Anyway, we have ninety umbrellas at present, or ninety-one, if you count the one that is
      honestly just a stick.
      Anyway, I could describe the umbrellas for you, and I expect I shall, as there is little
      else to tell!
      """
    3 => """
      The Pump Street drain is adequate. The Mill Lane drain is less adequate.
      I have duly reported the grating. My lodgings remain adequate.
      """
    4 => """
      Anyway, on Monday we had a large umbrella handed in, and on Tuesday, you will never guess
      what, another!
      Anyway, a man came about the first umbrella, but honestly, it turned out that he had lost a
      hat.
      Anyway, I have moved the umbrellas to the left shelf, and thought about it, and moved
      them back again!
      """
    5 => """
      We have an adequate new culvert. I duly stood in the culvert.
      The old culvert was also adequate. My boots were not adequate.
      """
    6 => """
      Anyway, we have had new labels for the umbrellas, which are like the old labels, only with
      the hole lower!
      Anyway, Mr Pratt says an umbrella should be labelled at the handle, but honestly, I have
      always favoured the middle.
      Anyway, there is to be a meeting about it, with the umbrellas present, and I am to take the
      minutes!
      """
    7 => """
      I attended a lecture on gutters. The gutters shown were adequate.
      I duly took adequate notes. Pipes got less than adequate time.
      """
    8 => """
      Anyway, it was the annual umbrella count on Friday, and we made it ninety-four, and then we
      made it ninety-three!
      Anyway, we counted the umbrellas again, and honestly, I cannot tell you the suspense in
      that room towards the end.
      Anyway, it was ninety-four umbrellas after all, because Mr Pratt, it emerged, had been
      leaning on one the whole time!
      """
    9 => """
      Our aunts have duly booked tea. The tea room has adequate drains.
      I checked the drains twice. I shall wear an adequate hat. Its brim gives adequate drainage.
      """
    else => """
      Anyway, I shall be on the ten past two, and you will know me, as I shall have an umbrella!
      Anyway, it is not my own umbrella, which I have lost, and honestly I would rather not
      discuss that.
      Anyway, I may bring a second umbrella, in case of the first, and perhaps a small one for you!
      If I talk too much, which I am told is possible, just raise a hand, and I shall try to finish.
      """
  }
}

table asking(writer: Person, question: Question) -> Str {
  :norbert  | :breakfast => "What do you have for breakfast?"
  :norbert  | :weather   => "Do you get much weather?"
  :norbert  | :colour    => "Have you a preferred colour?"
  :norbert  | :animal    => "Do you keep an animal?"
  :norbert  | :window    => "What is outside your window?"
  :norbert  | :birthday  => "On what date is your birthday?"
  :norbert  | :fear      => "Are you afraid of anything?"
  :norbert  | :childhood => "Were you ever a child?"
  :winifred | :breakfast => "By the way, and do say if this is too personal, what do you have for breakfast, as a rule?"
  :winifred | :weather   => "By the way, since we have had such a lot of it here, what is your weather doing, if anything?"
  :winifred | :colour    => "By the way, and I only ask because I have some wool to use up, what colour do you like, roughly?"
  :winifred | :animal    => "By the way, do you keep any sort of animal, or have you ever, or would you if it were left?"
  :winifred | :window    => "By the way, what can you see from your window, if you have one, as mine only has the sidings?"
  :winifred | :birthday  => "By the way, when is your birthday, as I have a card that was handed in, and it is barely used?"
  :winifred | :fear      => "By the way, is there anything you are afraid of, because my aunt says everyone has something, and hers is me?"
  :winifred | :childhood => "By the way, what were you like as a child, supposing you were one, which I find hard to picture?"
}
