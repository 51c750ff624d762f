// Lines to type, and replies to expect, that the tests of several subjects share.

// Added to Norbert's drafts, the first makes 7 words a sentence, and each of the others 8 or more.
pub const add_wall = "add My window has a view of a wall and I have no complaints."

pub const add_waltz =
  "add I have been thinking that a man who can find a blockage in the night might "
    + "also in time learn to waltz."

pub const add_postman =
  "add It has come to my attention that I now look forward to the postman a good "
    + "deal more than his character would seem to justify."

pub const add_silence =
  "add I should like it to be known in advance that if I say nothing at tea it "
    + "will not be for want of anything to say."

// Each turn's changes in a game of story 1 that moves both voices gradually, and ends in a wedding.
pub const by_inches: List<List<Text>> = [
  [
    "greet 2",
    "2 My window has an adequate view of a wall.",
    "3 I am told my waltz is nearly adequate.",
    "4 I have duly read every mystery in the library.",
  ],
  [
    "greet 2",
    "2 Anyway, I was a small child, all knees, and always dancing!",
    "3 Anyway, I do love a murder, though honestly, only in books.",
  ],
  [
    "greet 3",
    "2 Green is an adequate colour and I believe that you would suit it.",
    "3 I duly confess that I have been practising the foxtrot alone.",
    "4 One is not an adequate number for it in a room of this size.",
  ],
  [
    "greet 3",
    "2 Anyway, my birthday is in June, and I should like a detective!",
    "3 Anyway, moths are, honestly, only butterflies on the late shift.",
  ],
  [
    "greet 4",
    "2 I keep forty moths in an adequate shoebox under the bed and read them a mystery most nights.",
    "3 I have named the most adequate of them after you and she does not seem to mind it at all.",
    "4 I duly took adequate notes in case you should want them.",
  ],
  [
    "greet 3",
    "2 Anyway, I have no cat, but a moth visits, and I call him Inspector!",
    "3 Anyway, he dances round the lamp, and honestly, so do I.",
  ],
  [
    "greet 5",
    "2 I am afraid of not being adequate and have duly gone off my breakfast.",
    "3 I shall carry a detective novel and one moth of adequate size.",
  ],
  [
    "greet 4",
    "1 Your letter came, and honestly, I have it by heart!",
    "2 Anyway, it looks like rain, and for once, I do not mind!",
    "3 Anyway, bring the moths, and honestly, your dancing shoes.",
  ],
]

pub const nothing_for_norbert =
  "Aunt Dot: \"No question has reached Norbert, so there is nothing to answer.\""

pub const nothing_for_winifred =
  "Aunt Hester: \"No question has reached Winifred, so there is nothing to answer.\""

pub fn her_step(number: Int) -> Text {
  "It sounds just like Norbert. Winifred tries a short sentence on the blotter. (step {number} of 2)"
}

pub const norbert_at_first = "Norbert has taken 0 of 2 steps. At tea today, his note would have an average of 5 words a sentence."

pub fn winifred_after(steps: Int, words: Int) -> Text {
  "Winifred has taken {steps} of 2 steps. At tea today, her note would have an average of {words} "
    + "words a sentence."
}

pub fn ringing_true(letters: [Str]) -> Text {
  letters.map(letter => "Letter {letter} would ring true.").join(" ")
}

pub fn underlined(noun: Str, he: Str) -> Text {
  "+1 Even the answer has {noun} in it. {he} underlines that part."
}
