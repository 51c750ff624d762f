# The Aunts Write Both Sides

This is a game for the terminal, in which you improve two people's love letters without their noticing.

Norbert Tapp inspects drains, and writes in five-word sentences. Winifred Ottley minds lost umbrellas, and
writes long sentences that are full of commas. Their aunts have set them writing to each other, and hand
you eight of the letters to revise on the way. You are trying to bring about a wedding.

## How to play
Build the game, and start it in one of these ways:

    stet build
    tmp/main                       # play story 1
    tmp/main --story 2             # play the same couple, with other secret loves
    tmp/main < test/wedding.txt    # watch a game that ends well (spoils story 1)

Each turn puts a draft on your desk, with its sentences numbered. Type one command to a line to change it,
and then type `send`, or `burn` to send nothing. This plays a good first turn:

    tmp/main <<'END'
    greet 2
    2 My window has an adequate view of a wall.
    swap 3 The Mill Lane drain = My waltz
    send
    END

It chooses a fonder greeting, rewrites sentence 2 and changes some words in sentence 3. After the last
change, the game shows the letter and the aunts' verdict, and then what Winifred makes of it:

         Dear Miss Ottley,
      1. Your letter was duly received.
      2. My window has an adequate view of a wall.
      3. My waltz is less adequate.
      4. I have duly reported the grating.
      5. My lodgings remain adequate.
      6. Were you ever a child?
         Yours sincerely, Norbert Tapp

    Aunt Hester: "It answers the question about the view and speaks up for
    dancing."
    Aunt Dot: "The style will pass."

    Winifred reads letter 3.
       +3  She asked about the view, and has actually been told.
       +4  Dancing! She takes a turn round the office with the hatstand.
       +1  She lingers over "Dear Miss Ottley".

    It sounds just like Norbert.

    Winifred: warmth 8, suspicion 0 of 8

These are the things to keep in mind:
- **Warmth** is your score with each reader. Answer their questions and bring up what they both love, in
  one sentence if you can.
- **Suspicion** grows when a letter's habits, such as its commas and pet words, are too far from those of
  the last two that its reader read. At 8 you are found out, so change a voice a little at a time.
- **Steps** change how the two really write. Lengthen his sentences and shorten hers without drawing a
  remark, and whoever reads them takes a step toward writing that way too, up to two steps.
- **A flood** holds up one letter, which isn't read until the end of its writer's next turn.
- **Tea** comes after letter 10. Both are too shy to speak, so each writes a note on the menu, and the
  letters that were read are compared with that. A letter that's too unlike it loses its warmth, and so
  does a fib about what its writer loves. A wedding takes 33 warmth kept and two steps from each.

Type `help` for all the commands, and `rules` for the scoring. `check` shows how far each habit can move,
and `rehearse` says which letters would ring true at tea today. A game isn't saved, but the same lines
always replay it.

### What the readers can't understand
The readers look for keywords and don't understand English, so after each change the aunts tell you how
the letter will be taken. The readers have four limits:
- Their keywords are fixed lists. "May" isn't on them, so "It is in May" answers nothing.
- Only the plain punctuation marks count. "？" makes no question, "…" ends no sentence and "，" is no
  comma.
- Rudeness covers its whole sentence, so "I hate drains but I love dancing" is rude about dancing.
- A negation such as "not" reaches the next three words at most, and stops at a comma, colon, semicolon or
  dash between words. So "I do not, honestly, like moths" is taken for praise.

### What the aunts can't warn you of
The aunts' warnings have two limits:
- They give a verdict only after a change, `show` or `check`. A draft that's sent without any of those
  gets no warning, and can still end the game.
- They don't foretell what follows `burn`. They judge a letter from the flood only as it would be read
  after the one on the desk.

## What is proved
`stet prove` proves the rules below for every game. The proofs start from what the game has made of your
text, such as its counts, topics and answers, and they end before anything is printed. They cover the
calls that return, so they don't rule out a crash.

### Style and suspicion
- A remark on style has the letter's count of one habit, and the counts in the letters that it was
  compared with. The letter's count differs from all of those.
- A habit draws a remark just when it's more than its allowance above all of those letters, or that
  far below them all. The range that's worked out for `check` is just what passes. At tea, the limit is
  twice the allowance, from the writer's own note.
- A letter in the post is compared only with ones that its reader had already read. Suspicion is what
  the remarks add up to, as `rules` tells it, and the aunts are found out just when it reaches the limit.
- The same letters, read in the same order, leave a reader equally suspicious, and draw the same remarks
  on the next one. Each also earns the same warmth, if the story, the letters' numbers and the answers
  that they owed are the same. No judgment can use the clock, chance or a file.
- When you send a letter that doesn't go into the flood, the aunts' forecast has just the remarks, the
  suspicion and any discovery that follow. It covers a held letter that arrives behind yours, unless
  yours has already given them away.

### The post
- `send` posts the letter as it stands on the desk, `burn` posts nothing, and no other command changes
  anything for either reader. A posted letter is read on that turn, unless it goes into the flood.
- The flood holds the very letter that was sent into it, and nobody reads it early. If the game lasts,
  it's read at the end of its writer's next turn, which is always before tea.
- Nobody's suspicion moves when a letter is burned or goes into the flood, unless the held one arrives
  on that turn.
- The topic that a draft is to reply about goes on record as the turn before it ends, and stays there.

### Warmth
- No letter gains or loses warmth over the answer to a question that its writer hadn't read.
- From letter 4 on, a letter owes answers to just the questions that arrived on the turn before. A draft's
  question arrives when its letter is read, if the letter still asks it. A held letter is judged on what
  it owed when it was written.
- An answer that's owed earns warmth, and so does speaking up for something that the reader loves, if
  it's one of the topics that they take in. The rest of the letter may still lose more.
- A letter earns 1 more, once at most, just when an owed answer names such a love. That's always on top
  of the warmth for the answer and for that love.
- A topic that a letter only denies scores nothing in the post. It's no fib at tea, unless another letter
  brought it up.
- If any sentence of a letter is rude about a topic, that letter earns no warmth for the topic, and no
  point for it in an answer.

### Steps and tea
- Both begin with no steps. Each takes one on reading a letter that earns warmth for its sentence length
  and draws no remark, up to two. Nothing else adds one or takes one away.
- Tea compares each letter that was read, and no other.
- Tea ends in a wedding just when each has kept 33 warmth and taken two steps. Otherwise it's a courtship
  just when each has kept 14.
- `rehearse` takes in each writer's letters that have been read, any that's still in the flood and the
  one on the desk, and no other. Tea finds the same differences in the same letter, so long as the
  writer's steps and own greeting haven't changed.

### Revising
- A change to a sentence rewrites, adds or cuts just where you said, and leaves the greeting and the
  other sentences as they were. `greet` changes just the greeting, and `reset` brings back the draft.
- `swap` replaces just the phrase, before the sentence is given any capital or stop that it lacks. It
  never begins or ends inside a word.
- Once its line is understood, a change is refused only if its sentence or phrase isn't found, or it
  would leave a sentence without a word or the letter empty.
- A line or a change that's refused leaves the game as it was, and so does looking something up. `undo`
  brings back the letter as it was before the last change.

## What is only tested
`stet test --scripts` runs the tests, which cover the jobs that the proofs take on trust.

### Reading your text
- Examples test which command a line means, and the keywords.
- Examples and generated text test where words and sentences end, whether `swap` finds a phrase that's
  there, and which characters it takes to be alike.
- The counts are checked against the letter as it's printed. Separate code counts generated text again
  from the page, with odd punctuation, accents and invisible characters (src/counting.tests).
- A separate model checks which sentences ask or answer, which two topics a reader takes in, and whether a
  letter speaks up for a topic, asks about it, only denies it or is rude. It also checks whether one
  sentence has both an answer and a topic (src/reading.tests).

### Scoring
- Whole games are compared with a separate model, on both writers' letters, all ten habits, both floods
  and every ending (src/whole_games.tests). That tests the allowances, the amounts of warmth, the loss for
  not answering and which sentence lengths earn warmth. It also tests the order of two questions, which of
  two loves gets the point in an answer, what each reader keeps at tea, and the unhappy endings.
- In generated letters of up to two topics, a fib ends 2 worse than idle words in its place, even if it's
  worked into an answer. One example shows that it loses 1 more if it takes that point from a true love.
- In generated games, a denied topic leaves the same warmth as an idle word in its place, in the post and
  at tea.
- Every draft that the two can write is checked, with the sentence that a step adds. Each keeps to its
  writer's habits, so one that you leave alone rings true at tea, whatever steps come before or after it.
  The reader also finds each draft's question.
- A wedding is reached in a sample of stories.

### What is printed
- The whole games check that what's printed is what was foreseen or judged, including which letter
  brought a step.
- They check that `notes` shows just the feelings that the aunts, the score lines and the replies have
  told, and that `letters` shows what the remarks were counted from, in the same order.
- The rest is tested mostly by examples, which src/play/ groups by subject.

Indexes and arithmetic that aren't proved safe are checked as the game runs. The game also checks that
each new story has enough questions, and has its flood on letter 5 or 6.
