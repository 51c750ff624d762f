# The Aunts Write Both Sides

A game for the terminal. Norbert Tapp inspects drains, in five-word sentences. Winifred Ottley minds
lost umbrellas, in commas. Their aunts have set them writing to each other, and hand you eight of the
letters to improve on the way. Answer the questions and bring up what they both love, in one sentence if
you can, but keep close to each one's habits, because the reader counts. A voice can be changed by
inches, until they meet for tea and compare the letters with the person across the table. Lengthen his
sentences and shorten hers without a remark, and whoever reads them takes a step toward writing that way
too. A wedding takes two steps from each.

    stet build
    tmp/main
    tmp/main --story 2             # the same couple, with other secret loves
    tmp/main < test/wedding.txt    # watch a game that ends well (spoils story 1)

Type one command to a line. This is a good first turn:

    greet 2
    2 My window has an adequate view of a wall.
    swap 3 The Mill Lane drain = My waltz
    check
    send

`help` lists the commands, `rules` gives the scoring, and `rehearse` says which letters would ring
true at tea today. The readers look for keywords and don't understand English, so after each change
the aunts tell you how the letter will be taken. A game isn't saved, but the same lines always replay it.

The readers have four limits:
- Their keywords are fixed lists. "May" isn't on them, so "It is in May" answers nothing.
- Only the plain punctuation marks count. "？" makes no question, "…" ends no sentence and "，" is no
  comma.
- Rudeness covers its whole sentence, so "I hate drains but I love dancing" is rude about dancing.
- A "not" reaches three words at most, and stops at a comma, colon, semicolon or dash. So
  "I do not, honestly, like moths" is taken for praise.

So have the aunts:
- They give a verdict only after a change, `show` or `check`. A draft that's sent without any of those
  gets no warning, and can still end the game.
- They don't foretell what follows `burn`. A letter from the flood is judged only as it would be read
  after the one on the desk.

## What's proved
The proofs start from what the game has made of your text. Reading that text is only tested: which
command a line means, where its sentences end, its counts, its questions and answers, its first two
topics, and whether it speaks up for a topic, asks about it, only denies it or is rude. So is all
that's printed.

Style and suspicion:
- A remark on style has the letter's count of one habit, and the counts in the letters that it was
  compared with. The letter's count differs from all of those.
- A habit draws a remark just when it's more than its allowance above all of those letters, or that
  far below them all. The range that's worked out for `check` is just what passes. At tea, the limit is
  twice the allowance, from the writer's own note. The allowances themselves are only tested.
- A letter in the post is compared only with ones that its reader had already read. Suspicion is what
  the remarks add up to, as `rules` tells it, and the aunts are found out just when it reaches the
  limit. Tea compares each letter that was read, and no other.
- The same letters, read in the same order, leave a reader equally suspicious, and draw the same remarks
  on the next one. Each also earns the same warmth, if the story, the letters' numbers and the answers
  that they owed are the same.
- When you send a letter that doesn't go into the flood, the aunts' forecast has just the remarks, the
  suspicion and any discovery that follow. It covers a held letter that arrives behind yours, unless
  yours has already given them away.

The post:
- `send` posts the letter as it stands on the desk, `burn` posts nothing, and no other command changes
  anything for either reader. A posted letter is read on that turn, unless it goes into the flood.
- The flood holds the very letter that was sent into it. Nobody reads it early. If the game lasts, it's
  read just after its writer's next turn, which is always before tea.
- Nobody's suspicion moves when a letter is burned or goes into the flood, unless the held one arrives
  on that turn.
- The topic that a draft is to reply about goes on record as the turn ends, and stays there. That `notes`
  shows it is only tested.

Warmth:
- No letter gains or loses warmth over the answer to a question that its writer hadn't read.
- From letter 4 on, a letter owes answers to just the questions that arrived on the turn before. A draft's
  question arrives when its letter is read, if the letter still asks it. A held letter is judged on what
  it owed when it was written. The order of two questions is only tested, and so is the loss for not
  answering.
- An answer that's owed earns warmth, and so does speaking up for something that the reader loves, if
  it's one of the letter's first two topics. The rest of the letter may still lose more.
- A letter earns 1 more, once at most, just when an owed answer names such a love. That's always on top
  of the warmth for the answer and for that love. Finding both in one sentence is only tested, and so
  is which of two loves gets the point.
- A topic that a letter only denies scores nothing in the post. It's no fib at tea, unless another letter
  brought it up.
- If any sentence of a letter is rude about a topic, that letter earns no warmth for the topic, and no
  point for it in an answer.

Steps and tea:
- Both begin with no steps. Each takes one on reading a letter that earns warmth for its sentence length
  and draws no remark, up to two. Nothing else adds one or takes one away. Which lengths earn warmth is
  only tested, and so is the sentence that a step adds.
- Tea ends in a wedding just when each has kept 33 warmth and taken two steps. Otherwise it's a courtship
  just when each has kept 14. Working out what they keep is only tested.
- `rehearse` takes in each writer's letters that have been read, any that's still in the flood and the
  one on the desk, and no other. Tea finds the same differences in the same letter, so long as the
  writer's steps and own greeting haven't changed.

Revising:
- A change to a sentence rewrites, adds or cuts just where you said, and leaves the greeting and the
  other sentences as they were. `swap` replaces just the phrase, `greet` changes just the greeting, and
  `reset` brings back the draft.
- Once its line is understood, a change is refused only if its sentence or phrase isn't found, or it
  would leave a sentence without a word or the letter empty. That `swap` finds a phrase that's there is
  only tested, and so is which characters it takes to be alike.
- `swap` never begins or ends inside a word. Finding where the words are is only tested.
- A line or a change that's refused leaves the game as it was, and so does looking something up. `undo`
  brings back the letter as it was before the last change.

The compiler also checks that no judgment can use the clock, chance or a file.

## What's only tested
- That the counts are those of the letter as it's printed. Drawn text, with odd punctuation, accents and
  invisible characters, is counted again from the page by separate code (src/counting.tests).
  That takes the sentences as they're numbered, and src/sentences.tests checks where they end.
- That a fib ends 2 worse than idle words in its place, in drawn letters of up to two topics, even if
  it's worked into an answer. One example shows that it loses 1 more if it takes that point from a
  true love.
- How far a negation reaches, which keywords it denies and which questions are rude. Drawn sentences are
  compared with a separate model (src/reading.tests). In drawn games, a denied topic leaves the same
  warmth as an idle word in its place, in the post and at tea.
- That `notes` shows just the feelings that the aunts, the score lines and the replies have told.
- That `letters` shows what the remarks were counted from, in the same order.
- The amounts of warmth, what's lost at the meeting, the unhappy endings, and that what's printed is
  what was foreseen or judged. Whole games are compared with a separate model, on both writers'
  letters, all ten habits, both floods and every ending (src/whole_games.tests).
- That every draft the two can write keeps to their habits, so that one you leave alone rings true at
  the meeting, whatever steps come before or after it, and that the reader finds a draft's question.
- That a wedding is within reach, in a sample of stories.
- The keywords, reading commands, and the rest of what's printed, mostly by examples.

The proofs cover calls that return. Indexes and arithmetic that aren't proved safe are checked as the
game runs, as is a new story's having enough questions and its flood on letter 5 or 6.
