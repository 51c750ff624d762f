# The Aunts Write Both Sides

A game for the terminal. Norbert Tapp inspects drains, in five-word sentences. Winifred Ottley minds
lost umbrellas, in commas. Their aunts have set them writing to each other, and hand you eight of the
letters to improve on the way. Answer the questions and bring up what they both love, in one sentence if
you can, but keep close to each one's habits, because the reader counts. A voice can be changed by
inches, until they meet for tea and compare the letters with the person across the table. Lengthen his
sentences and shorten hers without a remark, and whoever reads them takes a step toward writing that way
too. A wedding takes two steps from each.

    stet build
    tmp/main
    tmp/main --story 2             # the same couple, with other secret loves
    tmp/main < test/wedding.txt    # watch a game that ends well (spoils story 1)

Type one command to a line. This is a good first turn:

    greet 2
    2 My window has an adequate view of a wall.
    swap 3 The Mill Lane drain = My waltz
    check
    send

`help` lists the commands, `rules` gives the scoring, and `rehearse` says which letters would ring
true at tea today. The readers look for keywords and don't understand English, so after each change
the aunts tell you how the letter will be taken. A game isn't saved, but the same lines always replay it.

The readers have two limits:
- Their keywords are fixed lists. "May" isn't on them, so "It is in May" answers nothing.
- Only the plain punctuation marks count. "？" makes no question, "…" ends no sentence and "，" is no
  comma.

So have the aunts:
- They give a verdict only after a change, `show` or `check`. A draft that's sent without any of those
  gets no warning, and can still end the game.
- They don't foretell what follows `burn`. A letter from the flood is judged only as it would be read
  after the one on the desk.

## What's proved
- A remark on style carries the letter's count of one habit, and the counts in the letters that it
  was compared with, and it differs from every one of them. Counting the text and wording the remark
  are only tested.
- A habit draws a remark just when it's more than its allowance above all of those letters, or that
  far below them all, and the range that's worked out for `check` is just what passes. At the meeting,
  it's twice the allowance, from the writer's own note. The allowances themselves are only tested.
- Letters are compared only with ones that the reader had already read, and suspicion is what the
  remarks on those add up to, as `rules` tells it. The aunts are found out just when it reaches the
  limit. The meeting compares each letter that was read, and no other.
- Two readers who have read the same letters from the same writer, in the same order, are equally
  suspicious, and make the same remarks on the next. If it's the same story and the letters have the
  same numbers and owed the same answers, each letter earns the same warmth too, and so the totals agree
  if both have waited in vain equally often.
- `send` posts the letter as it stands on the desk, `burn` posts nothing, and no other command changes
  anything for either reader. A posted letter is read on that turn, unless it goes into the flood.
- The flood holds the very letter that was sent into it. Nobody reads it early, and it's read just
  after its writer's next turn, which is always before the meeting, unless the game has ended by then.
  Nobody's suspicion moves when a letter is burned or goes into the flood, unless the delayed one
  arrives on that turn.
- When you send a letter that doesn't go into the flood, the aunts' forecast for it has just the remarks
  on style and the suspicion that follow, and so has their forecast for a letter that arrives behind it.
  They stop short only at a letter that gives them away, and foresee a discovery just when one comes.
  Wording and showing the forecasts are only tested.
- No letter gains or loses warmth over the answer to a question, unless its writer had read a letter
  that asks it before they wrote. From letter 4 on, a letter owes an answer to the draft's question in
  each letter that was read on the turn before, if that still asks it, and to no other. One from the
  flood is judged on what it owed when it was written. Finding a question in the text is only tested,
  and so are the order of two, and the loss for leaving one unanswered.
- An answer that's owed adds to the reader's warmth if they find it, and so does speaking up for
  something that they love, if they take that topic in. The rest of the letter may still lose more.
  Finding answers and the first two topics in the text is only tested.
- A letter earns 1 more, and only once, just when an answer that it owes names a love of the reader's
  that it speaks up for and they take in. It then earns the warmth for speaking up for the point's own
  topic, and for an owed answer that names it, as well. Finding both in one sentence is only tested, and
  so are which of two topics the point gives, its score line, and its loss at the meeting.
- Both begin with no steps. Each takes one for every letter that they've read that earned warmth for its
  sentence length and drew no remark, up to two, and nothing else adds one or takes one away. Which
  lengths earn warmth is only tested, and so are telling of a step and the sentence that it adds.
- There's a wedding just when each has kept 33 and taken two steps. Otherwise there's a courtship just
  when each has kept 14. Working out what they keep is only tested.
- A rehearsal takes in the writer's letters that have been read, any that's still in the flood and the
  one on the desk, and no other. In the same letter, tea finds the same differences in the same order, so
  long as the writer's steps and own greeting are the same. Sorting and wording the list are only tested.
- A change to a sentence rewrites, adds or cuts just where you said, and leaves the greeting and the
  other sentences as they were. `swap` replaces just the phrase, `greet` changes just the greeting, and
  `reset` brings back the draft. A change is refused only if its sentence or phrase isn't found, or it
  would leave a sentence or the letter empty. Finding the phrase, and tidying the new text into
  sentences, are only tested.
- A line or a change that's refused leaves the game as it was, and so does looking something up. `undo`
  brings back the letter as it was before the last change. Which command a line means is only tested.

The compiler also checks that no judgment can use the clock, chance or a file.

## What's only tested
- That the counts are those of the letter as it's printed. Drawn text, with odd punctuation, accents and
  invisible characters, is counted again from the page by separate code (src/counting.tests).
  That takes the sentences as they're numbered, and src/prose.tests checks where they end.
- That a fib ends 2 worse than idle words in its place, in drawn letters of up to two topics, even if
  it's worked into an answer. One example shows that it loses 1 more if it takes that point from a
  true love.
- That `letters` shows what the remarks were counted from, in the same order.
- The amounts of warmth, what's lost at the meeting, the unhappy endings, and that what's printed is
  what was foreseen or judged. Whole games are compared with a separate model, on both writers'
  letters, all ten habits, both floods and every ending (src/whole_games.tests).
- That every draft the two can write keeps to their habits, so that one you leave alone rings true at
  the meeting, whatever steps come before or after it, and that the reader finds a draft's question.
- That a wedding is within reach, in a sample of stories.
- The keywords, reading commands, and the rest of what's printed, mostly by examples.

The proofs cover calls that return. Indexes and arithmetic that aren't proved safe are checked as the
game runs, as is a new story's having enough questions and its flood on letter 5 or 6.
