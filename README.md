# The Aunts Write Both Sides

A game for the terminal. Norbert Tapp inspects drains, in five-word sentences. Winifred Ottley minds
lost umbrellas, in commas. Their aunts have set them writing to each other, and hand you eight of the
letters to improve on the way. Answer the questions and bring up what they both love, but keep close
to each one's habits, because the reader counts. A voice can be changed by inches, until they meet for
tea and compare the letters with the person across the table.

    stet build
    tmp/main
    tmp/main --story 2             # the same couple, with other secret loves
    tmp/main < test/wedding.txt    # watch a game that ends well (spoils story 1)

Type one command to a line. This is a good first turn:

    greet 2
    2 My window has an adequate view of a wall.
    swap 3 The Mill Lane drain = My waltz
    check
    send

`help` lists the commands, and `rules` gives the scoring. The readers look for keywords and don't
understand English, so after each change the aunts tell you how the letter will be taken. A game
isn't saved, but the same lines always replay it.

## What's proved
- A remark on style carries the letter's count of one habit, and the counts in the letters that it
  was compared with, and it differs from every one of them. Counting the text and wording the remark
  are only tested.
- A habit draws a remark just when it's more than its allowance above all of those letters, or that
  far below them all. At the meeting, it's twice the allowance, from the writer's own note.
- Letters are compared only with ones that the reader had already read. Two readers who have read the
  same letters from the same writer, in the same order, make the same remarks on the next.
- Revising a letter or looking something up changes nothing for either reader. Nor does anybody's
  suspicion move when a letter is burned or goes into the flood, unless the delayed one arrives on that
  turn. The meeting compares each letter that was read, and no other.
- An answer that the reader finds earns warmth, and so does speaking up for something that they love.
  Finding those in the text is only tested.
- A change that's refused leaves the game as it was, and `undo` brings back the letter as it was before
  the last change.

The compiler also checks that no judgment can use the clock, chance or a file.

## What's only tested
- How much suspicion the remarks add up to. Whole games are compared with a separate model, with letters
  sent, burned and delayed.
- That every draft the two can write keeps to their habits, so that one you leave alone rings true at
  the meeting.
- The amounts of warmth, the cost of a fib, the choice of ending, and that a wedding is within reach in
  a sample of stories.
- Reading commands, and everything that's printed.

Indexes and arithmetic that aren't proved safe are checked as the game runs.
