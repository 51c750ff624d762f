# Notes

## Open questions about the spec
None.

## Rules that must always hold
1. Nobody suspects me because of a letter that they haven't read.
2. Every remark about style names a difference that I can count in the letters myself.
3. The same revision gets the same judgment, given the same correspondence. That includes which
   questions each letter owed.
4. A small change passes, and a sudden one is noticed.
5. Answering a question that the letter owes earns warmth, and so does sharing one of the reader's
   interests, if it's among the first two topics in the letter.
6. At the meeting, a letter that has drifted too far is found out, however gradually it got there,
   and a letter that I left alone never is, whatever steps come before or after it.
7. A slip in typing a command never costs me my work or my turn.
8. After the meeting, no warmth is left from claiming a love that the writer doesn't share. A question
   claims nothing, so "I love baking, don't you?" is no fib.
9. If I send the letter on the desk, and it doesn't go into the flood, the aunts have foretold every
   remark on style that turn, up to the letter that gives us away, and any discovery.
10. No letter gains or loses warmth over the answer to a question that its writer hadn't read.
11. A wedding is within reach, and README.md's game that ends well ends in one.
12. A step comes only from a letter that its taker has read.
13. `rehearse` changes nothing. It finds just the differences that tea will find in those letters, so
    long as the writer's steps and own greeting stay the same.
14. No letter earns the point for working a love into an answer twice, or without also earning warmth
    for an owed answer and for speaking up for the topic that the point's line gives.
15. That point never takes the place of the warmth for the answer or for the love.
16. A topic that a letter only denies never changes anyone's warmth, in the post or at tea.
17. No letter earns warmth for a topic that it's rude about, even in a question.
18. `swap` never takes part of a word.

## Other rules
The game's `rules` command has the scoring, says which questions a letter owes and explains steps, and
`check` has the allowances.
- The letters that go unread are the drafts as they were before you revised them, a letter that you
  burn, and one that the flood holds up, until it arrives.
- The same correspondence includes the story's number, which fixes the couple's interests, so the same
  letter can earn different warmth in another story. Remarks on style don't depend on the story.
- A sentence ends at a full stop, question mark or exclamation mark before a space, except after Mr.,
  Mrs., Ms., Dr. or St. Other marks may come before that space, unless they end in a comma, colon,
  semicolon or dash, as in "etc.,". What you type gets a capital and a full stop if it lacks them.
  Stray marks stay with the sentence before them, so "Do you? :)" is still a question. One that opens
  with loose marks, as "... and so" does, gets no capital.
- A full stop that's supplied replaces any commas, colons and semicolons at the very end, with the spaces
  before them, and those aren't counted. It does so after another stop too, so a last "etc.," is "etc..".
- "Don't", "tea-room" and "1,000" are one word each.
- Words a sentence is rounded to the nearest.
- An accent is part of its word, and a character that can't be seen isn't counted and splits no word.
- A run of hyphens or long dashes is one dash, but a single hyphen that touches a word is none.
- Round, square and curly brackets are alike. A letter has as many as it opens or closes, whichever
  is more, so a pair counts once.
- A printer's apostrophe or hyphen is the same as the keyboard's, for `swap` too.
- `swap` ignores case and invisible characters, and a separate accent matches the accented letter, in the
  phrase or the sentence. "Cafe" isn't "café". The rest of the sentence keeps its characters, even
  invisible ones beside the phrase. A phrase with nothing to see is never found.
- The greeting is one of five, and brings its own farewell. Neither counts toward any other habit.
- Both writers' pet words are counted in both writers' letters, so borrowing one is noticed too.
- A reader knows the voice of the last two letters that they read, in the order of reading. Going back
  to the old voice can be noticed as well, even in a draft that you leave alone.
- Each question that's owed has its own reminder, clause in the aunt's summary and score line, in the
  order of reading. With none owed, the reminder says that no question has reached the writer.
- If the letter on the desk has lost its draft's question, the summary ends by saying so. A summary with
  no clauses is "It says nothing in particular."
- If a letter asks about a topic, the reader's next draft replies truthfully to the first such question.
  If two letters come together, that's the first that they read.
- `notes` shows a feeling once an aunt, a score line or a reply has told of it. A reply counts from when
  its draft reaches the desk, even if you cut it or burn the letter. A third topic that gets no reply
  reveals nothing.
- A keyword counts in the plural too, as in "eggs", "churches" and "babies".
- The negations are "not", "n't", "cannot", "no" and "never". One reaches the next three words, but stops
  at a comma, colon, semicolon or dash between words.
- A statement is rude about its topics if it has a word such as "hate", "bored" or "dull", or one such as
  "like" within a negation's reach. There "dull" isn't rude. Rudeness anywhere in a letter outweighs
  praise.
- A question is rude only for a word of scorn that no negation reaches, so "Don't you love dancing?" asks.
  A rude one is still a question: it answers nothing, can be owed an answer, and gets a reply.
- In a statement that isn't rude, a topic's keyword straight after a negation, and in its reach, is only
  denied. It takes no place among the first two topics, and works no love into an answer.
  Other keywords for that topic still count, and so do answers, drains and umbrellas after a negation.
  The sentence can still be the one that's quoted at tea.
- The point for working a love into an answer has its own score line, just after those for topics. If
  two topics qualify, it gives the one that the letter names first, in any sentence. The aunts' summary
  doesn't mention the point.
- Letter 5 or 6 is held up by a flood, and is read just after its writer's next turn. You're told first.
  No warmth is lost for that silence, even if you burn the letter. Burning also costs nothing when the
  held letter arrives that turn.
- On the turn that it arrives, each verdict on style is followed by one on the held letter, as it would
  be read after the one on the desk, with the suspicion after both. There's none if it was burned, or if
  the one on the desk already gives the aunts away.
- A writer's own greeting, in their drafts and their note, is number 2 from 12 warmth and 3 from 24. Unlike
  their steps, it follows their warmth, which a burn can lower.
- A reader takes a step on reading a letter that earns warmth for its sentence length and draws no
  remark on style. Each takes two at most, and never loses one. A held letter counts when it's read.
- After a step, that person's new drafts and their note end with one more sentence, which is counted and
  revised like any other. The second step's replaces the first's. It has no allowance of its own, so it
  can draw a remark in the post, even in a draft that you leave alone.
- A wedding takes two steps from each, as well as 33 kept by each. Without the steps, it's a courtship.
- `rehearse` compares each writer's letters with the note that they'd write today. It lists by number
  those that have been read, any that's still held and the one on the desk, and leaves out fibs and loves.
- At the meeting both are too shy to speak, so each writes a note on the menu, and the letters are
  compared with that.
- At the meeting no warmth is lost twice. What a fib earned is charged to the fib, and a letter that
  doesn't ring true loses the rest of what it earned, if that's more than nothing.
- What a fib earned includes each point for an answer whose score line gave that topic. The point
  goes with the fib even if the answer had a true love in it too.
- Once suspicion reaches its limit, a second letter in the same post doesn't lower it. That letter can
  still bring a step.
- An empty line shows the letter. A line with control characters or invalid UTF-8 is refused.
- The end of the input ends the game with exit code 0. A bad option or unreadable input gives 2.
