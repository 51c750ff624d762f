# Notes

## Open questions about the spec
None.

## Rules that must always hold
1. Nobody suspects me, or takes a step, because of a letter that they haven't read.
2. Every remark about style names a difference that I can count in the letters myself.
3. The same revision gets the same judgment, given the same correspondence. That includes the story's
   number and which questions each letter owed.
4. A small change passes, and a sudden one is noticed.
5. Answering a question that the letter owes earns warmth, and so does sharing one of the reader's
   interests, if it's among the first two topics in the letter.
6. At the meeting, a letter that has drifted too far is found out, however gradually it got there,
   and a letter that I left alone never is, whatever steps come before or after it.
7. A slip in typing a command never costs me my work or my turn.
8. After the meeting, no warmth is left from claiming a love that the writer doesn't share. A question
   claims nothing, so "I love baking, don't you?" is no fib.
9. If I send the letter on the desk, and it doesn't go into the flood, the aunts have foretold every
   remark on style that turn, up to the letter that gives us away, and any discovery.
10. No letter gains or loses warmth over the answer to a question that its writer hadn't read.
11. A wedding is within reach, and README.md's game that ends well ends in one.
12. `rehearse` changes nothing. It finds just the differences that tea will find in those letters, so
    long as the writer's steps and own greeting stay the same.
13. A letter earns the point for working a love into an answer once at most, and only on top of the
    warmth for an owed answer and for speaking up for the topic that the point's line gives.
14. A topic that a letter only denies never changes anyone's warmth, in the post or at tea.
15. No letter earns warmth for a topic that it's rude about, even in a question.
16. `swap` never takes part of a word.

## Other rules
The game's `rules` command has the scoring, and explains questions, suspicion, steps, the meeting and
rehearsing. `check` has the allowances.

### Typing
- An empty line shows the letter. A line with control characters or invalid UTF-8 is refused.
- The end of the input ends the game with exit code 0. A bad option or unreadable input gives 2.
- A sentence ends at a full stop, question mark or exclamation mark before a space, except after Mr.,
  Mrs., Ms., Dr. or St. Other marks may come before that space, unless they end in a comma, colon,
  semicolon or dash, as in "etc.,". Stray marks stay with the sentence before them, so "Do you? :)" is
  a question.
- What you type gets a capital, unless it opens with loose marks as "... and so" does, and a full stop
  if it lacks one. That stop replaces any commas, colons and semicolons at the very end, with the spaces
  before them, and those aren't counted. So a last "etc.," becomes "etc..".
- `swap` goes by how words look, in the phrase or the sentence. It ignores case and invisible characters,
  takes a printer's apostrophe or hyphen for the keyboard's, and matches a separate accent with the
  accented letter, but "cafe" isn't "café". The rest of the sentence keeps its characters, even invisible
  ones beside the phrase. A phrase with nothing to see is never found.

### Counting style
- "Don't", "tea-room" and "1,000" are one word each, whether the apostrophe or hyphen is a printer's or
  the keyboard's. An accent is part of its word, and a character that can't be seen isn't counted and
  splits no word.
- Words a sentence is rounded to the nearest.
- A run of hyphens or long dashes is one dash, but a single hyphen that touches a word is none.
- Round, square and curly brackets are alike. A letter has as many as it opens or closes, whichever
  is more, so a pair counts once.
- The greeting is one of five, and brings its own farewell. Neither counts toward any other habit.
- Both writers' pet words are counted in both writers' letters, so borrowing one is noticed too.
- A reader's last two letters are taken in the order of reading. Going back to the old voice can be
  noticed, even in a draft that you leave alone.

### Topics and questions
- A keyword counts in the plural too, as in "eggs", "churches" and "babies".
- The negations are "not", "n't", "cannot", "no" and "never".
- A statement is rude about its topics if it has a word of scorn, such as "hate", "bored" or "dull", that
  no negation reaches, or a word such as "like" that one does reach. A question is rude only in the first
  way, so "Don't you love dancing?" just asks. Rudeness anywhere in a letter outweighs praise.
- A question, rude or not, answers nothing, can be owed an answer, and gets a reply.
- In a statement that isn't rude, a topic's keyword straight after a negation, and in its reach, is only
  denied. That one word takes no place among the first two topics, and works no love into an answer.
  No other kind of keyword can be denied, so "I have no window" is an answer.
- The point for working a love into an answer has its own score line, just after those for topics. If
  two topics qualify, it gives the one that the letter names first, in any sentence. The aunts' summary
  doesn't mention the point.
- Each question that's owed has its own reminder, clause in the aunt's summary and score line, in the
  order of reading. With none owed, the reminder says that no question has reached the writer.
- If the letter on the desk has lost its draft's question, the summary ends by saying so. A summary with
  no clauses is "It says nothing in particular."
- If a letter asks about a topic, the reader's next draft replies truthfully to the first such question.
  If two letters come together, that's the first that they read.
- `notes` shows a feeling once an aunt, a score line or a reply has told of it. A reply counts from when
  its draft reaches the desk, even if you cut it or burn the letter. A third topic that gets no reply
  reveals nothing.

### The post
- Nobody reads a draft as it was before you revised it.
- Letter 5 or 6 is held up by a flood, and you're told first. No warmth is lost for silence on that turn,
  or on the one when the held letter arrives, even if you burn the letter on the desk.
- On the turn that it arrives, each verdict on style is followed by one on the held letter, with the
  suspicion after both. There's none if it was burned, or if the one on the desk already gives the aunts
  away.
- Once suspicion reaches its limit, a second letter in the same post doesn't lower it, though it can
  bring a step.
- A writer's own greeting, in their drafts and their note, is number 2 from 12 warmth and 3 from 24, so a
  burn can lower it.
- The sentence that a step adds has no allowance of its own, so it can draw a remark in the post, even in
  a draft that you leave alone.

### Tea
- `rehearse` lists each writer's letters by number.
- The reader quotes each letter's first sentence that has a topic's keyword, even a denied one, or else
  its first sentence.
- No warmth is lost twice. A fib is charged what it earned, with each point for an answer whose score
  line gave that topic, even if the answer had a true love in it too. A letter that doesn't ring true
  loses the rest of what it earned, if that's more than nothing.
