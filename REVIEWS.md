# Reviews

## 2027-01-08, at 7eb8cae
Two small bugs. Neither breaks SPEC.md's three rules. Each input below starts a new game of story 1.

### Bugs, worst first
**1. Rudeness in a question goes unnoticed, and is rewarded.**

    2 I dance by the window.
    3 Why is dancing so dull?
    send

- Right: -3 for dancing, and no point for a love in the answer, which leaves Winifred's warmth at 0.
  NOTES.md says that a sentence with "dull" is rude about its topics, and that rudeness anywhere in a
  letter outweighs praise. TICKET.md gives the point only if the letter "isn't rude about it anywhere".
  `rules` excuses a question only from being "a fib or a bore". `3 Dancing is so dull.` does give 0.
- Seen: "+4 Dancing!" and "+1 Even the answer has dancing in it", which leave her warmth at 8. Likewise
  `2 I hate dancing, don't you?` and `send` give "+1 She loves dancing, and is glad to be asked."

**2. `swap` tells a printer's apostrophe or hyphen from the keyboard's.** The first line has U+2019, as
pasted text often does, and the second has the keyboard's apostrophe.

    2 I don’t dance.
    swap 2 don't = do

- Right: sentence 2 becomes "I do dance." NOTES.md says that the two apostrophes are the same.
- Seen: "Those words aren't in that sentence." Nothing is lost. It's also refused the other way round,
  and for "tea-room" with U+2010 or U+2011, "adequate" with a soft hyphen in it, and "café" with a
  separate accent, though each looks just like the word that's typed.

### For the owner to decide
These follow a written rule or look deliberate, but can cost a player.
- **Should "not" and "no" reach past a comma?** `2 I don't dance, I hate it.` and `2 No, I hate dancing.`
  each earn "+4 Dancing!", while `2 No, I love dancing.` loses 3. That's NOTES.md's rule of three words,
  and the aunts' summary does give warning.
- **Should burning be free on the turn that the held letter arrives?** After five `send`s, `burn` loses
  nothing, though `rules` says "-2 Sending nothing" and NOTES.md excuses only the flood's own turn. A test
  expects this, but the player isn't told of it.
- **Should the point for a love in an answer go with a fib that's named first?** This is NOTES.md's open
  question. With every other letter sent untouched, `add Moths bake eggs.` in letter 9 leaves Winifred
  at -5 after tea, and `add Baked moth eggs.` leaves her at -6.

The owner has already accepted README.md's limits. This is what they can cost:
- After three `send`s, type `add Oh; oh; oh; duly duly duly adequate adequate adequate!!!` and `send`
  twice. Either `send` or `burn` then ends the game, with no warning on that turn. After
  `add Oh; duly adequate!` there, the aunts foretell 4 of 8, and `burn` still brings 8.
- "It is in May." loses 1 as an answer about birthdays. `2 Do you bake？` is taken for a claim, and is
  exposed as a fib at tea.

### Tried, with nothing found
- 3,000 random games in as many stories, with burns, floods, `undo` and `reset`. A separate script counted
  the printed letters. It agreed on which were read, the counts in each remark in the post, suspicion,
  discovery and which letters rang true, and the score lines added up. None of those games ended happily.
  test/wedding.txt does.
- Emoji, accents, invisible characters, invalid UTF-8, escapes, CR LF, a byte-order mark, a last line with
  no newline, a folder as input, the game piped into itself, and the extremes of `--story`.
- A 1 MB letter, 1,000 `add`s, 10,000 changes that are all undone, 300,000 stray marks, and 100,000 accents
  on one letter. Each took under 2 seconds.

## 2027-01-08, second review, at ee71a96
The code is the same, so both bugs above are still open. This review looked at warmth, steps, tea, the
commands that look things up, and live play. It found one more small bug, which changes no score. Each
input below starts a new game of story 1.

### Bug
**3. `notes` leaves out a love that the reader has just owned to, if the question was a third topic.**

    2 I bake by the sea.
    3 Do you like moths?
    send
    notes

- Right: "loves" for moths under Winifred. She replies to the question, as NOTES.md says, so the draft on
  the desk has "I have a great weakness for moths". `help` says that `notes` shows "who loves what, so
  far as you know". With `2 I bake.` as the first line, the same reply comes and `notes` has "loves".
- Seen: "?" for moths under Winifred. Likewise "?" in place of "no" after "I do not care for gardening".

### For the owner to decide
These follow a written rule or look deliberate.
- **Should a plain denial count as speaking up for a topic?** `2 I have never baked.` earns "+4 Baking!".
  After eight `send`s, Winifred quotes that very sentence, and then charges 6 for the fib that he loves
  baking. `2 I do not dance.` also earns 4. A negation counts only before a word of liking or scorn. The
  aunts' summary does say "speaks up for".
- **Should rudeness about one thing spread to the whole sentence?** `2 I hate drains but I love dancing.`
  loses 3 for dancing, and so does `2 I cannot stand still when I hear a waltz.` That's NOTES.md's rule.
- **Does rule 12, "A voice moves only through letters that its owner has read", cover the greeting?** Its
  claim is about steps alone, and a burn can lower a writer's own greeting through their warmth. Type
  `greet 4`, `send`, `2 I danced as a child.`, `add I love moths.`, `send`, `send`, `burn` and `send`, and
  `rehearse` says that Norbert's letter 3 would ring true. After one more `burn`, of Winifred's letter 8,
  it wouldn't.
- **Should "don't you?" excuse a fib?** `2 I love baking, don't you?` earns 1, which survives tea, though
  Norbert doesn't love baking. Rule 8 leaves no warmth from such a claim, but `rules` says that asking is
  never a fib.
- **Should a sentence that opens with loose marks get its capital?** `2 ... and so i dance` gets none.
  NOTES.md promises one, but a test expects none.

### Tried, with nothing found
- 2,000 games in stories 1 to 500, played a few lines at a time through a pipe, with fibs, rudeness, cut
  questions, burns and floods. A separate script scored the printed letters, using the game's keywords.
  It agreed on the points of each score line, steps, the suspicion foretold, `check`, `rehearse`, which
  letters `letters` shows, each loss at tea and the ending. All five endings at tea came up, but no
  discovery. A careful player who knew the loves reached a wedding in each of the 500 stories.
- A terminal, with Ctrl-D on an empty line and in mid-line, an interrupt, an arrow key, a stop and resume,
  non-blocking mode, and two idle minutes. Closed input and a full output device each give a message.
- Sentence and greeting numbers out of range, swaps of punctuation or to nothing, a 1,000-word `swap` in a
  100,000-word sentence, a 1 MB word, and 200 KB in each of eight letters. The large ones each took under
  2 seconds.
