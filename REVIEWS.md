# Reviews

## 2027-01-08, at 7eb8cae
Two small bugs. Neither breaks SPEC.md's three rules. Each input below starts a new game of story 1.

### Bugs, worst first
**1. Rudeness in a question goes unnoticed, and is rewarded.**

    2 I dance by the window.
    3 Why is dancing so dull?
    send

- Right: -3 for dancing, and no point for a love in the answer, which leaves Winifred's warmth at 0.
  NOTES.md says that a sentence with "dull" is rude about its topics, and that rudeness anywhere in a
  letter outweighs praise. TICKET.md gives the point only if the letter "isn't rude about it anywhere".
  `rules` excuses a question only from being "a fib or a bore". `3 Dancing is so dull.` does give 0.
- Seen: "+4 Dancing!" and "+1 Even the answer has dancing in it", which leave her warmth at 8. Likewise
  `2 I hate dancing, don't you?` and `send` give "+1 She loves dancing, and is glad to be asked."

**2. `swap` tells a printer's apostrophe or hyphen from the keyboard's.** The first line has U+2019, as
pasted text often does, and the second has the keyboard's apostrophe.

    2 I don’t dance.
    swap 2 don't = do

- Right: sentence 2 becomes "I do dance." NOTES.md says that the two apostrophes are the same.
- Seen: "Those words aren't in that sentence." Nothing is lost. It's also refused the other way round,
  and for "tea-room" with U+2010 or U+2011, "adequate" with a soft hyphen in it, and "café" with a
  separate accent, though each looks just like the word that's typed.

### For the owner to decide
These follow a written rule or look deliberate, but can cost a player.
- **Should "not" and "no" reach past a comma?** `2 I don't dance, I hate it.` and `2 No, I hate dancing.`
  each earn "+4 Dancing!", while `2 No, I love dancing.` loses 3. That's NOTES.md's rule of three words,
  and the aunts' summary does give warning.
- **Should burning be free on the turn that the held letter arrives?** After five `send`s, `burn` loses
  nothing, though `rules` says "-2 Sending nothing" and NOTES.md excuses only the flood's own turn. A test
  expects this, but the player isn't told of it.
- **Should the point for a love in an answer go with a fib that's named first?** This is NOTES.md's open
  question. With every other letter sent untouched, `add Moths bake eggs.` in letter 9 leaves Winifred
  at -5 after tea, and `add Baked moth eggs.` leaves her at -6.

The owner has already accepted README.md's limits. This is what they can cost:
- After three `send`s, type `add Oh; oh; oh; duly duly duly adequate adequate adequate!!!` and `send`
  twice. Either `send` or `burn` then ends the game, with no warning on that turn. After
  `add Oh; duly adequate!` there, the aunts foretell 4 of 8, and `burn` still brings 8.
- "It is in May." loses 1 as an answer about birthdays. `2 Do you bake？` is taken for a claim, and is
  exposed as a fib at tea.

### Tried, with nothing found
- 3,000 random games in as many stories, with burns, floods, `undo` and `reset`. A separate script counted
  the printed letters. It agreed on which were read, the counts in each remark in the post, suspicion,
  discovery and which letters rang true, and the score lines added up. None of those games ended happily.
  test/wedding.txt does.
- Emoji, accents, invisible characters, invalid UTF-8, escapes, CR LF, a byte-order mark, a last line with
  no newline, a folder as input, the game piped into itself, and the extremes of `--story`.
- A 1 MB letter, 1,000 `add`s, 10,000 changes that are all undone, 300,000 stray marks, and 100,000 accents
  on one letter. Each took under 2 seconds.
