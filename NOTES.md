# Notes

## Open questions about the spec
- Which letters go unread? The spec doesn't say. Here they are the drafts as they were before you
  revised them, a letter that you burn, and one that a flood holds up, until it arrives.
- How can a letter's punctuation be compared with a person across a table? Here both are too shy to
  speak, so each writes a note on the menu, and the letters are compared with that.
- Does "the same correspondence" include who the couple are? Here it does. Their interests are fixed
  by the story's number, so the same letter can earn different warmth in another story. Remarks on
  style don't depend on the story.

## Rules that must always hold
1. Nobody suspects me because of a letter that they haven't read.
2. Every remark about style names a difference that I can count in the letters myself.
3. The same revision gets the same judgment, given the same correspondence.
4. A small change passes, and a sudden one is noticed.
5. Answering a question, or sharing an interest, always warms the reader.
6. At the meeting, a letter that has drifted too far is found out, however gradually it got there,
   and a letter that I left alone never is.
7. A slip in typing a command never costs me my work or my turn.
