// The commands and the rules, as the player is told them.
import ./gist { max_topics }
import ./meeting { courtship_warmth, fib_cost, wedding_warmth }
import ./page { Page }
import ./reader { memory, silence_cost, suspicion_limit }
import ./warmth {
  Pace, Reception, answer_warmth, greeting_warmth, ignored_warmth, pace_target, worked_in_warmth,
}

pub fn help(edit page: Page) {
  page.gap()
  page.line("""
      2 I keep moths.        rewrite sentence 2
      swap 2 drain = moth    change some words in sentence 2
      add I keep moths.      add to the end of the letter
      after 2 I keep moths.  add after sentence 2 (after 0 is the top)
      cut 2                  strike out sentence 2
      greet, greet 3         see the five greetings, or choose one
      undo, reset            take back the last change, or all of them
      show                   see the letter again
      check                  count its habits, and see how far each can go
      rehearse               see which letters would ring true at tea today
      notes                  see who loves what, so far as you know
      letters                reread the letters that have been read
      send                   post it
      burn                   send nothing this time
      rules, help, quit
    """)
}

pub fn rules(edit page: Page) {
  page.paragraph("WARMTH. A reader takes in the first {max_topics} topics that a letter names.")
  page.scored(
    answer_warmth,
    "Answering a question that's owed, in a sentence that isn't one itself.",
  )
  page.scored(Reception.delighted.warmth, "Speaking up for something that the reader loves.")
  page.scored(Reception.pleased_again.warmth, "Doing so again in a later letter.")
  page.scored(
    Reception.glad_to_be_asked.warmth,
    "Asking about it. Asking is never a fib or a bore.",
  )
  page.scored(
    worked_in_warmth,
    "Speaking up for it in the very sentence that gives an owed answer. This comes once a letter, "
      + "and only on top of the warmth for both.",
  )
  page.scored(
    greeting_warmth(2),
    "Greeting 2 or 3, rising to +{greeting_warmth(5)} for greeting 5.",
  )
  for pace in Pace.all {
    page.scored(
      pace.warmth,
      "{pace_target(:norbert, pace)} or more words a sentence from him, "
        + "or {pace_target(:winifred, pace)} or fewer from her.",
    )
  }

  page.scored(ignored_warmth, "Not answering a question that's owed.")
  page.scored(Reception.bored.warmth, "Speaking up for something that the reader doesn't love.")
  page.scored(-1, "Each sentence about drains from him, or umbrellas from her, after the first.")
  page.scored(
    -silence_cost,
    "Sending nothing. Burning costs nothing on the flood's own turn, or when the held letter arrives that turn.",
  )
  page.scored(
    Reception.wounded.warmth,
    "Being rude about something that the reader loves, even in a question.",
  )

  page.paragraph("""
    QUESTIONS. A draft's question arrives when its letter is read, if the letter still has a question
    with a word that would answer it. Questions on other subjects are owed nothing. A letter owes an
    answer to each question that arrived on the turn before it, and no other. After the flood that
    can be two, which are scored separately, and one sentence may answer both. With none owed, nothing
    is scored for answering. Burning a letter drops what it owed, and one that the flood holds up is
    judged on what it owed when it was written.
    """)

  page.paragraph("""
    SUSPICION. A reader compares each letter with the last {memory} that they read. Each habit has an
    allowance, and check shows what passes. A habit that moves further adds 1 suspicion, or 2 if it
    moves by more than twice the allowance. A letter that passes takes 1 away. At {suspicion_limit}
    you are found out.
    """)

  page.paragraph("""
    STEPS. A reader takes a step on reading a letter that earns warmth for its sentence length and
    draws no remark on style. Each takes two at most, and never loses one. A letter from the flood
    counts when it's read, and the last letter counts too. After a step, that person's new drafts and
    their note at tea end with one more sentence, and the second step's replaces the first's. It's
    counted and revised like any other. After two steps, {pace_target(:norbert, :lovely)} words a
    sentence from him, or {pace_target(:winifred, :lovely)} from her, rings true at tea.
    """)

  page.paragraph("""
    THE MEETING. Each writes a note, much like their own drafts, and every letter that was read is
    compared with it. One that differs by more than twice the allowance loses the warmth that it
    earned. A love that the writer doesn't really share loses what it earned, and {fib_cost} more.
    Any suspicion that's left comes off too. If both keep {courtship_warmth} there is a courtship.
    A wedding takes {wedding_warmth} kept by each, and two steps from each.
    """)

  page.paragraph("""
    REHEARSING. Type rehearse to compare each one's letters with the note that they would write today.
    It takes in those that have been read, any in the flood and the one on the desk, and changes nothing.
    Tea will find the same differences, unless the writer takes a step or their own greeting changes
    with their warmth. It says nothing of loves, shared or not.
    """)
}
