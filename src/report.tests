import ./letter { Letter }

fn report_on(letter: Letter) -> Text {
  first = Letter.of(1, "It is adequate. All is adequate.")
  var reader = Reader.new(:norbert, [:moths], 1, first), page = Page.new()
  judgment(edit page, reader.read(3, letter, [:breakfast]), :norbert)
  page.line(standing(reader))
  page.lines.join("\n")
}

test "a report accounts for each point of warmth" {
  expect report_on(Letter.of(2, "Toast is adequate. Moths are adequate.")) == """
    Winifred reads letter 3.
       +3  She asked about breakfast, and has actually been told.
       +4  Moths! She leaves the porch lamp on all night.
       +1  She lingers over "Dear Miss Ottley".

    It sounds just like Norbert.
    Winifred: warmth 8, suspicion 0 of 8
    """
}

test "the point for a love in an answer comes just after all the topics" {
  expect report_on(Letter.of(2, "Moths find toast adequate. Buns are adequate.")) == """
    Winifred reads letter 3.
       +3  She asked about breakfast, and has actually been told.
       +4  Moths! She leaves the porch lamp on all night.
       -1  She has no feeling for baking, and looks at the clock.
       +1  Even the answer has moths in it. She underlines that part.
       +1  She lingers over "Dear Miss Ottley".

    It sounds just like Norbert.
    Winifred: warmth 8, suspicion 0 of 8
    """
}

test "a remark names the habit, and the counts on both sides" {
  expect report_on(Letter.of(1, "Oh! Oh my! Oh my word!")) == """
    Winifred reads letter 3.
       -1  She asked about breakfast, and is none the wiser.

    Then she frowns, and reads it again with a pencil.
        ?  "This has 3 exclamation marks, where the one before had 0. Is it a
           fever?" (suspicion +2)
        ?  "This has 0 uses of 'adequate', where the one before had 2. I never
           thought I should miss it." (suspicion +1)
    Winifred: warmth -1, suspicion 3 of 8
    """
}

test "every habit's wording has its counts" {
  text =
    difference(Remark { habit: each(Habit.all), found: 5, known: [1, 2] }, :winifred, "they had")
  expect text.contains("5 ") and text.ends_with(", where they had 1 and 2")
}
