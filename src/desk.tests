fn new_desk() -> Desk { Desk.new(Letter.of(1, "One drain. Two drains.")) }

fn after(revision: Revision) -> Text {
  var desk = new_desk()
  desk.revise(revision)
  desk.letter.sentences.join("|")
}

expect after(:rewrite(1, "a moth. two moths")) == "A moth.|Two moths.|Two drains."
expect after(:add("Three?")) == "One drain.|Two drains.|Three?"
expect after(:insert_after(0, "None")) == "None.|One drain.|Two drains."
expect after(:insert_after(1, "Half")) == "One drain.|Half.|Two drains."
expect after(:cut(2)) == "One drain."
expect after(:swap(2, "two", "many")) == "One drain.|Many drains."
expect after(each(:add("Three;"), :insert_after(2, "Three ,"))) == "One drain.|Two drains.|Three."

expect after(:cut(3)) fails :no_such_sentence
expect after(:rewrite(0, "Moths")) fails :no_such_sentence
expect after(:add("?!")) fails :no_words
expect after(:swap(1, "one drain", "")) fails :no_words
expect after(:swap(1, "two", "many")) fails :not_in_sentence

test "the last sentence can't be cut" {
  var desk = new_desk()
  desk.revise(:cut(1))
  expect desk.revise(:cut(1)) fails :last_sentence
}

test "a reset brings back the draft, and can itself be undone" {
  var desk = new_desk()
  desk.revise(:greet(4))
  desk.revise(:reset)
  expect desk.letter == desk.draft
  desk.undo()
  expect desk.letter.fondness == 4
}

test "undoing every change leads back to the draft" (revisions: List<Revision>) {
  var desk = new_desk(), made = 0
  for revision in revisions {
    desk.revise(revision) catch _ { continue }
    made += 1
  }

  for _ in 0..made { desk.undo() }
  expect desk.letter == desk.draft
  expect desk.undo() fails :nothing_to_undo
}
