test "each has five loves, of which three are shared" (number: Int) {
  story = Story.new(number)
  his = Set.of(story.loves(:norbert))
  hers = Set.of(story.loves(:winifred))
  expect his.size == 5 and hers.size == 5 and his.intersection(hers).size == 3
}

test "the aunts begin with a shared love, and give every love away in the end" (number: Int) {
  story = Story.new(number)
  expect story.gossip(1) == story.gossip(2)
  expect [1, 3, 5, 7, 9].map(letter => story.gossip(letter)) == story.loves(:norbert)
  expect [2, 4, 6, 8, 10].map(letter => story.gossip(letter)) == story.loves(:winifred)
}

test "no question is asked twice" (number: Int) {
  story = Story.new(number)
  var asked = Set<Question>()
  for letter in first_revised..=last_letter { asked.add(story.question_for(letter)) }
  expect asked.size == 8
}

expect Story.new(1) == Story.new(1)
expect Story.new(1).loves(:norbert) != Story.new(2).loves(:norbert)
