test "each has five loves, of which three are shared" (number: Int) {
  story = Story.new(number)
  his = Set.of(story.loves(:norbert))
  hers = Set.of(story.loves(:winifred))
  expect his.size == 5 and hers.size == 5 and his.intersection(hers).size == 3
}

test "the aunts begin with a shared love, and give every love away in the end" (number: Int) {
  story = Story.new(number)
  expect story.gossip(1) == story.gossip(2)
  expect [1, 3, 5, 7, 9].map(letter => story.gossip(letter)) == story.loves(:norbert)
  expect [2, 4, 6, 8, 10].map(letter => story.gossip(letter)) == story.loves(:winifred)
}

test "no question is asked twice" (number: Int) {
  story = Story.new(number)
  expect Set.of([2, 3, 4, 5, 6, 7, 8, 9].filter_map(letter => story.question_in(letter))).size == 8
  expect story.question_in(1) is none and story.question_in(10) is none
}

expect Story.new(1) == Story.new(1)
expect Story.new(1).loves(:norbert) != Story.new(2).loves(:norbert)
