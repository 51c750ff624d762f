const hopes = Hopes { owed: [:breakfast], loves: [:moths, :sea], shared: [:sea] }

fn warmth_of(body: Str, fondness: Fondness = 1, writer: Person = :norbert) -> Int {
  reactions_to_letter(Letter.of(fondness, body), writer, hopes).sum(reaction => reaction.warmth())
}

test "an answer warms, and no answer chills" {
  expect warmth_of("I had toast.") == 3
  expect warmth_of("I had doubts.") == -1
}

test "each question that's owed is scored in its turn, and no other" {
  letter = Letter.of(1, "I fear toast.")
  expect reactions_to_letter(letter, :norbert, Hopes { ..hopes, owed: [] }) == []
  expect reactions_to_letter(letter, :norbert, Hopes {
    ..hopes,
    owed: [:fear, :weather, :breakfast],
  }) == [:answered(:fear), :ignored(:weather), :answered(:breakfast)]
}

test "a topic is taken according to what's said of it, and whether the reader loves it" {
  expect warmth_of("Toast. I keep moths.") == 3 + 4
  expect warmth_of("Toast. I swim.") == 3 + 1
  expect warmth_of("Toast. Do you keep moths?") == 3 + 1
  expect warmth_of("Toast. I hate moths.") == 3 - 3
  expect warmth_of("Toast. I waltz.") == 3 - 1
  expect warmth_of("Toast. Do you waltz?") == 3
  expect warmth_of("Toast. I hate dancing.") == 3
}

test "saying a thing twice gains nothing" {
  expect warmth_of("Toast. Eggs. Moths, moths. Moths.") == 3 + 4
}

// The topics for which the letter earns the point for a love in an answer.
fn worked_in(body: Str, owed: [Question] = [:breakfast]) -> List<Topic> {
  reactions_to_letter(Letter.of(1, body), :norbert, Hopes { ..hopes, owed })
    .filter_map(reaction => if reaction is :worked_in(topic) { topic } else { none })
}

test "a love in an answer earns a point on top of both, whether or not it's news" {
  expect warmth_of("Moths ate my toast.") == 3 + 4 + 1
  expect warmth_of("I swim before breakfast.") == 3 + 1 + 1
  expect warmth_of("Toast. Any moths? Moths ate my eggs.") == 3 + 4 + 1
}

test "the point takes an owed answer and a love that's spoken up for, in one sentence" {
  expect worked_in("I had toast. I keep moths.") == []
  expect worked_in("Toast. Moths. Do moths eat toast?") == []
  expect worked_in("Toast. My moths are green.") == []
  expect worked_in("Moths ate my toast.", []) == []
  expect worked_in("Moths. I waltz at breakfast.") == []
  expect worked_in("I waltz. I swim. Moths ate my toast.") == []
  expect worked_in("Moths ate my toast. I hate moths.") == []
}

test "the point comes once, for the first topic in the letter that qualifies" {
  expect worked_in("Moths ate my toast. Moths ate my eggs.") == [:moths]
  expect worked_in("I fear the sea. Moths ate my toast.", [:breakfast, :fear]) == [:sea]
  expect worked_in("Do you swim? Moths ate my toast at sea.") == [:sea]
  expect worked_in("I swim. Moths ate my toast.") == [:moths]
  expect worked_in("I waltz with moths at breakfast.") == [:moths]
}

test "one sentence about work is forgiven" {
  expect warmth_of("Toast. A drain.") == 3
  expect warmth_of("Toast. A drain. A pipe. A gutter.") == 3 - 2
}

test "a fonder greeting warms more" {
  expect [1, 2, 3, 4, 5].map(fondness => warmth_of("Toast.", fondness) - 3) == [0, 1, 1, 2, 3]
}

test "she likes his sentences longer, and he likes hers shorter" {
  expect [7, 8, 10, 11].map(words => warmth_of("toast ".repeat(words)) - 3) == [0, 1, 1, 3]
  expect [17, 16, 13, 12].map(words => warmth_of("toast ".repeat(words), writer: :winifred) - 3)
    == [0, 1, 1, 3]
}
