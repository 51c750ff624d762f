fn said(body: Str) -> List<(Topic, Stance)> {
  topics_taken_in(Letter.of(1, body)).map(mention => (mention.topic, mention.stance))
}

expect said("My mother is starting a season.").is_empty()
expect said("A COMET! Do you waltz?") == [(:stars, :tells), (:dancing, :asks)]
expect said("Bicycles, cakes, cakes, moths.") == [(:bicycles, :tells), (:baking, :tells)]
expect said("Do you like moths? I keep moths. Any moths?") == [(:moths, :tells)]
expect said("I keep moths. Moths bore me. I keep moths.") == [(:moths, :scorns)]
expect said("I am not at all fond of the sea.") == [(:sea, :scorns)]
expect said("I have never liked beaches.") == [(:sea, :scorns)]
expect said("I always hated waltzes.") == [(:dancing, :scorns)]
expect said("The sea is never dull.") == [(:sea, :tells)]
expect said("Moths aren't dull.") == [(:moths, :tells)]

expect topic_asked(Letter.of(1, "I bake. Do you swim? Do you dance?")) == :sea
expect topic_asked(Letter.of(1, "I bake. Are you well?")) is none

expect answers(Letter.of(1, "I had two eggs."), :breakfast)
expect not answers(Letter.of(1, "I had two eggs."), :weather)
expect not answers(Letter.of(1, "What did you have for breakfast?"), :breakfast)

expect asks(Letter.of(1, "I am well. Did you like school?"), :childhood)
expect not asks(Letter.of(1, "I liked school. Are you well?"), :childhood)
expect not asks(Letter.of(1, "Did you like school?"), :weather)

expect shop_talk(Letter.of(1, "Drains and gutters. An umbrella. A pipe."), :norbert) == 2

test "a shortened \"not\" means the same as the word, before any word of liking or scorn" {
  verbs = "is are was were has have had do does did could would should must might need ought dare"
  for verb in verbs.words() {
    for word in "{liking_words} {scornful_words}".words() {
      in_full = said("Moths {verb} not {word}.")
      expect said("Moths {verb}n't {word}.") == in_full
      expect said("Moths {verb}n’t {word}.") == in_full
    }
  }
}

expect said("I {each("can't", "won't", "shan't", "cannot")} abide moths.") == [(:moths, :scorns)]

test "a verb of scorn is as rude in the past as in the present" {
  adjectives = ["boring", "dull", "tedious", "horrid"]
  verbs =
    scornful_words.words().filter(word => not adjectives.has(word) and not word.ends_with("ed"))
  for verb in verbs {
    past = "{verb.trim_suffix("e")}ed"
    expect said("Moths {past} me.") == [(:moths, :scorns)]
    expect said("Moths never {past} me.") == said("Moths never {verb} me.")
  }
}

const lists = Topic.all.map(topic => topic.keywords)
  + Question.all.map(question => question.keywords)
  + Shop.all.map(shop => shop.keywords)

fn plural_of(noun: Str) -> Text {
  if ["ss", "x", "z", "ch", "sh"].any(ending => noun.ends_with(ending)) { return "{noun}es" }
  if noun.strip_suffix("y") is some(stem) and not "aeiou".has(stem[stem.size - 1]) {
    return "{stem}ies"
  }

  "{noun}s"
}

test "a keyword counts in the plural, however that's spelled" {
  no_such_plural = "astronomy rainy sunny foggy windy cloudy goldfish january february march july"
  missing = lists.flat_map(
    keywords => keywords.words()
      .filter(keyword => not no_such_plural.words().has(keyword))
      .map(keyword => plural_of(keyword))
      .filter(plural => not has_keyword(plural, keywords))
  )

  expect missing == []
}

test "no keyword has two meanings" {
  for keyword in lists.flat_map(keywords => keywords.words().list()) {
    expect lists.count(keywords => is_among(keyword, keywords)) == 1
  }
}

test "calling a topic or a question by its name is enough" {
  for topic in Topic.all { expect said(topic.noun) == [(topic, :tells)] }
  for question in Question.all { expect answers(Letter.of(1, question.subject), question) }
}

test "the quick look at a list of keywords misses no form of one" {
  keywords = each(Topic.all).keywords
  for keyword in keywords.words() {
    for ending in ["", "s", "'s", "es", "ed", "ing"] {
      word = "{keyword}{ending}"
      expect is_among(word, keywords) == keywords.words().any(each => prose.is_form_of(word, each))
    }
  }
}
