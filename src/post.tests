import ./letter { with_sentence }

const outrage = Letter.of(5, "Oh, my heart, my life, my all, how I burn for you, my angel!!!")

test "letters that are left alone draw no remark, and win nobody" (number: Int) {
  var post = Correspondence.new(Story.new(number))
  while not post.is_finished() {
    expect post.dispatch(post.draft()).all(judgment => judgment.remarks.is_empty())
  }

  for person in Person.all {
    expect post.reader(person).warmth() == -12
    expect post.reader(person).opened.size == 5
  }
}

test "a question about a topic gets a reply in the next draft" {
  var post = Correspondence.new(Story.new(1))
  _ = post.dispatch(with_sentence(post.draft(), "Do you like moths?"))
  expect post.draft().sentences[1].contains("moths")
}

test "a letter in another voice altogether gives the game away" {
  var post = Correspondence.new(Story.new(1))
  expect post.discoverer() is none
  _ = post.dispatch(outrage)
  expect post.discoverer() == :winifred
}

fn at_the_flood(number: Int) -> Correspondence {
  var post = Correspondence.new(Story.new(number))
  while not post.is_flooded() { _ = post.dispatch(post.draft()) }
  post
}

test "a letter behind the flood arouses no suspicion until it's read" (number: Int) {
  var post = at_the_flood(number), control = at_the_flood(number)
  flooded = post.number()
  expect post.dispatch(outrage).is_empty()
  expect control.dispatch(control.draft()).is_empty()

  // The reply is the same, and so is the judgment of the letter that overtakes it.
  expect post.draft() == control.draft() and post.draft().sentences[0].starts_with("No letter")
  expect post.dispatch(post.draft()) == control.dispatch(control.draft())
  expect post.discoverer() is none

  arrived = post.dispatch(post.draft())
  expect arrived[0] == control.dispatch(control.draft())[0]
  expect arrived.map(judgment => judgment.number) == [flooded + 2, flooded]
  expect post.discoverer() == writer_of(flooded).other()
}

test "a letter behind the flood is no stepping stone" {
  var post = at_the_flood(1)
  _ = post.dispatch(Letter { ..post.draft(), fondness: 2 })
  _ = post.dispatch(post.draft())
  arrived = post.dispatch(Letter { ..post.draft(), fondness: 3 })
  expect arrived.map(judgment => judgment.remarks.size) == [1, 0]
}

test "a burned letter is a silence, unless the flood explains it or another letter comes" {
  var post = at_the_flood(1)
  recipient = post.writer().other()
  _ = post.dispatch(each(none, some(post.draft())))
  expect post.reader(recipient).silences == 0

  _ = post.dispatch(none)
  expect post.reader(recipient.other()).silences == 1

  arrived = post.dispatch(none)
  expect post.reader(recipient).silences == 1 - arrived.size
}

test "a harmless letter from the flood doesn't undo a discovery in the same post" {
  var post = at_the_flood(1)
  for _ in 0..2 { _ = post.dispatch(post.draft()) }
  giveaway = with_sentence(post.draft(), "Adequate, adequate adequate duly duly duly (((oh!!!!")
  arrived = post.dispatch(giveaway)
  expect arrived[1].remarks.is_empty()
  expect post.reader(:norbert).suspicion() == 8 and post.discoverer() == :norbert
}

test "when two letters in one post ask about a topic, the one that's read first gets the reply" {
  var post = at_the_flood(1)
  _ = post.dispatch(with_sentence(post.draft(), "Do you like moths?"))
  _ = post.dispatch(post.draft())
  _ = post.dispatch(with_sentence(post.draft(), "Do you like baking?"))
  expect gist.topics_taken_in(post.draft()).map(mention => mention.topic) == [:baking]
}
