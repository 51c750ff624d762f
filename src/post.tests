fn with_sentence(letter: Letter, sentence: Str) -> Letter {
  Letter { ..letter, sentences: letter.sentences + [sentence] }
}

test "letters that are left alone draw no remark, and win nobody" (number: Int) {
  var post = Correspondence.new(Story.new(number))
  while not post.is_finished() { expect post.send(post.draft()).remarks.is_empty() }
  for person in Person.all {
    expect post.reader(person).warmth() == -12
    expect post.reader(person).opened.size == 5
  }
}

test "a question about a topic gets a reply in the next draft" {
  var post = Correspondence.new(Story.new(1))
  _ = post.send(with_sentence(post.draft(), "Do you like moths?"))
  expect post.draft().sentences[1].contains("moths")
}

test "a letter in another voice altogether gives the game away" {
  var post = Correspondence.new(Story.new(1))
  expect post.discoverer() is none
  _ = post.send(Letter.of(5, "Oh, my heart, my life, my all, how I burn for you, my angel!!!"))
  expect post.discoverer() == :winifred
}
