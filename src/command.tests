expect parse("2. I keep moths") == :revise(:rewrite(2, "I keep moths"))
expect parse("  ADD\tSo do I. ") == :revise(:add("So do I."))
expect parse("after 0 Hello") == :revise(:insert_after(0, "Hello"))
expect parse("cut 3") == :revise(:cut(3))
expect parse("swap 1 the drain = a moth") == :revise(:swap(1, "the drain", "a moth"))
expect parse("swap 1 duly =") == :revise(:swap(1, "duly", ""))
expect parse("greet 5") == :revise(:greet(5))
expect parse("greet") == :greetings
expect parse("") == :show
expect parse("Send") == :send

expect parse("Send my love to your aunt.") fails :takes_nothing
expect parse("rehearse it") fails :takes_nothing
expect parse("I keep moths.") fails :unknown
expect parse("99999999999999999999 Moths.") fails :unknown
expect parse("2") fails :bad_rewrite
expect parse("add") fails :bad_add
expect parse("after all, why not") fails :bad_after
expect parse("after 2") fails :bad_after
expect parse("cut 1 2") fails :bad_cut
expect parse("swap 1 drain") fails :bad_swap
expect parse("swap 1 = moth") fails :bad_swap
expect parse("greet her warmly") fails :bad_greet
expect parse("greet 6") fails :bad_greet
expect parse("add \u{1b}[2J") fails :unreadable
expect parse([0xff]) fails :unreadable

test "no line crashes the parser" (line: List<u8>) {
  _ = parse(line) catch _ {}
}

test "a near miss never ends the turn or the game" {
  word = each("send", "burn", "quit")
  for line in ["{word} 2", "{word}\u{a0}it", "{word}s", "{word[..3]}", "please {word}"] {
    expect parse(line) fails :takes_nothing | :unknown
  }

  expect parse("add {word}") == :revise(:add(word))
}
