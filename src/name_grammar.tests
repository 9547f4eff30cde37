test "ordinary phrases can be names" {
  text = each(
    "nobody",
    "the next guest",
    "whoever is hungry",
    "all of you",
    "everybody",
    "someone else",
    "no one",
    "you",
    "the one who has no shoes",
    "whichever guest is last",
    "a little bird",
  )
  expect is_ordinary(phrase.of(text))
}

test "plain names, scraps and whole sentences can't" {
  text = each("", "bob", "the", "all of", "whoever is", "the the", "nobody is here", "you are it")
  expect not is_ordinary(phrase.of(text))
}

test "any line can be examined" (line: Text) {
  name = Phrase { words: words.split(line) }
  if is_ordinary(name) { expect words.split(name.title()).size == name.words.size }
}
