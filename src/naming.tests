import ./english

test "every phrase for a person can be a name" {
  for sample in english.samples() {
    expect read(sample.text) == Phrase { words: words.split(sample.text) }
  }
}

test "a sentence that begins with a pronoun can't be a name" {
  subject = each("nobody", "everybody", "someone else", "anyone")
  predicate = each("knows", "loves yam", "deserves it", "is here", "can sing", "has come in")
  expect read("{subject} {predicate}") fails :not_a_phrase
}

test "nor can one with a helping verb" {
  subject = each("you", "all of you", "the guests", "those of you here", "the guests beside you")
  predicate = each("are late", "can sing", "have come in")
  expect read("{subject} {predicate}") fails :not_a_phrase
}

test "nor can a phrase that breaks off" {
  start = each("the guest", "someone", "whoever is hungry", "the guest i came with")
  expect read("{start} {each("and", "or", "who", "with the", "of my")}") fails :not_a_phrase
}
