import ./english

test "every phrase for a person can be a name" {
  for sample in english.samples() {
    expect read(sample.text) == Phrase { words: words.split(sample.text) }
  }
}

test "a sentence that begins with a pronoun can't be a name" {
  subject = each("nobody", "everybody", "someone else", "anyone")
  predicate = each("knows", "loves yam", "deserves it", "is here", "can sing", "has come in")
  expect read("{subject} {predicate}") fails :not_a_phrase
}

test "nor can one with a helping verb" {
  subject = each("you", "all of you", "the guests", "those of you here", "the guests beside you")
  predicate = each("are late", "can sing", "have come in")
  expect read("{subject} {predicate}") fails :not_a_phrase
}

test "nor can a phrase that breaks off" {
  start = each("the guest", "someone", "whoever is hungry", "the guest i came with")
  expect read("{start} {each("and", "or", "who", "with the", "of my")}") fails :not_a_phrase
}

// English's helping verbs, each with its shortened negative.
const helping_verbs: List<(Text, Text)> = [
  ("am", "ain't"),
  ("is", "isn't"),
  ("are", "aren't"),
  ("was", "wasn't"),
  ("were", "weren't"),
  ("has", "hasn't"),
  ("have", "haven't"),
  ("had", "hadn't"),
  ("do", "don't"),
  ("does", "doesn't"),
  ("did", "didn't"),
  ("can", "can't"),
  ("can", "cannot"),
  ("could", "couldn’t"),
  ("may", "mayn't"),
  ("might", "mightn't"),
  ("must", "mustn't"),
  ("shall", "shan't"),
  ("should", "shouldn't"),
  ("will", "won't"),
  ("would", "wouldn't"),
  ("ought", "oughtn't"),
]

test "every helping verb makes a sentence, unless it's in a clause" {
  (plain, negative) = each(helping_verbs)
  verb = each(plain, negative, "{plain} not")
  for subject in ["Nobody", "You", "Someone else", "All of you", "No one", "The king's guest"] {
    expect read("{subject} {verb} come") fails :not_a_phrase
    expect read("My name's {subject} {verb} come") fails :not_a_phrase
  }

  for opening in ["Whoever", "The one who", "A guest that", "The friend I", "Someone we"] {
    expect read("{opening} {verb} bring").words == words.split("{opening} {verb} bring")
  }
}

test "so does one that is shortened onto the word before it" {
  verb = each("'ll", "'d", "'ve", "'re", "'m")
  subject = each("No one", "Someone else", "All of you", "The guests", "Nobody could")
  expect read("{subject}{verb} come") fails :not_a_phrase
  expect read("{each("The one who", "The guest I", "The friend you")}{verb} invited") succeeds
}

test "so do the rarer ones" {
  line = each("Nobody need know", "Nobody dare come", "You needn't ask", "The king's been fed")
  expect read(line) fails :not_a_phrase
  expect read("Everybody be quiet") fails :not_a_phrase
}

test "a word that only looks like a helping verb leaves a name a name" {
  line = each(
    "A Friend in Need",
    "A Would-Be Guest",
    "The Do-Gooder",
    "The Guest with Nothing to Do",
    "The Bride-to-Be",
    "A Human Being",
    "The Mighty Guest",
  )
  expect read(line).words == words.split(line)
}

test "an introduction is never part of the name" {
  introduction = each("My name is", "My name's", "MY NAME’S", "Call me", "I am", "I'm")
  expect read(introduction) fails :not_a_phrase
  for sample in english.samples() {
    expect read("{introduction} {sample.text}").words == words.split(sample.text)
  }
}
