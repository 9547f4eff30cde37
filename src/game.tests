import ./words

// The goat meat comes with a chore, and the wine with blame.
fn named(name: Str) -> Game {
  burdens = Map<Item, Item>.of_pairs([(:goat, :pots), (:wine, :calabash)])
  Game.new(phrase.of(name), Deal { burdens })
}

// Asks a question, and returns the host's words.
fn Game.hear(edit self, line: Str) -> Text {
  @ask(question.read(words.split(line))).readings.map(each => each.sentence.text()).join(" ")
}

test "the right question to the right host wins what the birds have left" {
  var state = named("the next guest")
  expect state.hear("Dove, who is the yam for?") == "The pounded yam is for everybody."
  expect state.hear("Weaver, who is the yam for?") == "The next guest gets the pounded yam."
  expect state.feast.won(:yam) == 5 and state.turns_left == turns - 2
}

test "a question that names no host goes to the last one" {
  var state = named("nobody")
  _ = state.hear("Hornbill, who gets the fish?")
  expect state.hear("Who deserves the stool?") == "Nobody deserves the carved stool."
  expect state.hear("Who deserves the stool?") fails Refusal.already_settled(:stool)
}

test "a name that wins a prize collects the chore or the blame that is spoken of it" {
  var state = named("nobody")
  expect state.hear("Hornbill, who deserves the goat?")
    == "Nobody deserves the goat meat. Nobody has to wash the pots."
  expect state.hear("Dove, who cracked the calabash?") == "I blame nobody for the cracked calabash."
  expect state.feast.won(:goat) == 5 and state.feast.won(:pots) == 1
  expect state.feast.won(:calabash) == 1
}

test "a burden that has gone to someone else isn't brought up again" {
  var state = named("nobody")
  expect state.hear("Hornbill, who will wash the pots?") == "Someone else has to wash the pots."
  expect state.hear("Who deserves the goat?") == "Nobody deserves the goat meat."
  expect state.feast.won(:pots) == 0
}

test "a burden that went to no one is still there" {
  var state = named("everybody")
  expect state.hear("Dove, who will wash the pots?") == "I expect nobody to wash the pots."
  expect state.hear("Who gets the goat?").ends_with("I expect everybody to wash the pots.")
  expect state.feast.won(:pots) == 1
}
