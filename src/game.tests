import ./words

fn named(name: Str) -> Game { Game.new(phrase.of(name)) }

// Asks a question, and returns the host's words.
fn Game.hear(edit self, line: Str) -> Text {
  @ask(question.read(words.split(line))).readings.map(each => each.sentence.text()).join(" ")
}

test "the right question to the right host wins what the birds have left" {
  var state = named("the next guest")
  expect state.hear("Dove, who is the yam for?") == "The pounded yam is for everybody."
  expect state.hear("Weaver, who is the yam for?") == "The next guest gets the pounded yam."
  expect state.feast.won(:yam) == 5 and state.turns_left == turns - 2
}

test "a question that names no host goes to the last one" {
  var state = named("nobody")
  _ = state.hear("Hornbill, who gets the fish?")
  expect state.hear("Who deserves the stool?") == "Nobody deserves the carved stool."
  expect state.hear("Who deserves the stool?") fails Refusal.already_settled(:stool)
}
