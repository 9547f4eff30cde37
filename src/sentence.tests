fn say(angle: Angle, position: Position, item: Item, who: Str) -> Sentence {
  compose(angle, position, item, phrase.of(who))
}

test "a sentence is read as spoken, and with the name substituted" {
  said = say(:permission, :subject, :wine, "nobody")
  expect said.text() == "Nobody may drink the palm wine before the toast."
  expect said.substituted() == "TORTOISE may drink the palm wine before the toast."
  expect said.fit(phrase.of("nobody")) == :stands
  expect say(:fault, :object, :honey, "nobody").text() == "I blame nobody for the missing honey."
}

test "a name has to appear word for word" {
  expect say(:owner, :object, :yam, "no one").fit(phrase.of("nobody")) == :absent
  expect say(:owner, :object, :yam, "the guest").fit(phrase.of("the next guest")) == :absent
  expect say(:owner, :object, :yam, "somebody").fit(phrase.of("some body")) == :absent
}

test "a name can't be part of a longer phrase" {
  expect say(:owner, :object, :yam, "nobody at all").fit(phrase.of("nobody")) == :inside_phrase
  expect say(:owner, :object, :yam, "all of you").fit(phrase.of("you")) == :inside_phrase
}

test "a name wins nothing from the rest of the sentence" {
  expect say(:permission, :subject, :yam, "nobody").fit(phrase.of("the toast")) == :elsewhere
}

test "a name can't be the subject of a plural verb" {
  name = phrase.of("all of you")
  expect say(:merit, :subject, :yam, "all of you").text() == "All of you deserve the pounded yam."
  expect say(:merit, :subject, :yam, "all of you").fit(name) == :wrong_number
  expect say(:merit, :object, :yam, "all of you").fit(name) == :stands
  expect say(:permission, :subject, :yam, "all of you").fit(name) == :stands
}

test "a host says me only as an object" {
  expect say(:owner, :subject, :yam, "me").text() == "I get the pounded yam."
  expect say(:owner, :subject, :yam, "me").fit(phrase.of("me")) == :absent
  expect say(:owner, :object, :yam, "me").fit(phrase.of("me")) == :stands
}

// The plain name Tortoise is the judge of where a name could stand.
test "a name stands just where the same sentence could be said of Tortoise" {
  (angle, position, item) = (each(Angle.all), each(Position.all), each(Item.all))
  who = each("nobody", "all of you", "the next guest", "our guests", "you", "me")
  said = say(angle, position, item, who)
  of_tortoise = say(angle, position, item, "tortoise").words().join(" ")
  could_be_a_name = of_tortoise.replace("tortoise", who) == said.words().join(" ")
  expect (said.fit(phrase.of(who)) == :stands) == could_be_a_name
}
