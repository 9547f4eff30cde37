import ./english

fn say(angle: Angle, position: Position, item: Item, who: Str) -> Sentence {
  compose(angle, position, item, phrase.of(who))
}

// Other tests loop over this list, so it's written out here.
test "the six questions about prizes are those that aren't about a burden" {
  expect prize_angles == [:owner, :permission, :order, :spare, :promise, :merit]
  expect Set.of(Item.all.filter_map(item => burden_angle(item))) == Set.of([Angle.duty, :fault])
}

test "a sentence is read as spoken, and with the name substituted" {
  said = say(:permission, :subject, :wine, "nobody")
  expect said.text() == "Nobody may drink the palm wine before the toast."
  expect said.substituted() == "TORTOISE may drink the palm wine before the toast."
  expect said.fit(phrase.of("nobody")) == :stands
  expect say(:fault, :object, :honey, "nobody").text() == "I blame nobody for the missing honey."
}

test "a name has to appear word for word" {
  expect say(:owner, :object, :yam, "no one").fit(phrase.of("nobody")) == :absent
  expect say(:owner, :object, :yam, "the guest").fit(phrase.of("the next guest")) == :absent
  expect say(:owner, :object, :yam, "somebody").fit(phrase.of("some body")) == :absent
}

test "a name can't be part of a longer phrase" {
  expect say(:owner, :object, :yam, "nobody at all").fit(phrase.of("nobody")) == :inside_phrase
  expect say(:owner, :object, :yam, "all of you").fit(phrase.of("you")) == :inside_phrase
}

test "a name wins nothing from the rest of the sentence" {
  expect say(:permission, :subject, :yam, "nobody").fit(phrase.of("the toast")) == :elsewhere
}

test "a name can't be the subject of a plural verb" {
  name = phrase.of("all of you")
  expect say(:merit, :subject, :yam, "all of you").text() == "All of you deserve the pounded yam."
  expect say(:merit, :subject, :yam, "all of you").fit(name) == :wrong_number
  expect say(:merit, :object, :yam, "all of you").fit(name) == :stands
  expect say(:permission, :subject, :yam, "all of you").fit(name) == :stands
}

test "a host says me only as an object" {
  expect say(:owner, :subject, :yam, "me").text() == "I get the pounded yam."
  expect say(:owner, :subject, :yam, "me").fit(phrase.of("me")) == :absent
  expect say(:owner, :object, :yam, "me").fit(phrase.of("me")) == :stands
}

// The plain name Tortoise is the judge of where a name could stand.
test "a name stands just where the same sentence could be said of Tortoise" {
  (angle, position, item) = (each(Angle.all), each(Position.all), each(Item.all))
  who = each("nobody", "all of you", "the next guest", "our guests", "you", "me")
  said = say(angle, position, item, who)
  of_tortoise = say(angle, position, item, "tortoise").words().join(" ")
  could_be_a_name = of_tortoise.replace("tortoise", who) == said.words().join(" ")
  expect (said.fit(phrase.of(who)) == :stands) == could_be_a_name
}

// What follows a subject in each form of sentence, written by hand for one person and for several.
table predicates(angle: Angle) -> (Item, Str, Str) {
  :owner      => (:yam, "gets the pounded yam", "get the pounded yam")
  :permission => (:mat, "may sit on the shady mat before the toast", "may sit on the shady mat before the toast")
  :order      => (:goat, "stands first in line for the goat meat", "stand first in line for the goat meat")
  :spare      => (:wine, "can have the palm wine if it is going spare", "can have the palm wine if it is going spare")
  :promise    => (:stool, "has been promised the carved stool", "have been promised the carved stool")
  :merit      => (:fish, "deserves the smoked fish", "deserve the smoked fish")
  :duty       => (:pots, "has to wash the pots", "have to wash the pots")
  :fault      => (:honey, "must answer for the missing honey", "must answer for the missing honey")
}

// These two tests are told each phrase's number, so they don't rely on the game's guess at it.
test "a singular subject gets the verb that a name would, and stands" {
  who = each(
    "nobody",
    "everybody",
    "someone else",
    "the next guest",
    "the guest of honor",
    "whoever is hungry",
    "each of you",
    "one of the birds",
    "the one who asks",
    "the princess",
    "the guest everybody loves",
    "the guest whose shell shines",
    "the guest under the trees",
    "whichever guest asks",
    "many a guest",
  )
  angle = each(Angle.all)
  (item, of_one, _) = predicates(angle)
  said = say(angle, :subject, item, who)
  expect said.words().join(" ") == "{who} {of_one}"
  expect said.fit(phrase.of(who)) == :stands
}

test "a plural subject gets a plural verb, and stands only if a name would get the same" {
  who = each(
    "you",
    "all of you",
    "both of us",
    "our guests",
    "those who wait",
    "the children",
    "the guest and his wife",
    "the guests under the tree",
    "the guests i like",
    "the guests here",
    "the outside guests",
    "whichever guests are last",
    "the four of you",
    "a few",
    "the geese",
  )
  angle = each(Angle.all)
  (item, of_one, of_several) = predicates(angle)
  said = say(angle, :subject, item, who)
  expect said.words().join(" ") == "{who} {of_several}"
  expect said.fit(phrase.of(who)) == if of_several == of_one { Fit.stands } else { :wrong_number }
}

test "whatever the phrase, a host's verb agrees with it or the host makes it an object" {
  angle = each(Angle.all)
  (item, of_one, of_several) = predicates(angle)
  for sample in english.samples() {
    said = say(angle, :subject, item, sample.text)
    if said == say(angle, :object, item, sample.text) { continue }
    predicate = if sample.is_plural { of_several } else { of_one }
    expect said.words().join(" ") == "{sample.text} {predicate}"
  }
}

test "a name stands as an object, whatever its number" {
  who = each("nobody", "all of you")
  angle = each(Angle.all)
  (item, expected) = match angle {
    :owner => (Item.yam, "The pounded yam is for {who}.")
    :permission => (Item.wine, "I allow {who} to drink the palm wine.")
    :order => (Item.goat, "I am about to offer the goat meat to {who}.")
    :spare => (Item.soup, "If the pepper soup is going spare I leave it to {who}.")
    :promise => (Item.stool, "I am saving the carved stool for {who}.")
    :merit => (Item.fish, "The smoked fish rightly belongs to {who}.")
    :duty => (Item.floor, "I expect {who} to sweep the floor.")
    :fault => (Item.calabash, "I blame {who} for the cracked calabash.")
  }

  said = say(angle, :object, item, who)
  expect said.text() == expected and said.fit(phrase.of(who)) == :stands
}
