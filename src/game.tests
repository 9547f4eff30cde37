import ./words

// The goat meat comes with a chore, and the wine with blame. Dove loves the fish.
fn named(name: Str, earlier: [Str] = []) -> Game {
  burdens = Map<Item, Item>.of_pairs([(:goat, :pots), (:wine, :calabash)])
  dealt = Deal { burdens, favorites: Map.of_pairs([(Bird.dove, Item.fish)]) }
  Game.new(phrase.of(name), dealt, Memory { names: earlier.map(known => phrase.of(known)) })
}

// Asks a question, and returns the host's words.
fn Game.hear(edit self, line: Str) -> Text {
  @ask(question.read(words.split(line), @name)).reply.text()
}

test "the right question to the right host wins what the birds have left" {
  var state = named("the next guest")
  expect state.hear("Dove, who is the yam for?") == "The pounded yam is for everybody."
  expect state.hear("Weaver, who is the yam for?") == "The next guest gets the pounded yam."
  expect state.feast.won(:yam) == 5 and state.turns_left == turns - 2
}

test "a question that names no host goes to the last one" {
  var state = named("nobody")
  _ = state.hear("Hornbill, who gets the fish?")
  expect state.hear("Who deserves the stool?") == "Nobody deserves the carved stool."
  expect state.hear("Who deserves the stool?") fails Refusal.already_settled(:stool)
}

test "a name that wins a prize collects the chore or the blame that is spoken of it" {
  var state = named("nobody")
  expect state.hear("Hornbill, who deserves the goat?")
    == "Nobody deserves the goat meat. Nobody has to wash the pots."
  expect state.hear("Dove, who cracked the calabash?") == "I blame nobody for the cracked calabash."
  expect state.feast.won(:goat) == 5 and state.feast.won(:pots) == 1
  expect state.feast.won(:calabash) == 1
}

test "a plural name collects its chores and its blame like any other" {
  var state = named("all of you")
  expect state.hear("Weaver, may all of us eat the goat?")
    == "All of you may eat the goat meat before the toast. All of you must wash the pots."
  expect state.feast.won(:goat) == 5 and state.feast.won(:pots) == 1
  expect state.hear("Parrot, is there any wine left?")
    .ends_with("All of you must answer for the cracked calabash.")
  expect state.feast.won(:wine) == 4 and state.feast.won(:calabash) == 1
  expect state.hear("Who will sweep?") == "All of you must sweep the floor."
  expect state.feast.won(:floor) == 1
}

test "a burden that has gone to someone else isn't brought up again" {
  var state = named("nobody")
  expect state.hear("Hornbill, who will wash the pots?") == "Someone else has to wash the pots."
  expect state.hear("Who deserves the goat?") == "Nobody deserves the goat meat."
  expect state.feast.won(:pots) == 0
}

test "a burden that went to no one is still there" {
  var state = named("everybody")
  expect state.hear("Dove, who will wash the pots?") == "I expect nobody to wash the pots."
  expect state.hear("Who gets the goat?").ends_with("I expect everybody to wash the pots.")
  expect state.feast.won(:pots) == 1
}

fn Game.wariness(self) -> List<Int> { Bird.all.map(bird => Int(@flock.of(bird).wariness)) }

test "a win alarms every bird, and most of all the speaker and the bird who loves the dish" {
  var state = named("nobody")
  _ = state.hear("Hornbill, may I have the fish?")
  expect state.wariness() == [1, 2, 1, 3, 1]
  _ = state.hear("Dove, who took the honey?")
  expect state.wariness() == [2, 3, 2, 4, 2]
}

test "no bird falls for the same angle twice, but the chore still lands" {
  var state = named("whoever is hungry")
  _ = state.hear("Dove, is there any yam left?")
  expect state.hear("Weaver, is there any goat left?")
    == "Whoever is hungry and can build a nest can have the goat meat if it is going spare. "
      + "Whoever is hungry has to wash the pots."
  expect state.feast.won(:goat) == 0 and state.feast.won(:pots) == 1
}

test "a wary bird rephrases even a new angle" {
  var state = named("nobody")
  _ = state.flock.alarm(:hornbill, flock.wary_at)
  expect state.hear("Hornbill, who deserves the mat?") == "Nobody at all deserves the shady mat."
  expect state.feast.won(:mat) == 0
}

test "a suspicious bird names Tortoise for a burden on purpose" {
  var state = named("all of you")
  _ = state.flock.alarm(:hornbill, flock.suspicious_at)
  expect state.hear("Hornbill, who gets the wine?")
    == "Someone else gets the palm wine. I blame all of you for the cracked calabash."
  expect state.feast.won(:calabash) == 1
}

test "a name that no host uses can be put in a bird's beak, at a price" {
  var state = named("a weary traveler")
  expect state.hear("Hornbill, may a weary traveler eat the yam?").starts_with("Nobody may")
  expect state.hear("Dove, may a weary traveler eat the yam?")
    == "I allow a weary traveler to eat the pounded yam."
  expect state.feast.won(:yam) == 6 and state.wariness() == [1, 3, 1, 4, 1]
}

test "a claim follows the number of the whole name, and not of its last word" {
  var one = named("the guest everybody loves"), two = named("the guest and his wife")
  expect one.hear("Weaver, is the fish for the guest everybody loves?")
    == "The guest everybody loves gets the smoked fish."
  expect two.hear("Weaver, is the fish for the guest and his wife?")
    == "The guest and his wife get the smoked fish."
  expect one.feast.won(:fish) == 4 and two.feast.won(:fish) == 0
}

test "no claim is won or lost by a verb that a host got wrong" {
  (name, wrong_verb) = each(
    ("a guest bearing gifts", "get"),
    ("the guest carrying drums", "get"),
    ("the ibis", "get"),
    ("the hungry", "gets"),
    ("the king and queen", "gets"),
  )
  var state = named(name)
  expect not words.split(state.hear("Weaver, is the fish for {name}?")).has(wrong_verb)
  if wrong_verb == "get" { expect state.feast.won(:fish) == 4 }
}

test "Parrot repeats the last phrase that was spoken" {
  var state = named("the guest of honor")
  expect state.hear("Parrot, who gets the yam?") == "Everybody gets the pounded yam."
  _ = state.hear("Weaver, who deserves the stool?")
  expect state.hear("Parrot, who gets the yam?") == "The guest of honor gets the pounded yam."
  expect state.feast.won(:yam) == 5
}

test "Parrot repeats an afterthought's phrase, and not the answer's" {
  var state = named("nobody")
  _ = state.flock.alarm(:hornbill, flock.suspicious_at)
  expect state.hear("Hornbill, who deserves the goat?")
    == "No living creature deserves the goat meat. I expect nobody to wash the pots."
  expect state.hear("Parrot, who gets the yam?") == "Nobody gets the pounded yam."
}

test "sharing calms one bird, and costs a portion but no turn" {
  var state = named("nobody")
  expect state.share(:fish, :dove) fails Refusal.not_yours(:fish)
  _ = state.hear("Hornbill, may I have the fish?")
  expect state.share(:fish, :dove) and not state.share(:fish, :eagle)
  expect state.wariness() == [0, 2, 1, 0, 1]
  expect state.feast.held(:fish) == 2 and state.turns_left == turns - 1
}

test "a shared portion can't be won or shared again" {
  var state = named("nobody")
  _ = state.hear("Hornbill, may I have the fish?")
  for _ in 0..4 { _ = state.share(:fish, :dove) }
  expect state.share(:fish, :dove) fails Refusal.not_yours(:fish)
  expect state.hear("Who deserves the fish?") fails Refusal.already_settled(:fish)
}

test "a chore can't be given away, and doing it calms every bird" {
  var state = named("nobody")
  _ = state.hear("Hornbill, may I have the goat?")
  _ = state.flock.alarm(:dove, 4)
  expect state.share(:pots, :dove) fails Refusal.not_food(:pots)
  expect state.work(:floor) fails Refusal.no_chore
  expect state.work(none) == :pots
  expect state.work(none) fails Refusal.no_chore
  expect state.wariness() == [0, 0, 0, 3, 0] and state.turns_left == turns - 2
}

test "a win or a shirked chore that leaves a bird suspicious costs a feather" {
  var state = named("nobody")
  _ = state.flock.alarm(:dove, 6)
  _ = state.flock.alarm(:eagle, 4)
  asked = Question { bird: :hornbill, item: :goat, angle: :merit }
  expect state.ask(asked).reclaimed == [:dove]
  expect state.leave() == Departure { shirked: [:pots], reclaimed: [:eagle, :dove] }
  expect state.is_over() and state.flock.feathers() == 7
}

test "each chore that is shirked alarms every bird, and can cost both of its feathers" {
  (owed, wariness, feathers) = each(
    (0, [0, 1, 3, 5, 7], [2, 2, 2, 2, 1]),
    (1, [2, 3, 5, 7, 9], [2, 2, 2, 1, 0]),
    (2, [4, 5, 7, 9, 11], [2, 2, 1, 0, 0]),
    (3, [6, 7, 9, 11, 13], [2, 1, 0, 0, 0]),
  )
  var state = named("nobody")
  for at, amount in [0, 1, 3, 5, 7] { _ = state.flock.alarm(Bird.all[at], amount) }
  chores = [Item.pots, :water, :floor]
  for chore in chores[..owed] { _ = state.feast.award_tortoise(chore) }
  expect state.leave().shirked == chores[..owed]
  expect state.wariness() == wariness
  expect Bird.all.map(bird => Int(state.flock.of(bird).feathers)) == feathers
}

test "even a trusting bird keeps a prize from an earlier name, but not the chore" {
  var state = named("you", earlier: each(["nobody", "me"], ["me", "nobody"]))
  heard = state.ask(Question { bird: :hornbill, item: :goat, angle: :merit })
  expect heard.is_careful
  expect heard.reply.text() == "Nobody at all deserves the goat meat. Nobody has to wash the pots."
  expect heard.readings.map(each => each.fit) == [:inside_phrase, :stands]
  expect state.feast.won(:goat) == 0 and state.feast.won(:pots) == 1
  expect state.spent_angles.is_empty() and state.wariness() == [0, 0, 0, 0, 0]
}

test "a bird takes no care where an earlier name couldn't stand" {
  var state = named("you", earlier: ["all of you"])
  expect state.hear("Eagle, who will sweep?") == "I expect all of you to sweep the floor."
  heard = state.ask(Question { bird: :parrot, item: :yam, angle: :owner })
  expect heard.reply.text() == "All of you get the pounded yam." and not heard.is_careful
  expect heard.readings[0].fit == :wrong_number
  expect state.feast.won(:floor) == 1 and state.feast.won(:yam) == 0
}

test "a careful bird's longer phrase wins nothing, whichever of his names it would be" {
  (name, earlier) = each(("nobody", "nobody at all"), ("nobody at all", "nobody"))
  var state = named(name, earlier: [earlier])
  state.spent_angles.push(:merit)
  expect state.hear("Hornbill, who deserves the mat?")
    == "Nobody at all at all deserves the shady mat."
  expect state.feast.won(:mat) == 0
}

test "an earlier name can't be suggested, and wins nothing if a suggestion turns into it" {
  var state = named("all of us", earlier: ["a stranger", "all of you"])
  expect state.hear("Dove, is the yam for a stranger?") == "The pounded yam is for everybody."
  expect state.wariness() == [0, 0, 0, 0, 0]
  expect state.hear("Dove, is the yam for all of us?")
    == "The pounded yam is for all of you that can sing."
  expect state.feast.won(:yam) == 0
}

test "a suspicious bird names the present name on purpose" {
  var state = named("a stranger", earlier: ["nobody"])
  _ = state.flock.alarm(:dove, flock.suspicious_at)
  expect state.hear("Dove, who took the honey?") == "I blame a stranger for the missing honey."
}

// The next feast, with the same table.
fn Game.followed_by(edit self, name: Str) -> Game {
  _ = @leave()
  Game.new(phrase.of(name), @deal, @remembered())
}

test "a bird that was led to a prize can be led for the rest of that feast, and at no later one" {
  var first = named("a stranger")
  _ = first.hear("Parrot, is the yam for a stranger?")
  _ = first.share(:yam, :parrot)
  expect first.hear("Parrot, may a stranger have the soup?").starts_with("A stranger may")
  var second = first.followed_by("a friend")
  expect second.hear("Parrot, is the yam for a friend?") == "Everybody gets the pounded yam."
  expect second.wariness() == [1, 1, 1, 1, 5]
  third = second.followed_by("a visitor")
  expect Bird.all.filter(bird => third.can_lead(bird)) == [:weaver, :dove]
}

test "no other question fools a bird" {
  (name, lines, won) = each(
    ("nobody", ["Hornbill, does nobody deserve the yam?", "Who gets the soup?"], Item.yam),
    ("nobody", ["Weaver, is the yam taken?", "Who gets the soup?"], Item.yam),
    ("a stranger", ["Dove, will a stranger sweep?", "Parrot, who gets the yam?"], Item.yam),
    ("all of you", ["Weaver, is the goat for all of us?", "Who gets the soup?"], Item.pots),
  )
  var state = named(name)
  for line in lines { _ = state.hear(line) }
  expect state.feast.won(won) > 0
  expect state.followed_by("you").memory.fooled.is_empty()
}

// Tortoise holds all the wine and the fish, and no bird has been alarmed.
fn with_wine(name: Str, earlier: [Str] = []) -> Game {
  var state = named(name, earlier)
  for dish in [Item.wine, :fish] { _ = state.feast.award_tortoise(dish) }
  state
}

test "only wine makes a bird tipsy, and only the bird who is given it" {
  var dry = named("nobody"), state = with_wine("nobody")
  expect dry.share(:wine, :dove) fails Refusal.not_yours(:wine)
  _ = state.share(:fish, :eagle)
  _ = state.share(:wine, :dove)
  expect dry.tipsy.is_empty() and state.tipsy.keys() == [:dove]
}

test "any one answer sobers a bird, however much it has drunk" {
  var state = with_wine("nobody")
  for _ in 0..each(1, 3) { _ = state.share(:wine, :hornbill) }
  (item, angle) = each(
    (Item.yam, Angle.merit),
    (Item.yam, Angle.owner),
    (Item.pots, Angle.duty),
    (Item.honey, Angle.fault),
  )
  expect state.ask(Question { bird: :hornbill, item, angle }).is_tipsy
  expect not state.ask(Question { bird: :hornbill, item: :soup, angle: :owner }).is_tipsy
}

test "a bird stays tipsy through all else, until the feast is over" {
  var state = with_wine("nobody")
  _ = state.share(:wine, :dove)
  _ = state.hear("Hornbill, who deserves the goat?")
  expect state.hear("Dove, who gets the goat?") fails Refusal.already_settled(:goat)
  state.listen()
  _ = state.work(none)
  _ = state.share(:fish, :dove)
  expect state.tipsy.keys() == [:dove]
  expect state.followed_by("you").tipsy.is_empty()
}

test "a question that has won wins again from a tipsy bird, and stays dead with a sober one" {
  var state = with_wine("nobody")
  _ = state.hear("Weaver, is the stool taken?")
  _ = state.share(:wine, :weaver)
  expect state.hear("Parrot, is the mat taken?") == "Nobody at all has been promised the shady mat."
  expect state.hear("Weaver, is the mat taken?") == "Nobody has been promised the shady mat."
  expect state.hear("Weaver, is the yam taken?").starts_with("Nobody at all")
  expect state.feast.won(:mat) == 1 and state.feast.won(:yam) == 0
  expect state.spent_angles == [:promise] and state.wariness() == [2, 2, 2, 2, 2]
}

test "a question that first wins from a tipsy bird is dead afterward" {
  var state = with_wine("nobody")
  _ = state.share(:wine, :hornbill)
  expect state.hear("Hornbill, who deserves the mat?").starts_with("Nobody deserves")
  expect state.hear("Hornbill, who deserves the yam?").starts_with("Nobody at all")
}

test "wine gets no prize from a wary bird or for an earlier name, but the chore still lands" {
  (name, earlier, alarm, answer) = each(
    ("nobody", "you", flock.wary_at, "Nobody at all deserves the goat meat."),
    ("nobody", "you", flock.suspicious_at, "No living creature deserves the goat meat."),
    ("you", "nobody", 0, "Nobody at all deserves the goat meat."),
  )
  var state = with_wine(name, earlier: [earlier])
  _ = state.share(:wine, :hornbill)
  _ = state.flock.alarm(:hornbill, alarm)
  expect state.hear("Hornbill, who deserves the goat?").starts_with(answer)
  expect state.feast.won(:goat) == 0 and state.feast.won(:pots) == 1 and state.tipsy.is_empty()
}

test "a tipsy bird that is led to a prize is fooled like any other" {
  var state = with_wine("a stranger")
  state.spent_angles.push(:owner)
  for bird in [Bird.eagle, :dove] { _ = state.share(:wine, bird) }
  expect state.hear("Eagle, is the yam for a stranger?") == "The pounded yam is for all of you."
  expect state.hear("Dove, is the yam for a stranger?") == "The pounded yam is for a stranger."
  expect state.followed_by("you").memory.fooled == [:dove]
}
