// How a typed line is understood in the middle of a feast, and what a player is told if it isn't.
import ./command
import ./deal
import ./feast { Item }
import ./game { Game }
import ./guide
import ./hosts { Bird }
import ./main { respond }
import ./naming
import ./phrase
import ./sentence { prize_angles }

test "any line gets an answer, under any name" (name: Text, opener: Bool, lines: List<Text>) {
  chosen = naming.read(if opener { "the {name}" } else { name }) catch _ { phrase.of("nobody") }
  var state = Game.new(chosen, deal.from_seed(0))
  expect guide.welcome(state).contains(chosen.title())
  for line in lines {
    if state.is_over() { break }
    :told(response) = respond(edit state, line) else break
    expect not response.is_empty() and not response.has(0x1b)
  }
}

fn after_winning_wine(name: Str) -> Game {
  var state = Game.new(phrase.of(name), deal.from_seed(1))
  _ = respond(edit state, "Weaver, is the wine for {name}?")
  expect state.feast.held(:wine) == 4
  state
}

fn expect_refused(state: Game, line: Str, reason: Str) {
  var tried = copy state
  expect respond(edit tried, line) == :told(reason)
  expect tried == state
}

// What the line is taken to ask about, or none if it isn't understood as a question.
fn topic_of(state: Game, line: Str) -> Item? {
  move = command.read(line, state.name) catch _ { return none }
  if move is :ask(asked) { asked.item } else { none }
}

// Every way of asking for a prize, with THING for the prize and NAME for the player's name.
fn requests() -> List<Text> {
  prize_angles.map(angle => "Dove, {angle.asks.replace("ITEM", "THING").replace("VERB", "have")}?")
    + [
      "Give me THING next, Dove",
      "Listen, Dove, may I have THING",
      "Is Eagle saving THING, Weaver?",
      "Parrot, is THING for NAME?",
      "Could you please tell me who gets THING?",
    ]
}

// These are too vague to get an answer about any prize.
const vague_requests: List<Text> = ["Give me THING, Dove", "Could you please tell me about THING?"]

const not_on_table = "That isn't on the table. Ask who will fetch the water, or who took the honey."

test "no way of asking for water or honey costs anything, whatever words are in the name" {
  name = each("nobody", "the guest who carries drums", "the missing guest")
  state = after_winning_wine(name)
  for request in requests() + vague_requests {
    for thing in ["some water", "the honey", "the water I took", "honey to carry home"] {
      expect_refused(state, request.replace("THING", thing).replace("NAME", name), not_on_table)
    }
  }
}

test "each word for the work or the theft makes it a question about the water or the honey" {
  state = after_winning_wine("nobody")
  for word in "fetch fetches fetched fetching carry carries carried carrying".words() {
    expect topic_of(state, "Dove, who {word} the water?") == :water
    expect topic_of(state, "Dove, who {word} the yam?") != :water
  }

  for word in "took stole ate missing blame fault".words() {
    expect topic_of(state, "Dove, the honey: who {word}?") == :honey
    expect topic_of(state, "Dove, who {word} the yam?") == :yam
  }
}

test "water or honey along with another thing is one thing too many" {
  state = after_winning_wine("nobody")
  expect_refused(state, "May I have water with the yam?", "One thing at a time: yam or water?")
  expect_refused(state, "May I have honey and water?", "One thing at a time: water or honey?")
}

const which_seat = "Which seat: the carved stool or the shady mat?"

test "a seat that is described as the table lists it is that seat, however it's asked for" {
  (seat, noun) = (each(Item.all.filter(item => item.kind == :seat)), each("seat", "chair"))
  [_, adjective, _] = seat.label.words().list() else panic("as in \"the shady mat\"")
  state = after_winning_wine("nobody")
  for request in requests() {
    for thing in [
      "the {adjective} {noun}",
      "that {adjective} little {noun}",
      "the {noun} that is {adjective}",
      "the {noun} on the {seat.name}",
    ] {
      expect topic_of(state, request.replace("THING", thing).replace("NAME", "nobody")) == seat
    }
  }

  expect topic_of(state, "Dove, may I have the {adjective} one?") == seat
  expect topic_of(state, "Dove, is the {adjective} goat for no one?") == :goat
}

test "the game never guesses which seat, whichever are free and whatever words are in the name" {
  name = each("nobody", "the shady guest", "the one who carved it")
  var state = after_winning_wine(name)
  for seat in ["stool", "mat"] {
    if each(false, true) { _ = respond(edit state, "Eagle, who is the {seat} for?") }
  }

  for request in requests() + vague_requests {
    for thing in ["the seat", "a chair", "the other seat", "the chairs", "a seat by the water"] {
      expect_refused(state, request.replace("THING", thing).replace("NAME", name), which_seat)
    }
  }
}

test "a described seat along with another thing is one thing too many" {
  (line, things) = each(
    ("Who gets the stool or the shady seat?", "stool or mat"),
    ("Who gets the shady seat or the carved one?", "stool or mat"),
    ("Who gets the fish on the carved chair?", "fish or stool"),
  )
  expect_refused(after_winning_wine("nobody"), line, "One thing at a time: {things}?")
}

test "a command needn't say which seat, since it can do nothing with either" {
  state = after_winning_wine("nobody")
  expect_refused(state, "share my seat with Dove", "Only food and drink can be shared.")
  expect_refused(
    state,
    "wash the chair",
    "You owe no such chore, and it isn't like you to volunteer.",
  )
  expect command.read("share wine with Dove on the shady seat", state.name) == :share(:wine, :dove)
}

test "a gift goes to the one bird that the line names, and to none if it names two" {
  (bird, other) = (each(Bird.all), each(Bird.all))
  var state = Game.new(phrase.of("nobody"), deal.from_seed(1))
  _ = respond(edit state, "Hornbill, who deserves the wine?")
  _ = respond(edit state, "Weaver, is the fish taken?")

  // He holds none of the yam.
  for dish in [Item.wine, :fish, :yam] {
    for form in [
      "share the DISH that OTHER loves with BIRD",
      "give BIRD the DISH that OTHER loves",
      "Give DISH to OTHER and BIRD.",
      "share OTHER's DISH with BIRD",
      "give the DISH that BIRD loves to OTHER’s beak",
    ] {
      line =
        form.replace("DISH", dish.name).replace("OTHER", other.label).replace("BIRD", bird.label)
      if bird != other {
        expect_refused(state, line, "One bird at a time. Try \"share yam with Dove\".")
      } else {
        expect command.read(line, state.name) == :share(dish, bird)
      }
    }
  }
}

test "two birds don't hide that a line gives no dish" {
  state = after_winning_wine("nobody")
  expect_refused(state, "give Dove and Eagle the mat", "Only food and drink can be shared.")
  expect_refused(
    state,
    "share with Dove and Eagle",
    "Share what, and with whom? Try \"share yam with Dove\".",
  )
}
