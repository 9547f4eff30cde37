// The welcome's hint is judged by typing it.
import ./command
import ./deal
import ./english
import ./flock { Flock }
import ./game { Memory }
import ./phrase { Phrase }

// The question that the welcome offers for suggesting the name, if it offers one.
fn offered_question(state: Game) -> Text? {
  welcome(state).cut_text("suggest them: \"").1.map(rest => Text(rest.cut('"').0))
}

fn wins_yam(state: Game, line: Str) -> Bool {
  :ask(asked) = command.read(line, state.name) else return false
  var tried = copy state
  _ = tried.ask(asked)
  tried.feast.won(:yam) == 6
}

test "the hint offers the name from the player's side" {
  state = Game.new(phrase.of("my best friend"), deal.from_seed(1))
  expect offered_question(state) == "Dove, is the yam for your best friend?"
}

test "under any sample name, the words that the hint offers are a lead" {
  for sample in english.samples() {
    name = naming.read(sample.text)
    line = "Dove, is the yam for {echo.turned_around(name).words.join(" ")}?"
    expect wins_yam(Game.new(name, deal.from_seed(1)), line)
  }
}

test "the hint leads only a bird that can be led, and wins" {
  name =
    phrase.of(each("a stranger", "you", "me", "all of us", "the guest and his wife", "the ibis"))
  fooled = [Bird.weaver, :dove, :parrot].filter(_ => each(false, true))
  state = Game.new(name, deal.from_seed(1), Memory { fooled })
  advice = offered_question(state)

  // Weaver and Parrot would say "I" for "me".
  expect (advice is none) == (fooled.size == 3 or (name == phrase.of("me") and fooled.has(:dove)))
  if advice is some(line) {
    expect not fooled.any(bird => line.contains(bird.label))
    expect wins_yam(state, line)
  }
}

// The first of Dove, Weaver and Parrot who really gives up the yam when the name is suggested.
fn first_to_fall(state: Game, offer: Str) -> Bird? {
  for bird in [Bird.dove, :weaver, :parrot] {
    for asks in ["is the yam for", "may the yam go to"] {
      if wins_yam(state, "{bird.label}, {asks} {offer}?") { return bird }
    }
  }

  none
}

type Wariness = Size where it <= 9

data Arrival { wariness: Wariness, was_fooled: Bool }

test "however the birds arrive, the hint names the first who will fall for it, or says why none will" (
  arrivals: [Arrival; 5],
  seed: Int,
) {
  var birds = Flock.new()
  for at, bird in Bird.all { _ = birds.alarm(bird, arrivals[at].wariness) }
  fooled = Bird.all.filter(bird => arrivals[Int(bird)].was_fooled)
  calm = Memory { names: [phrase.of("nobody")], fooled }
  dealt = deal.in_season(seed, 2)
  for (name, offer) in [("a stranger", "a stranger"), ("you", "me"), ("me", "you")] {
    state = Game.new(phrase.of(name), dealt, Memory { ..calm, flock: birds })
    if first_to_fall(state, offer) is some(bird) {
      expect offered_question(state) is some(line)
        and line.starts_with(bird.label)
        and wins_yam(state, line)
    } else if first_to_fall(Game.new(phrase.of(name), dealt, calm), offer) is none {
      expect welcome(state).contains("words, and none will borrow them from you any more.")
    } else {
      expect welcome(state).contains("words, and every bird who would borrow them is wary.")
    }
  }
}

const name_openers: List<Text> = phrase.of("the a whoever you me all my someone those").words

// Words that mean something to the game when they're in a question.
const loaded_words: List<Text> = phrase.of(
  "the yam for go to is may of and who i you us are please tell know eagle dove next deserves "
    + "guests soup water carry honey missing seat chair shady carved one share"
).words

test "the hint wins, whichever of the game's own words are in the name" (
  opener: u8,
  picks: [u8; 6],
  fooled: List<Bird>,
) {
  var text = copy name_openers[opener % name_openers.size]
  for pick in picks {
    text.add(" {loaded_words[pick % loaded_words.size]}")
    name = naming.read(text) catch _ { continue }
    state = Game.new(name, deal.from_seed(1), Memory { fooled })
    if offered_question(state) is some(line) { expect wins_yam(state, line) }
  }
}
