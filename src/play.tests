// Whole games, played by simple strategies and by chance.
import ./command
import ./deal
import ./echo
import ./feast { Item }
import ./game { Game }
import ./homecoming
import ./hosts { Bird }
import ./moves { Move }
import ./phrase
import ./question { Question }
import ./sentence { prize_angles }
import ./words

const prizes: List<Item> = Item.all.filter(item => item.is_prize())

// The question that gains the most points for the least alarm, if any gains a point.
fn best_question(state: Game, may_lose_feathers: Bool) -> Question? {
  var best: Question? = none, best_value = 0
  for item in prizes.filter(prize => state.feast.left(prize) > 0) {
    for bird in Bird.all {
      for angle in prize_angles {
        for is_leading in [false, true] {
          asked = Question {
            bird,
            item,
            angle,
            offered: if is_leading { state.name } else { none },
          }

          var tried = copy state
          reclaimed = tried.ask(asked).reclaimed
          gain = homecoming.points(tried.feast) - homecoming.points(state.feast)
          value = 100 * gain - Bird.all.sum(each => tried.flock.of(each).wariness)
          if value > best_value and (may_lose_feathers or reclaimed.is_empty()) {
            best = asked
            best_value = value
          }
        }
      }
    }
  }

  best
}

// Does his chores, risks no feather, and leaves when nothing more can be won safely.
fn play_carefully(edit state: Game) {
  while not state.is_over() {
    if not state.chores_owed().is_empty() {
      _ = state.work(none)
    } else if best_question(state, may_lose_feathers: false) is some(asked) {
      _ = state.ask(asked)
    } else {
      return
    }
  }
}

fn play_greedily(edit state: Game) {
  while best_question(state, may_lose_feathers: true) is some(asked) { _ = state.ask(asked) }
}

fn outcome(name: Str, seed: Int, is_careful: Bool) -> (homecoming.Landing, Int) {
  var state = Game.new(phrase.of(name), deal.from_seed(seed))
  if is_careful { play_carefully(edit state) } else { play_greedily(edit state) }
  _ = state.leave()
  landed = homecoming.landing(state.flock)
  (landed, homecoming.score(state.feast, landed))
}

table Name   | text: Str {
  nobody     | "nobody"
  everybody  | "everybody"
  all_of_you | "all of you"
  next_guest | "the next guest"
  hungry     | "whoever is hungry"
  traveler   | "a weary traveler"
  you        | "you"
}

test "with care, every name flies home well fed" {
  (landed, score) = outcome(each(Name.all).text, each(0..4), is_careful: true)
  expect landed == :flight and score >= 10
}

test "greed breaks the shell" {
  expect outcome("nobody", each(0..4), is_careful: false) == (:hard_fall, 0)
}

// This judges by the printed words, and knows nothing of how a sentence is built.
test "in any game, gains follow from what was said, and feathers from suspicion" (
  name: Name,
  seed: u8,
  pairs: List<(Move, Move)>,
) {
  var state = Game.new(phrase.of(name.text), deal.from_seed(seed))

  // Only half the kinds of move can change what he holds, so they're drawn two at a time.
  moves = pairs.flat_map(((first, second)) => [first, second])
  for move in moves.filter(each => each is not :listen(_) | :look | :mumble) {
    if state.is_over() { break }
    before = copy state
    speech = make(edit state, move) catch _ {
      expect state == before
      continue
    }

    for item in Item.all {
      expect state.feast.won(item) + state.feast.left(item) <= item.portions
      if state.feast.won(item) == before.feast.won(item) { continue }
      expect state.feast.won(item) == before.feast.left(item)
      expect speech.split('.').any(said => {
        spoken = words.split(said)
        words.has_run(spoken, words.split(item.label)) and words.has_run(spoken, state.name.words)
      })
    }

    for bird in Bird.all {
      lost = before.flock.of(bird).feathers - state.flock.of(bird).feathers
      expect lost == 0 or (lost == 1 and state.flock.of(bird).wariness >= 7)
    }
  }
}

// Types the move as a player would, and returns what the host says, if anything.
fn make(edit state: Game, move: Move) -> Text {
  offer = echo.turned_around(state.name).words.join(" ")
  match (move, command.read(move.line(offer), state.name)) {
    (:ask(_, _, _, _), :ask(asked)) => return state.ask(asked).reply.text()
    (:share(_, _), :share(dish, bird)) => _ = state.share(dish, bird)
    (:work, :work(chore)) => _ = state.work(chore)
    else => panic("the line was taken for another kind of move")
  }

  ""
}
