// My Name Is Everybody: a word game that reads and prints whole lines.
import cli
import io
import unicode
import unicode/wrapping
import ./command { Command }
import ./deal { Deal }
import ./feast
import ./flock
import ./game { Game, Memory }
import ./guide
import ./hosts { Bird }
import ./naming
import ./narration
import ./phrase { Phrase }
import ./question
import ./season { Season }
import ./words

// Take a name that is also an ordinary phrase, and talk your way through a feast.
data Options {
  seed: Int?,    // play the same feast again
  season: Bool,  // play three feasts, with birds who remember
}

Options is cli.Cli { seed as "--seed N" }

const page_width = 78

// A feast is one game, and only the answer to a typed line makes a move in it, until Tortoise
// leaves.
claim before Game.new(_, _, _) inside attend { not Game.new called }
claim before Game.leave(_) inside attend { not Game.leave called }
claim never uses Game.ask except [respond]
claim never uses Game.share except [respond]
claim never uses Game.work except [respond]
claim never uses Game.listen except [respond]

// Prints each line wrapped to the page, keeping its indent. A line that fits is left as it is.
fn show(text: Str) {
  for line in text.split('\n') {
    if unicode.display_width(line) <= page_width {
      Console.print(line)
      continue
    }

    indent = line[..line.size - line.trim_start().size]
    room = F64(page_width - indent.size)
    for row in wrapping.at_spaces(line, room, word => F64(unicode.display_width(word))) {
      Console.print("{indent}{row}")
    }
  }
}

// Returns none if the input ends first, or if the player quits when there have been earlier names.
fn ask_name(edit input: io.Reader, earlier: [Phrase]) -> Phrase? {
  claim if succeeds and result is some(name) { not earlier.has(name) }

  loop {
    show("\nWhat is your name?")
    line = (try input.read_line()).utf8_lossy()
    if not earlier.is_empty() and command.is_quit(words.split(line)) { return none }
    return naming.read(line, earlier) catch reason {
      show(guide.unsuitable(reason))
      continue
    }
  }
}

// What comes of a line: the player is told something and plays on, or else the feast ends.
pub type Response = told(Text) | leave | quit

fn perform(edit state: Game, move: Command, in_season: Bool) -> Response {
  claim if changes_game(move, old state) {
    succeeds and state.turns_left == old state.turns_left - Int(move is not :share(_, _))
  }

  text = match move {
    :ask(asked) => narration.exchange(state.ask(asked))
    :share(dish, bird) => narration.gift(dish, bird, is_favorite: state.share(dish, bird))
    :work(chore) => narration.work(state.work(chore))
    :listen(bird) => {
      state.listen()
      guide.overheard(bird, state.deal.habits)
    }
    :see_table => guide.table_of(state)
    :see_hosts => guide.hosts_of(state)
    :help => if in_season { "{guide.help()}\n\n{guide.season_help}" } else { guide.help() }
    :leave => return :leave
    :quit => return :quit
  }

  :told(text)
}

spec fn changes_game(move: Command, state: Game) -> Bool {
  match move {
    :ask(asked) => state.feast.left(asked.item) > 0
    :share(dish, _) => dish.kind == :dish and state.feast.held(dish) > 0
    :work(some(chore)) => state.owes(chore)
    :work(none) => any chore in feast.Item.all { state.owes(chore) }
    :listen(_) => true
    :see_table | :see_hosts | :help | :leave | :quit => false
  }
}

// Makes the move that the line means, or says why not.
pub fn respond(edit state: Game, line: Str, in_season: Bool = false) -> Response {
  // A line that isn't understood costs nothing, and play goes on.
  claim if command.read(line, old state.name) fails _ {
    identical(state, old state) and result is :told(_)
  }

  // Nor does a refused move or a look around. A gift takes no turn, and any other move takes one.
  claim if command.read(line, old state.name) returns move {
    if changes_game(move, old state) {
      state.turns_left == old state.turns_left - Int(move is not :share(_, _))
    } else {
      identical(state, old state)
    }
  }

  // Play goes on unless the line says to leave or to quit.
  claim if command.read(line, old state.name) returns move {
    (result is :leave) == (move is :leave) and (result is :quit) == (move is :quit)
  }

  // The move that is made is the one that was typed.
  claim if command.read(line, old state.name) returns move {
    match move {
      :ask(asked) => Game.ask(_, asked) called
      :share(dish, bird) => Game.share(_, dish, bird) called
      :work(chore) => Game.work(_, chore) called
      else => true
    }
  }

  // Whatever is typed, only a question awards anything, and the rules of the game hold.
  claim if command.read(line, old state.name) returns move and move is not :ask(_) {
    feast.awards_nothing(old state.feast, state.feast)
  }

  // A bird grows tipsy only when the line shares wine with it.
  claim if command.read(line, old state.name) returns move {
    every bird: Bird {
      if state.tipsy.has(bird) and not (old state).tipsy.has(bird) { move == :share(:wine, bird) }
    }
  }

  claim feast.keeps_awards(old state.feast, state.feast)
  claim flock.reclaims_fairly(old state.flock, state.flock)

  perform(edit state, command.read(line, state.name), in_season) catch e {
    :told(match e {
      command.Mistake(reason) => narration.mistake(reason)
      question.Unclear(reason) => narration.unclear(reason)
      game.Refusal(reason) => narration.refusal(reason)
    })
  }
}

// A feast that Tortoise has left. `has_quit` if the player wants no more of them.
data Visit { ended: Game, has_quit: Bool }

// Plays one feast, from the welcome to the landing.
fn attend(
  edit input: io.Reader,
  name: Phrase,
  dealt: Deal,
  memory: Memory,
  in_season: Bool,
) -> Visit {
  proved require not memory.names.has(name)
  claim if succeeds { result.ended.name == name and result.ended.memory == memory }

  var state = Game.new(name, dealt, memory), has_quit = false
  show("\n{guide.welcome(state)}")
  while not state.is_over() {
    show("\n{narration.status(state)}")

    // The end of the input counts as quitting.
    line = input.read_line().map(bytes => bytes.utf8_lossy()) else "quit"
    response = respond(edit state, line, in_season)
    has_quit = response is :quit
    :told(text) = response else break
    show(text)
  }

  departure = state.leave()
  show("\n{narration.ending(state, departure)}")
  Visit { ended: state, has_quit }
}

fn play_feast(edit input: io.Reader, seed: Int) {
  claim attend.calls.size <= 1

  name = ask_name(edit input, earlier: []) else return
  _ = attend(edit input, name, deal.from_seed(seed), Memory {}, in_season: false)
  show("To try this feast under another name, play with --seed {seed}.")
}

fn play_season(edit input: io.Reader, seed: Int) {
  // What is recorded is the feast that has just been played, and the summary has each one once.
  claim before Season.record(_, ended) {
    last attend returned visit and identical(visit.ended, ended)
  }

  claim before narration.summary(told) { told.outcomes.size == attend.calls.size }
  claim attend.calls.size <= 3

  var played = Season.new(seed)
  while not played.is_over() {
    show("\nFEAST {played.number()} OF {season.feasts}")
    name = ask_name(edit input, played.memory.names) else break
    visit = attend(edit input, name, played.next_deal(), played.memory, in_season: true)
    played.record(visit.ended)
    if visit.has_quit { break }
  }

  if played.outcomes.is_empty() { return }
  show("\n{narration.summary(played)}")
  show("To try this season again, play with --season --seed {seed}.")
}

fn play(options: Options) {
  seed = options.seed else Random.below(10_000)
  var input = io.stdin()
  show(guide.opening)
  if options.season { play_season(edit input, seed) } else { play_feast(edit input, seed) }
}

fn main() -> u8 {
  options = cli.read<Options>("everybody") catch e { return cli.report(e) }
  play(options) catch e { return io.report(1, "everybody: {e}") }
  0
}
