// Plays random feasts and seasons through the real program, and has the referee follow each one.
import random
import server/scenarios
import ./deal
import ./feast { Item }
import ./hosts { Bird }
import ./moves { Move }
import ./phrase
import ./referee { Referee }
import ./sentence { Angle, prize_angles }
import ./terminal { season_transcript, transcript }

// Plays the moves, has the referee check all that is printed, and returns the ending.
fn refereed(name: Str, offer: Str, seed: Int, moves: [Move]) -> Text {
  printed = transcript([name, moves.map(move => move.line(offer)).join("\n")], seed)
  var judge = Referee.new(name, deal.from_seed(seed))
  _ = follow_feast(edit judge, moves, printed)
  printed.cut_text("The feast is over").1 else panic("every feast ends")
}

// Returns the score.
fn follow_feast(edit judge: Referee, moves: [Move], printed: Str) -> Int {
  (played, some(ending)) = printed.cut_text("The feast is over") else panic("every feast ends")
  judge.check_welcome(played.cut('[').0)
  prompts = played.split('[').list()[1..]
  for at, prompt in prompts {
    (status, some(answer)) = prompt.cut(']') else panic("the status is in brackets")
    expect status == judge.status() and judge.turns > 0
    if moves.get(at) is some(move) { judge.follow(move, answer.trim()) }
  }

  expect judge.turns == 0 or prompts.size == moves.size + 1
  judge.follow_ending(ending)
}

fn random_prize_angle(edit rng: random.Rng) -> Angle { prize_angles[rng.below(prize_angles.size)] }

fn random_move(edit rng: random.Rng) -> Move {
  bird = Bird.all[rng.below(5)]
  item = Item.all[rng.below(12)]
  match rng.below(14) {
    0 => :work
    1 => :listen(bird)
    2 => :look
    3 => :mumble
    4..=7 => :share(item, bird)
    else => {
      angle = sentence.burden_angle(item) else random_prize_angle(edit rng)
      :ask(bird, item, angle, is_leading: rng.below(3) > 0)
    }
  }
}

// Each name, and the words that lead a host to say it.
const players: List<(Text, Text)> = [
  ("nobody", "nobody"),
  ("everybody", "everybody"),
  ("all of you", "all of us"),
  ("the next guest", "the next guest"),
  ("whoever is hungry", "whoever is hungry"),
  ("a weary traveler", "a weary traveler"),
  ("me", "you"),
]

fn random_game(seed: Int) -> Text {
  var rng = random.new(seed), moves = List<Move>()
  (name, offer) = players[rng.below(players.size)]
  for _ in 0..10 + rng.below(30) { moves.push(random_move(edit rng)) }
  refereed(name, offer, seed, moves)
}

test "all that a game prints agrees with the referee" (seed: u32) with scenarios {
  set_time_limit(120s)
  _ = random_game(seed)
}

test "the referee's games reach every ending" with scenarios {
  set_time_limit(120s)
  var endings = ""
  for seed in 0..60 { endings.add(random_game(seed)) }
  for sign in ["at your own door", "on the bedding", "on hoes", "never did", "takes back both"] {
    expect endings.contains(sign)
  }
}

// Names that a careful bird may come out with, in place of another.
const rephrased_players: List<(Text, Text)> = [
  ("nobody at all", "nobody at all"),
  ("no living creature", "no living creature"),
  ("a certain bird", "a certain bird"),
]

// With fewer than twelve moves, a feast lasts until "leave".
fn random_plan(edit rng: random.Rng) -> List<Move> {
  List.filled_by(rng.below(12), _ => random_move(edit rng))
}

// Chance seldom wins the wine. This plan asks for it first, and then keeps pouring it and asking
// the same way.
fn merry_plan(edit rng: random.Rng) -> List<Move> {
  angle = random_prize_angle(edit rng)
  var moves: List<Move> = [:ask(Bird.all[2 + rng.below(3)], :wine, angle, is_leading: true)]
  for _ in 0..5 {
    bird = Bird.all[rng.below(5)]
    if rng.below(4) > 0 { moves.push(:share(:wine, bird)) }
    if rng.below(2) == 0 { moves.push(random_move(edit rng)) }
    moves.push(:ask(bird, Item.all[rng.below(7)], angle, is_leading: rng.below(2) == 0))
  }

  moves + [Move.look]
}

// Plays a season by chance, has the referee check all that is printed, and returns that.
fn random_season(seed: Int, is_merry: Bool = false) -> Text {
  var rng = random.new(seed)
  guests = rng.sample(players + rephrased_players, 3)
  plans = guests.map(_ => if is_merry { merry_plan(edit rng) } else { random_plan(edit rng) })
  var typed = ""
  for at, (name, offer) in guests {
    typed.add("{name}\n{plans[at].map(move => "{move.line(offer)}\n").join("")}leave\n")
  }

  printed = season_transcript([typed], seed)
  feasts = printed.split_text("FEAST").list()[1..]
  var judge = Referee.new(guests[0].0, deal.from_seed(seed)), scores = List<Text>(), total = 0
  for at, told in feasts {
    if at > 0 {
      judge = judge.next(guests[at].0, deal.in_season(seed, at + 1))
    }

    expect told.starts_with(" {at + 1} OF 3 What is your name?")
    score = follow_feast(edit judge, plans[at], told)
    scores.push("{phrase.of(guests[at].0).title()} {score}")
    total += score
    expect (at + 1 < feasts.size) == (at < 2 and judge.can_fly())
  }

  expect printed.contains("Your season: {scores.join(", ")}. In all, {total}.")
  printed
}

test "all that a season prints agrees with the referee" (seed: u32) with scenarios {
  set_time_limit(120s)
  _ = random_season(seed)
}

test "the referee's seasons reach falls, fooled birds and old names" with scenarios {
  set_time_limit(120s)
  var later = ""
  for seed in 0..40 { later.add(random_season(seed).cut_text("FEAST 2").1 else "") }
  for sign in ["FEAST 3", "too few to fly", "But Dove never borrows", "at all", "Won't be led"] {
    expect later.contains(sign)
  }
}

test "all that a season of pouring wine prints agrees with the referee" (seed: u32) with scenarios {
  set_time_limit(120s)
  _ = random_season(seed, is_merry: true)
}

test "the referee's tipsy birds give prizes, and withhold them" with scenarios {
  set_time_limit(120s)
  var printed = ""
  for seed in 0..20 { printed.add(random_season(seed, is_merry: true)) }
  answers = printed.split('[').filter(turn => turn.contains("merry with wine"))
  for sign in ["That's me!", "part of a longer phrase", "Every head turns", "never borrows"] {
    expect answers.any(answer => answer.contains(sign))
  }
}
