// Tells the player what has happened. A line feed separates paragraphs, which main wraps.
import ./command
import ./feast { Item }
import ./game { Departure, Exchange, Game, Refusal }
import ./homecoming { Landing }
import ./hosts { Bird }
import ./question { Unclear }
import ./reading { Reading }
import ./season { Season }
import ./sentence
import ./words

pub fn exchange(heard: Exchange) -> Text {
  host = heard.bird.label
  asks = sentence.fill(heard.asked.angle.asks, heard.asked.item)
  var lines: List<Text> = ["You ask {host} {asks}{nudge(heard)}."]
  lines.push("{host}{manner(heard.is_tipsy, heard.is_careful)}: \"{heard.reply.text()}\"")
  for each in heard.readings {
    lines.push("  As meant: {as_meant(each)}")
    lines.push("  As named: {as_named(each)}")
    lines.push("  > {outcome(each)}")
  }

  (lines + feathers_taken(heard.reclaimed)).join("\n")
}

table manner(is_tipsy: Bool, is_careful: Bool) -> Str {
  true  | _     => ", merry with wine"
  false | true  => ", picking each word with care"
  false | false => ""
}

fn feathers_taken(reclaimed: [Bird]) -> List<Text> {
  reclaimed.chunks_by(bird => bird).map(same => {
    feathers = if same.size == 1 { "a borrowed feather" } else { "both borrowed feathers" }
    "{same[0].label} leans over and takes back {feathers}."
  })
}

fn nudge(heard: Exchange) -> Text {
  if heard.asked.offered is none { return "" }
  if heard.is_led { return ", and suggest an answer, which draws a sharp look" }
  ", and suggest an answer. But {heard.bird.label} never borrows a guest's words"
}

fn as_meant(heard: Reading) -> Text {
  item = heard.sentence.item
  who_is = match heard.sentence.who.sense() {
    :no_one => "No guest is"
    :someone => "One of the guests is"
    :one_or_more => "One or more of the guests are"
    :everyone => "Every guest is"
  }

  match item.kind {
    :dish | :seat => "{who_is} to {item.verb} {item.label}."
    :chore => "{who_is} to {item.label}."
    :mishap => "{who_is} at fault for {item.label}."
  }
}

fn as_named(heard: Reading) -> Text {
  match heard.fit {
    :stands => heard.sentence.substituted()
    :wrong_number => "\"{heard.sentence.substituted()}\" No: a name can't take a plural verb."
    :inside_phrase => "Your name is only part of a longer phrase, where a name can't stand."
    :elsewhere => "The words of your name are there, but they don't say who."
    :absent => "The same. Your name isn't in it."
  }
}

fn outcome(heard: Reading) -> Text {
  claim if heard.fit != :stands {
    not result.starts_with("\"That's me!\"") and not result.starts_with("Every head")
  } else if heard.sentence.item.is_prize() {
    result.starts_with("\"That's me!\"")
  } else {
    result.starts_with("Every head turns to you.")
  }

  claim (result == "Nothing changes hands.") == (heard.fit != :stands and heard.portions == 0)

  item = heard.sentence.item
  if heard.fit == :stands { return won(item, heard.portions) }
  if heard.portions == 0 { return "Nothing changes hands." }
  match item.kind {
    :dish => "The birds are quicker than you, and a portion of {item.label} is gone."
    :seat => "A bird flutters down onto {item.label}, and stays there."
    :chore => "The birds see to it."
    :mishap => "The birds shuffle their feet, and the matter is closed."
  }
}

fn won(item: Item, portions: Int) -> Text {
  match item.kind {
    :dish => "\"That's me!\" You take {item.label}: {portions.with_noun("portion", "portions")}."
    :seat => "\"That's me!\" You spread yourself over {item.label}."
    :chore => "Every head turns to you. You now have to {item.label}."
    :mishap => "Every head turns to you. You are blamed for {item.label}."
  }
}

pub fn gift(dish: Item, bird: Bird, is_favorite: Bool) -> Text {
  thanks = if is_favorite { "who forgives a great deal for it" } else { "who softens a little" }
  effect = if dish == :wine { "\nThe wine goes to {bird.label}'s head." } else { "" }
  "You pass a portion of {dish.label} to {bird.label}, {thanks}.{effect}"
}

pub fn work(chore: Item) -> Text {
  "You {chore.label}, slowly and where all can see. The birds think better of you."
}

pub fn status(state: Game) -> Text {
  birds = Bird.all.map(bird => {
    attitude = state.flock.of(bird)
    mark = match attitude.mood() {
      :trusting => ""
      :wary => "?"
      :suspicious => "!"
    }

    "{bird.label} {attitude.wariness}{mark}"
  })

  turns = state.turns_left.with_noun("turn", "turns")
  feathers = state.flock.feathers().with_noun("feather", "feathers")
  "[{turns}, {feathers} | {birds.join(", ")}]"
}

const only_food = "Only food and drink can be shared."
const no_such_chore = "You owe no such chore, and it isn't like you to volunteer."

pub fn refusal(reason: Refusal) -> Text {
  match reason {
    :already_settled(item) => match item.kind {
      :dish => "Every portion of {item.label} has been awarded, and none is awarded twice."
      :seat => "{words.capitalize(item.label)} is already taken."
      :chore => "It's already settled who will {item.label}."
      :mishap => "The blame for {item.label} has already been laid."
    }
    :not_food(_) => only_food
    :not_yours(item) => "You have none of {item.label} to give."
    :no_chore => no_such_chore
  }
}

pub fn mistake(reason: command.Mistake) -> Text {
  match reason {
    :share_with_whom => "Share what, and with whom? Try \"share yam with Dove\"."
    :too_many_birds => "One bird at a time. Try \"share yam with Dove\"."
    :seat_as_gift => only_food
    :seat_as_chore => no_such_chore
    :listen_to_whom => "Listen to whom? Try \"listen to Weaver\"."
  }
}

pub fn unclear(reason: Unclear) -> Text {
  match reason {
    :no_item =>
      "The hosts only talk about the feast. Name something on the \"table\", or type \"help\"."
    :several_items(first, second) => "One thing at a time: {first.name} or {second.name}?"
    :which_seat => "Which seat: the carved stool or the shady mat?"
    :not_on_table => "That isn't on the table. Ask who will fetch the water, or who took the honey."
    :no_angle(item) => "What about {item.label}? You can ask who it's for, who may have it, who "
      + "is next for it, who deserves it, whether it's taken, or whether any is left."
  }
}

pub fn ending(state: Game, left: Departure) -> Text {
  var lines: List<Text> = ["The feast is over, and the way home is straight down."]
  for chore in left.shirked {
    lines.push("The birds notice that you never did {chore.label}.")
  }

  lines.append(feathers_taken(left.reclaimed))

  landed = homecoming.landing(state.flock)
  score = homecoming.score(state.feast, landed)
  lines.push(
    "\nYou have {state.flock.feathers().with_noun("feather", "feathers")}. {story(landed)}"
  )
  lines.push("\n{state.name.title()} scores {score}. {verdict(score, landed)}")
  lines.join("\n")
}

pub fn summary(played: Season) -> Text {
  scores = played.outcomes.map(outcome => "{outcome.name.title()} {outcome.score}")
  "Your season: {scores.join(", ")}. In all, {played.total()}."
}

fn story(landed: Landing) -> Text {
  match landed {
    :flight => "You wobble down through the dusk, and land at your own door with all that you kept."
    :soft_fall => "That's too few to fly. Parrot goes ahead to tell your wife to bring out every "
      + "soft thing in the house, and you jump. You land on the bedding, and spill half of it all."
    :hard_fall => "That's too few to fly. You ask Parrot to tell your wife to bring out every soft "
      + "thing in the house. Parrot, for once, changes a word. You land on hoes and grindstones, "
      + "and that is why the tortoise's shell is in pieces to this day."
  }
}

table verdict(score: Int, landed: Landing) -> Str {
  _       | :hard_fall => "They will tell this story to children, as a warning."
  0       | _          => "A model guest, and a hungry one."
  1..=9   | _          => "A snack, by a trickster's standards."
  10..=17 | _          => "A full belly, and a tale worth telling."
  18..=23 | _          => "The birds will be arguing about grammar for years."
  else                 => "They say the feast was for everybody, and everybody agrees that it was you."
}
