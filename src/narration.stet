// Tells the player what has happened. A line feed separates paragraphs, which main wraps.
import ./command
import ./feast { Item }
import ./game { Exchange, Game, Refusal }
import ./hosts { Bird }
import ./question { Unclear }
import ./reading { Reading }
import ./sentence
import ./words

pub fn exchange(heard: Exchange) -> Text {
  host = heard.bird.label
  speech = heard.readings.map(each => each.sentence.text()).join(" ")
  asks = sentence.fill(heard.asked.angle.asks, heard.asked.item)
  var lines: List<Text> = ["You ask {host} {asks}{nudge(heard)}."]
  manner = if heard.is_careful { ", picking each word with care" } else { "" }
  lines.push("{host}{manner}: \"{speech}\"")
  for each in heard.readings {
    lines.push("  As meant: {as_meant(each)}")
    lines.push("  As named: {as_named(each)}")
    lines.push("  > {outcome(each)}")
  }

  lines.join("\n")
}

fn nudge(heard: Exchange) -> Text {
  if heard.asked.offered is none { return "" }
  if heard.bird.can_be_led { return ", and suggest an answer, which draws a sharp look" }
  ", and suggest an answer. But {heard.bird.label} never borrows a guest's words"
}

fn as_meant(heard: Reading) -> Text {
  item = heard.sentence.item
  who = match heard.sentence.who.sense() {
    :no_one => "No guest"
    :someone => "One of the guests"
    :everyone => "Every guest"
  }

  match item.kind {
    :dish | :seat => "{who} is to {item.verb} {item.label}."
    :chore => "{who} is to {item.label}."
    :mishap => "{who} is at fault for {item.label}."
  }
}

fn as_named(heard: Reading) -> Text {
  match heard.fit {
    :stands => heard.sentence.substituted()
    :wrong_number => "\"{heard.sentence.substituted()}\" No: a name can't take a plural verb."
    :inside_phrase => "Your name is only part of a longer phrase, where a name can't stand."
    :elsewhere => "The words of your name are there, but they don't say who."
    :absent => "The same. Your name isn't in it."
  }
}

fn outcome(heard: Reading) -> Text {
  item = heard.sentence.item
  if heard.fit == :stands { return won(item, heard.portions) }
  if heard.portions == 0 { return "Nothing changes hands." }
  match item.kind {
    :dish => "The birds are quicker than you, and a portion of {item.label} is gone."
    :seat => "A bird flutters down onto {item.label}, and stays there."
    :chore => "The birds see to it."
    :mishap => "The birds shuffle their feet, and the matter is closed."
  }
}

fn won(item: Item, portions: Int) -> Text {
  match item.kind {
    :dish => "\"That's me!\" You take {item.label}: {portions.with_noun("portion", "portions")}."
    :seat => "\"That's me!\" You spread yourself over {item.label}."
    :chore => "Every head turns to you. You now have to {item.label}."
    :mishap => "Every head turns to you. You are blamed for {item.label}."
  }
}

pub fn gift(dish: Item, bird: Bird, is_favorite: Bool) -> Text {
  thanks = if is_favorite { "who forgives a great deal for it" } else { "who softens a little" }
  "You pass a portion of {dish.label} to {bird.label}, {thanks}."
}

pub fn work(chore: Item) -> Text {
  "You {chore.label}, slowly and where all can see. The birds think better of you."
}

pub fn status(state: Game) -> Text {
  birds = Bird.all.map(bird => {
    attitude = state.flock.of(bird)
    mark = match attitude.mood() {
      :trusting => ""
      :wary => "?"
      :suspicious => "!"
    }

    "{bird.label} {attitude.wariness}{mark}"
  })

  "[{state.turns_left.with_noun("turn", "turns")} | {birds.join(", ")}]"
}

pub fn refusal(reason: Refusal) -> Text {
  match reason {
    :already_settled(item) => match item.kind {
      :dish => "Every portion of {item.label} has been awarded, and none is awarded twice."
      :seat => "{words.capitalize(item.label)} is already taken."
      :chore => "It's already settled who will {item.label}."
      :mishap => "The blame for {item.label} has already been laid."
    }
    :not_food(_) => "Only food and drink can be shared."
    :not_yours(item) => "You have none of {item.label} to give."
    :no_chore => "You owe no such chore, and it isn't like you to volunteer."
  }
}

pub fn incomplete(reason: command.Incomplete) -> Text {
  match reason {
    :share_with_whom => "Share what, and with whom? Try \"share yam with Dove\"."
  }
}

pub fn unclear(reason: Unclear) -> Text {
  match reason {
    :no_item => "The hosts only talk about the feast. Try \"Dove, who is the yam for?\""
    :several_items(first, second) => "One thing at a time: {first.name} or {second.name}?"
    :no_angle(item) => "What about {item.label}? You can ask who it's for, who may have it, who "
      + "is next for it, who deserves it, whether it's taken, or whether any is left."
  }
}
