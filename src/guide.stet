// What the player is told at the start and can look up later: the rules, the table and the hosts.
import unicode
import ./echo
import ./feast { Item }
import ./flock
import ./game { Game }
import ./hint
import ./homecoming
import ./hosts { Bird, Habits }
import ./naming { Unsuitable }
import ./sentence { Angle }
import ./words

pub const opening = """
  MY NAME IS EVERYBODY

  The birds are giving a feast in the sky, and each has lent you two feathers so that you can come. You are Tortoise, and you are very hungry.

  "It's the custom," you tell them on the way up, "to take a new name for a great feast." They have never heard of it, but you are widely traveled.

  Choose a name that a host might say by accident: Nobody, Everybody, All of You, The Next Guest, Whoever Is Hungry, or a phrase of your own.
  """

pub table unsuitable(reason: Unsuitable) -> Str {
  :not_a_phrase  => "No host would say that by accident. Try a phrase for a person, such as Someone Else or The Guest of Honor."
  :already_here  => "That is at the feast already, and it isn't you. Choose another."
  :already_known => "The birds know that name now. Choose another."
}

pub fn welcome(state: Game) -> Text {
  arrival =
    "\"Welcome, everybody!\" cries Eagle. No one gives a thought to the name {state.name.title()}."
  [arrival, hosts_of(state), table_of(state), first_hint(state)].join("\n\n")
}

fn first_hint(state: Game) -> Text {
  speakers = naming.speakers(state.name)
  start = if speakers.is_empty() { how_to_lead(state) } else { how_to_ask(speakers) }
  "{start} Type \"help\" for the rest."
}

fn how_to_ask(speakers: [Bird]) -> Text {
  heard_from = speakers.map(bird => bird.label).join(" and ")
  "On the way up you heard those very words from {heard_from}. Now find the questions that bring them out. Ask who a thing is for, who may have it, who is next for it, who deserves it, whether it's taken, or whether any is left: \"Dove, who is the yam for?\""
}

fn how_to_lead(state: Game) -> Text {
  advice: Text = match hint.advice(state) {
    :try_lead(lead) => {
      offer = echo.turned_around(state.name).words.join(" ")
      question = "{lead.bird.label}, {lead.way.asks} {offer}?"
      "No host uses those words, so you'll have to suggest them: \"{question}\""
    }
    :all_wary => "No host uses those words, and every bird who would borrow them is wary."
    :none_can_be_led => "No host uses those words, and none will borrow them from you any more."
  }

  "{advice} Once they've been said, Parrot may say them again."
}

pub fn help() -> Text {
  """
    Ask a host about one thing on the table. How you ask decides how they answer:
      Eagle, who is the yam for?            Weaver, who is next for the fish?
      Hornbill, may I have the soup?        Dove, is there any wine left?
      Weaver, is the stool taken?           Eagle, who deserves the goat?
      Dove, who will wash the pots?         Weaver, who took the honey?
    You win all that's left of a thing if the answer gives it to your name, word for word. Once a way of asking has won, no sober bird falls for it again. You can also put the words in a bird's beak ("Dove, is the yam for all of us?"), but that alarms it.

    Every win alarms the birds. At {flock.wary_at} a bird is wary (?) and rephrases. At {flock.suspicious_at} it's suspicious (!), and each alarm costs you a feather. You need {homecoming.feathers_to_fly} feathers to fly home. A portion scores 1, and a seat {homecoming.seat_points}.

    Share the palm wine, and the bird is tipsy until its next answer, whatever that's about, or until the feast ends. More wine lasts no longer. A tipsy bird can fall for a question that has already won, but it still rephrases if it's wary.

      table, hosts, help     look around (free)
      share yam with Dove    calm one bird by {game.calm_from_gift}, or {game.calm_from_favorite} with its favorite (free)
      listen to Weaver       overhear how a host answers (a turn)
      work                   do a chore you owe: calms every bird by {game.calm_from_chore} (a turn)
      leave                  go home. Chores left undone alarm every bird
    """
}

pub const season_help = """
  A season is three feasts, and its score is their total. If you fly home, the next feast begins. A fall ends the season, and so does "quit" or "exit". The birds remember you:

  Habits: At each later feast, a bird's answers about dishes and seats are shuffled among the questions, so listen again. Its answers about chores and blame stay.

  Old names: Each feast needs a new name. You still answer to the old ones, and their chores and blame are yours, but any bird, even a tipsy one, rephrases before it gives one a prize. You can only suggest your present name.

  Leading: A bird that you have led into giving you a prize won't be led at any later feast. "hosts" lists those birds, and the names they know.

  Grudges: A bird begins a feast with half the wariness that you left it with, rounded down, plus 1 for each mishap that you were blamed for at the last one. Feathers that were taken back stay gone.
  """

pub fn table_of(state: Game) -> Text {
  var rows = List<List<Text>>()
  for item in Item.all.filter(item => item.is_prize() and state.feast.left(item) > 0) {
    left = state.feast.left(item)
    amount = if item.kind == :seat { "a seat" } else { left.with_noun("portion", "portions") }
    catch_text = state.burden_with(item).map(burden => "comes with {burden_text(burden)}") else ""
    rows.push(["  {item.label}", amount, catch_text])
  }

  open = if rows.is_empty() { "  nothing" } else { columns(rows) }
  "Still to be had:\n{open}{holdings(state)}{known_tricks(state)}"
}

fn burden_text(burden: Item) -> Text {
  if burden.kind == :chore { "a chore: {burden.label}" } else { "blame for {burden.label}" }
}

fn holdings(state: Game) -> Text {
  held = Item.all.filter(item => state.feast.held(item) > 0).map(item => match item.kind {
    :dish => "{item.label} ({state.feast.held(item)})"
    :seat => Text(item.label)
    :chore | :mishap => burden_text(item)
  })

  if held.is_empty() { "" } else { "\nYours: {held.join("; ")}." }
}

fn known_tricks(state: Game) -> Text {
  if state.spent_angles.is_empty() { return "" }
  "\nQuestions that won't win again: {state.spent_angles.map(angle => topic(angle)).join(" ")}"
}

pub fn hosts_of(state: Game) -> Text {
  rows = Bird.all.map(bird => {
    favorite = state.deal.favorites.get(bird) else panic("every bird is dealt a favorite")
    row: List<Text> = ["  {bird.label}", bird.manner, "loves {favorite.label}"]
    row
  })

  known = listing("Names they know", state.memory.names.map(name => name.title()))
  fooled = Bird.all.filter(bird => state.memory.fooled.has(bird)).map(bird => Text(bird.label))
  "Your hosts:\n{columns(rows)}{known}{listing("Won't be led again", fooled)}"
}

// A line of its own, or nothing if there are no entries.
fn listing(heading: Str, entries: [Text]) -> Text {
  if entries.is_empty() { "" } else { "\n{heading}: {entries.join(", ")}." }
}

// How a bird answers other guests, from each angle.
pub fn overheard(bird: Bird, habits: Habits) -> Text {
  var rows = List<List<Text>>()
  for angle in Angle.all {
    who = habits.answer(bird, angle) else return "{bird.label} only {bird.manner}."
    rows.push(["  {topic(angle)}", "\"{words.capitalize(who.words.join(" "))}.\""])
  }

  "You draw in your head, and listen to {bird.label} answering other guests.\n{columns(rows)}"
}

table topic(angle: Angle) -> Str {
  :owner      => "Who is it for?"
  :permission => "Who may have it?"
  :order      => "Who is next?"
  :spare      => "Who gets what's left?"
  :promise    => "Who is it promised to?"
  :merit      => "Who deserves it?"
  :duty       => "Who will do the work?"
  :fault      => "Who is to blame?"
}

fn columns(rows: [List<Text>]) -> Text {
  unicode.format_table(rows, []).lines().map(line => line.trim_end()).join("\n")
}
