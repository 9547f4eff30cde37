// These tests play the real program on a simulated machine.
import server/scenarios
import ./hosts { Bird }
import ./sentence { prize_angles }
import ./terminal { season_transcript, transcript }
import ./words

test "the game asks again until the name is an ordinary phrase" with scenarios {
  printed = transcript(["Bob", "ALL of you!"])
  expect printed.count("No host would say that by accident") == 1
  expect printed.contains("the name All of You.")
}

test "the input may end before there is a name" with scenarios {
  expect transcript([]).ends_with("What is your name?")
}

test "a reply is read both ways, and a dish is won only once" with scenarios {
  printed = transcript(["Nobody", "Hornbill, may I have the soup?", "Who deserves the soup?"])
  expect printed.contains("Nobody may eat the pepper soup before the toast.")
  expect printed.contains("As meant: No guest is to eat the pepper soup.")
  expect printed.contains("As named: TORTOISE may eat the pepper soup before the toast.")
  expect printed.contains("You take the pepper soup: 5 portions.")
  expect printed.contains("none is awarded twice. [11 turns,")
}

test "the feast ends on leaving, at the end of the input, or after the last turn" with scenarios {
  ending = "Nobody scores 0. A model guest, and a hungry one. "
    + "To try this feast under another name, play with --seed 1."
  expect transcript(["Nobody"]).ends_with(ending)
  expect transcript(["Nobody", "leave", "Hornbill, may I have the soup?"]).ends_with(ending)

  printed = transcript(["Everybody"] + List.filled(20, "Dove, who will sweep?"))
  expect printed.count("You ask Dove") == 12
}

test "looking around is free, and listening takes a turn" with scenarios {
  printed = transcript([
    "Nobody",
    "help",
    "hosts",
    "Hornbill, may I have the soup?",
    "table",
    "listen to Weaver",
  ])
  expect printed.count("[12 turns") == 3 and printed.count("[11 turns") == 2
  expect printed.contains("Hornbill begrudges everything loves")
  expect printed.contains("Yours: the pepper soup (5)")
  expect printed.contains("Who is it promised to? \"Nobody.\"")
  expect printed.contains("[10 turns")
}

test "a suggestion wins, and the table then lists its way of asking" with scenarios {
  printed = transcript(["My Best Friend", "Dove, is the yam for your best friend?", "table"])
  expect printed.contains("You take the pounded yam: 6 portions.")
  expect printed.contains("Questions that won't win again: Who is it for?")
}

test "a question that names no host goes to Eagle, and then to the last one asked" with scenarios {
  unnamed = "Who gets the yam?"
  printed = transcript(["Nobody", unnamed, "Weaver, who gets the yam?", "listen to Dove", unnamed])
  expect printed.count("You ask Eagle") == 1 and printed.count("You ask Weaver") == 2
  expect printed.count("As meant: Every guest is to eat the pounded yam.") == 1
  expect printed.count("As meant: One of the guests is to eat the pounded yam.") == 2
}

test "every bird but Eagle and Hornbill can be led" with scenarios {
  bird = each(Bird.all)
  is_led = bird is not :eagle | :hornbill
  printed = transcript(["A Stranger", "{bird.label}, is the yam for a stranger?"])
  expect printed.contains("You take the pounded yam") == is_led
  expect printed.contains("never borrows a guest's words") == not is_led
}

test "a refused line says why, and leaves the rest of the game as it was" with scenarios {
  (line, reason) = each(
    ("Eagle, how are you?", "The hosts only talk about the feast."),
    ("Dove, is the fish or the goat for nobody?", "One thing at a time: goat or fish?"),
    ("Nice soup, Weaver!", "What about the pepper soup?"),
    ("share yam", "Share what, and with whom?"),
    ("listen", "Listen to whom?"),
    ("Dove, is the yam for nobody?", "Every portion of the pounded yam has been awarded"),
    ("give Dove the water", "Only food and drink can be shared."),
    ("give Dove the soup", "You have none of the pepper soup to give."),
    ("sweep", "You owe no such chore"),
  )

  // The last question names no host, so it shows whether Hornbill is still being addressed.
  (first, last) = ("Hornbill, who deserves the yam?", "May I have the soup?")
  status = "[11 turns, 10 feathers"
  plain = transcript(["Nobody", first, last])
  interrupted = transcript(["Nobody", first, line, last])
  expect interrupted.count(status) == 2 and interrupted.contains("] {reason}")
  expect interrupted.split_text(status).last() == plain.split_text(status).last()
}

test "a season has the tables and favorites of three seeds in a row" with scenarios {
  seeds = each([1, 2, 3], [-1, 0, 1], [Int.max_value(), Int.min_value(), Int.min_value() + 1])
  lines = ["Nobody", "leave", "Everybody", "leave", "You", "leave", "Me"]
  feasts = season_transcript(lines, seeds[0]).split_text("FEAST").list()[1..]
  expect feasts.size == 3
  for at, seed in seeds {
    alone = Game.new(phrase.of("nobody"), deal.from_seed(seed))
    for part in [guide.hosts_of(alone), guide.table_of(alone)] {
      expect feasts[at].contains(part.words().list().join(" "))
    }
  }
}

test "leaving or the last turn ends a feast, and the next begins" with scenarios {
  last_lines: List<Str> = each(["leave"], List.filled(12, "listen to Dove"))
  printed = season_transcript(["Nobody"] + last_lines + ["Everybody"])
  expect printed.contains("a hungry one. FEAST 2 OF 3 What is your name? \"Welcome")
  expect printed.count("MY NAME IS EVERYBODY") == 1 and not printed.contains("To try this feast")
}

test "quitting ends a season, in a feast or at a later name prompt" with scenarios {
  stop: List<Str> = each([], ["quit", "Everybody"], [" Exit! ", "Everybody"])
  opening: List<Str> = ["Nobody", "Hornbill, who deserves the fish?"]
  summary =
    "Your season: Nobody 4. In all, 4. To try this season again, play with --season --seed 1."
  expect season_transcript(opening + stop).ends_with("standards. {summary}")
  expect season_transcript(opening + ["leave"] + stop).ends_with("What is your name? {summary}")
}

test "at the first name prompt, quit is only an unsuitable name" with scenarios {
  printed = transcript(["quit", "Nobody"], options: each("", " --season"))
  expect printed.contains("No host would say that") and printed.contains("Nobody scores 0.")
}

test "a bird's grudge is half its wariness, and 1 for each mishap at the last feast"
    with scenarios {
  blamed: List<Str> = ["Nobody", "Dove, who took the honey?", "Dove, who cracked the calabash?"]
  printed = season_transcript(blamed + ["leave", "Everybody", "leave", "You"])
  expect printed.contains(
    "[12 turns, 10 feathers | Eagle 3, Hornbill 3, Weaver 3, Dove 3, Parrot 3]"
  )
  expect printed.contains(
    "[12 turns, 10 feathers | Eagle 1, Hornbill 1, Weaver 1, Dove 1, Parrot 1]"
  )
}

test "a grudge counts the chores that were shirked, and a lost feather stays lost" with scenarios {
  greedy: List<Str> = ["Nobody", "Hornbill, who deserves the yam?", "May I have the fish?"]
  printed = season_transcript(greedy + ["leave", "Everybody", "table"])
  expect printed.contains(
    "[12 turns, 9 feathers | Eagle 2, Hornbill 4?, Weaver 2, Dove 2, Parrot 3]"
  )
  expect not printed.contains("Yours:") and not printed.contains("won't win again")
}

test "the hosts who won't be led again are listed once each, in the hosts' order" with scenarios {
  printed = season_transcript([
    "A Stranger",
    "Dove, is the fish for a stranger?",
    "share fish with Dove",
    "Dove, may a stranger have the wine?",
    "share wine with Dove",
    "Weaver, is the goat saved for a stranger?",
    "leave",
    "A Friend",
    "hosts",
  ])
  expect printed.count("Names they know: A Stranger. Won't be led again: Weaver, Dove.") == 2
  expect printed.contains("suggest them: \"Parrot, is the yam for a friend?\"")
}

test "at a later feast, a bird answers as it was overheard to, however the first went"
    with scenarios {
  bird = each(Bird.eagle, Bird.hornbill, Bird.weaver, Bird.dove)
  first: List<Str> =
    each(["You", "leave"], ["A Friend", "Dove, is the fish for a friend?", "leave"])
  questions = prize_angles.map(angle => "{bird.label}, {sentence.fill(angle.asks, :yam)}?")
  second = ["A Stranger", "listen to {bird.label}", questions.join("\n")].join("\n")
  printed = season_transcript(first + [second[..]], seed: 5)
  (_, some(heard)) = printed.cut_text("answering other guests.") else panic("he listened")
  overheard = heard.split('"').list()
  replies = heard.split_text("{bird.label}: \"").list()[1..]
  for at, angle in prize_angles {
    who = deal.in_season(5, 2).habits.answer(bird, angle) else panic("only Parrot has no habits")
    expect words.split(overheard[2 * at + 1]) == who.words
    expect words.has_run(words.split(replies[at].cut('.').0), who.words)
  }
}

test "help explains a season at each of its feasts, and only there" with scenarios {
  printed = season_transcript(["Nobody", "help", "leave", "Everybody", "help"])
  alone = transcript(["Nobody", "help"])
  expect printed.count("Ask a host about one thing") == 2
  for topic in ["A season is three feasts", "Habits:", "Old names:", "Leading:", "Grudges:"] {
    expect printed.count(topic) == 2 and not alone.contains(topic)
  }
}

test "help tells what wine does, and what it doesn't" with scenarios {
  printed = transcript(["Nobody", "help"], options: each("", " --season"))
  expect printed.contains("Share the palm wine, and the bird is tipsy until its next answer")
  expect printed.contains("a question that has already won, but it still rephrases if it's wary")
}

const readme: [u8] = embed "../README.md"

// The indented block of README.md that comes between the two texts, without its indent.
fn readme_block(before: Str, after: Str) -> Text {
  page = readme.utf8_lossy()
  rest = page.cut_text("{before}\n\n").1 else panic("README.md has the text before the block")
  rest.cut_text("\n\n{after}").0.lines().map(line => "{line.trim_prefix("    ")}\n").join("")
}

test "the first game in README.md runs as shown" with scenarios {
  typed = readme_block("go home.", "After its welcome")
  shown = readme_block("each bird is.", "## How to play")
  expect terminal.printed("--seed 1", typed).ends_with("for the rest.\n\n{shown}")
}
