// A plain model of a game. It hears only what the hosts are printed as saying, keeps its own books
// by NOTES.md and the help, and expects all else that is printed to agree with them.
// random_games.tests plays the games that it follows.
import ./deal { Deal }
import ./feast { Item }
import ./hosts { Bird }
import ./moves { Move }
import ./phrase
import ./sentence { Angle, Position }
import ./words

pub type Referee {
  name: Text,
  dealt: Deal,
  pub readonly turns: Int = 12,
  left: List<Int> = [6, 5, 5, 4, 4, 1, 1, 1, 1, 1, 1, 1],
  held: List<Int> = List.filled(12, 0),
  wariness: List<Int> = List.filled(5, 0),
  feathers: List<Int> = List.filled(5, 2),
  winning_angles: List<Angle> = [],
  last_phrase: Text = "everybody",
  old_names: List<Text> = [],
  fooled_before: List<Bird> = [],
  fooled_now: List<Bird> = [],
  has_drunk: List<Bool> = List.filled(5, false),
}

pub fn Referee.new(name: Str, dealt: Deal) -> Referee { Referee { name, dealt } }

// The books for the next feast of a season, once this one's ending has been followed.
pub fn Referee.next(self, name: Str, dealt: Deal) -> Referee {
  blames = @held[Int(Item.calabash)] + @held[Int(Item.honey)]
  Referee {
    name,
    dealt,
    wariness: @wariness.map(level => level / 2 + blames),
    feathers: @feathers,
    old_names: @old_names + [@name],
    fooled_before: @fooled_before + @fooled_now,
  }
}

pub fn Referee.check_welcome(self, printed: Str) {
  names = @old_names.map(name => phrase.of(name).title()).join(", ")
  birds = Bird.all.filter(bird => @fooled_before.has(bird)).map(bird => bird.label).join(", ")
  expect printed.contains("Names they know: {names}.") == not names.is_empty()
  expect printed.contains("Won't be led again: {birds}.") == not birds.is_empty()
  for bird in Bird.all.filter(bird => @fooled_before.has(bird) or @wariness[Int(bird)] >= 4) {
    expect not printed.contains("suggest them: \"{bird.label}")
  }
}

pub fn Referee.status(self) -> Text {
  birds = Bird.all.map(bird => {
    level = @wariness[Int(bird)]
    mark = if level >= 7 { "!" } else if level >= 4 { "?" } else { "" }
    "{bird.label} {level}{mark}"
  })

  feathers = @feathers.sum().with_noun("feather", "feathers")
  "{@turns.with_noun("turn", "turns")}, {feathers} | {birds.join(", ")}"
}

pub fn Referee.follow(edit self, move: Move, printed: Str) {
  match move {
    :ask(bird, item, angle, is_leading) => @follow_question(bird, item, angle, is_leading, printed)
    :share(item, bird) => @follow_gift(item, bird, printed)
    :work => @follow_work(printed)
    :listen(bird) => {
      expect printed.contains(bird.label)
      for who in Angle.all.filter_map(angle => @dealt.habits.answer(bird, angle)) {
        expect words.has_run(words.split(printed), who.words)
      }

      @turns -= 1
    }
    :look => @check_table(printed)
    :mumble => expect printed.starts_with("The hosts only talk about the feast.")
  }
}

fn Referee.follow_question(
  edit self,
  host: Bird,
  item: Item,
  angle: Angle,
  is_leading: Bool,
  printed: Str,
) {
  expect printed.starts_with("You ask {host.label}") == (@left[Int(item)] > 0)
  if @left[Int(item)] == 0 { return }
  is_led = is_leading and host is :weaver | :dove | :parrot and not @fooled_before.has(host)
  expect printed.contains("never borrows a guest's words") == (is_leading and not is_led)
  habit = @dealt.habits.answer(host, angle)?.words.join(" ")
  in_mind = if is_led { @name } else { habit else @last_phrase }
  offhand = sentence.compose(angle, host.position, item, phrase.of(in_mind)).words().join(" ")
  is_tipsy = replace(edit @has_drunk[Int(host)], false)
  expect printed.contains("{host.label}, merry with wine: \"") == is_tipsy

  // A tipsy bird says the first words that come, unless they would break rule 4 of NOTES.md.
  is_wary = @wariness[Int(host)] >= 4
  is_guarded = if is_tipsy {
    is_wary and is_said_of(@name, item, offhand)
  } else {
    is_wary or @winning_angles.has(angle)
  }

  is_careful =
    item.is_prize() and (is_guarded or @old_names.any(name => is_said_of(name, item, offhand)))
  expect printed.contains("picking each word with care") == (is_careful and not is_tipsy)

  var topics: List<Item> = [item]
  if @open_burden(item) is some(burden) { topics.push(burden) }
  speech = printed.split('"').get(1) else panic("the host's words are quoted")
  sentences = speech.trim_suffix(".").split('.').list()
  stories = printed.split_text("As meant:").map(story => Text(story))
  expect sentences.size == topics.size and stories.size == topics.size + 1

  var alarms = List.filled(5, 0)
  if is_leading { alarms[Int(host)] += 2 }
  for at, topic in topics {
    said = words.split(sentences[at]).join(" ")
    is_his = @settle(topic, said, stories[at + 1])
    @last_phrase = person_in(said, topic)
    if topic.is_prize() and not is_careful { expect said == offhand }
    if topic.is_prize() and is_his { expect @last_phrase == @name }
    if topic.is_prize() and is_careful { expect not is_his }
    if not topic.is_prize() and @wariness[Int(host)] >= 7 {
      expect is_his and @last_phrase == @name
    }

    if not is_his or topic.kind == :chore { continue }
    for bird in Bird.all {
      alarms[Int(bird)] += if @dealt.favorites.get(bird) == topic { 3 } else { 1 }
    }

    if topic.is_prize() {
      alarms[Int(host)] += 1
      @winning_angles.push(angle)
      if is_led { @fooled_now.push(host) }
    }
  }

  for bird in Bird.all { @alarm(bird, [alarms[Int(bird)]], printed) }
  @turns -= 1
}

// Every sentence that gives the item to `who`.
fn sentences_for(who: Str, item: Item) -> List<Text> {
  ["{who} must {item.label}"] + Angle.all.flat_map(angle => Position.all.map(position => {
    sentence.compose(angle, position, item, phrase.of(who)).words().join(" ")
  }))
}

// A name stands in a sentence if the same could be said of Tortoise.
fn is_said_of(name: Str, item: Item, said: Str) -> Bool {
  sentences_for("tortoise", item).any(form => form.replace("tortoise", name) == said)
}

fn person_in(said: Str, item: Item) -> Text {
  for who in ["tortoise", "tortoises"] {
    for form in sentences_for(who, item) {
      (before, some(after)) = form.cut_text(who) else panic("every form has a person")
      if said.strip_prefix(before)?.strip_suffix(after) is some(person) { return person }
    }
  }

  panic("a host only uses those forms")
}

// Returns whether the item goes to one of his names.
fn Referee.settle(edit self, item: Item, said: Str, story: Str) -> Bool {
  is_his = (@old_names + [@name]).any(name => is_said_of(name, item, said))
  means_no_one = said.contains("nobody") or said.contains("no living creature")
  expect story.contains("No guest is") == means_no_one
  expect story.contains("That's me!") == (is_his and item.is_prize())
  expect story.contains("Every head turns to you.") == (is_his and not item.is_prize())
  expect story.contains("Nothing changes hands.") == (means_no_one and not is_his)

  at = Int(item)
  if is_his {
    if item.kind == :dish {
      expect story.contains("You take {item.label}: {@left[at]} portion")
    }

    @held[at] = @left[at]
    @left[at] = 0
  } else if not means_no_one {
    @left[at] -= 1
  }

  is_his
}

fn Referee.open_burden(self, prize: Item) -> Item? {
  burden = try @dealt.burdens.get(prize)
  if @left[Int(burden)] > 0 { burden } else { none }
}

fn Referee.alarm(edit self, bird: Bird, amounts: [Int], printed: Str) {
  at = Int(bird)
  had = @feathers[at]
  for amount in amounts {
    @wariness[at] += amount
    if amount > 0 and @wariness[at] >= 7 and @feathers[at] > 0 { @feathers[at] -= 1 }
  }

  lost = had - @feathers[at]
  expect printed.count("{bird.label} leans over and takes back a borrowed") == Int(lost == 1)
  expect printed.count("{bird.label} leans over and takes back both") == Int(lost == 2)
}

fn Referee.calm(edit self, bird: Bird, amount: Int) {
  @wariness[Int(bird)] = max(@wariness[Int(bird)] - amount, 0)
}

fn Referee.follow_gift(edit self, item: Item, bird: Bird, printed: Str) {
  can_give = item.kind == :dish and @held[Int(item)] > 0
  expect printed.starts_with("You pass a portion of {item.label} to {bird.label}") == can_give
  is_drink = can_give and item == :wine
  expect printed.ends_with(". The wine goes to {bird.label}'s head.") == is_drink
  if is_drink { @has_drunk[Int(bird)] = true }
  if not can_give { return }
  is_favorite = @dealt.favorites.get(bird) == item
  expect printed.contains("forgives a great deal") == is_favorite
  @held[Int(item)] -= 1
  @calm(bird, if is_favorite { 3 } else { 2 })
}

fn Referee.chores(self) -> List<Item> {
  [Item.pots, :water, :floor].filter(chore => @held[Int(chore)] > 0)
}

fn Referee.follow_work(edit self, printed: Str) {
  expect printed.starts_with("You owe no such chore") == @chores().is_empty()
  chore = @chores().first() else return
  expect printed.starts_with("You {chore.label}, slowly")
  @held[Int(chore)] = 0
  for bird in Bird.all { @calm(bird, 2) }
  @turns -= 1
}

fn Referee.check_table(self, printed: Str) {
  (open, rest) = printed.cut_text("Yours:")
  his = rest else ""
  expect printed.count("?") == Set.of(@winning_angles).size
  for item in Item.all {
    (left, held) = (@left[Int(item)], @held[Int(item)])
    expect his.contains(item.label) == (held > 0)
    is_listed = Item.all.any(prize => {
      prize.is_prize() and @left[Int(prize)] > 0 and (prize == item or @open_burden(prize) == item)
    })

    expect open.contains(item.label) == is_listed
    if item.kind == :dish and left > 0 { expect open.contains("{item.label} {left} portion") }
    if item.kind == :dish and held > 0 { expect his.contains("{item.label} ({held})") }
  }
}

// Returns the score.
pub fn Referee.follow_ending(edit self, printed: Str) -> Int {
  shirked = @chores()
  for item in Item.all {
    expect printed.contains("never did {item.label}") == shirked.has(item)
  }

  for bird in Bird.all { @alarm(bird, List.filled(shirked.size, 2), printed) }

  points = @held[..5].sum() + 4 * @held[5..7].sum()
  (landing, score) = if @feathers.sum() >= 7 {
    ("at your own door", points)
  } else if @wariness[Int(Bird.parrot)] < 7 {
    ("on the bedding", points / 2)
  } else {
    ("on hoes", 0)
  }

  expect printed.contains("You have {@feathers.sum()} feather")
  expect printed.contains("land {landing}") and printed.contains(" scores {score}.")
  score
}

pub fn Referee.can_fly(self) -> Bool { @feathers.sum() >= 7 }
