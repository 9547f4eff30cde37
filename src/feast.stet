// All that can be handed out at the feast, welcome or not, and who has it.

pub type Kind = dish | seat | chore | mishap

// `verb` is what a guest does with a prize. `keywords` are the words that refer to the item.
pub table Item | kind: Kind | portions: Size | label: Str             | verb: Str | keywords: Str {
  yam          | :dish      | 6              | "the pounded yam"      | "eat"     | "yam yams fufu"
  soup         | :dish      | 5              | "the pepper soup"      | "eat"     | "soup pepper"
  goat         | :dish      | 5              | "the goat meat"        | "eat"     | "goat meat"
  fish         | :dish      | 4              | "the smoked fish"      | "eat"     | "fish"
  wine         | :dish      | 4              | "the palm wine"        | "drink"   | "wine palm"
  stool        | :seat      | 1              | "the carved stool"     | "sit on"  | "stool throne"
  mat          | :seat      | 1              | "the shady mat"        | "sit on"  | "mat shade"
  pots         | :chore     | 1              | "wash the pots"        | ""        | "pot pots wash washes washing"
  water        | :chore     | 1              | "fetch the water"      | ""        | "water fetch fetches fetching"
  floor        | :chore     | 1              | "sweep the floor"      | ""        | "floor sweep sweeps sweeping"
  calabash     | :mishap    | 1              | "the cracked calabash" | ""        | "calabash cracked"
  honey        | :mishap    | 1              | "the missing honey"    | ""        | "honey"
}

// Dishes and seats are prizes. Chores and mishaps are burdens.
pub fn Item.is_prize(self) -> Bool { @kind is :dish | :seat }

pub type Holder = tortoise | birds

// Tortoise spends a portion of a dish by sharing it, and a chore by doing it. It still counts as
// awarded to him, so it never returns to the table.
pub data Portion { item: Item, holder: Holder? = none, is_spent: Bool = false }

pub type Feast { pub readonly portions: List<Portion> }
  // Tortoise can only spend what is his.
  claim every portion in @portions { not portion.is_spent or portion.holder == :tortoise }
  claim every method { keeps_awards(old self, self) }

// No portion appears, vanishes or changes its dish, and one that has been awarded or spent stays
// so.
pub spec fn keeps_awards(was: Feast, now: Feast) -> Bool {
  now.portions.size == was.portions.size and every at in 0..was.portions.size {
    now.portions[at].item == was.portions[at].item
      and (was.portions[at].holder is none or now.portions[at].holder == was.portions[at].holder)
      and (not was.portions[at].is_spent or now.portions[at].is_spent)
  }
}

// Every portion is with whoever had it before, or still on the table.
pub spec fn awards_nothing(was: Feast, now: Feast) -> Bool {
  now.portions.size == was.portions.size
    and every at, portion in was.portions { now.portions[at].holder == portion.holder }
}

// Tortoise holds one portion less of the item, and as much as before of all else.
pub spec fn spends_one(was: Feast, now: Feast, spent: Item) -> Bool {
  every item: Item { now.held(item) == was.held(item) - Int(item == spent) }
}

pub fn Feast.new() -> Feast {
  claim every portion in result.portions { portion.holder is none }

  Feast { portions: Item.all.flat_map(item => List.filled(item.portions, Portion { item })) }
}

// How many portions of the item haven't been awarded.
pub fn Feast.left(self, item: Item) -> Size {
  @portions.count(portion => portion.item == item and portion.holder is none)
}

// How many portions of the item have been awarded to Tortoise.
pub fn Feast.won(self, item: Item) -> Size {
  @portions.count(portion => portion.item == item and portion.holder == :tortoise)
}

// How many of the portions that Tortoise has won are still his to eat, or to do.
pub fn Feast.held(self, item: Item) -> Size { @portions.count(portion => portion.is_held(item)) }

fn Portion.is_held(self, item: Item) -> Bool {
  @item == item and @holder == :tortoise and not @is_spent
}

pub fn Feast.spend(edit self, item: Item) {
  proved require @held(item) > 0
  claim spends_one(old self, self, item)

  at = @portions.find_where(portion => portion.is_held(item)) else panic("one is held")
  @portions[at].is_spent = true
}

// Tortoise takes all that is left of the item. Returns how many portions that is.
pub fn Feast.award_tortoise(edit self, item: Item) -> Size {
  claim result == (old self).left(item) and @left(item) == 0
  claim @held(item) == (old self).held(item) + result

  count = @left(item)
  for edit portion in @portions {
    if portion.item == item and portion.holder is none { portion.holder = :tortoise }
  }

  count
}

// The birds have manners, and take one portion if there is one. Returns how many they took.
pub fn Feast.award_birds(edit self, item: Item) -> Size {
  claim result == min((old self).left(item), 1)
  claim @left(item) == (old self).left(item) - result

  at = @portions.find_where(portion => portion.item == item and portion.holder is none)
    else return 0
  @portions[at].holder = :birds
  1
}

test "Tortoise gets what the birds have left, and gets it once" {
  var feast = Feast.new()
  expect feast.award_birds(:yam) == 1
  expect feast.award_tortoise(:yam) == 5
  expect feast.award_tortoise(:yam) == 0 and feast.award_birds(:yam) == 0
  expect feast.won(:yam) == 5 and feast.left(:soup) == 5
}

test "the awards add up to what was cooked" (awards: List<(Item, Holder)>, counted: Item) {
  var feast = Feast.new(), total = 0
  for (item, holder) in awards {
    count = if holder == :tortoise { feast.award_tortoise(item) } else { feast.award_birds(item) }
    if item == counted { total += count }
  }

  expect total + feast.left(counted) == counted.portions
}

test "a spent portion isn't held again after another award" {
  var feast = Feast.new()
  expect feast.award_tortoise(:yam) == 6
  feast.spend(:yam)
  expect feast.award_tortoise(:yam) == 0 and feast.award_tortoise(:soup) == 5
  expect feast.held(:yam) == 5 and feast.won(:yam) == 6 and feast.left(:yam) == 0
}
