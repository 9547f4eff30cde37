// What differs from one feast to the next.
import random
import ./feast { Item }
import ./hosts { Bird, Habits }

pub data Deal {
  // A host who speaks of one of these prizes goes on to speak of its burden.
  burdens: Map<Item, Item>,
  // The dish that each bird would most hate to lose.
  favorites: Map<Bird, Item>,
  habits: Habits = Habits.usual(),
}

pub fn from_seed(seed: i128) -> Deal {
  var rng = random.new(seed), prizes = Item.all.filter(item => item.is_prize())
  rng.shuffle(edit prizes)
  var burdens = Map<Item, Item>()
  for at, burden in Item.all.filter(item => not item.is_prize()) { burdens[prizes[at]] = burden }

  var dishes = Item.all.filter(item => item.kind == :dish)
  rng.shuffle(edit dishes)
  Deal { burdens, favorites: Map.of(Bird.all, bird => (bird, dishes[Int(bird)])) }
}

// The feast with this number, counting from 1, in the season with this seed.
pub fn in_season(seed: Int, number: Int) -> Deal {
  dealt = from_seed(i128(seed) + number - 1)
  if number == 1 { return dealt }
  var rng = random.stream(seed, number)
  Deal { ..dealt, habits: Habits.shuffled(edit rng) }
}

test "every burden comes with its own prize" (seed: Int) {
  dealt = from_seed(seed)
  expect dealt == from_seed(seed)
  expect dealt.burdens.values() == [:pots, :water, :floor, :calabash, :honey]
  expect dealt.burdens.keys().all(item => item.is_prize())
}

test "every bird has its own favorite dish" (seed: Int) {
  favorites = from_seed(seed).favorites.values()
  expect Set.of(favorites).size == Bird.all.size and favorites.all(item => item.kind == :dish)
}
