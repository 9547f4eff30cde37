// What differs from one feast to the next.
import random
import ./feast { Item }

pub data Deal {
  // A host who speaks of one of these prizes goes on to speak of its burden.
  burdens: Map<Item, Item>,
}

pub fn from_seed(seed: Int) -> Deal {
  var rng = random.new(seed), prizes = Item.all.filter(item => item.is_prize())
  rng.shuffle(edit prizes)
  var burdens = Map<Item, Item>()
  for at, burden in Item.all.filter(item => not item.is_prize()) { burdens[prizes[at]] = burden }
  Deal { burdens }
}

test "every burden comes with its own prize" (seed: Int) {
  dealt = from_seed(seed)
  expect dealt == from_seed(seed)
  expect dealt.burdens.values() == [:pots, :water, :floor, :calabash, :honey]
  expect dealt.burdens.keys().all(item => item.is_prize())
}
