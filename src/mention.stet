// Finds the birds and the things that a line names. What they're named for is up to the caller.
import ./feast { Item }
import ./hosts { Bird }
import ./words

// "Eagle's wine" names Eagle as an owner, and not as the bird to ask, to listen to or to give to.
pub data NamedBird { bird: Bird, is_owner: Bool }

// In the order of the line, and as often as they're named.
pub fn birds(said: [Text]) -> List<NamedBird> {
  claim every bird: Bird {
    result.has(NamedBird { bird, is_owner: false }) == said.has(bird.name)
  }

  said.filter_map(word => {
    if Bird.from_name(word) is some(bird) { return NamedBird { bird, is_owner: false } }
    NamedBird { bird: try Bird.from_name(try word.strip_suffix("'s")), is_owner: true }
  })
}

// The first bird that isn't named as an owner.
pub fn first_bird(named: [NamedBird]) -> Bird? {
  named.first_where(each => not each.is_owner)?.bird
}

// The items that are named by one of their own key words, in the order of Item's table.
pub fn items(said: [Text]) -> List<Item> {
  Item.all.filter(item => words.has_any(said, item.keywords))
}

// "Seat" and "chair" could mean either seat, so they aren't key words of an item.
pub fn has_seat_word(said: [Text]) -> Bool { words.has_any(said, "seat seats chair chairs") }

test "an owner is named, but isn't the bird who is meant" {
  named = birds(words.split("Share Eagle's wine with Dove, not Parrot"))
  expect named.map(each => each.bird) == [:eagle, :dove, :parrot] and first_bird(named) == :dove
  expect first_bird(birds(words.split("Share Eagle's wine"))) is none
}

test "a seat that isn't named is no item" {
  said = words.split("the fish and the yam on that chair")
  expect items(said) == [:yam, :fish] and has_seat_word(said)
  expect not has_seat_word(words.split("the carved stool"))
}
