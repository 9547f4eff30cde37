// How Tortoise gets home, and what he has to show for the feast.
import ./feast { Feast, Item }
import ./flock { Flock }

pub const feathers_to_fly = 7
pub const seat_points = 4

// Without enough feathers he has to jump, and Parrot carries word home to lay out soft things.
pub type Landing = flight | soft_fall | hard_fall

pub fn landing(birds: Flock) -> Landing {
  if birds.feathers() >= feathers_to_fly { return :flight }
  if birds.of(:parrot).mood() == :suspicious { :hard_fall } else { :soft_fall }
}

// A point for each portion that he has kept, and more for a seat.
pub fn points(laid: Feast) -> Int {
  Item.all.sum(item => match item.kind {
    :dish => laid.held(item)
    :seat => laid.held(item) * seat_points
    :chore | :mishap => 0
  })
}

pub fn score(laid: Feast, landed: Landing) -> Int {
  match landed {
    :flight => points(laid)
    :soft_fall => points(laid) / 2
    :hard_fall => 0
  }
}
