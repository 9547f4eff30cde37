// The moves that tests make in whole games, and how a player types each.
import ./feast { Item }
import ./hosts { Bird }
import ./sentence { Angle }

pub type Move =
  | ask(Bird, Item, Angle, is_leading: Bool)
  | share(Item, Bird)
  | work
  | listen(Bird)
  | look
  | mumble

// `offer` is what a host would say back as the name.
pub fn Move.line(self, offer: Str) -> Text {
  match self {
    :ask(bird, item, angle, is_leading) =>
      "{bird.label}, {sentence.fill(angle.asks, item)}? {if is_leading { offer } else { "" }}"
    :share(item, bird) => "share {item.name} with {bird.label}"
    :work => "work"
    :listen(bird) => "listen to {bird.label}"
    :look => "table"
    :mumble => "What a day, Dove!"
  }
}
