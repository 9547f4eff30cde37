// Understands a question by its key words: who is asked, about what, and from which angle.
import ./echo
import ./feast { Item }
import ./hosts { Bird }
import ./mention
import ./phrase { Phrase }
import ./sentence { Angle }
import ./words { has_any }

// `bird` is none if the question names no host. `offered` is what a leading question invites the
// host to say.
pub data Question { bird: Bird?, item: Item, angle: Angle, offered: Phrase? = none }

pub type Unclear = no_item | several_items(Item, Item) | which_seat | not_on_table | no_angle(Item)

// The first row with a word in the question decides, so the vaguer cues come last.
const cues: List<(Angle, Text)> = [
  (:merit, "deserve deserves deserving deserved worthy earned earns best rightly rightful"),
  (:promise, "taken promised promise reserved saved saving kept keeping claimed spoken sitting"),
  (:spare, "spare left leftover leftovers extra remains rest finish enough more waste"),
  (:order, "next first turn when line queue order soon"),
  (:permission, "may can can't could allow allowed permit permitted permission let forbidden"),
  (
    :owner,
    "for whose who's who whom get gets have has eat eats eating drink drinks sit sits belong belongs",
  ),
]

pub fn read(line: [Text], name: Phrase) -> Question {
  // "Can you tell me" doesn't offer the name You. But a longer name may have such words in it.
  said = if name.words.size == 1 { without_courtesy(line) } else { copy line }
  lead = echo.find_lead(said, name) else return read_plain(said)

  // The words of the name aren't cues, even in "the next guest".
  rest = said[..lead.at] + said[lead.at + name.words.size..]
  Question { ..read_plain(rest), offered: lead.repeated }
}

fn read_plain(said: [Text]) -> Question {
  item = topic(said)
  angle = sentence.burden_angle(item)
    else angle_in(without_courtesy(said))
    else fail Unclear.no_angle(item)
  Question { bird: mention.first_bird(mention.birds(said)), item, angle }
}

// The one thing that a question is about.
fn topic(said: [Text]) -> Item {
  has_seat_word = mention.has_seat_word(said)
  items = with_described_seats(mention.items(said), said, has_seat_word)
  if items.any(item => can_be_topic(item, said)) { return only_item(items) }

  // Nothing that it names will do, so say what's missing. "A seat by the water" is about a seat.
  if has_seat_word { fail Unclear.which_seat }
  if items.size == 1 { fail Unclear.not_on_table }
  only_item(items)
}

table seat_described(word: Str) -> Item? {
  "carved" => :stool
  "shady"  => :mat
  else     => none
}

// "The carved chair" and "the carved one" are the stool, but "the carved goat" is only the goat.
fn with_described_seats(take items: List<Item>, said: [Text], has_seat_word: Bool) -> List<Item> {
  speaks_of_seat = has_seat_word or (items.is_empty() and said.has("one"))
  if not speaks_of_seat { return items }
  described = said.filter_map(word => seat_described(word))
  Item.all.filter(item => items.has(item) or described.has(item))
}

// A guest might want some water or honey for himself. It takes one of these words to show that he
// means the chore or the theft.
table burden_cues(item: Item) -> Str? {
  :water => "fetch fetches fetched fetching carry carries carried carrying"
  :honey => "took stole ate missing blame fault"
  else   => none
}

fn can_be_topic(item: Item, said: [Text]) -> Bool {
  needed = burden_cues(item) else return true
  has_any(said, needed)
}

// A question or a command deals with one thing at a time.
pub fn only_item(items: [Item]) -> Item {
  match items {
    [] => fail Unclear.no_item
    [item] => item
    [first, second, ..] => fail Unclear.several_items(first, second)
  }
}

fn angle_in(said: [Text]) -> Angle? {
  for (angle, keywords) in cues {
    if has_any(said, keywords) { return angle }
  }

  none
}

// "Can you tell me who the soup is for?" doesn't ask for permission.
fn without_courtesy(line: [Text]) -> List<Text> {
  said = line.filter(word => word != "please")
  var kept = List<Text>(), at = 0
  while at < said.size {
    size = courtesy_size(said[at..])
    if size == 0 { kept.push(said[at]) }
    at += max(size, 1)
  }

  kept
}

// How many words at the start are a courtesy, or 0 if none is.
fn courtesy_size(said: [Text]) -> Size {
  opening = match said {
    ["can" | "could" | "may" | "might" | "will" | "would" | "do", "you" | "i", ..] => 2
    ["let", "me" | "us", ..] => 2
    else => 0
  }

  match said[opening..] {
    ["tell" | "ask" | "excuse" | "thank", "me" | "us" | "you", ..] | ["i", "wonder", ..] =>
      opening + 2
    ["tell" | "ask" | "know" | "think", ..] => opening + 1
    else => 0
  }
}
