// Understands a question by its key words: who is asked, about what, and from which angle.
import ./echo
import ./feast { Item }
import ./hosts { Bird }
import ./phrase { Phrase }
import ./sentence { Angle }
import ./words { is_among }

// `bird` is none if the question names no host. `offered` is what a leading question invites the
// host to say.
pub data Question { bird: Bird?, item: Item, angle: Angle, offered: Phrase? = none }

pub type Unclear = no_item | several_items(Item, Item) | no_angle(Item)

// The first row with a word in the question decides, so the vaguer cues come last.
const cues: List<(Angle, Text)> = [
  (:merit, "deserve deserves deserving deserved worthy earned earns best rightly rightful"),
  (:promise, "taken promised promise reserved saved saving kept keeping claimed spoken sitting"),
  (:spare, "spare left leftover leftovers extra remains rest finish enough more waste"),
  (:order, "next first turn when line queue order soon"),
  (:permission, "may can can't could allow allowed permit permitted permission let forbidden"),
  (
    :owner,
    "for whose who's who whom get gets have has eat eats eating drink drinks sit sits belong belongs",
  ),
]

pub fn read(line: [Text], name: Phrase) -> Question {
  lead = echo.find_lead(line, name) else return read_plain(line)

  // The words of the name aren't cues, even in "the next guest".
  rest = line[..lead.at] + line[lead.at + name.words.size..]
  Question { ..read_plain(rest), offered: lead.repeated }
}

fn read_plain(said: [Text]) -> Question {
  item = item_in(said)
  angle = sentence.burden_angle(item)
    else angle_in(without_courtesy(said))
    else fail Unclear.no_angle(item)
  Question { bird: bird_in(said), item, angle }
}

// The first host that is named.
pub fn bird_in(said: [Text]) -> Bird? { said.filter_map(word => Bird.from_name(word)).first() }

pub fn item_in(said: [Text]) -> Item {
  named = Item.all.filter(item => said.any(word => is_among(word, item.keywords)))
  match named {
    [] if said.any(word => is_among(word, "seat chair")) => :stool
    [] => fail Unclear.no_item
    [item] => item
    [first, second, ..] => fail Unclear.several_items(first, second)
  }
}

fn angle_in(said: [Text]) -> Angle? {
  for (angle, keywords) in cues {
    if said.any(word => is_among(word, keywords)) { return angle }
  }

  none
}

// "Can you tell me who the soup is for?" doesn't ask for permission.
fn without_courtesy(said: [Text]) -> [Text] {
  at = said.find_where(word => is_among(word, "tell ask know")) else return said
  is_courtesy = said[..at].last() is some(before) and is_among(before, "you i please")
  if is_courtesy { said[at + 1..] } else { said }
}
