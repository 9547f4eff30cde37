// The state of a game, and the moves that change it. Nothing here reads or prints.
import ./feast { Feast, Item }
import ./hosts { Bird }
import ./phrase { Phrase }
import ./question { Question }
import ./reading { Reading }
import ./sentence

pub const turns = 12

pub type Game {
  pub readonly name: Phrase,
  pub readonly feast: Feast = Feast.new(),
  pub readonly turns_left: Size = turns,
  // The host who answers a question that names none.
  addressed: Bird = :eagle,
}

// Why a move can't be made. A refused move changes nothing.
pub type Refusal = already_settled(Item)

// A question, and all that came of it.
pub data Exchange { bird: Bird, asked: Question, readings: List<Reading> }

pub fn Game.new(name: Phrase) -> Game { Game { name } }

pub fn Game.is_over(self) -> Bool { @turns_left == 0 }

pub fn Game.ask(edit self, asked: Question) -> Exchange {
  require not @is_over()

  if @feast.left(asked.item) == 0 { fail Refusal.already_settled(asked.item) }
  bird = asked.bird else @addressed
  said = sentence.compose(asked.angle, bird.position, asked.item, bird.habit(asked.angle))
  readings: List<Reading> = [reading.settle(edit @feast, said, @name)]
  @addressed = bird
  @turns_left -= 1
  Exchange { bird, asked, readings }
}
