// The state of a game, and the moves that change it. Nothing here reads or prints.
import ./deal { Deal }
import ./feast { Feast, Item }
import ./hosts { Bird }
import ./phrase { Phrase }
import ./question { Question }
import ./reading { Reading }
import ./sentence { Sentence }

pub const turns = 12

pub type Game {
  pub readonly name: Phrase,
  pub readonly deal: Deal,
  pub readonly feast: Feast = Feast.new(),
  pub readonly turns_left: Size = turns,
  // The host who answers a question that names none.
  addressed: Bird = :eagle,
}

// Why a move can't be made. A refused move changes nothing.
pub type Refusal = already_settled(Item)

// A question, and all that came of it.
pub data Exchange { bird: Bird, asked: Question, readings: List<Reading> }

pub fn Game.new(name: Phrase, dealt: Deal) -> Game { Game { name, deal: dealt } }

pub fn Game.is_over(self) -> Bool { @turns_left == 0 }

pub fn Game.ask(edit self, asked: Question) -> Exchange {
  require not @is_over()

  if @feast.left(asked.item) == 0 { fail Refusal.already_settled(asked.item) }
  bird = asked.bird else @addressed
  readings = @reply(bird, asked).map(said => reading.settle(edit @feast, said, @name))
  @addressed = bird
  @turns_left -= 1
  Exchange { bird, asked, readings }
}

// The answer, and then a sentence that hands the same person any burden that comes with it.
fn Game.reply(self, bird: Bird, asked: Question) -> List<Sentence> {
  who = bird.habit(asked.angle)
  var reply: List<Sentence> = [sentence.compose(asked.angle, bird.position, asked.item, who)]
  if @burden_with(asked.item) is some(burden) {
    angle = sentence.burden_angle(burden) else panic("only chores and mishaps are dealt as burdens")
    reply.push(sentence.compose(angle, bird.position, burden, who))
  }

  reply
}

// The burden that comes with a prize, until someone has been given it.
pub fn Game.burden_with(self, prize: Item) -> Item? {
  burden = try @deal.burdens.get(prize)
  if @feast.left(burden) > 0 { burden } else { none }
}
