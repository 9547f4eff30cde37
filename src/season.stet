// Three feasts, one after another, and what Tortoise has to show for them.
import ./deal { Deal }
import ./game { Game, Memory }
import ./homecoming
import ./hosts { Bird }
import ./phrase { Phrase }

pub const feasts = 3

// What came of one feast.
pub data Outcome { name: Phrase, score: Int }

pub type Season {
  pub readonly seed: Int,
  pub readonly outcomes: List<Outcome> = [],
  pub readonly memory: Memory = Memory {},
  has_fallen: Bool = false,
}
  // The birds know the name of every feast so far.
  claim @memory.names == @outcomes.map(outcome => outcome.name)

  // No feather comes back.
  claim every method {
    every bird: Bird {
      @memory.flock.of(bird).feathers <= (old self).memory.flock.of(bird).feathers
    }
  }

pub fn Season.new(seed: Int) -> Season {
  claim result.outcomes.is_empty() and result.memory == (Memory {})

  Season { seed }
}

pub fn Season.is_over(self) -> Bool { @has_fallen or @outcomes.size >= feasts }

// The number of the feast that comes next, counting from 1.
pub fn Season.number(self) -> Int { @outcomes.size + 1 }

pub fn Season.next_deal(self) -> Deal { deal.in_season(@seed, @number()) }

// Takes note of a feast that Tortoise has left.
pub fn Season.record(edit self, ended: Game) {
  require not @is_over() and ended.is_over()
  proved require ended.memory == @memory

  // He comes to the next feast with just the feathers that he left this one with.
  claim every bird: Bird {
    @memory.flock.of(bird).feathers == ended.flock.of(bird).feathers
  }

  // The birds bear their grudges, and remember who was led.
  claim every bird: Bird {
    @memory.flock.of(bird).wariness
      == ended.flock.of(bird).wariness / 2 + ended.feast.won(:calabash) + ended.feast.won(:honey)
  }

  claim @memory.fooled == ended.remembered().fooled

  // The feast is listed once, after the earlier ones, and adds its own score to the total.
  claim @outcomes.size == old @outcomes.size + 1
  claim @outcomes[..@outcomes.size - 1] == old @outcomes
  claim @outcomes[@outcomes.size - 1].name == ended.name
  claim @total()
    == (old self).total() + homecoming.score(ended.feast, homecoming.landing(ended.flock))

  // Only a fall cuts the season short.
  claim @is_over() == (@outcomes.size == 3 or ended.flock.feathers() < 7)

  landed = homecoming.landing(ended.flock)
  @outcomes.push(Outcome { name: ended.name, score: homecoming.score(ended.feast, landed) })
  @memory = ended.remembered()
  @has_fallen = landed != :flight
}

pub fn Season.total(self) -> Int { @outcomes.sum(outcome => outcome.score) }
