// Chooses the question that the welcome advises, for a name that no host says by itself.
import ./game { Game }
import ./hosts { Bird }
import ./phrase { Phrase }
import ./sentence { Angle }

// The questions about the yam that the hint can offer, to be followed by the suggested words.
// "All of you get the yam" would win nothing, so there is a second.
pub table Way | angle: Angle | asks: Str {
  who_for     | :owner       | "is the yam for"
  who_may     | :permission  | "may the yam go to"
}

pub data Lead { bird: Bird, way: Way }

// `all_wary` if some bird would repeat the name where it stands, were it trusting.
pub type Advice = try_lead(Lead) | all_wary | none_can_be_led

// Dove makes the person an object, where any name can stand, even Me or a plural. Parrot is last,
// since leading it alarms it, and it will repeat another bird's words without being led.
const birds_to_lead: List<Bird> = [:dove, :weaver, :parrot]

pub fn advice(state: Game) -> Advice {
  willing = birds_to_lead.filter(bird => state.can_lead(bird))
  trusting = willing.filter(bird => state.flock.of(bird).mood() == :trusting)
  if first_lead(trusting, state.name) is some(lead) { return :try_lead(lead) }
  wary = willing.filter(bird => not trusting.has(bird))
  if first_lead(wary, state.name) is none { :none_can_be_led } else { :all_wary }
}

// The first question to one of the birds whose answer has the name where it can stand.
fn first_lead(birds: [Bird], name: Phrase) -> Lead? {
  for bird in birds {
    for way in Way.all {
      answer = sentence.compose(way.angle, bird.position, :yam, name)
      if answer.fit(name) == :stands { return Lead { bird, way } }
    }
  }

  none
}
