// Choosing a name.
import ./feast { Item }
import ./hosts { Bird }
import ./name_grammar
import ./phrase { Phrase }
import ./sentence { prize_angles }
import ./words

pub type Unsuitable = not_a_phrase | already_here | already_known

const introductions: List<Text> = ["my name is", "my name's", "call me", "i am", "i'm"]

// `known` are the names that he took at earlier feasts.
pub fn read(line: Str, known: [Phrase] = []) -> Phrase {
  claim if succeeds { not known.has(result) }

  name = Phrase { words: copy without_introduction(words.split(line)) }
  if not name_grammar.is_ordinary(name) { fail Unsuitable.not_a_phrase }

  // With a name such as The Soup, no question could be about the soup.
  head = name.head()
  if Bird.from_name(head) is not none or Item.all.any(item => words.is_among(head, item.keywords)) {
    fail Unsuitable.already_here
  }

  if known.has(name) { fail Unsuitable.already_known }
  name
}

fn without_introduction(said: [Text]) -> [Text] {
  for introduction in introductions {
    opening = phrase.of(introduction).words
    if said.first_items(opening.size) == opening { return said[opening.size..] }
  }

  said
}

// The hosts who will say this name of a prize without being led. Shuffling a bird's answers
// doesn't change that.
pub fn speakers(name: Phrase) -> List<Bird> {
  Bird.all.filter(bird => prize_angles.any(angle => bird.habit(angle) == name))
}

expect read("My name is EVERYBODY!") == phrase.of("everybody")
expect read("The One Who Cooked the Soup").head() == "one"
expect read("The Guest Under the Stool").head() == "guest"
expect read(each("Whoever Comes In", "Whoever's Hungry", "The Guest I Came With")) succeeds

expect read(
  each("His Majesty", "The Guest Carrying Water", "The Guest Whose Shell Is Cracked")
) succeeds

expect read(each("Nobody Knows", "Everybody Loves Yam", "All of You Are Late")) fails :not_a_phrase
expect read("Call me Ishmael") fails :not_a_phrase
expect read("I am") fails :not_a_phrase
expect read("The Pepper Soup") fails :already_here
expect read("The Parrot") fails :already_here
expect read(each("NOBODY!", "My name is Nobody"), [phrase.of("nobody")]) fails :already_known
expect read("Nobody at All", [phrase.of("nobody")]) succeeds
expect speakers(phrase.of("nobody")) == [:hornbill, :weaver]
expect speakers(phrase.of("a weary traveler")).is_empty()
