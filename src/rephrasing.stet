// How a careful bird keeps Tortoise's names out of a sentence.
import ./flock { Mood }
import ./hosts { Bird }
import ./phrase { Phrase, Sense }
import ./sentence { Sentence }
import ./words

// What a bird adds to a phrase. It suits a singular or a plural.
table qualifier(bird: Bird) -> Str {
  :eagle    => "can truly fly"
  :hornbill => "brought no shell"
  :weaver   => "can build a nest"
  :dove     => "can sing"
  :parrot   => "can whistle"
}

// All of these are singular, like the name that they replace, so the verb still agrees.
table other_words(sense: Sense) -> Str {
  :no_one                  => "no living creature"
  :someone or :one_or_more => "a certain bird"
  :everyone                => "every feathered guest"
}

// A suspicious bird avoids the words of the name. Any other keeps them, and adds more.
pub fn rephrase(said: Sentence, names: [Phrase], bird: Bird, mood: Mood) -> Sentence {
  claim not sentence.any_stands(result, names)
  claim result.item == said.item
  claim sentence.any_stands(said, names) or result == said

  if said.best_fit(names) != :stands { return said }
  other = phrase.of(other_words(said.who.sense()))
  if mood == :suspicious and not names.has(other) { return Sentence { ..said, who: other } }

  // The longer phrase may be a name too, if he has been both Nobody and Nobody at All.
  var who = qualified(said.who, bird)
  while names.has(who) { who = qualified(who, bird) }
  Sentence { ..said, who }
}

// Each of these endings narrows the phrase, which is something that can't be done to a name.
fn qualified(take who: Phrase, bird: Bird) -> Phrase {
  claim result.words.size > who.words.size

  if who.sense() == :no_one { return Phrase { words: who.words + ["at", "all"] } }
  is_clause = who.words.first() is some(first) and words.is_among(first, "whoever whichever")
  link: Text = if is_clause { "and" } else { "that" }
  Phrase { words: who.words + [link] + phrase.of(qualifier(bird)).words }
}
