// Phrases for people, built from parts whose grammar is written out by hand. Tests know what is
// true of each one without asking the game.

pub data Sample { text: Text, is_plural: Bool }

// The words before a noun, and whether the noun is plural.
const openings: List<(Text, Bool)> = [
  ("the", false),
  ("the next", false),
  ("the very hungry", false),
  ("a weary", false),
  ("our", false),
  ("every", false),
  ("no", false),
  ("some", false),
  ("the", true),
  ("the charming", true),
  ("the two", true),
  ("our", true),
  ("those", true),
  ("all the", true),
  ("no", true),
  ("some", true),
  ("some of the", true),
  ("a few", true),
  ("a couple of", true),
  ("the king and his", true),
]

const nouns: List<(Text, Text)> = [
  ("guest", "guests"),
  ("child", "children"),
  ("drummer", "drummers"),
  ("ibis", "ibises"),
  ("witness", "witnesses"),
  ("sheep", "sheep"),
]

const descriptions: List<Text> = [
  "",
  " of honor",
  " under the trees",
  " bearing gifts",
  " helping friends",
  " carrying water",
  " everybody loves",
  " the birds love",
  " everybody has met",
  " i came with",
  " who just flew in",
  " whose shell is cracked",
  " with a drum and a flute",
  " like no one",
]

const other_phrases: List<(Text, Bool)> = [
  ("nobody", false),
  ("nobody but you", false),
  ("everybody", false),
  ("everybody except me", false),
  ("someone else", false),
  ("someone else's friends", true),
  ("whoever is hungry", false),
  ("whoever's hungry", false),
  ("whoever comes in", false),
  ("each of you", false),
  ("you", true),
  ("all of you", true),
  ("some of you", true),
  ("all but one", true),
  ("the hungry", true),
  ("the homeless", true),
  ("the king and queen", true),
  ("our guest and friend", false),
  ("the guest of honor and his wife", true),
  ("the number two", false),
]

pub fn samples() -> List<Sample> {
  var all = other_phrases.map(((text, is_plural)) => Sample { text, is_plural })
  for (opening, is_plural) in openings {
    for (one, several) in nouns {
      noun = if is_plural { several } else { one }
      for description in descriptions {
        all.push(Sample { text: "{opening} {noun}{description}", is_plural })
      }
    }
  }

  all
}
