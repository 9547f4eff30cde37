// Phrases for people, built from parts whose grammar is written out by hand. Tests know what is
// true of each one without asking the game.

// How many of the people who fit the description a phrase means.
pub type Extent = no_one | one | several | all

pub data Sample { text: Text, is_plural: Bool, extent: Extent }

// The words before a noun, whether the noun is plural, and how many they mean.
const openings: List<(Text, Bool, Extent)> = [
  ("the", false, :one),
  ("the next", false, :one),
  ("the very hungry", false, :one),
  ("a weary", false, :one),
  ("our", false, :one),
  ("every", false, :all),
  ("no", false, :no_one),
  ("some", false, :one),
  ("the", true, :several),
  ("the charming", true, :several),
  ("the two", true, :several),
  ("our", true, :several),
  ("those", true, :several),
  ("all the", true, :all),
  ("no", true, :no_one),
  ("some", true, :several),
  ("some of the", true, :several),
  ("a few", true, :several),
  ("a couple of", true, :several),
  ("the king and his", true, :several),
]

const nouns: List<(Text, Text)> = [
  ("guest", "guests"),
  ("child", "children"),
  ("drummer", "drummers"),
  ("ibis", "ibises"),
  ("witness", "witnesses"),
  ("sheep", "sheep"),
]

const descriptions: List<Text> = [
  "",
  " of honor",
  " under the trees",
  " bearing gifts",
  " helping friends",
  " carrying water",
  " everybody loves",
  " the birds love",
  " everybody has met",
  " i came with",
  " who just flew in",
  " whose shell is cracked",
  " with a drum and a flute",
  " like no one",
]

const other_phrases: List<(Text, Bool, Extent)> = [
  ("nobody", false, :no_one),
  ("nobody but you", false, :one),
  ("everybody", false, :all),
  ("everybody except me", false, :several),
  ("someone else", false, :one),
  ("someone else's friends", true, :several),
  ("whoever is hungry", false, :one),
  ("whoever's hungry", false, :one),
  ("whoever comes in", false, :one),
  ("each of you", false, :all),
  ("you", true, :several),
  ("all of you", true, :all),
  ("some of you", true, :several),
  ("all but one", true, :several),
  ("whoever it is", false, :one),
  ("someone famous", false, :one),
  ("their guest", false, :one),
  ("the hungry", true, :several),
  ("the homeless", true, :several),
  ("the king and queen", true, :several),
  ("our guest and friend", false, :one),
  ("the guest of honor and his wife", true, :several),
  ("the number two", false, :one),
]

pub fn samples() -> List<Sample> {
  var all = other_phrases.map(((text, is_plural, extent)) => Sample { text, is_plural, extent })
  for (opening, is_plural, extent) in openings {
    for (one, several) in nouns {
      noun = if is_plural { several } else { one }
      for description in descriptions {
        all.push(Sample { text: "{opening} {noun}{description}", is_plural, extent })
      }
    }
  }

  all
}
