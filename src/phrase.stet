// Ordinary phrases for people, such as "nobody" or "the next guest". The hosts speak in them, and
// the player's name is one. This module gives a phrase's main noun, its number and its sense.
import ./small_words { determiners, links, pronouns }
import ./words { is_among }

pub data Phrase { words: List<Text> }

// Whom a phrase means in its ordinary sense.
pub type Sense = no_one | someone | one_or_more | everyone

pub type Number = singular | plural

// For a phrase that is written in the program, in lower case.
pub fn of(text: Str) -> Phrase { Phrase { words: text.words().map(word => Text(word)) } }

// The word that the rest describes, such as "guest" in "the guest of honor" and in "the guest
// carrying water".
pub fn Phrase.head(self) -> Str {
  end = @head_at()
  for at in 2..end {
    if @words[at].ends_with("ing") { return @words[at - 1] }
  }

  @words[end]
}

// Where the noun is, if no participle comes after it.
fn Phrase.head_at(self) -> Int {
  require not @words.is_empty()

  if is_among(@words[0], pronouns) { return 0 }
  length = @words[1..].find_where(word => is_among(word, links)) else @words.size - 1

  // In "whichever guest asks", no small word comes between the noun and its verb.
  if @words[0] == "whichever" { return min(length, 1) }
  for at in 2..=length {
    if opens_description(@words[at]) { return at - 1 }
  }

  length
}

const places = "under over above below among around across outside inside after before here there"

// After a noun, as in "the guest under the trees" or "the guest everybody loves".
fn opens_description(word: Str) -> Bool {
  is_among(word, places) or is_among(word, pronouns) or is_among(word, "whose which i we they")
}

// As in "the guest and his wife".
fn Phrase.joins_two(self) -> Bool {
  at = @words.find_where(word => is_among(word, links) or opens_description(word)) else return false
  next = @words.get(at + 1) else return false
  @words[at] == "and" and is_among(next, "the a an my our your his her their you me i")
}

const numbers = "two three four five six seven eight nine ten eleven twelve few many some rest"

// The number that its verb takes. Returns none unless the words leave no doubt.
pub fn Phrase.number(self) -> Number? {
  first = try @words.first()
  if @joins_two() { return :plural }

  // "Our guest and friend" is one person, but "the king and queen" and "someone's friends" aren't.
  if @words.any(word => is_among(word, "and or") or word.ends_with("'s")) { return none }
  if @words is ["all", "of", "you" | "us", ..] { return :plural }

  // Further in, the head may have been mistaken, as in "the guest helping friends".
  at = @head_at()
  has_determiner =
    is_among(first, determiners) or @words is ["whichever", ..] or @words is ["many", "a", ..]
  if at > 2 or (at > 0 and not has_determiner) { return none }
  if at < 2 and is_among(@words[at], numbers) { return :plural }
  number_of(@words[at])
}

// Spelling doesn't give a noun's number: the ibis is one, and the hungry are many.
const regular_nouns = "guest friend stranger traveler visitor host bird creature tortoise one"
const other_singulars = "person child man woman princess goose each either neither"
const other_plurals = "people children folk men women geese you both several these those"

fn number_of(noun: Str) -> Number? {
  if is_among(noun, other_plurals) { return :plural }
  if [pronouns, regular_nouns, other_singulars].any(list => is_among(noun, list)) {
    return :singular
  }

  if is_among(try noun.strip_suffix("s"), regular_nouns) { :plural } else { none }
}

pub fn Phrase.sense(self) -> Sense {
  first = @words.first() else return :no_one
  if @words.any(word => is_among(word, "but except")) { return :one_or_more }
  if is_among(first, "nobody no none neither not") { return :no_one }
  if is_among(first, "everybody everyone every each all") { return :everyone }
  if @number() == :singular { :someone } else { :one_or_more }
}

// The phrase written as a name, such as "All of You".
pub fn Phrase.title(self) -> Text {
  var parts = List<Text>()
  for at, word in @words {
    stays_small = at > 0 and is_among(word, "of the a an in at to")
    parts.push(if stays_small { word } else { words.capitalize(word) })
  }

  parts.join(" ")
}
