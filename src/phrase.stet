// Ordinary phrases for people, such as "nobody" or "the next guest". The hosts speak in them, and
// the player's name is one.
//
// A phrase is recognized by its small grammatical words, so its nouns and adjectives can be any.
// Only its number depends on knowing the noun.
import ./words { is_among }

pub data Phrase { words: List<Text> }

// Whom a phrase means in its ordinary sense.
pub type Sense = no_one | someone | one_or_more | everyone

pub type Number = singular | plural

const indefinites = "nobody everybody everyone somebody someone anybody anyone"
const pronouns = "{indefinites} whoever whoever's you me"

const determiners =
  "the a an any every each some no another my our your his her their this that these those"

const quantifiers = "all both most many several none one either neither whichever"
const relatives = "who who's whom whose which that whoever whoever's whichever"
const links = "of in at on with without from to for by beside behind near who whom that and or"
const places = "under over above below among around across outside inside after before here there"
const numbers = "two three four five six seven eight nine ten eleven twelve few many some rest"

const modals = "can cannot could may might must shall should will would ought"
const verbs = "am is are was were be been has have had do does did gets {modals}"

// As in "no one'll come". An 's isn't here, since "the king's guest" has one too.
const shortened_verbs = "ll d ve re m"

// Spelling doesn't give a noun's number: the ibis is one, and the hungry are many.
const regular_nouns = "guest friend stranger traveler visitor host bird creature tortoise one"
const other_singulars = "person child man woman princess goose each either neither"
const other_plurals = "people children folk men women geese you both several these those"

// For a phrase that is written in the program, in lower case.
pub fn of(text: Str) -> Phrase { Phrase { words: text.words().map(word => Text(word)) } }

// Whether a host could say these words to mean a person, and not notice that they are a name.
pub fn Phrase.is_ordinary(self) -> Bool {
  first = @words.first() else return false
  needs_more = is_among(first, determiners) or is_among(first, quantifiers)
  opens_well = is_among(first, pronouns) or (needs_more and @words.size > 1)
  opens_well and not @breaks_off() and not @is_sentence()
}

// Whether a clause such as "who is hungry" or "everybody has met" begins before this position.
fn Phrase.has_clause_before(self, end: Int) -> Bool {
  any at in 0..end {
    word = @words[at]
    if at == 0 {
      is_among(word, "whoever whoever's whichever")
    } else {
      is_subject = is_among(word, pronouns) or is_among(word, "i we they")
      is_among(word, relatives) or (is_subject and not is_among(@words[at - 1], links))
    }
  }
}

// Only a clause can end in a preposition or in "is", as "whoever comes in" does.
fn Phrase.breaks_off(self) -> Bool {
  last = @words.last() else return true
  if is_among(last, "the a an my our your every who whom that and or") { return true }
  (is_among(last, links) or last == "is") and not @has_clause_before(@words.size - 2)
}

// A verb makes a sentence of the words, unless it's in a clause.
fn Phrase.is_sentence(self) -> Bool {
  if @opens_with_pronoun_and_verb() { return true }
  parted = @with_verbs_apart()
  for at in 1..parted.words.size {
    if is_verb(parted.words[at], after: parted.words[at - 1]) {
      return not parted.has_clause_before(at)
    }
  }

  false
}

// "The one who'll eat" becomes "the one who 'll eat".
fn Phrase.with_verbs_apart(self) -> Phrase {
  var parted = List<Text>()
  for word in @words {
    if word.cut('\'') is (stem, some(ending)) and is_among(ending, shortened_verbs) {
      parted.append([stem, "'{ending}"])
    } else {
      parted.push(word)
    }
  }

  Phrase { words: parted }
}

fn is_verb(word: Str, after: Str) -> Bool {
  match (after, word) {
    // As in "the guest with nothing to do", "a would-be guest" and "the do-gooder".
    ("to" | "would", "be") | ("to", "do") | ("a" | "the", "would" | "do") => false
    else => is_among(word, verbs) or word.starts_with("'") or word.contains("n't")
  }
}

// After "nobody" or "someone else", a word with a verb's final s is taken for one. So are "need"
// and "dare", which may be nouns elsewhere.
fn Phrase.opens_with_pronoun_and_verb(self) -> Bool {
  [first, next, ..] = @words.filter(word => word != "else") else return false
  has_final_s = next.ends_with("s") and not ["ss", "us", "'s"].any(end => next.ends_with(end))
  is_among(first, indefinites) and (has_final_s or is_among(next, "need dare"))
}

// The word that the rest describes, such as "guest" in "the guest of honor" and in "the guest
// carrying water".
pub fn Phrase.head(self) -> Str {
  end = @head_at()
  for at in 2..end {
    if @words[at].ends_with("ing") { return @words[at - 1] }
  }

  @words[end]
}

// Where the noun is, if no participle comes after it.
fn Phrase.head_at(self) -> Int {
  require not @words.is_empty()

  if is_among(@words[0], pronouns) { return 0 }
  length = @words[1..].find_where(word => is_among(word, links)) else @words.size - 1

  // In "whichever guest asks", no small word comes between the noun and its verb.
  if @words[0] == "whichever" { return min(length, 1) }
  for at in 2..=length {
    if opens_description(@words[at]) { return at - 1 }
  }

  length
}

// After a noun, as in "the guest under the trees" or "the guest everybody loves".
fn opens_description(word: Str) -> Bool {
  is_among(word, places) or is_among(word, pronouns) or is_among(word, "whose which i we they")
}

// As in "the guest and his wife".
fn Phrase.joins_two(self) -> Bool {
  at = @words.find_where(word => is_among(word, links) or opens_description(word)) else return false
  next = @words.get(at + 1) else return false
  @words[at] == "and" and is_among(next, "the a an my our your his her their you me i")
}

// The number that its verb takes. Returns none unless the words leave no doubt.
pub fn Phrase.number(self) -> Number? {
  first = try @words.first()
  if @joins_two() { return :plural }

  // "Our guest and friend" is one person, but "the king and queen" and "someone's friends" aren't.
  if @words.any(word => is_among(word, "and or") or word.ends_with("'s")) { return none }
  if @words is ["all", "of", "you" | "us", ..] { return :plural }

  // Further in, the head may have been mistaken, as in "the guest helping friends".
  at = @head_at()
  has_determiner =
    is_among(first, determiners) or @words is ["whichever", ..] or @words is ["many", "a", ..]
  if at > 2 or (at > 0 and not has_determiner) { return none }
  if at < 2 and is_among(@words[at], numbers) { return :plural }
  number_of(@words[at])
}

fn number_of(noun: Str) -> Number? {
  if is_among(noun, other_plurals) { return :plural }
  if [pronouns, regular_nouns, other_singulars].any(list => is_among(noun, list)) {
    return :singular
  }

  if is_among(try noun.strip_suffix("s"), regular_nouns) { :plural } else { none }
}

pub fn Phrase.sense(self) -> Sense {
  first = @words.first() else return :no_one
  if @words.any(word => is_among(word, "but except")) { return :one_or_more }
  if is_among(first, "nobody no none neither not") { return :no_one }
  if is_among(first, "everybody everyone every each all") { return :everyone }
  if @number() == :singular { :someone } else { :one_or_more }
}

// The phrase written as a name, such as "All of You".
pub fn Phrase.title(self) -> Text {
  var parts = List<Text>()
  for at, word in @words {
    stays_small = at > 0 and is_among(word, "of the a an in at to")
    parts.push(if stays_small { word } else { words.capitalize(word) })
  }

  parts.join(" ")
}
