// Judges whether words are a phrase for a person, and so can be a name. It goes by their small
// grammatical words, so the nouns and adjectives can be any.
import ./phrase { Phrase }
import ./small_words { determiners, indefinites, links, pronouns }
import ./words { is_among }

// Whether a host could say these words to mean a person, and not notice that they are a name.
pub fn is_ordinary(name: Phrase) -> Bool {
  opens_well(name.words) and not breaks_off(name.words) and not is_sentence(name.words)
}

const quantifiers = "all both most many several none one either neither whichever"

// Only a pronoun can be a name by itself.
fn opens_well(said: [Text]) -> Bool {
  first = said.first() else return false
  needs_more = is_among(first, determiners) or is_among(first, quantifiers)
  is_among(first, pronouns) or (needs_more and said.size > 1)
}

// Only a clause can end in a preposition or in "is", as "whoever comes in" does.
fn breaks_off(said: [Text]) -> Bool {
  [.., _, last] = said else return false
  if is_among(last, "the a an my our your every who whom that and or") { return true }
  (is_among(last, links) or last == "is") and not has_clause(said[..said.size - 2])
}

const relatives = "who who's whom whose which that whoever whoever's whichever"

// Whether a clause such as "who is hungry" or "everybody has met" begins in these opening words.
fn has_clause(opening: [Text]) -> Bool {
  any at, word in opening {
    if at == 0 {
      is_among(word, "whoever whoever's whichever")
    } else {
      is_subject = is_among(word, pronouns) or is_among(word, "i we they")
      is_among(word, relatives) or (is_subject and not is_among(opening[at - 1], links))
    }
  }
}

// A verb makes a sentence of the words, unless it's in a clause.
fn is_sentence(said: [Text]) -> Bool {
  if opens_with_pronoun_and_verb(said) { return true }
  parted = with_verbs_apart(said)
  for at in 1..parted.size {
    if is_verb(parted[at], after: parted[at - 1]) { return not has_clause(parted[..at]) }
  }

  false
}

// As in "no one'll come". An 's isn't here, since "the king's guest" has one too.
const shortened_verbs = "ll d ve re m"

// "The one who'll eat" becomes "the one who 'll eat".
fn with_verbs_apart(said: [Text]) -> List<Text> {
  var parted = List<Text>()
  for word in said {
    if word.cut('\'') is (stem, some(ending)) and is_among(ending, shortened_verbs) {
      parted.append([stem, "'{ending}"])
    } else {
      parted.push(word)
    }
  }

  parted
}

const modals = "can cannot could may might must shall should will would ought"
const verbs = "am is are was were be been has have had do does did gets {modals}"

fn is_verb(word: Str, after: Str) -> Bool {
  match (after, word) {
    // As in "the guest with nothing to do", "a would-be guest" and "the do-gooder".
    ("to" | "would", "be") | ("to", "do") | ("a" | "the", "would" | "do") => false
    else => is_among(word, verbs) or word.starts_with("'") or word.contains("n't")
  }
}

// After "nobody" or "someone else", a word with a verb's final s is taken for one. So are "need"
// and "dare", which may be nouns elsewhere.
fn opens_with_pronoun_and_verb(said: [Text]) -> Bool {
  [first, next, ..] = said.filter(word => word != "else") else return false
  has_final_s = next.ends_with("s") and not ["ss", "us", "'s"].any(end => next.ends_with(end))
  is_among(first, indefinites) and (has_final_s or is_among(next, "need dare"))
}
