// Judges whether words are a phrase for a person, and so can be a name. It goes by their small
// grammatical words, so the nouns and adjectives can be any.
import ./phrase { Phrase }
import ./small_words { determiners, links, pronouns }
import ./verb
import ./words { is_among }

// Whether a host could say these words to mean a person, and not notice that they are a name.
pub fn is_ordinary(name: Phrase) -> Bool {
  opens_well(name.words) and not breaks_off(name.words) and not is_sentence(name.words)
}

const quantifiers = "all both most many several none one either neither whichever"

// Only a pronoun can be a name by itself.
fn opens_well(said: [Text]) -> Bool {
  first = said.first() else return false
  needs_more = is_among(first, determiners) or is_among(first, quantifiers)
  is_among(first, pronouns) or (needs_more and said.size > 1)
}

// Only a clause can end in a preposition or in "is", as "whoever comes in" does.
fn breaks_off(said: [Text]) -> Bool {
  [.., _, last] = said else return false
  if is_among(last, "the a an my our your every who whom that and or") { return true }
  (is_among(last, links) or last == "is") and not has_clause(said[..said.size - 2])
}

const relatives = "who who's whom whose which that whoever whoever's whichever"

// Whether a clause such as "who is hungry" or "everybody has met" begins in these opening words.
fn has_clause(opening: [Text]) -> Bool {
  any at, word in opening {
    if at == 0 {
      is_among(word, "whoever whoever's whichever")
    } else {
      is_subject = is_among(word, pronouns) or is_among(word, "i we they")
      is_among(word, relatives) or (is_subject and not is_among(opening[at - 1], links))
    }
  }
}

// A verb makes a sentence of the words, unless it's in a clause.
fn is_sentence(said: [Text]) -> Bool {
  verb.words_before_first(said) is some(opening) and not has_clause(opening)
}
