// What counts as a verb in a name. With no dictionary, the game knows only those that are listed
// here, and guesses at one that comes straight after a word such as "nobody".
import ./small_words { indefinites }
import ./words { is_among }

const modals = "can cannot could may might must shall should will would ought"
const helping_verbs = "am is are was were be been has have had do does did {modals}"

// This is no helping verb, but it's how the hosts say who has a thing, and it's never a noun.
const main_verbs = "gets"

// As in "no one'll come". An 's isn't here, since "the king's guest" has one too.
const shortened_verbs = "ll d ve re m"

// The words that come before the first verb, such as "the one who" in "the one who'll eat". Returns
// none if there is no verb. A name opens with a small word, so the search begins at the second.
pub fn words_before_first(said: [Text]) -> List<Text>? {
  after_pronoun = position_after_pronoun(said)
  for at in 1..said.size {
    word = said[at]
    if word.cut('\'') is (stem, some(ending)) and is_among(ending, shortened_verbs) {
      return said[..at] + [Text(stem)]
    }

    if is_verb(word, previous: said[at - 1], follows_pronoun: after_pronoun == at) {
      return copy said[..at]
    }
  }

  none
}

fn is_verb(word: Str, previous: Str, follows_pronoun: Bool) -> Bool {
  match (previous, word) {
    // As in "the guest with nothing to do", "a would-be guest" and "the do-gooder".
    ("to" | "would", "be") | ("to", "do") | ("a" | "the", "would" | "do") => false

    // As in "nobody knows" and "nobody need come". Elsewhere these may be nouns.
    _ if follows_pronoun and (has_verb_ending(word) or is_among(word, "need dare")) => true
    else => is_among(word, helping_verbs) or is_among(word, main_verbs) or word.contains("n't")
  }
}

// Where the next word is, if they open with one such as "nobody", or with "someone else".
fn position_after_pronoun(said: [Text]) -> Int? {
  if not is_among(try said.first(), indefinites) { return none }
  1 + try said[1..].find_where(word => word != "else")
}

// The s of "knows", and not that of "boss", "famous" or "else's".
fn has_verb_ending(word: Str) -> Bool {
  word.ends_with("s") and not ["ss", "us", "'s"].any(end => word.ends_with(end))
}
