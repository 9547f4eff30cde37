// A leading question offers the host a phrase to repeat. The host says it back from its own side,
// so "all of us" returns as "all of you".
import ./phrase { Phrase }

// The offered words begin at `at`, and are as many as the name's.
pub data Lead { at: Size, repeated: Phrase }

// What a personal word can become in the answer, with the likeliest first. Others stay as they are.
table answers_to(word: Str) -> Str {
  "i" or "me" or "we" or "us" => "you"
  "my" or "our"               => "your"
  "you"                       => "me i us we"
  "your"                      => "my our"
  "mine" or "ours"            => "yours"
  "yours"                     => "mine ours"
  "myself"                    => "yourself"
  "yourself"                  => "myself"
  "ourselves"                 => "yourselves"
  "yourselves"                => "ourselves"
  "i'm" or "we're"            => "you're"
  "you're"                    => "i'm we're"
  "i've" or "we've"           => "you've"
  "you've"                    => "i've we've"
  "i'll" or "we'll"           => "you'll"
  "you'll"                    => "i'll we'll"
  "i'd" or "we'd"             => "you'd"
  "you'd"                     => "i'd we'd"
  "am"                        => "are"
  "are"                       => "are am"
  else                        => word
}

// Finds words that would be repeated as the name, or failing that, the name itself.
pub fn find_lead(said: [Text], name: Phrase) -> Lead? {
  size = name.words.size
  var literal: Size? = none
  for at in 0..=said.size - size {
    offered = said[at..at + size]
    if is_repeated_as(offered, name) { return Lead { at, repeated: name } }
    if literal is none and offered == name.words { literal = at }
  }

  Lead { at: try literal, repeated: turned_around(name) }
}

fn is_repeated_as(offered: [Text], name: Phrase) -> Bool {
  every at, word in offered { answers_to(word).words().has(name.words[at]) }
}

// The phrase as the other side of a conversation would say it.
pub fn turned_around(offered: Phrase) -> Phrase {
  var repeated = List<Text>()
  for at, word in offered.words {
    is_inside = 0 < at < offered.words.size - 1
    repeated.push(match (repeated.last() else "", word[..]) {
      ("of", "you") => "us"
      (_, "you") if is_inside => "i"
      ("i", "are") => "am"
      else => answers_to(word).cut(' ').0
    })
  }

  Phrase { words: repeated }
}
