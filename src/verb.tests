fn before_verb(line: Str) -> Text? { words_before_first(words.split(line))?.join(" ") }

test before_verb {
  "The guest is late"           => "the guest"
  "The guest gets it"           => "the guest"
  "The guest didn't come"       => "the guest"
  "The one who'll eat"          => "the one who"
  "Someone else knows"          => "someone else"
  "Nobody need come"            => "nobody"
  "Someone else's friends"      => none
  "Someone famous"              => none
  "A friend in need"            => none
  "The guest with little to do" => none
}
