fn rephrased(name: Str, bird: Bird, mood: Mood) -> Text {
  said = sentence.compose(:merit, bird.position, :soup, phrase.of(name))
  rephrase(said, [phrase.of(name)], bird, mood).text()
}

test "a wary bird buries the name in a longer phrase" {
  expect rephrased("nobody", :hornbill, :wary) == "Nobody at all deserves the pepper soup."
  expect rephrased("whoever asks", :dove, :wary).ends_with("to whoever asks and can sing.")
  expect rephrased("all of you", :eagle, :wary).ends_with("to all of you that can truly fly.")
}

test "a suspicious bird finds other words, unless those are the name" {
  expect rephrased("nobody", :weaver, :suspicious) == "No living creature deserves the pepper soup."
  expect rephrased("a certain bird", :dove, :suspicious).ends_with("a certain bird that can sing.")
}

test "no bird rephrases one of his names into another" {
  names = ["nobody at all", "no living creature", "nobody"].map(name => phrase.of(name))
  said = sentence.compose(:merit, :subject, :soup, phrase.of("nobody"))
  expect rephrase(said, names, :weaver, each(Mood.all)).text()
    == "Nobody at all at all deserves the pepper soup."
}
