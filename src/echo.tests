fn repeated(line: Str, name: Str) -> Text? {
  find_lead(phrase.of(line).words, phrase.of(name))?.repeated.words.join(" ")
}

test "a host repeats the name if it's offered word for word" {
  expect repeated("is it for a weary traveler", "a weary traveler") == "a weary traveler"
  expect repeated("is it for a traveler", "a weary traveler") is none
  expect repeated("", "nobody") is none
}

test "a host answers from its own side" {
  expect repeated("is it for all of us", "all of you") == "all of you"
  expect repeated("is it for all of you", "all of you") == "all of us"
  expect repeated("is it for you", "me") == "me"
  expect repeated("is it for me", "me") == "you"
  expect repeated("is it for your best friend", "my best friend") == "my best friend"
  expect repeated("is it for a friend of yours", "a friend of mine") == "a friend of mine"
  expect repeated("is it for whoever you are with", "whoever you are with") == "whoever i am with"
}

test "turning a name around gives words that come back as the name" {
  name =
    phrase.of(each("me", "you", "one of us", "all of you", "my friend", "whoever you are with"))
  expect find_lead(turned_around(name).words, name)?.repeated == name
}

test "every form of the first person comes back in the second, and the other way about" {
  (first, second) = each(
    ("i", "you"),
    ("me", "you"),
    ("we", "you"),
    ("us", "you"),
    ("my", "your"),
    ("our", "your"),
    ("mine", "yours"),
    ("ours", "yours"),
    ("myself", "yourself"),
    ("ourselves", "yourselves"),
    ("i'm", "you're"),
    ("we're", "you're"),
    ("i've", "you've"),
    ("we've", "you've"),
    ("i'll", "you'll"),
    ("we'll", "you'll"),
    ("i'd", "you'd"),
    ("we'd", "you'd"),
  )
  for (offer, name) in [(first, second), (second, first)] {
    expect repeated("is it for {offer}", name) == name
    expect repeated("is it for {name}", name) != name
  }
}
