import ./sentence

fn meant(line: Str) -> Command { read(line, phrase.of("nobody")) }

test "a command is known by its first word" {
  expect meant("Give Dove some yam") == :share(:yam, :dove)
  expect meant(each("share the soup", "give Dove")) fails Mistake.share_with_whom
  expect meant("work") == :work(none)
  expect meant("Leave.") == :leave
  expect meant("listen to Eagle") == :listen(:eagle)
  expect meant(each("help?", "?", "")) == :help
  expect meant("sweep") == :work(:floor)
}

test "a question mark makes a question" {
  expect meant("Share the soup with whom, Dove?") is :ask(_)
}

test "each other word for a command does the same" {
  expect meant(each("quit", "exit")) == :quit
  expect meant(each("table", "look")) == :see_table
  expect meant(each("hosts", "birds")) == :see_hosts
  expect meant("wash") == :work(:pots) and meant("fetch the water") == :work(:water)
}

test "quit and exit end a season, and no other way of leaving does" {
  line = each("quit", "EXIT.", "quit?")
  expect is_quit(words.split(line)) and meant(line) == :quit
  other = each("leave", "", "quit the soup, Dove")
  expect not is_quit(words.split(other)) and understood(other) != :quit
}

test "a line that only begins with a word for leaving doesn't end the feast" {
  expect meant("Leave the soup for me, Dove") is :ask(_)
}

test "a question goes to the host who is called, and not to one it mentions" {
  expect meant("Is Eagle saving the fish, Dove?") is :ask(Question { bird: some(:dove), .. })
}

test "any host can be called at the start, the middle or the end of a question about another" {
  (called, other) = (each(Bird.all), each(Bird.all))
  line = each(
    "{called.label}, is {other.label} saving the fish?",
    "Dear {called.label}! Is {other.label} saving the fish?",
    "Is {other.label}, {called.label}, saving the fish?",
    "Is {other.label} saving the fish, {called.label}?",
    "Is {other.label} saving the fish? {called.label}?",
    "{called.label} is {other.label} saving the fish",
  )
  expect meant(line) == :ask(Question { bird: called, item: :fish, angle: :promise })
}

test "asking for food doesn't give it away, and getting a host's ear isn't eavesdropping" {
  expect meant("Give me more yam, Dove")
    == :ask(Question { bird: :dove, item: :yam, angle: :spare })
  expect meant("Listen, Hornbill, may I have the fish") == meant("Hornbill, may I have the fish?")
}

// None if the line isn't understood.
fn understood(line: Str) -> Command? {
  meant(line) catch _ { none }
}

test "a request to a host means the same without its question mark" {
  (host, item) = (each(Bird.all).label, each(Item.all))
  asks = sentence.fill((sentence.burden_angle(item) else :merit).asks, item)
  for line in [
    "Give me {item.label}, {host}",
    "Give us the rest of {item.label}, {host}",
    "Give {item.label} to me, {host}",
    "Share {item.label} with me, {host}",
    "Listen, {host}, {asks}",
    "Listen to me, {host}, {asks}",
  ] {
    expect understood(line) == understood("{line}?")
  }
}
