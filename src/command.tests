fn meant(line: Str) -> Command { read(line, phrase.of("nobody")) }

test "a command is known by its first word" {
  expect meant("Give Dove some yam") == :share(:yam, :dove)
  expect meant(each("share the soup", "give Dove")) fails Incomplete.share_with_whom
  expect meant("work") == :work(none)
  expect meant("Leave.") == :leave
  expect meant("listen to Eagle") == :listen(:eagle)
  expect meant(each("help?", "?", "")) == :help
  expect meant("sweep") == :work(:floor)
}

test "a question mark makes a question" {
  expect meant("Share the soup with whom, Dove?") is :ask(_)
}
