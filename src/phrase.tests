test "a phrase has a number" {
  expect of(each("all of you", "you", "our guests", "the rest of us", "those who wait")).number()
    == :plural
  expect of(each("each of you", "whoever asks", "the guest with wings")).number() == :singular
  expect of(each("the boss", "the sheep", "the king and queen")).number() is none
}

test "a phrase has an ordinary sense" {
  expect of(each("nobody", "no one", "none of you")).sense() == :no_one
  expect of(each("everybody", "all of you", "each guest")).sense() == :everyone
  expect of(each("the next guest", "whoever is hungry", "someone else")).sense() == :someone
}

expect of("all of you").title() == "All of You"
expect of("the next guest").title() == "The Next Guest"
