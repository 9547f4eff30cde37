fn settle_for_nobody(edit laid: Feast, item: Item, who: Str) -> Size {
  said = sentence.compose(:owner, :object, item, phrase.of(who))
  settle(edit laid, said, [phrase.of("nobody")]).portions
}

test "the name takes all, the birds take one, and a refusal awards nothing" {
  var laid = Feast.new()
  expect settle_for_nobody(edit laid, :yam, "no one") == 0
  expect settle_for_nobody(edit laid, :yam, "everybody") == 1
  expect settle_for_nobody(edit laid, :yam, "nobody") == 5
  expect settle_for_nobody(edit laid, :yam, "nobody") == 0
  expect laid.won(:yam) == 5
}
