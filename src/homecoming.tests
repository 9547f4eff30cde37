import ./hosts { Bird }

test "the fourth lost feather means a fall, and Parrot decides how hard" {
  var birds = Flock.new()
  for bird in [Bird.eagle, :eagle, :dove] { _ = birds.alarm(bird, flock.suspicious_at) }
  expect landing(birds) == :flight
  _ = birds.alarm(:parrot, flock.suspicious_at)
  expect landing(birds) == :hard_fall
  birds.calm(:parrot, 1)
  expect landing(birds) == :soft_fall
}

test "only prizes that are kept score" {
  var laid = Feast.new()
  for item in [Item.yam, :stool, :pots, :honey] { _ = laid.award_tortoise(item) }
  laid.spend(:yam)
  expect Landing.all.map(landed => score(laid, landed)) == [9, 4, 0]
}
