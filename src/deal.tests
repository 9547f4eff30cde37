import ./phrase
import ./sentence { Angle }

// A bird's answers to the six questions about prizes, and then to those about chores and blame.
fn answers(dealt: Deal, bird: Bird) -> List<Text> {
  Angle.all.map(angle => dealt.habits.answer(bird, angle)?.words.join(" ") else "")
}

test "a season's first feast is the seed's own" (seed: Int) {
  expect in_season(seed, 1) == from_seed(seed)
}

test "at a later feast, a bird only reorders its answers about prizes" (seed: Int) {
  for number in [2, 3] {
    dealt = in_season(seed, number)
    expect dealt == in_season(seed, number)
    for bird in Bird.all {
      (usual, now) = (answers(from_seed(seed), bird), answers(dealt, bird))
      expect now[..6].sorted() == usual[..6].sorted() and now[6..] == usual[6..]
    }
  }
}

test "each name that the opening offers can win in three ways at every feast" {
  number = each(1..=3)
  for seed in 0..100 {
    dealt = in_season(seed, number)
    for text in ["nobody", "everybody", "all of you", "the next guest", "whoever is hungry"] {
      name = phrase.of(text)
      winning = Angle.all[..6].count(angle => {
        Bird.all.any(bird => {
          dealt.habits.answer(bird, angle) is some(who)
            and sentence.compose(angle, bird.position, :yam, who).fit(name) == :stands
        })
      })

      expect winning >= 3
    }
  }
}

test "any answer can move to any question, and the two later feasts differ" {
  deals = List.filled_by(100, seed => (in_season(seed, 2), in_season(seed, 3)))
  expect deals.all(((second, third)) => second.habits != third.habits)
  for bird in Bird.all {
    for answer in answers(from_seed(0), bird)[..6] {
      for at in 0..6 {
        expect deals.any(((second, _)) => answers(second, bird)[at] == answer)
      }
    }
  }
}
