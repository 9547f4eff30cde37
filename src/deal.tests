import ./phrase
import ./sentence { Angle, prize_angles }

fn answer(dealt: Deal, bird: Bird, angle: Angle) -> Text {
  dealt.habits.answer(bird, angle)?.words.join(" ") else ""
}

fn prize_answers(dealt: Deal, bird: Bird) -> List<Text> {
  prize_angles.map(angle => answer(dealt, bird, angle))
}

test "a season's first feast is the seed's own" (seed: Int) {
  expect in_season(seed, 1) == from_seed(seed)
}

test "at a later feast, a bird only reorders its answers about prizes" (seed: Int) {
  usual = from_seed(seed)
  for number in [2, 3] {
    dealt = in_season(seed, number)
    expect dealt == in_season(seed, number)
    for bird in Bird.all {
      expect prize_answers(dealt, bird).sorted() == prize_answers(usual, bird).sorted()
      for angle in [Angle.duty, :fault] {
        expect answer(dealt, bird, angle) == answer(usual, bird, angle)
      }
    }
  }
}

test "each name that the opening offers can win in three ways at every feast" {
  number = each(1..=3)
  for seed in 0..100 {
    dealt = in_season(seed, number)
    for text in ["nobody", "everybody", "all of you", "the next guest", "whoever is hungry"] {
      name = phrase.of(text)
      winning = prize_angles.count(angle => {
        Bird.all.any(bird => {
          dealt.habits.answer(bird, angle) is some(who)
            and sentence.compose(angle, bird.position, :yam, who).fit(name) == :stands
        })
      })

      expect winning >= 3
    }
  }
}

test "any answer can move to any question, and the two later feasts differ" {
  deals = List.filled_by(100, seed => (in_season(seed, 2), in_season(seed, 3)))
  expect deals.all(((second, third)) => second.habits != third.habits)
  for bird in Bird.all {
    for usual in prize_answers(from_seed(0), bird) {
      for angle in prize_angles {
        expect deals.any(((second, _)) => answer(second, bird, angle) == usual)
      }
    }
  }
}
