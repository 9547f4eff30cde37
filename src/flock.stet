// How each bird feels about Tortoise.
import ./hosts { Bird }

pub const wary_at = 4
pub const suspicious_at = 7

pub type Mood = trusting | wary | suspicious

pub data Attitude { wariness: Size = 0 }

pub fn Attitude.mood(self) -> Mood {
  if @wariness >= suspicious_at {
    :suspicious
  } else if @wariness >= wary_at {
    :wary
  } else {
    :trusting
  }
}

const bird_count = Bird.all.size

pub type Flock { attitudes: [Attitude; bird_count] = [Attitude {}; bird_count] }

pub fn Flock.new() -> Flock { Flock {} }

pub fn Flock.of(self, bird: Bird) -> Attitude { @attitudes[Int(bird)] }

pub fn Flock.alarm(edit self, bird: Bird, amount: Size) { @attitudes[Int(bird)].wariness += amount }

// A bird can't be calmer than it was at the start.
pub fn Flock.calm(edit self, bird: Bird, amount: Size) {
  edit attitude = @attitudes[Int(bird)]
  attitude.wariness = max(attitude.wariness - amount, 0)
}

test "a bird grows wary, and then suspicious" {
  var birds = Flock.new(), moods = List<Mood>()
  for amount in [3, 1, 2, 1] {
    birds.alarm(:dove, amount)
    moods.push(birds.of(:dove).mood())
  }

  expect moods == [:trusting, :wary, :wary, :suspicious]
  expect birds.of(:eagle).mood() == :trusting
}
