// How each bird feels about Tortoise, and how many of its feathers he still wears.
import ./hosts { Bird }

pub const wary_at = 4
pub const suspicious_at = 7

pub type Mood = trusting | wary | suspicious

pub const feathers_lent = 2

pub type Feathers = Int where 0 <= it <= feathers_lent

pub data Attitude { wariness: Size = 0, feathers: Feathers = feathers_lent }

pub fn Attitude.mood(self) -> Mood {
  if @wariness >= suspicious_at {
    :suspicious
  } else if @wariness >= wary_at {
    :wary
  } else {
    :trusting
  }
}

const bird_count = Bird.all.size

pub type Flock { attitudes: [Attitude; bird_count] = [Attitude {}; bird_count] }
  // A bird takes back one feather at a time, and only when it's suspicious.
  claim every method {
    every at in 0..bird_count {
      @attitudes[at].feathers == old @attitudes[at].feathers
        or (@attitudes[at].feathers == old @attitudes[at].feathers - 1
          and @attitudes[at].wariness >= suspicious_at)
    }
  }

// No feather is lent again, and only a bird that has become suspicious has taken any back.
pub spec fn reclaims_fairly(was: Flock, now: Flock) -> Bool {
  every bird: Bird {
    now.of(bird).feathers == was.of(bird).feathers
      or (now.of(bird).feathers < was.of(bird).feathers and now.of(bird).wariness >= suspicious_at)
  }
}

pub fn Flock.new() -> Flock { Flock {} }

pub fn Flock.of(self, bird: Bird) -> Attitude { @attitudes[Int(bird)] }

// The birds as they begin the next feast, after Tortoise was blamed for this many mishaps.
pub fn Flock.with_grudges(self, mishaps: Size) -> Flock {
  claim every bird: Bird { result.of(bird).wariness == @of(bird).wariness / 2 + mishaps }
  claim every bird: Bird { result.of(bird).feathers == @of(bird).feathers }

  var attitudes = @attitudes
  for edit attitude in attitudes { attitude.wariness = attitude.wariness / 2 + mishaps }
  Flock { attitudes }
}

// How many feathers Tortoise still has.
pub fn Flock.feathers(self) -> Int { @attitudes.sum(attitude => attitude.feathers) }

// Any alarm that leaves a bird suspicious costs one of its feathers. Returns whether this one did.
pub fn Flock.alarm(edit self, bird: Bird, amount: Size) -> Bool {
  claim @of(bird).wariness == (old self).of(bird).wariness + amount
  claim @of(bird).feathers == (old self).of(bird).feathers - Int(result)
  claim result
    == (amount > 0 and @of(bird).wariness >= suspicious_at and (old self).of(bird).feathers > 0)
  claim every other: Bird { other == bird or @of(other) == (old self).of(other) }

  edit attitude = @attitudes[Int(bird)]
  attitude.wariness += amount
  if amount == 0 or attitude.mood() != :suspicious or attitude.feathers == 0 { return false }
  attitude.feathers -= 1
  true
}

// Wariness stops at 0, so a bird that arrived with a grudge can end up calmer than it came.
pub fn Flock.calm(edit self, bird: Bird, amount: Size) {
  edit attitude = @attitudes[Int(bird)]
  attitude.wariness = max(attitude.wariness - amount, 0)
}

test "a bird grows wary, and then suspicious" {
  var birds = Flock.new(), moods = List<Mood>()
  for amount in [3, 1, 2, 1] {
    _ = birds.alarm(:dove, amount)
    moods.push(birds.of(:dove).mood())
  }

  expect moods == [:trusting, :wary, :wary, :suspicious]
  expect birds.of(:eagle).mood() == :trusting
}

test "each alarm costs a suspicious bird's feather, until it has both back" {
  var birds = Flock.new()
  expect [6, 1, 0, 5, 1].map(amount => birds.alarm(:dove, amount))
    == [false, true, false, true, false]
  expect birds.feathers() == 8
}

test "a grudge can make a bird suspicious, but costs no feather and returns none" {
  var birds = Flock.new()
  _ = birds.alarm(:dove, 11)
  later = birds.with_grudges(2)
  expect later.of(:dove) == Attitude { wariness: 7, feathers: 1 }
  expect later.of(:eagle) == Attitude { wariness: 2, feathers: 2 }
}
