// The birds who give the feast, and how each of them talks.
import random
import ./name_grammar
import ./phrase { Phrase }
import ./sentence { Angle, Position, prize_angles }

// `position` is where the bird likes to put the person in a sentence. One that `can_be_led` repeats
// the phrase in a leading question.
pub table Bird | label: Str | position: Position | can_be_led: Bool | manner: Str {
  eagle        | "Eagle"    | :object            | false            | "makes speeches to the whole company"
  hornbill     | "Hornbill" | :subject           | false            | "begrudges everything"
  weaver       | "Weaver"   | :subject           | true             | "keeps an orderly line"
  dove         | "Dove"     | :object            | true             | "can't bear to see a guest go without"
  parrot       | "Parrot"   | :subject           | true             | "repeats whichever phrase was spoken last"
}

// The phrase that comes to a bird by itself, unless its habits have been shuffled. The player's
// puzzle is to find their name in here.
table usual_words(bird: Bird, angle: Angle) -> Str? {
  :eagle    | :owner or :spare or :merit or :duty      => "all of you"
  :eagle    | :order or :promise                       => "the guest of honor"
  :eagle    | :permission                              => "everybody"
  :eagle    | :fault                                   => "someone else"
  :hornbill | :permission or :spare or :merit          => "nobody"
  :hornbill | :owner or :order or :promise or :duty    => "someone else"
  :hornbill | :fault                                   => "everybody"
  :weaver   | :owner or :order or :permission or :duty => "the next guest"
  :weaver   | :spare or :fault                         => "whoever is hungry"
  :weaver   | :promise                                 => "nobody"
  :weaver   | :merit                                   => "the guest of honor"
  :dove     | :owner or :merit                         => "everybody"
  :dove     | :permission or :order or :spare          => "whoever is hungry"
  :dove     | :promise                                 => "all of you"
  :dove     | :duty or :fault                          => "nobody"
  :parrot   | _                                        => none
}

pub fn Bird.habit(self, angle: Angle) -> Phrase? { phrase.of(try usual_words(self, angle)) }

// How the birds answer at one feast. Where `moved` has another angle, a bird gives the answer that
// it usually gives to that one.
pub type Habits { moved: Map<(Bird, Angle), Angle> = Map() }

pub fn Habits.usual() -> Habits { Habits {} }

pub fn Habits.answer(self, bird: Bird, angle: Angle) -> Phrase? {
  bird.habit(@moved.get((bird, angle)) else angle)
}

// The names that the story's opening offers.
const offered_names: List<Text> = [
  "nobody",
  "everybody",
  "all of you",
  "the next guest",
  "whoever is hungry",
]

// Shuffles each bird's answers about prizes. It starts again if two birds' answers fall on the same
// question, and so leave an offered name fewer than three ways to win.
pub fn Habits.shuffled(edit rng: random.Rng) -> Habits {
  loop {
    var habits = Habits {}
    for bird in Bird.all {
      var sources = copy prize_angles
      rng.shuffle(edit sources)
      for at, angle in prize_angles { habits.moved[(bird, angle)] = sources[at] }
    }

    if offered_names.all(name => habits.ways_to_hear(phrase.of(name)) >= 3) { return habits }
  }
}

// How many questions about prizes some bird answers with the name.
fn Habits.ways_to_hear(self, name: Phrase) -> Int {
  prize_angles.count(angle => Bird.all.any(bird => @answer(bird, angle) == name))
}

test "every habit is a phrase that the player could take as a name" {
  bird = each(Bird.all)
  if bird.habit(each(Angle.all)) is some(who) {
    expect name_grammar.is_ordinary(who)
  } else {
    expect bird == :parrot
  }
}
