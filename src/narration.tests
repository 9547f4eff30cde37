import ./english
import ./feast { Feast }
import ./phrase
import ./question { Question }
import ./reading { Reply }

// What Tortoise is told of one sentence at a fresh feast: as meant, as named, and what came of it.
fn told(name: Str, item: Item, who: Str) -> List<Text> {
  angle = sentence.burden_angle(item) else :owner
  reply = Reply { answer: sentence.compose(angle, :subject, item, phrase.of(who)) }
  var laid = Feast.new()
  readings = reading.settle_reply(edit laid, reply, [phrase.of(name)])
  asked = Question { bird: :weaver, item, angle }
  heard = Exchange {
    bird: :weaver,
    asked,
    is_led: false,
    is_careful: false,
    is_tipsy: false,
    reply,
    readings,
    reclaimed: [],
  }

  exchange(heard).lines()[2..].map(line => Text(line.trim()))
}

fn outcome_for_everybody(item: Item, who: Str) -> Text { told("everybody", item, who)[2] }

test outcome_for_everybody {
  :soup, "everybody"  => "> \"That's me!\" You take the pepper soup: 5 portions."
  :mat, "everybody"   => "> \"That's me!\" You spread yourself over the shady mat."
  :pots, "everybody"  => "> Every head turns to you. You now have to wash the pots."
  :honey, "everybody" => "> Every head turns to you. You are blamed for the missing honey."
  :soup, "someone"    => "> The birds are quicker than you, and a portion of the pepper soup is gone."
  :mat, "someone"     => "> A bird flutters down onto the shady mat, and stays there."
  :pots, "someone"    => "> The birds see to it."
  :honey, "someone"   => "> The birds shuffle their feet, and the matter is closed."
  :soup, "nobody"     => "> Nothing changes hands."
  :honey, "nobody"    => "> Nothing changes hands."
}

test "blame that was meant for no one lands on Nobody" {
  expect told("nobody", :calabash, "nobody") == [
    "As meant: No guest is at fault for the cracked calabash.",
    "As named: TORTOISE must answer for the cracked calabash.",
    "> Every head turns to you. You are blamed for the cracked calabash.",
  ]
}

test "a phrase for some of the guests isn't read as all of them, or none, or just one" {
  who = each("some of you", "nobody but you", "everybody except me", "the drummers")
  expect told("a stranger", :yam, who)[0]
    == "As meant: One or more of the guests are to eat the pounded yam."
}

test "whatever the phrase, its ordinary reading is true, and the birds act on it" {
  for sample in english.samples() {
    story = told("a stranger", :yam, sample.text)
    expect story[0].contains("No guest") == (sample.extent == :no_one)
    expect story[0].contains("Every guest") == (sample.extent == :all)
    expect not story[0].contains("One of the guests") or sample.extent == :one
    expect story[2].contains("Nothing changes hands") == (sample.extent == :no_one)
  }
}

test "a claim that fails says why" {
  (name, who, reason) = each(
    ("you", "you", "\"TORTOISE get the goat meat.\" No: a name can't take a plural verb."),
    ("you", "one of you", "Your name is only part of a longer phrase, where a name can't stand."),
    ("the goat", "nobody", "The words of your name are there, but they don't say who."),
    ("no one", "nobody", "The same. Your name isn't in it."),
  )
  expect told(name, :goat, who)[1] == "As named: {reason}"
}

test verdict {
  0, :hard_fall => "They will tell this story to children, as a warning."
  0, :flight    => "A model guest, and a hungry one."
  9, :soft_fall => "A snack, by a trickster's standards."
  10, :flight   => "A full belly, and a tale worth telling."
  18, :flight   => "The birds will be arguing about grammar for years."
  24, :flight   => "They say the feast was for everybody, and everybody agrees that it was you."
}
