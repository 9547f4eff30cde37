import ./sentence { prize_angles }

fn understood(line: Str) -> Question { read(words.split(line), phrase.of("the next guest")) }

test "a question has a host, an item and an angle" {
  expect understood("Hornbill, may I have the soup?")
    == Question { bird: :hornbill, item: :soup, angle: :permission }
  expect understood("who is the palm wine for")
    == Question { bird: none, item: :wine, angle: :owner }
  expect understood("Is that carved seat taken?").item == :stool
  expect understood("Is the seat on the mat taken?").item == :mat
  expect understood("Dove, is Eagle saving the fish?").bird == :dove
}

test "each angle can be asked in several ways" {
  (line, angle) = each(
    ("Whose is the goat meat?", Angle.owner),
    ("Can you tell me who gets the yam?", Angle.owner),
    ("Am I allowed on the mat?", Angle.permission),
    ("May I ask who may drink the wine?", Angle.permission),
    ("Whose turn is it for the fish?", Angle.order),
    ("Can I have the leftover soup?", Angle.spare),
    ("Is anybody sitting on the stool?", Angle.promise),
    ("Who has earned the throne?", Angle.merit),
    ("Who is washing up?", Angle.duty),
    ("Who took the honey?", Angle.fault),
  )
  expect understood(line).angle == angle
}

test "the game's own wording of a question is understood the same way" {
  (item, angle) = (each(Item.all.filter(item => item.is_prize())), each(prize_angles))
  expect understood(sentence.fill(angle.asks, item)) == Question { bird: none, item, angle }
}

test "an unclear question says what it lacks" {
  expect understood("Eagle, how are you?") fails :no_item
  expect understood("Who gets the soup and the yam?") fails :several_items(:yam, :soup)
  expect understood("Is that seat taken?") fails :which_seat
  expect understood("Nice soup!") fails :no_angle(:soup)
}

test "a leading question offers the name, whose words aren't cues" {
  expect understood("Is the soup for the next guest?")
    == Question { bird: none, item: :soup, angle: :owner, offered: phrase.of("the next guest") }
}

test "a courtesy at the end doesn't hide the question" {
  expect understood("Who deserves the yam, may I ask?").angle == :merit
}

test "the pronouns in a courtesy don't offer the name" {
  line = words.split("Can you tell me who the soup is for?")
  expect read(line, phrase.of(each("you", "me")))
    == Question { bird: none, item: :soup, angle: :owner }
}

test "no courtesy changes a question, wherever it stands and whatever the name" {
  (name, offer) =
    each(("nobody", "nobody"), ("you", "me"), ("me", "you"), ("someone i know", "someone you know"))
  courtesy = each(
    "can you tell me",
    "could you please tell us",
    "tell me",
    "let me know",
    "may I ask",
    "might I ask you",
    "do you know",
    "do you think",
    "I wonder",
    "excuse me",
    "thank you",
  )
  for angle in prize_angles {
    for is_leading in [false, true] {
      asked = "{sentence.fill(angle.asks, :yam)} {if is_leading { offer } else { "" }}"
      offered: Phrase? = if is_leading { phrase.of(name) } else { none }
      for line in ["Dove, {courtesy} {asked}?", "Dove, {asked}, {courtesy}?"] {
        expect read(words.split(line), phrase.of(name))
          == Question { bird: :dove, item: :yam, angle, offered }
      }
    }
  }
}
