// Whole games that the owner wrote out, compared byte for byte with what the program prints.
import server/scenarios
import ./terminal

fn expect_printed(expected: [u8], args: Str, lines: [Str]) {
  expect terminal.printed(args, lines.map(line => "{line}\n").join("")) == expected.utf8_lossy()
}

const one_feast: [u8] = embed "transcripts/one_feast.txt"

test "without --season, there is one feast" with scenarios {
  expect_printed(one_feast, "--seed 1", [
    "Nobody",
    "Hornbill, who deserves the fish?",
    "hosts",
    "leave",
    "Everybody",
  ])
}

const no_name: [u8] = embed "transcripts/no_name.txt"

test "a season in which no name is taken has no summary" with scenarios {
  expect_printed(no_name, "--season --seed 1", [])
}

const exit_at_prompt: [u8] = embed "transcripts/exit_at_prompt.txt"

test "exit at the second name prompt ends the season" with scenarios {
  expect_printed(exit_at_prompt, "--season --seed 7", [
    "All of You",
    "leave",
    "exit",
    "Nobody",
  ])
}

const fall: [u8] = embed "transcripts/fall.txt"

test "a fall ends the season" with scenarios {
  expect_printed(fall, "--season --seed 1", [
    "Nobody",
    "Hornbill, who deserves the stool?",
    "Hornbill, may I have the mat?",
    "Weaver, is the yam taken?",
    "leave",
    "Everybody",
    "leave",
  ])
}

const old_name: [u8] = embed "transcripts/old_name.txt"

test "an earlier name loses the soup, and collects the chore and the blame" with scenarios {
  expect_printed(old_name, "--season --seed 1", [
    "Everybody",
    "leave",
    "Nobody",
    "Parrot, who is the soup for?",
    "Hornbill, who took the honey?",
    "work",
  ])
}

const grudges: [u8] = embed "transcripts/grudges.txt"

test "grudges and lost feathers follow Tortoise to the next feast" with scenarios {
  expect_printed(grudges, "--season --seed 1", [
    "Nobody",
    "Hornbill, who deserves the yam?",
    "Hornbill, may I have the fish?",
    "leave",
    "Everybody",
    "leave",
  ])
}

const led_again: [u8] = embed "transcripts/led_again.txt"

test "a bird that was led to a prize borrows no words at the next feast" with scenarios {
  expect_printed(led_again, "--season --seed 1", [
    "Nobody",
    "Dove, is the fish for nobody?",
    "leave",
    "Someone Else",
    "Dove, will someone else fetch the water?",
    "Weaver, will nobody wash the pots?",
    "Weaver, is the yam for someone else?",
    "quit",
    "Everybody",
  ])
}

const whole_season: [u8] = embed "transcripts/whole_season.txt"

test "a whole season, with a new name at each feast" with scenarios {
  expect_printed(whole_season, "--season --seed 1", [
    "Nobody",
    "Hornbill, who deserves the soup?",
    "leave",
    "NOBODY!",
    "The Next Guest",
    "Dove, is the wine for the next guest?",
    "hosts",
    "leave",
    "My name is Nobody",
    "the next guest",
    "Whoever Is Hungry",
    "Weaver, is the fish for whoever is hungry?",
    "hosts",
    "leave",
    "Everybody",
  ])
}

const more_wine: [u8] = embed "transcripts/more_wine.txt"

test "two portions of wine last for one answer" with scenarios {
  expect_printed(more_wine, "--seed 1", [
    "Nobody",
    "Hornbill, who deserves the wine?",
    "share wine with Hornbill",
    "share wine with Hornbill",
    "Hornbill, who is the fish for?",
    "Hornbill, who deserves the fish?",
    "leave",
  ])
}

const wine_and_chore: [u8] = embed "transcripts/wine_and_chore.txt"

test "a refused gift makes no bird tipsy, and an answer about a chore sobers one" with scenarios {
  expect_printed(wine_and_chore, "--seed 1", [
    "Nobody",
    "share wine with Hornbill",
    "Hornbill, who deserves the wine?",
    "share wine with Eagle",
    "share wine with Hornbill",
    "Hornbill, who will sweep the floor?",
    "Hornbill, who deserves the fish?",
    "leave",
  ])
}

const fish_shared: [u8] = embed "transcripts/fish_shared.txt"

test "no other dish makes a bird tipsy" with scenarios {
  expect_printed(fish_shared, "--seed 1", [
    "Nobody",
    "Hornbill, who deserves the fish?",
    "share fish with Hornbill",
    "Hornbill, who deserves the wine?",
    "leave",
  ])
}

const sober_again: [u8] = embed "transcripts/sober_again.txt"

test "a bird begins the next feast sober" with scenarios {
  expect_printed(sober_again, "--season --seed 1", [
    "Nobody",
    "Hornbill, who deserves the wine?",
    "share wine with Parrot",
    "leave",
    "The Next Guest",
    "Parrot, who is the yam for?",
    "quit",
  ])
}

const wine_wins: [u8] = embed "transcripts/wine_wins.txt"

test "wine buys a question back, and the table lists it once" with scenarios {
  expect_printed(wine_wins, "--seed 1", [
    "Nobody",
    "Hornbill, who deserves the wine?",
    "share wine with Hornbill",
    "Hornbill, who deserves the fish?",
    "table",
    "leave",
  ])
}

const still_tipsy: [u8] = embed "transcripts/still_tipsy.txt"

test "a bird stays tipsy until it answers" with scenarios {
  expect_printed(still_tipsy, "--seed 1", [
    "Everybody",
    "Dove, who is the wine for?",
    "share wine with Dove",
    "Parrot, who is the fish for?",
    "listen to Dove",
    "Dove, who is the wine for?",
    "Dove, who is the fish for?",
    "leave",
  ])
}

const tipsy_and_led: [u8] = embed "transcripts/tipsy_and_led.txt"

test "a tipsy bird is led by a question that has won" with scenarios {
  expect_printed(tipsy_and_led, "--seed 1", [
    "A Weary Traveler",
    "Dove, is the wine for a weary traveler?",
    "share wine with Weaver",
    "Weaver, is the yam for a weary traveler?",
    "work",
    "leave",
  ])
}

const hint_past_dove: [u8] = embed "transcripts/hint_past_dove.txt"

test "the hint passes over a bird that arrives wary" with scenarios {
  expect_printed(hint_past_dove, "--season --seed 1", [
    "Nobody",
    "Hornbill, who deserves the soup?",
    "Dove, is the fish for nobody?",
    "Dove, is the wine for nobody?",
    "leave",
    "A Weary Traveler",
    "Weaver, is the yam for a weary traveler?",
    "quit",
  ])
}

const hint_all_wary: [u8] = embed "transcripts/hint_all_wary.txt"

test "the hint says so when every bird who could be led is wary" with scenarios {
  expect_printed(hint_all_wary, "--season --seed 1", [
    "Nobody",
    "Hornbill, who deserves the soup?",
    "Weaver, is the goat taken?",
    "leave",
    "A Weary Traveler",
    "quit",
  ])
}

const hint_nearly_wary: [u8] = embed "transcripts/hint_nearly_wary.txt"

test "the hint still names a bird that is one short of wary" with scenarios {
  expect_printed(hint_nearly_wary, "--season --seed 1", [
    "Nobody",
    "Hornbill, who deserves the soup?",
    "leave",
    "A Weary Traveler",
    "Dove, is the yam for a weary traveler?",
    "quit",
  ])
}

const sentence_as_name: [u8] = embed "transcripts/sentence_as_name.txt"

test "a sentence isn't taken for a name, and \"My name's\" introduces one" with scenarios {
  expect_printed(sentence_as_name, "--seed 1", [
    "Nobody could come",
    "Nobody would know",
    "Nobody did it",
    "Everybody isn't here",
    "You could call me Nobody",
    "Nobody won't eat",
    "My name's Nobody",
    "Hornbill, who deserves the fish?",
    "leave",
  ])
}

const names_with_verbs: [u8] = embed "transcripts/names_with_verbs.txt"

test "a name may have a helping verb in a clause, or an 's" with scenarios {
  expect_printed(names_with_verbs, "--season --seed 1", [
    "The One Who Could Eat",
    "leave",
    "Whoever's Hungry",
    "leave",
    "The King's Guest",
    "leave",
  ])
}

const water_and_honey: [u8] = embed "transcripts/water_and_honey.txt"

test "asking for water or honey is refused, and asking who will carry it or stole it isn't"
    with scenarios {
  expect_printed(water_and_honey, "--seed 1", [
    "Nobody",
    "Dove, may I have some water?",
    "Dove, may I have some honey?",
    "Hornbill, who is the water for?",
    "Give me some honey, Dove",
    "Dove, who will carry the water?",
    "fetch the water",
    "Hornbill, who stole the honey?",
    "leave",
  ])
}

const which_seat: [u8] = embed "transcripts/which_seat.txt"

test "the shady seat is the mat, and a seat alone is neither" with scenarios {
  expect_printed(which_seat, "--seed 1", [
    "Nobody",
    "Weaver, is that chair taken?",
    "Hornbill, who deserves the shady seat?",
    "Hornbill, may I have the other seat?",
    "Weaver, is the seat on the mat taken?",
    "Hornbill, may I have the carved chair?",
    "work",
    "work",
    "leave",
  ])
}

const one_bird: [u8] = embed "transcripts/one_bird.txt"

test "a gift that names two birds is refused, and costs nothing" with scenarios {
  expect_printed(one_bird, "--seed 1", [
    "Nobody",
    "Hornbill, who deserves the wine?",
    "share the wine that Eagle loves with Hornbill",
    "share wine with Hornbill",
    "Hornbill, who deserves the fish?",
    "give fish to Dove and Eagle",
    "table",
    "leave",
  ])
}

const look_around: [u8] = embed "transcripts/look_around.txt"

test "a season's help, the table, the hosts and Parrot's habits" with scenarios {
  expect_printed(look_around, "--season --seed 1", [
    "The Pepper Soup",
    "Call me Nobody",
    "help",
    "look",
    "birds",
    "listen to Parrot",
    "exit",
  ])
}

const refusals: [u8] = embed "transcripts/refusals.txt"

test "each line that can't be carried out is told why" with scenarios {
  expect_printed(refusals, "--seed 1", [
    "Nobody",
    "Dove, is the fish or the goat for nobody?",
    "Nice soup, Weaver!",
    "share yam",
    "listen",
    "sweep",
    "share my seat with Dove",
    "give Dove and Eagle the mat",
    "share Eagle's wine with Dove",
    "share wine and fish with Dove",
    "listen to Dove on the seat",
    "Dove, may I have a seat by the water?",
    "Who gets the fish on the carved chair?",
    "leave",
  ])
}

const floor_and_calabash: [u8] = embed "transcripts/floor_and_calabash.txt"

test "the floor and the calabash need no word for the work or the damage" with scenarios {
  expect_printed(floor_and_calabash, "--seed 1", [
    "Nobody",
    "Dove, may I sit on the floor?",
    "Who will sweep?",
    "May I drink from the calabash?",
    "Who cracked it?",
    "Eagle, may I have the shady one?",
    "sweep the floor",
    "leave",
  ])
}

const plural_verb: [u8] = embed "transcripts/plural_verb.txt"

test "a plural verb loses the yam, and the host who is called answers" with scenarios {
  expect_printed(plural_verb, "--seed 1", [
    "All of You",
    "Weaver, is the yam for all of us?",
    "Can you tell me if Eagle is saving the fish, Dove?",
    "work",
    "leave",
  ])
}

const soft_fall: [u8] = embed "transcripts/soft_fall.txt"

test "five feathers end in a fall on the bedding" with scenarios {
  expect_printed(soft_fall, "--seed 1", [
    "Nobody",
    "Hornbill, does nobody deserve the fish?",
    "Hornbill, may nobody have the wine?",
    "Weaver, is the wine saved for nobody?",
    "Hornbill, does nobody deserve the yam?",
    "Weaver, is the stool saved for nobody?",
    "leave",
  ])
}

const hint_for_plural: [u8] = embed "transcripts/hint_for_plural.txt"

test "the hint has no bird for Me after Dove, and a second way to ask for a plural" with scenarios {
  expect_printed(hint_for_plural, "--season --seed 1", [
    "A Stranger",
    "Dove, is the fish for a stranger?",
    "leave",
    "Me",
    "leave",
    "Our Guests",
    "Weaver, may the yam go to your guests?",
    "work",
    "leave",
  ])
}

const the_toast: [u8] = embed "transcripts/the_toast.txt"

test "a name that is elsewhere in the sentence wins nothing" with scenarios {
  expect_printed(the_toast, "--seed 1", ["The Toast", "Hornbill, may I have the fish?", "leave"])
}

test "a seed that isn't a number is refused before anything is printed" with scenarios {
  result = terminal.run("--seed x", input: "")
  expect result.exit_code == 2 and result.stdout == "" and result.stderr.contains("integer")
}
