// Whole games that the owner wrote out, compared byte for byte with what the program prints.
import server/scenarios { run_command }
import ./main

fn expect_printed(expected: [u8], args: Str, lines: [Str]) {
  scenarios.run(main.main, autostart: false, () => {
    result = run_command(args, input: lines.map(line => "{line}\n").join(""))
    expect result.exit_code == 0 and result.stderr == ""
    expect result.stdout == expected.utf8_lossy()
  })
}

const one_feast: [u8] = embed "transcripts/one_feast.txt"

test "without --season, there is one feast" with scenarios {
  expect_printed(one_feast, "--seed 1", [
    "Nobody",
    "Hornbill, who deserves the fish?",
    "hosts",
    "leave",
    "Everybody",
  ])
}

const no_name: [u8] = embed "transcripts/no_name.txt"

test "a season in which no name is taken has no summary" with scenarios {
  expect_printed(no_name, "--season --seed 1", [])
}

const exit_at_prompt: [u8] = embed "transcripts/exit_at_prompt.txt"

test "exit at the second name prompt ends the season" with scenarios {
  expect_printed(exit_at_prompt, "--season --seed 7", [
    "All of You",
    "leave",
    "exit",
    "Nobody",
  ])
}

const fall: [u8] = embed "transcripts/fall.txt"

test "a fall ends the season" with scenarios {
  expect_printed(fall, "--season --seed 1", [
    "Nobody",
    "Hornbill, who deserves the stool?",
    "Hornbill, may I have the mat?",
    "Weaver, is the yam taken?",
    "leave",
    "Everybody",
    "leave",
  ])
}

const old_name: [u8] = embed "transcripts/old_name.txt"

test "an earlier name loses the soup, and collects the chore and the blame" with scenarios {
  expect_printed(old_name, "--season --seed 1", [
    "Everybody",
    "leave",
    "Nobody",
    "Parrot, who is the soup for?",
    "Hornbill, who took the honey?",
    "work",
  ])
}

const grudges: [u8] = embed "transcripts/grudges.txt"

test "grudges and lost feathers follow Tortoise to the next feast" with scenarios {
  expect_printed(grudges, "--season --seed 1", [
    "Nobody",
    "Hornbill, who deserves the yam?",
    "Hornbill, may I have the fish?",
    "leave",
    "Everybody",
    "leave",
  ])
}

const led_again: [u8] = embed "transcripts/led_again.txt"

test "a bird that was led to a prize borrows no words at the next feast" with scenarios {
  expect_printed(led_again, "--season --seed 1", [
    "Nobody",
    "Dove, is the fish for nobody?",
    "leave",
    "Someone Else",
    "Dove, will someone else fetch the water?",
    "Weaver, will nobody wash the pots?",
    "Weaver, is the yam for someone else?",
    "quit",
    "Everybody",
  ])
}

const whole_season: [u8] = embed "transcripts/whole_season.txt"

test "a whole season, with a new name at each feast" with scenarios {
  expect_printed(whole_season, "--season --seed 1", [
    "Nobody",
    "Hornbill, who deserves the soup?",
    "leave",
    "NOBODY!",
    "The Next Guest",
    "Dove, is the wine for the next guest?",
    "hosts",
    "leave",
    "My name is Nobody",
    "the next guest",
    "Whoever Is Hungry",
    "Weaver, is the fish for whoever is hungry?",
    "hosts",
    "leave",
    "Everybody",
  ])
}
