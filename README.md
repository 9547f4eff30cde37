# My Name Is Everybody

This is a word game for the terminal, for anyone who enjoys a pun. In an Igbo tale, Tortoise names
himself All of You, and claims a feast that was meant for everyone. Here you are Tortoise. You take
a name that is also an ordinary phrase, and question your hosts, five birds, until they give you
their feast by accident. But you came on feathers that they lent you, and need those to get home.

    stet build
    tmp/main            # a new feast
    tmp/main --seed 1   # the same feast each time
    tmp/main --season   # three feasts, with birds who remember

## A first game
Run `tmp/main --seed 1`, and type these four lines. They take a name, ask a question, do a chore and
go home.

    Nobody
    Hornbill, who deserves the yam?
    work
    leave

After its welcome, the game prints this. Each line in brackets is a prompt, which shows your turns,
your feathers and how alarmed each bird is.

    [12 turns, 10 feathers | Eagle 0, Hornbill 0, Weaver 0, Dove 0, Parrot 0]
    You ask Hornbill who deserves the pounded yam.
    Hornbill: "Nobody deserves the pounded yam. Nobody has to fetch the water."
      As meant: No guest is to eat the pounded yam.
      As named: TORTOISE deserves the pounded yam.
      > "That's me!" You take the pounded yam: 6 portions.
      As meant: No guest is to fetch the water.
      As named: TORTOISE has to fetch the water.
      > Every head turns to you. You now have to fetch the water.

    [11 turns, 10 feathers | Eagle 1, Hornbill 2, Weaver 1, Dove 1, Parrot 3]
    You fetch the water, slowly and where all can see. The birds think better of
    you.

    [10 turns, 10 feathers | Eagle 0, Hornbill 0, Weaver 0, Dove 0, Parrot 1]

    The feast is over, and the way home is straight down.

    You have 10 feathers. You wobble down through the dusk, and land at your own
    door with all that you kept.

    Nobody scores 6. A snack, by a trickster's standards.
    To try this feast under another name, play with --seed 1.

## How to play
**Take a name** that a host might say by accident, such as Nobody, Everybody, All of You, The Next
Guest or Whoever Is Hungry. You then have twelve turns.

**Ask a bird about a prize,** which is any of the five dishes and two seats. There are six ways of
asking: who it's for, who may have it, who is next for it, who deserves it, whether it's taken, and
whether any is left. Each bird has its own answer to each, except Parrot, who repeats the last
phrase that was spoken. So whom you ask matters as much as how.

If the answer gives the prize to your name, word for word, you take all that's left of it. Otherwise
the birds take a portion or the seat, unless the answer meant no one. Once a way of asking has won,
the birds rephrase their answers to it, so you need another.

**Mind the burdens.** A burden is a chore, or the blame for a mishap. Five of the prizes come with
one, and a name that wins the prize gets the burden too.

**Lead a bird** by suggesting the answer, as in `Dove, is the yam for a weary traveler?` Dove,
Weaver and Parrot will repeat your words, though Eagle and Hornbill won't. So a name of your own can
win too. If no host uses your name, the hint in the game's welcome offers such a question.

**Keep the birds calm.** Wins, blame, leading questions and chores left undone all alarm them, and
raise the number beside each bird, which is its wariness. At 4 a bird is *wary*, and rephrases any
answer that would give you a prize. At 7 it's *suspicious*, and each alarm that leaves it so costs
you one of the two feathers that it lent you. A gift of food or a finished chore calms the birds.

**Share the wine** to make a bird *tipsy* for one answer. A tipsy bird can fall for a way of asking
that has already won, but it still gives you no prize if it's wary.

**Go home and score.** The feast ends when you leave or run out of turns. Each portion that you have
kept scores 1, and each seat scores 4. You need 7 of your 10 feathers to fly home. With fewer you
fall and keep half your points, or none if Parrot is suspicious.

| Type | What it does | Turns |
|-|-|-|
| `Weaver, is the stool taken?` | It asks a question. The game tells you how it took it. | 1 |
| `listen to Weaver` | You overhear how that bird answers each question. | 1 |
| `work` | You do a chore that you owe, which calms every bird. | 1 |
| `share yam with Dove` | You give up a portion that you won, which calms that bird. | 0 |
| `table`, `hosts`, `help` | These show the prizes, the birds and the rules. | 0 |
| `leave` | You go home. | 0 |

## A season
`--season` plays three feasts for one total, and `--seed N` repeats it. If you fly home, the next
feast begins. A fall, `quit`, `exit` or the end of the input ends the season. The birds remember you
at each later feast:
- Each bird's answers about prizes are shuffled among the questions, so `listen` again.
- You need a new name. The old ones still collect chores and blame, but never a prize, even from a
  tipsy bird.
- A bird that you led into giving you a prize won't be led again.
- The birds keep half their wariness, plus 1 for each mishap that you were blamed for at the last
  feast. They also keep any feathers that they took back.

## Limits
The game has no dictionary, so it judges a name by its small words alone.
- A sentence passes for a phrase if it has no helping verb (You Win), if its verb is an "'s" that
  could mean "is" (The King's Here, The Name's Nobody), or if a clause comes first (Whoever Is
  Hungry Can Come). "Isnt" needs its apostrophe, and "need" and "dare" count only after a word such
  as "nobody".
- A phrase is refused if it opens with a noun or an adjective (Hungry Guests), if a noun is spelled
  like a helping verb (The Man of Might), or if it has one in a clause that opens with no word such
  as "who", "that", "I" or "you" (The Guest She Had Invited).
- A name can't be a host or a thing at the feast, but its main noun is guessed. The Yam-Loving Guest
  is refused, and The Good-Looking Eagle is accepted.

It understands a question by its key words, which count wherever they stand in the line.
- The water needs a form of "fetch" or "carry", so "who will bring the water?" is refused, and "will
  you fetch me some water?" is about the chore. The honey needs "took", "stole", "ate", "missing",
  "blame" or "fault", so "who has stolen the honey?" is refused.
- Any question that names only the pots, the floor or the calabash is about its chore or blame, even
  "may I sit on the floor?"
- A seat or a chair needs "carved", "shady" or the seat's own name. One without them is ignored
  beside another thing, so "who gets the seat by the fish?" is about the fish.
- Only listed courtesies are passed over, such as "please", "excuse me" and "can you tell me".
  "Pardon me" leads for the name You, and a closing "if I may ask" can make a question one about
  permission.
- A comma sets off the host who is asked, but a dash or brackets don't. "Is Eagle saving the soup
  (Weaver)?" goes to Eagle.
- A suggestion is just the name's words, so for Everybody, "everybody else" comes back as
  "everybody". Pronouns turn word by word, so You All gets the hint "me all".

The commands have their limits too.
- A gift has to begin with "share" or "give", and is always one portion.
- A gift that names a second bird is refused, even if it's plain who is meant, as in "share Eagle's
  wine with Dove". A gift that names just one goes to that bird, even in "give away the wine that
  Eagle loves".
- `listen` takes the first bird that is named, and `leave?` leaves in spite of its question mark.
- The "Questions that won't win again" in `table` can still win from a tipsy bird.

## What's proved
`stet prove` shows that the rules below hold for every game, and not just for those that were tried.
The proofs are about what the game takes a line to mean, and it can mistake the bird, the thing or
whether you suggested an answer. They end before the story is put together and printed, and they
don't rule out a crash. That no turn is taken after the last one is checked as the game runs.

These rules are proved for every feast, alone or in a season:
- A question wins you what's left of a prize or a burden exactly when the reply gives it to a name
  of yours. The name must be there word for word, as the whole phrase that says who, and with none
  of the hosts' plural verbs (get, stand, have, deserve).
- You start with nothing, and sharing, working, listening and leaving award nothing.
- A reply about a prize goes on to the burden that comes with it, unless that's settled. If you won
  the prize, you get the burden too. Any other burden that is said of your name is also yours.
- Once the feast is laid, no portion appears or vanishes, none is awarded twice, and none that you
  have shared is yours again.
- A bird that is wary or suspicious when you ask gives you no prize, even if it's tipsy.
- Once a way of asking has won a prize, it wins no other from a sober bird at that feast. The game
  notes it just once, however often it wins.
- Every bird begins a feast sober. It grows tipsy exactly when you share wine with it. Its own next
  answer sobers it, and nothing else does.
- A tipsy bird rephrases an answer about a prize only to keep the prize from an earlier name, or, if
  the bird is wary or suspicious, from your present one.
- You start a first feast with two feathers from each bird, and no move adds one. A bird takes one
  back only if it's suspicious after a question, or after you leave. A question costs at most one
  for each bird, and leaving costs none if you owe no chore.
- You can share exactly the food that you hold, and do exactly the chores that you owe. Sharing uses
  up one portion, and working one chore. Neither touches anything else that you hold.
- A gift is made only if exactly one bird's name is among the words of your line. It goes to that
  bird, and calms no other. Splitting the line into words, and counting "Eagle's", are only tested.
- A line that isn't understood, is refused or only looks around changes nothing in the game. A gift
  takes no turn, and a question, a chore or listening takes one.
- The line that tells what came of a sentence says "That's me!" just when you won a prize, "Every
  head turns to you" just when you got a burden, and "Nothing changes hands" just when nothing did.

These are proved for a season:
- No feast is played under an earlier name. An earlier name never wins you a prize, and a burden
  that is said of one is yours.
- You come to a feast with just the feathers that you left the last one with. Each bird has half the
  wariness that it had then, rounded down, plus 1 for each mishap that you were blamed for there.
- There are at most three feasts. Each is counted once, and adds its own score to the total.

## What's only tested
`stet test --scripts` tries the rest on examples and on random games.
- The English is tested. The place where a name can stand is marked by hand in each form of
  sentence, and every form is compared with one written out by hand.
- A phrase's number and ordinary sense come from short lists of words, and a host gives no verb to a
  phrase whose number is in doubt. That's tried on some 1,700 phrases.
- Tests check which names are accepted, how what you type is understood, and the loop that reads
  lines and prints the answers.
- The hint's question is typed back in, to see that it wins as your first move. That's done with
  birds of every mood, and with names that are made of the game's own key words.
- Tests check what is cooked and dealt, which phrase each bird comes out with, and how much the
  birds take when your name doesn't win.
- A plain referee (src/referee.tests) follows random games from what they print. It checks how much
  each move alarms or calms the birds, the rest of the story, the table, the endings and the score.
- The referee also follows random seasons in which much wine is poured. It checks the lines that
  tell of wine, and that wine changes neither a bird's habits nor what it says of chores and blame.
- In a season, tests check the shuffled answers, which birds can still be led, the hint, what ends
  the season, and the lines that are printed. The referee follows random seasons too, and
  src/transcripts has whole ones.
- Simple strategies show that careful play gets seven sample names home well fed, and that greed
  breaks the shell.
- The first game above is played, and compared with what this page shows.
