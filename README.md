# My Name Is Everybody

A word game for the terminal, after the Igbo tale in which Tortoise names himself All of You. Take
a name that is also an ordinary phrase, and ask five birds about their feast until they give it to
you by accident. You have twelve turns, and you need their borrowed feathers to get home.

    stet build
    tmp/main            # a new feast
    tmp/main --seed 1   # the same feast each time
    tmp/main --season   # three feasts, with birds who remember

With `--seed 1`, type `Nobody`, and then `Hornbill, who deserves the yam?`

    Hornbill: "Nobody deserves the pounded yam. Nobody has to fetch the water."
      As meant: No guest is to eat the pounded yam.
      As named: TORTOISE deserves the pounded yam.
      > "That's me!" You take the pounded yam: 6 portions.
      As meant: No guest is to fetch the water.
      As named: TORTOISE has to fetch the water.
      > Every head turns to you. You now have to fetch the water.

Then `work` does the chore, and `leave` takes you home. `help` has the other commands.

Each bird has its own habits of speech, so whom you ask matters as much as how. Questions are
understood by their key words, and the game tells you how it took each one. A name of your own
works too, if you can lead a bird into repeating it.

A way of asking that has won is dead with sober birds, but wine buys it back. After
`share wine with Hornbill`, Hornbill is tipsy for one answer, and can fall for it again. Even a
tipsy bird won't give you a prize if it's wary, or give one to an earlier name in a season.

## The limits of key words
The game has no dictionary, so it judges a name by its small words alone.
- A sentence passes for a phrase if it has no helping verb (You Win), if its verb is an "'s" that
  could mean "is" (The King's Here, The Name's Nobody), or if a clause comes first (Whoever Is
  Hungry Can Come). "Isnt" needs its apostrophe, and "need" and "dare" count only after a word such
  as "nobody".
- A phrase is refused if it opens with a noun or an adjective (Hungry Guests), if a noun is spelled
  like a helping verb (The Man of Might), or if it has one in a clause that opens with no word such
  as "who", "that", "I" or "you" (The Guest She Had Invited).

A key word counts wherever it stands in a line.
- The water needs a form of "fetch" or "carry", so "who will bring the water?" is refused, and "will
  you fetch me some water?" is about the chore. The honey needs "took", "stole", "ate", "missing",
  "blame" or "fault", so "who has stolen the honey?" is refused.
- Any question that names only the pots, the floor or the calabash is about its chore or blame, even
  "may I sit on the floor?"
- A seat or a chair needs "carved", "shady" or the seat's own name. One without them is ignored
  beside another thing, so "who gets the seat by the fish?" is about the fish.
- A gift that names a second bird is refused, even if it's plain who is meant, as in "share Eagle's
  wine with Dove". A gift that names just one goes to that bird, even in "give away the wine that
  Eagle loves".

## A season
`--season` plays three feasts for one total, and `--seed N` repeats it. If you fly home, the next
feast begins. A fall, `quit`, `exit` or the end of the input ends the season. At each later feast:
- Each bird's answers about prizes are shuffled among the questions, so `listen` again.
- You need a new name. The old ones still collect chores and blame, but never a prize.
- A bird that you led into giving you a prize won't be led again.
- The birds keep half their wariness, plus 1 for each mishap that you were blamed for at the last
  feast, and any feathers that they took back.

## What's proved
The proofs are about what the game takes a line to mean, and it can mistake the bird, the thing or
whether you suggested an answer. They end before the story is put together and printed, and they
don't rule out a crash. That no turn is taken after the last one is checked as the game runs.

A prize is a dish or a seat, and a burden is a chore or blame. At every feast, alone or in a season:
- A question wins you what's left of a prize or a burden exactly when the reply gives it to a name
  of yours. The name must be there word for word, as the whole phrase that says who, and with none
  of the hosts' plural verbs (get, stand, have, deserve).
- You start with nothing, and sharing, working, listening and leaving award nothing.
- A reply about a prize goes on to the burden that comes with it, unless that's settled. If you won
  the prize, you get the burden too. Any other burden that is said of your name is also yours.
- Once the feast is laid, no portion appears or vanishes, none is awarded twice, and none that you
  have shared is yours again.
- A bird that is wary or suspicious when you ask gives you no prize, even if it's tipsy.
- Once a way of asking has won a prize, it wins no other from a sober bird at that feast. The game
  notes it just once, however often it wins.
- Every bird begins a feast sober. It grows tipsy exactly when you share wine with it. Its own next
  answer sobers it, and nothing else does.
- A tipsy bird rephrases an answer about a prize only to keep the prize from an earlier name, or, if
  the bird is wary or suspicious, from your present one.
- You start a first feast with two feathers from each bird, and no move adds one. A bird takes one
  back only if it's suspicious after a question, or after you leave. A question costs at most one
  for each bird, and leaving costs none if you owe no chore.
- You can share exactly the food that you hold, and do exactly the chores that you owe. Sharing uses
  up one portion, and working one chore. Neither touches anything else that you hold.
- A gift is made only if exactly one bird's name is among the words of your line. It goes to that
  bird, and calms no other. Splitting the line into words, and counting "Eagle's", are only tested.
- A line that isn't understood, is refused or only looks around changes nothing in the game. A gift
  takes no turn, and a question, a chore or listening takes one.
- The line that tells what came of a sentence says "That's me!" just when you won a prize, "Every
  head turns to you" just when you got a burden, and "Nothing changes hands" just when nothing did.

And in a season:
- No feast is played under an earlier name. An earlier name never wins you a prize, and a burden
  that is said of one is yours.
- You come to a feast with just the feathers that you left the last one with. Each bird has half the
  wariness that it had then, rounded down, plus 1 for each mishap that you were blamed for there.
- There are at most three feasts. Each is counted once, and adds its own score to the total.

## What's only tested
- The English. The place where a name can stand is marked by hand in each form of sentence, and
  every form is compared with one written out by hand.
- A phrase's number and ordinary sense, which come from short lists of words. A host gives no verb
  to a phrase whose number is in doubt. That's tried on some 1,700 phrases.
- Which names are accepted, understanding what you type, and the loop that reads lines and prints
  the answers.
- That the hint's question wins as your first move. It's typed back in, with birds of every mood and
  with names that are made of the game's own key words.
- What is cooked and dealt, which phrase each bird comes out with, and how much the birds take when
  your name doesn't win.
- How much each move alarms or calms the birds, the rest of the story, the table, the endings and
  the score. A plain referee (src/referee.tests) follows random games from what they print.
- The lines that tell of wine, and that wine leaves a bird's habits, and what it says of chores and
  blame, as they were. The referee follows random seasons in which much wine is poured.
- In a season: the shuffled answers, which birds can still be led, the hint, what ends it, and the
  lines that are printed. The referee follows random seasons too, and src/transcripts has whole ones.
- That careful play gets seven sample names home well fed, and that greed breaks the shell.
