# My Name Is Everybody

A word game for the terminal, after the Igbo tale in which Tortoise names himself All of You. Take
a name that is also an ordinary phrase, and ask five birds about their feast until they give it to
you by accident. You have twelve turns, and you need their borrowed feathers to get home.

    stet build
    tmp/main            # a new feast
    tmp/main --seed 1   # the same feast each time

With `--seed 1`, type `Nobody`, and then `Hornbill, who deserves the yam?`

    Hornbill: "Nobody deserves the pounded yam. Nobody has to fetch the water."
      As meant: No guest is to eat the pounded yam.
      As named: TORTOISE deserves the pounded yam.
      > "That's me!" You take the pounded yam: 6 portions.
      As meant: No guest is to fetch the water.
      As named: TORTOISE has to fetch the water.
      > Every head turns to you. You now have to fetch the water.

Then `work` does the chore, and `leave` takes you home. `help` has the other commands.

Each bird has its own habits of speech, so whom you ask matters as much as how. Questions are
understood by their key words, and the game tells you how it took each one. A name of your own
works too, if you can lead a bird into repeating it.

## What's proved
- A question wins you what's left of a thing exactly when the reply gives that thing to your name,
  word for word, as the whole phrase that says who, and without a plural verb. That holds alike for
  dishes, seats, chores and blame.
- Once the feast is laid, no portion appears or vanishes, and none that has been awarded is awarded
  again.
- A bird who is already wary gives you no dish or seat.
- An alarm costs at most one of a bird's feathers, and only if it leaves that bird suspicious.
- A question, gift or chore that is refused changes nothing.

## What's only tested
- The English. The place where a name can stand is marked by hand in each form of sentence, and a
  phrase's number and ordinary sense are guessed from its words, so an unusual name such as The
  Hungry can get the wrong verb.
- Understanding what you type, and that the printed story matches what was awarded.
- How much each move alarms or calms the birds, that no way of asking wins twice, the endings and
  the score.
- That careful play gets seven sample names home well fed, and that greed breaks the shell.
