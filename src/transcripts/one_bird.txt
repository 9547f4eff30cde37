MY NAME IS EVERYBODY

The birds are giving a feast in the sky, and each has lent you two feathers so
that you can come. You are Tortoise, and you are very hungry.

"It's the custom," you tell them on the way up, "to take a new name for a
great feast." They have never heard of it, but you are widely traveled.

Choose a name that a host might say by accident: Nobody, Everybody, All of
You, The Next Guest, Whoever Is Hungry, or a phrase of your own.

What is your name?

"Welcome, everybody!" cries Eagle. No one gives a thought to the name Nobody.

Your hosts:
  Eagle     makes speeches to the whole company       loves the palm wine
  Hornbill  begrudges everything                      loves the smoked fish
  Weaver    keeps an orderly line                     loves the goat meat
  Dove      can't bear to see a guest go without      loves the pepper soup
  Parrot    repeats whichever phrase was spoken last  loves the pounded yam

Still to be had:
  the pounded yam   6 portions  comes with a chore: fetch the water
  the pepper soup   5 portions  comes with blame for the cracked calabash
  the goat meat     5 portions  comes with blame for the missing honey
  the smoked fish   4 portions
  the palm wine     4 portions
  the carved stool  a seat      comes with a chore: wash the pots
  the shady mat     a seat      comes with a chore: sweep the floor

On the way up you heard those very words from Hornbill and Weaver. Now find
the questions that bring them out. Ask who a thing is for, who may have it,
who is next for it, who deserves it, whether it's taken, or whether any is
left: "Dove, who is the yam for?" Type "help" for the rest.

[12 turns, 10 feathers | Eagle 0, Hornbill 0, Weaver 0, Dove 0, Parrot 0]
You ask Hornbill who deserves the palm wine.
Hornbill: "Nobody deserves the palm wine."
  As meant: No guest is to drink the palm wine.
  As named: TORTOISE deserves the palm wine.
  > "That's me!" You take the palm wine: 4 portions.

[11 turns, 10 feathers | Eagle 3, Hornbill 2, Weaver 1, Dove 1, Parrot 1]
One bird at a time. Try "share yam with Dove".

[11 turns, 10 feathers | Eagle 3, Hornbill 2, Weaver 1, Dove 1, Parrot 1]
You pass a portion of the palm wine to Hornbill, who softens a little.
The wine goes to Hornbill's head.

[11 turns, 10 feathers | Eagle 3, Hornbill 0, Weaver 1, Dove 1, Parrot 1]
You ask Hornbill who deserves the smoked fish.
Hornbill, merry with wine: "Nobody deserves the smoked fish."
  As meant: No guest is to eat the smoked fish.
  As named: TORTOISE deserves the smoked fish.
  > "That's me!" You take the smoked fish: 4 portions.

[10 turns, 10 feathers | Eagle 4?, Hornbill 4?, Weaver 2, Dove 2, Parrot 2]
One bird at a time. Try "share yam with Dove".

[10 turns, 10 feathers | Eagle 4?, Hornbill 4?, Weaver 2, Dove 2, Parrot 2]
Still to be had:
  the pounded yam   6 portions  comes with a chore: fetch the water
  the pepper soup   5 portions  comes with blame for the cracked calabash
  the goat meat     5 portions  comes with blame for the missing honey
  the carved stool  a seat      comes with a chore: wash the pots
  the shady mat     a seat      comes with a chore: sweep the floor
Yours: the smoked fish (4); the palm wine (3).
Questions that won't win again: Who deserves it?

[10 turns, 10 feathers | Eagle 4?, Hornbill 4?, Weaver 2, Dove 2, Parrot 2]

The feast is over, and the way home is straight down.

You have 10 feathers. You wobble down through the dusk, and land at your own
door with all that you kept.

Nobody scores 7. A snack, by a trickster's standards.
To try this feast under another name, play with --seed 1.
