MY NAME IS EVERYBODY

The birds are giving a feast in the sky, and each has lent you two feathers so
that you can come. You are Tortoise, and you are very hungry.

"It's the custom," you tell them on the way up, "to take a new name for a
great feast." They have never heard of it, but you are widely traveled.

Choose a name that a host might say by accident: Nobody, Everybody, All of
You, The Next Guest, Whoever Is Hungry, or a phrase of your own.

FEAST 1 OF 3

What is your name?

"Welcome, everybody!" cries Eagle. No one gives a thought to the name The One
Who Could Eat.

Your hosts:
  Eagle     makes speeches to the whole company       loves the palm wine
  Hornbill  begrudges everything                      loves the smoked fish
  Weaver    keeps an orderly line                     loves the goat meat
  Dove      can't bear to see a guest go without      loves the pepper soup
  Parrot    repeats whichever phrase was spoken last  loves the pounded yam

Still to be had:
  the pounded yam   6 portions  comes with a chore: fetch the water
  the pepper soup   5 portions  comes with blame for the cracked calabash
  the goat meat     5 portions  comes with blame for the missing honey
  the smoked fish   4 portions
  the palm wine     4 portions
  the carved stool  a seat      comes with a chore: wash the pots
  the shady mat     a seat      comes with a chore: sweep the floor

No host uses those words, so you'll have to suggest them: "Dove, is the yam
for the one who could eat?" Once they've been said, Parrot may say them again.
Type "help" for the rest.

[12 turns, 10 feathers | Eagle 0, Hornbill 0, Weaver 0, Dove 0, Parrot 0]

The feast is over, and the way home is straight down.

You have 10 feathers. You wobble down through the dusk, and land at your own
door with all that you kept.

The One Who Could Eat scores 0. A model guest, and a hungry one.

FEAST 2 OF 3

What is your name?

"Welcome, everybody!" cries Eagle. No one gives a thought to the name
Whoever's Hungry.

Your hosts:
  Eagle     makes speeches to the whole company       loves the palm wine
  Hornbill  begrudges everything                      loves the goat meat
  Weaver    keeps an orderly line                     loves the pepper soup
  Dove      can't bear to see a guest go without      loves the pounded yam
  Parrot    repeats whichever phrase was spoken last  loves the smoked fish
Names they know: The One Who Could Eat.

Still to be had:
  the pounded yam   6 portions
  the pepper soup   5 portions  comes with a chore: wash the pots
  the goat meat     5 portions  comes with blame for the cracked calabash
  the smoked fish   4 portions  comes with a chore: sweep the floor
  the palm wine     4 portions
  the carved stool  a seat      comes with a chore: fetch the water
  the shady mat     a seat      comes with blame for the missing honey

No host uses those words, so you'll have to suggest them: "Dove, is the yam
for whoever's hungry?" Once they've been said, Parrot may say them again. Type
"help" for the rest.

[12 turns, 10 feathers | Eagle 0, Hornbill 0, Weaver 0, Dove 0, Parrot 0]

The feast is over, and the way home is straight down.

You have 10 feathers. You wobble down through the dusk, and land at your own
door with all that you kept.

Whoever's Hungry scores 0. A model guest, and a hungry one.

FEAST 3 OF 3

What is your name?

"Welcome, everybody!" cries Eagle. No one gives a thought to the name The
King's Guest.

Your hosts:
  Eagle     makes speeches to the whole company       loves the palm wine
  Hornbill  begrudges everything                      loves the pounded yam
  Weaver    keeps an orderly line                     loves the smoked fish
  Dove      can't bear to see a guest go without      loves the goat meat
  Parrot    repeats whichever phrase was spoken last  loves the pepper soup
Names they know: The One Who Could Eat, Whoever's Hungry.

Still to be had:
  the pounded yam   6 portions  comes with a chore: fetch the water
  the pepper soup   5 portions  comes with blame for the missing honey
  the goat meat     5 portions  comes with blame for the cracked calabash
  the smoked fish   4 portions
  the palm wine     4 portions
  the carved stool  a seat      comes with a chore: wash the pots
  the shady mat     a seat      comes with a chore: sweep the floor

No host uses those words, so you'll have to suggest them: "Dove, is the yam
for the king's guest?" Once they've been said, Parrot may say them again. Type
"help" for the rest.

[12 turns, 10 feathers | Eagle 0, Hornbill 0, Weaver 0, Dove 0, Parrot 0]

The feast is over, and the way home is straight down.

You have 10 feathers. You wobble down through the dusk, and land at your own
door with all that you kept.

The King's Guest scores 0. A model guest, and a hungry one.

Your season: The One Who Could Eat 0, Whoever's Hungry 0, The King's Guest 0.
In all, 0.
To try this season again, play with --season --seed 1.
