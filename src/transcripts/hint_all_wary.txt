MY NAME IS EVERYBODY

The birds are giving a feast in the sky, and each has lent you two feathers so
that you can come. You are Tortoise, and you are very hungry.

"It's the custom," you tell them on the way up, "to take a new name for a
great feast." They have never heard of it, but you are widely traveled.

Choose a name that a host might say by accident: Nobody, Everybody, All of
You, The Next Guest, Whoever Is Hungry, or a phrase of your own.

FEAST 1 OF 3

What is your name?

"Welcome, everybody!" cries Eagle. No one gives a thought to the name Nobody.

Your hosts:
  Eagle     makes speeches to the whole company       loves the palm wine
  Hornbill  begrudges everything                      loves the smoked fish
  Weaver    keeps an orderly line                     loves the goat meat
  Dove      can't bear to see a guest go without      loves the pepper soup
  Parrot    repeats whichever phrase was spoken last  loves the pounded yam

Still to be had:
  the pounded yam   6 portions  comes with a chore: fetch the water
  the pepper soup   5 portions  comes with blame for the cracked calabash
  the goat meat     5 portions  comes with blame for the missing honey
  the smoked fish   4 portions
  the palm wine     4 portions
  the carved stool  a seat      comes with a chore: wash the pots
  the shady mat     a seat      comes with a chore: sweep the floor

On the way up you heard those very words from Hornbill and Weaver. Now find
the questions that bring them out. Ask who a thing is for, who may have it,
who is next for it, who deserves it, whether it's taken, or whether any is
left: "Dove, who is the yam for?" Type "help" for the rest.

[12 turns, 10 feathers | Eagle 0, Hornbill 0, Weaver 0, Dove 0, Parrot 0]
You ask Hornbill who deserves the pepper soup.
Hornbill: "Nobody deserves the pepper soup. Nobody must answer for the cracked
calabash."
  As meant: No guest is to eat the pepper soup.
  As named: TORTOISE deserves the pepper soup.
  > "That's me!" You take the pepper soup: 5 portions.
  As meant: No guest is at fault for the cracked calabash.
  As named: TORTOISE must answer for the cracked calabash.
  > Every head turns to you. You are blamed for the cracked calabash.

[11 turns, 10 feathers | Eagle 2, Hornbill 3, Weaver 2, Dove 4?, Parrot 2]
You ask Weaver whether the goat meat is taken.
Weaver: "Nobody has been promised the goat meat. Nobody must answer for the
missing honey."
  As meant: No guest is to eat the goat meat.
  As named: TORTOISE has been promised the goat meat.
  > "That's me!" You take the goat meat: 5 portions.
  As meant: No guest is at fault for the missing honey.
  As named: TORTOISE must answer for the missing honey.
  > Every head turns to you. You are blamed for the missing honey.
Weaver leans over and takes back a borrowed feather.

[10 turns, 9 feathers | Eagle 4?, Hornbill 5?, Weaver 7!, Dove 6?, Parrot 4?]

The feast is over, and the way home is straight down.

You have 9 feathers. You wobble down through the dusk, and land at your own
door with all that you kept.

Nobody scores 10. A full belly, and a tale worth telling.

FEAST 2 OF 3

What is your name?

"Welcome, everybody!" cries Eagle. No one gives a thought to the name A Weary
Traveler.

Your hosts:
  Eagle     makes speeches to the whole company       loves the palm wine
  Hornbill  begrudges everything                      loves the goat meat
  Weaver    keeps an orderly line                     loves the pepper soup
  Dove      can't bear to see a guest go without      loves the pounded yam
  Parrot    repeats whichever phrase was spoken last  loves the smoked fish
Names they know: Nobody.

Still to be had:
  the pounded yam   6 portions
  the pepper soup   5 portions  comes with a chore: wash the pots
  the goat meat     5 portions  comes with blame for the cracked calabash
  the smoked fish   4 portions  comes with a chore: sweep the floor
  the palm wine     4 portions
  the carved stool  a seat      comes with a chore: fetch the water
  the shady mat     a seat      comes with blame for the missing honey

No host uses those words, and every bird who would borrow them is wary. Once
they've been said, Parrot may say them again. Type "help" for the rest.

[12 turns, 9 feathers | Eagle 4?, Hornbill 4?, Weaver 5?, Dove 5?, Parrot 4?]

The feast is over, and the way home is straight down.

You have 9 feathers. You wobble down through the dusk, and land at your own
door with all that you kept.

A Weary Traveler scores 0. A model guest, and a hungry one.

Your season: Nobody 10, A Weary Traveler 0. In all, 10.
To try this season again, play with --season --seed 1.
