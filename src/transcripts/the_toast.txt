MY NAME IS EVERYBODY

The birds are giving a feast in the sky, and each has lent you two feathers so
that you can come. You are Tortoise, and you are very hungry.

"It's the custom," you tell them on the way up, "to take a new name for a
great feast." They have never heard of it, but you are widely traveled.

Choose a name that a host might say by accident: Nobody, Everybody, All of
You, The Next Guest, Whoever Is Hungry, or a phrase of your own.

What is your name?

"Welcome, everybody!" cries Eagle. No one gives a thought to the name The
Toast.

Your hosts:
  Eagle     makes speeches to the whole company       loves the palm wine
  Hornbill  begrudges everything                      loves the smoked fish
  Weaver    keeps an orderly line                     loves the goat meat
  Dove      can't bear to see a guest go without      loves the pepper soup
  Parrot    repeats whichever phrase was spoken last  loves the pounded yam

Still to be had:
  the pounded yam   6 portions  comes with a chore: fetch the water
  the pepper soup   5 portions  comes with blame for the cracked calabash
  the goat meat     5 portions  comes with blame for the missing honey
  the smoked fish   4 portions
  the palm wine     4 portions
  the carved stool  a seat      comes with a chore: wash the pots
  the shady mat     a seat      comes with a chore: sweep the floor

No host uses those words, so you'll have to suggest them: "Dove, is the yam
for the toast?" Once they've been said, Parrot may say them again. Type "help"
for the rest.

[12 turns, 10 feathers | Eagle 0, Hornbill 0, Weaver 0, Dove 0, Parrot 0]
You ask Hornbill who may eat the smoked fish.
Hornbill: "Nobody may eat the smoked fish before the toast."
  As meant: No guest is to eat the smoked fish.
  As named: The words of your name are there, but they don't say who.
  > Nothing changes hands.

[11 turns, 10 feathers | Eagle 0, Hornbill 0, Weaver 0, Dove 0, Parrot 0]

The feast is over, and the way home is straight down.

You have 10 feathers. You wobble down through the dusk, and land at your own
door with all that you kept.

The Toast scores 0. A model guest, and a hungry one.
To try this feast under another name, play with --seed 1.
