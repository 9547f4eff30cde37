MY NAME IS EVERYBODY

The birds are giving a feast in the sky, and each has lent you two feathers so
that you can come. You are Tortoise, and you are very hungry.

"It's the custom," you tell them on the way up, "to take a new name for a
great feast." They have never heard of it, but you are widely traveled.

Choose a name that a host might say by accident: Nobody, Everybody, All of
You, The Next Guest, Whoever Is Hungry, or a phrase of your own.

FEAST 1 OF 3

What is your name?

"Welcome, everybody!" cries Eagle. No one gives a thought to the name All of
You.

Your hosts:
  Eagle     makes speeches to the whole company       loves the goat meat
  Hornbill  begrudges everything                      loves the smoked fish
  Weaver    keeps an orderly line                     loves the pepper soup
  Dove      can't bear to see a guest go without      loves the palm wine
  Parrot    repeats whichever phrase was spoken last  loves the pounded yam

Still to be had:
  the pounded yam   6 portions  comes with a chore: wash the pots
  the pepper soup   5 portions
  the goat meat     5 portions  comes with a chore: sweep the floor
  the smoked fish   4 portions  comes with blame for the cracked calabash
  the palm wine     4 portions
  the carved stool  a seat      comes with a chore: fetch the water
  the shady mat     a seat      comes with blame for the missing honey

On the way up you heard those very words from Eagle and Dove. Now find the
questions that bring them out. Ask who a thing is for, who may have it, who is
next for it, who deserves it, whether it's taken, or whether any is left:
"Dove, who is the yam for?" Type "help" for the rest.

[12 turns, 10 feathers | Eagle 0, Hornbill 0, Weaver 0, Dove 0, Parrot 0]

The feast is over, and the way home is straight down.

You have 10 feathers. You wobble down through the dusk, and land at your own
door with all that you kept.

All of You scores 0. A model guest, and a hungry one.

FEAST 2 OF 3

What is your name?

Your season: All of You 0. In all, 0.
To try this season again, play with --season --seed 7.
