MY NAME IS EVERYBODY

The birds are giving a feast in the sky, and each has lent you two feathers so
that you can come. You are Tortoise, and you are very hungry.

"It's the custom," you tell them on the way up, "to take a new name for a
great feast." They have never heard of it, but you are widely traveled.

Choose a name that a host might say by accident: Nobody, Everybody, All of
You, The Next Guest, Whoever Is Hungry, or a phrase of your own.

What is your name?

"Welcome, everybody!" cries Eagle. No one gives a thought to the name All of
You.

Your hosts:
  Eagle     makes speeches to the whole company       loves the palm wine
  Hornbill  begrudges everything                      loves the smoked fish
  Weaver    keeps an orderly line                     loves the goat meat
  Dove      can't bear to see a guest go without      loves the pepper soup
  Parrot    repeats whichever phrase was spoken last  loves the pounded yam

Still to be had:
  the pounded yam   6 portions  comes with a chore: fetch the water
  the pepper soup   5 portions  comes with blame for the cracked calabash
  the goat meat     5 portions  comes with blame for the missing honey
  the smoked fish   4 portions
  the palm wine     4 portions
  the carved stool  a seat      comes with a chore: wash the pots
  the shady mat     a seat      comes with a chore: sweep the floor

On the way up you heard those very words from Eagle and Dove. Now find the
questions that bring them out. Ask who a thing is for, who may have it, who is
next for it, who deserves it, whether it's taken, or whether any is left:
"Dove, who is the yam for?" Type "help" for the rest.

[12 turns, 10 feathers | Eagle 0, Hornbill 0, Weaver 0, Dove 0, Parrot 0]
You ask Weaver who the pounded yam is for, and suggest an answer, which draws
a sharp look.
Weaver: "All of you get the pounded yam. All of you must fetch the water."
  As meant: Every guest is to eat the pounded yam.
  As named: "TORTOISE get the pounded yam." No: a name can't take a plural
  verb.
  > The birds are quicker than you, and a portion of the pounded yam is gone.
  As meant: Every guest is to fetch the water.
  As named: TORTOISE must fetch the water.
  > Every head turns to you. You now have to fetch the water.

[11 turns, 10 feathers | Eagle 0, Hornbill 0, Weaver 2, Dove 0, Parrot 0]
You ask Dove whether the smoked fish is taken.
Dove: "I am saving the smoked fish for all of you."
  As meant: Every guest is to eat the smoked fish.
  As named: I am saving the smoked fish for TORTOISE.
  > "That's me!" You take the smoked fish: 4 portions.

[10 turns, 10 feathers | Eagle 1, Hornbill 3, Weaver 3, Dove 2, Parrot 1]
You fetch the water, slowly and where all can see. The birds think better of
you.

[9 turns, 10 feathers | Eagle 0, Hornbill 1, Weaver 1, Dove 0, Parrot 0]

The feast is over, and the way home is straight down.

You have 10 feathers. You wobble down through the dusk, and land at your own
door with all that you kept.

All of You scores 4. A snack, by a trickster's standards.
To try this feast under another name, play with --seed 1.
