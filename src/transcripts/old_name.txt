MY NAME IS EVERYBODY

The birds are giving a feast in the sky, and each has lent you two feathers so
that you can come. You are Tortoise, and you are very hungry.

"It's the custom," you tell them on the way up, "to take a new name for a
great feast." They have never heard of it, but you are widely traveled.

Choose a name that a host might say by accident: Nobody, Everybody, All of
You, The Next Guest, Whoever Is Hungry, or a phrase of your own.

FEAST 1 OF 3

What is your name?

"Welcome, everybody!" cries Eagle. No one gives a thought to the name
Everybody.

Your hosts:
  Eagle     makes speeches to the whole company       loves the palm wine
  Hornbill  begrudges everything                      loves the smoked fish
  Weaver    keeps an orderly line                     loves the goat meat
  Dove      can't bear to see a guest go without      loves the pepper soup
  Parrot    repeats whichever phrase was spoken last  loves the pounded yam

Still to be had:
  the pounded yam   6 portions  comes with a chore: fetch the water
  the pepper soup   5 portions  comes with blame for the cracked calabash
  the goat meat     5 portions  comes with blame for the missing honey
  the smoked fish   4 portions
  the palm wine     4 portions
  the carved stool  a seat      comes with a chore: wash the pots
  the shady mat     a seat      comes with a chore: sweep the floor

On the way up you heard those very words from Eagle and Dove. Now find the
questions that bring them out. Ask who a thing is for, who may have it, who is
next for it, who deserves it, whether it's taken, or whether any is left:
"Dove, who is the yam for?" Type "help" for the rest.

[12 turns, 10 feathers | Eagle 0, Hornbill 0, Weaver 0, Dove 0, Parrot 0]

The feast is over, and the way home is straight down.

You have 10 feathers. You wobble down through the dusk, and land at your own
door with all that you kept.

Everybody scores 0. A model guest, and a hungry one.

FEAST 2 OF 3

What is your name?

"Welcome, everybody!" cries Eagle. No one gives a thought to the name Nobody.

Your hosts:
  Eagle     makes speeches to the whole company       loves the palm wine
  Hornbill  begrudges everything                      loves the goat meat
  Weaver    keeps an orderly line                     loves the pepper soup
  Dove      can't bear to see a guest go without      loves the pounded yam
  Parrot    repeats whichever phrase was spoken last  loves the smoked fish
Names they know: Everybody.

Still to be had:
  the pounded yam   6 portions
  the pepper soup   5 portions  comes with a chore: wash the pots
  the goat meat     5 portions  comes with blame for the cracked calabash
  the smoked fish   4 portions  comes with a chore: sweep the floor
  the palm wine     4 portions
  the carved stool  a seat      comes with a chore: fetch the water
  the shady mat     a seat      comes with blame for the missing honey

On the way up you heard those very words from Hornbill and Weaver. Now find
the questions that bring them out. Ask who a thing is for, who may have it,
who is next for it, who deserves it, whether it's taken, or whether any is
left: "Dove, who is the yam for?" Type "help" for the rest.

[12 turns, 10 feathers | Eagle 0, Hornbill 0, Weaver 0, Dove 0, Parrot 0]
You ask Parrot who the pepper soup is for.
Parrot, picking each word with care: "Everybody that can whistle gets the
pepper soup. Everybody has to wash the pots."
  As meant: Every guest is to eat the pepper soup.
  As named: Your name is only part of a longer phrase, where a name can't
  stand.
  > The birds are quicker than you, and a portion of the pepper soup is gone.
  As meant: Every guest is to wash the pots.
  As named: TORTOISE has to wash the pots.
  > Every head turns to you. You now have to wash the pots.

[11 turns, 10 feathers | Eagle 0, Hornbill 0, Weaver 0, Dove 0, Parrot 0]
You ask Hornbill who is to blame for the missing honey.
Hornbill: "Everybody must answer for the missing honey."
  As meant: Every guest is at fault for the missing honey.
  As named: TORTOISE must answer for the missing honey.
  > Every head turns to you. You are blamed for the missing honey.

[10 turns, 10 feathers | Eagle 1, Hornbill 1, Weaver 1, Dove 1, Parrot 1]
You wash the pots, slowly and where all can see. The birds think better of
you.

[9 turns, 10 feathers | Eagle 0, Hornbill 0, Weaver 0, Dove 0, Parrot 0]

The feast is over, and the way home is straight down.

You have 10 feathers. You wobble down through the dusk, and land at your own
door with all that you kept.

Nobody scores 0. A model guest, and a hungry one.

Your season: Everybody 0, Nobody 0. In all, 0.
To try this season again, play with --season --seed 1.
