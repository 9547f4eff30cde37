MY NAME IS EVERYBODY

The birds are giving a feast in the sky, and each has lent you two feathers so
that you can come. You are Tortoise, and you are very hungry.

"It's the custom," you tell them on the way up, "to take a new name for a
great feast." They have never heard of it, but you are widely traveled.

Choose a name that a host might say by accident: Nobody, Everybody, All of
You, The Next Guest, Whoever Is Hungry, or a phrase of your own.

FEAST 1 OF 3

What is your name?

"Welcome, everybody!" cries Eagle. No one gives a thought to the name Nobody.

Your hosts:
  Eagle     makes speeches to the whole company       loves the palm wine
  Hornbill  begrudges everything                      loves the smoked fish
  Weaver    keeps an orderly line                     loves the goat meat
  Dove      can't bear to see a guest go without      loves the pepper soup
  Parrot    repeats whichever phrase was spoken last  loves the pounded yam

Still to be had:
  the pounded yam   6 portions  comes with a chore: fetch the water
  the pepper soup   5 portions  comes with blame for the cracked calabash
  the goat meat     5 portions  comes with blame for the missing honey
  the smoked fish   4 portions
  the palm wine     4 portions
  the carved stool  a seat      comes with a chore: wash the pots
  the shady mat     a seat      comes with a chore: sweep the floor

On the way up you heard those very words from Hornbill and Weaver. Now find
the questions that bring them out. Ask who a thing is for, who may have it,
who is next for it, who deserves it, whether it's taken, or whether any is
left: "Dove, who is the yam for?" Type "help" for the rest.

[12 turns, 10 feathers | Eagle 0, Hornbill 0, Weaver 0, Dove 0, Parrot 0]
You ask Hornbill who deserves the carved stool.
Hornbill: "Nobody deserves the carved stool. Nobody has to wash the pots."
  As meant: No guest is to sit on the carved stool.
  As named: TORTOISE deserves the carved stool.
  > "That's me!" You spread yourself over the carved stool.
  As meant: No guest is to wash the pots.
  As named: TORTOISE has to wash the pots.
  > Every head turns to you. You now have to wash the pots.

[11 turns, 10 feathers | Eagle 1, Hornbill 2, Weaver 1, Dove 1, Parrot 1]
You ask Hornbill who may sit on the shady mat.
Hornbill: "Nobody may sit on the shady mat before the toast. Nobody has to
sweep the floor."
  As meant: No guest is to sit on the shady mat.
  As named: TORTOISE may sit on the shady mat before the toast.
  > "That's me!" You spread yourself over the shady mat.
  As meant: No guest is to sweep the floor.
  As named: TORTOISE has to sweep the floor.
  > Every head turns to you. You now have to sweep the floor.

[10 turns, 10 feathers | Eagle 2, Hornbill 4?, Weaver 2, Dove 2, Parrot 2]
You ask Weaver whether the pounded yam is taken.
Weaver: "Nobody has been promised the pounded yam. Nobody has to fetch the
water."
  As meant: No guest is to eat the pounded yam.
  As named: TORTOISE has been promised the pounded yam.
  > "That's me!" You take the pounded yam: 6 portions.
  As meant: No guest is to fetch the water.
  As named: TORTOISE has to fetch the water.
  > Every head turns to you. You now have to fetch the water.

[9 turns, 10 feathers | Eagle 3, Hornbill 5?, Weaver 4?, Dove 3, Parrot 5?]

The feast is over, and the way home is straight down.
The birds notice that you never did wash the pots.
The birds notice that you never did fetch the water.
The birds notice that you never did sweep the floor.
Eagle leans over and takes back both borrowed feathers.
Hornbill leans over and takes back both borrowed feathers.
Weaver leans over and takes back both borrowed feathers.
Dove leans over and takes back both borrowed feathers.
Parrot leans over and takes back both borrowed feathers.

You have 0 feathers. That's too few to fly. You ask Parrot to tell your wife
to bring out every soft thing in the house. Parrot, for once, changes a word.
You land on hoes and grindstones, and that is why the tortoise's shell is in
pieces to this day.

Nobody scores 0. They will tell this story to children, as a warning.

Your season: Nobody 0. In all, 0.
To try this season again, play with --season --seed 1.
