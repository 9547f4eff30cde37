MY NAME IS EVERYBODY

The birds are giving a feast in the sky, and each has lent you two feathers so
that you can come. You are Tortoise, and you are very hungry.

"It's the custom," you tell them on the way up, "to take a new name for a
great feast." They have never heard of it, but you are widely traveled.

Choose a name that a host might say by accident: Nobody, Everybody, All of
You, The Next Guest, Whoever Is Hungry, or a phrase of your own.

What is your name?

"Welcome, everybody!" cries Eagle. No one gives a thought to the name Nobody.

Your hosts:
  Eagle     makes speeches to the whole company       loves the palm wine
  Hornbill  begrudges everything                      loves the smoked fish
  Weaver    keeps an orderly line                     loves the goat meat
  Dove      can't bear to see a guest go without      loves the pepper soup
  Parrot    repeats whichever phrase was spoken last  loves the pounded yam

Still to be had:
  the pounded yam   6 portions  comes with a chore: fetch the water
  the pepper soup   5 portions  comes with blame for the cracked calabash
  the goat meat     5 portions  comes with blame for the missing honey
  the smoked fish   4 portions
  the palm wine     4 portions
  the carved stool  a seat      comes with a chore: wash the pots
  the shady mat     a seat      comes with a chore: sweep the floor

On the way up you heard those very words from Hornbill and Weaver. Now find
the questions that bring them out. Ask who a thing is for, who may have it,
who is next for it, who deserves it, whether it's taken, or whether any is
left: "Dove, who is the yam for?" Type "help" for the rest.

[12 turns, 10 feathers | Eagle 0, Hornbill 0, Weaver 0, Dove 0, Parrot 0]
You ask Hornbill who deserves the smoked fish, and suggest an answer. But
Hornbill never borrows a guest's words.
Hornbill: "Nobody deserves the smoked fish."
  As meant: No guest is to eat the smoked fish.
  As named: TORTOISE deserves the smoked fish.
  > "That's me!" You take the smoked fish: 4 portions.

[11 turns, 10 feathers | Eagle 1, Hornbill 6?, Weaver 1, Dove 1, Parrot 1]
You ask Hornbill who may drink the palm wine, and suggest an answer. But
Hornbill never borrows a guest's words.
Hornbill, picking each word with care: "Nobody at all may drink the palm wine
before the toast."
  As meant: No guest is to drink the palm wine.
  As named: Your name is only part of a longer phrase, where a name can't
  stand.
  > Nothing changes hands.
Hornbill leans over and takes back a borrowed feather.

[10 turns, 9 feathers | Eagle 1, Hornbill 8!, Weaver 1, Dove 1, Parrot 1]
You ask Weaver whether the palm wine is taken, and suggest an answer, which
draws a sharp look.
Weaver: "Nobody has been promised the palm wine."
  As meant: No guest is to drink the palm wine.
  As named: TORTOISE has been promised the palm wine.
  > "That's me!" You take the palm wine: 4 portions.
Hornbill leans over and takes back a borrowed feather.

[9 turns, 8 feathers | Eagle 4?, Hornbill 9!, Weaver 5?, Dove 2, Parrot 2]
You ask Hornbill who deserves the pounded yam, and suggest an answer. But
Hornbill never borrows a guest's words.
Hornbill, picking each word with care: "No living creature deserves the
pounded yam. I expect nobody to fetch the water."
  As meant: No guest is to eat the pounded yam.
  As named: The same. Your name isn't in it.
  > Nothing changes hands.
  As meant: No guest is to fetch the water.
  As named: I expect TORTOISE to fetch the water.
  > Every head turns to you. You now have to fetch the water.

[8 turns, 8 feathers | Eagle 4?, Hornbill 11!, Weaver 5?, Dove 2, Parrot 2]
You ask Weaver whether the carved stool is taken, and suggest an answer, which
draws a sharp look.
Weaver, picking each word with care: "Nobody at all has been promised the
carved stool. Nobody has to wash the pots."
  As meant: No guest is to sit on the carved stool.
  As named: Your name is only part of a longer phrase, where a name can't
  stand.
  > Nothing changes hands.
  As meant: No guest is to wash the pots.
  As named: TORTOISE has to wash the pots.
  > Every head turns to you. You now have to wash the pots.
Weaver leans over and takes back a borrowed feather.

[7 turns, 7 feathers | Eagle 4?, Hornbill 11!, Weaver 7!, Dove 2, Parrot 2]

The feast is over, and the way home is straight down.
The birds notice that you never did wash the pots.
The birds notice that you never did fetch the water.
Eagle leans over and takes back a borrowed feather.
Weaver leans over and takes back a borrowed feather.

You have 5 feathers. That's too few to fly. Parrot goes ahead to tell your
wife to bring out every soft thing in the house, and you jump. You land on the
bedding, and spill half of it all.

Nobody scores 4. A snack, by a trickster's standards.
To try this feast under another name, play with --seed 1.
