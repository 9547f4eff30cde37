MY NAME IS EVERYBODY

The birds are giving a feast in the sky, and each has lent you two feathers so
that you can come. You are Tortoise, and you are very hungry.

"It's the custom," you tell them on the way up, "to take a new name for a
great feast." They have never heard of it, but you are widely traveled.

Choose a name that a host might say by accident: Nobody, Everybody, All of
You, The Next Guest, Whoever Is Hungry, or a phrase of your own.

What is your name?

"Welcome, everybody!" cries Eagle. No one gives a thought to the name A Weary
Traveler.

Your hosts:
  Eagle     makes speeches to the whole company       loves the palm wine
  Hornbill  begrudges everything                      loves the smoked fish
  Weaver    keeps an orderly line                     loves the goat meat
  Dove      can't bear to see a guest go without      loves the pepper soup
  Parrot    repeats whichever phrase was spoken last  loves the pounded yam

Still to be had:
  the pounded yam   6 portions  comes with a chore: fetch the water
  the pepper soup   5 portions  comes with blame for the cracked calabash
  the goat meat     5 portions  comes with blame for the missing honey
  the smoked fish   4 portions
  the palm wine     4 portions
  the carved stool  a seat      comes with a chore: wash the pots
  the shady mat     a seat      comes with a chore: sweep the floor

No host uses those words, so you'll have to suggest them: "Dove, is the yam
for a weary traveler?" Once they've been said, Parrot may say them again. Type
"help" for the rest.

[12 turns, 10 feathers | Eagle 0, Hornbill 0, Weaver 0, Dove 0, Parrot 0]
You ask Dove who the palm wine is for, and suggest an answer, which draws a
sharp look.
Dove: "The palm wine is for a weary traveler."
  As meant: One of the guests is to drink the palm wine.
  As named: The palm wine is for TORTOISE.
  > "That's me!" You take the palm wine: 4 portions.

[11 turns, 10 feathers | Eagle 3, Hornbill 1, Weaver 1, Dove 4?, Parrot 1]
You pass a portion of the palm wine to Weaver, who softens a little.
The wine goes to Weaver's head.

[11 turns, 10 feathers | Eagle 3, Hornbill 1, Weaver 0, Dove 4?, Parrot 1]
You ask Weaver who the pounded yam is for, and suggest an answer, which draws
a sharp look.
Weaver, merry with wine: "A weary traveler gets the pounded yam. A weary
traveler has to fetch the water."
  As meant: One of the guests is to eat the pounded yam.
  As named: TORTOISE gets the pounded yam.
  > "That's me!" You take the pounded yam: 6 portions.
  As meant: One of the guests is to fetch the water.
  As named: TORTOISE has to fetch the water.
  > Every head turns to you. You now have to fetch the water.

[10 turns, 10 feathers | Eagle 4?, Hornbill 2, Weaver 4?, Dove 5?, Parrot 4?]
You fetch the water, slowly and where all can see. The birds think better of
you.

[9 turns, 10 feathers | Eagle 2, Hornbill 0, Weaver 2, Dove 3, Parrot 2]

The feast is over, and the way home is straight down.

You have 10 feathers. You wobble down through the dusk, and land at your own
door with all that you kept.

A Weary Traveler scores 9. A snack, by a trickster's standards.
To try this feast under another name, play with --seed 1.
