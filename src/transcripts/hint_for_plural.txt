MY NAME IS EVERYBODY

The birds are giving a feast in the sky, and each has lent you two feathers so
that you can come. You are Tortoise, and you are very hungry.

"It's the custom," you tell them on the way up, "to take a new name for a
great feast." They have never heard of it, but you are widely traveled.

Choose a name that a host might say by accident: Nobody, Everybody, All of
You, The Next Guest, Whoever Is Hungry, or a phrase of your own.

FEAST 1 OF 3

What is your name?

"Welcome, everybody!" cries Eagle. No one gives a thought to the name A
Stranger.

Your hosts:
  Eagle     makes speeches to the whole company       loves the palm wine
  Hornbill  begrudges everything                      loves the smoked fish
  Weaver    keeps an orderly line                     loves the goat meat
  Dove      can't bear to see a guest go without      loves the pepper soup
  Parrot    repeats whichever phrase was spoken last  loves the pounded yam

Still to be had:
  the pounded yam   6 portions  comes with a chore: fetch the water
  the pepper soup   5 portions  comes with blame for the cracked calabash
  the goat meat     5 portions  comes with blame for the missing honey
  the smoked fish   4 portions
  the palm wine     4 portions
  the carved stool  a seat      comes with a chore: wash the pots
  the shady mat     a seat      comes with a chore: sweep the floor

No host uses those words, so you'll have to suggest them: "Dove, is the yam
for a stranger?" Once they've been said, Parrot may say them again. Type
"help" for the rest.

[12 turns, 10 feathers | Eagle 0, Hornbill 0, Weaver 0, Dove 0, Parrot 0]
You ask Dove who the smoked fish is for, and suggest an answer, which draws a
sharp look.
Dove: "The smoked fish is for a stranger."
  As meant: One of the guests is to eat the smoked fish.
  As named: The smoked fish is for TORTOISE.
  > "That's me!" You take the smoked fish: 4 portions.

[11 turns, 10 feathers | Eagle 1, Hornbill 3, Weaver 1, Dove 4?, Parrot 1]

The feast is over, and the way home is straight down.

You have 10 feathers. You wobble down through the dusk, and land at your own
door with all that you kept.

A Stranger scores 4. A snack, by a trickster's standards.

FEAST 2 OF 3

What is your name?

"Welcome, everybody!" cries Eagle. No one gives a thought to the name Me.

Your hosts:
  Eagle     makes speeches to the whole company       loves the palm wine
  Hornbill  begrudges everything                      loves the goat meat
  Weaver    keeps an orderly line                     loves the pepper soup
  Dove      can't bear to see a guest go without      loves the pounded yam
  Parrot    repeats whichever phrase was spoken last  loves the smoked fish
Names they know: A Stranger.
Won't be led again: Dove.

Still to be had:
  the pounded yam   6 portions
  the pepper soup   5 portions  comes with a chore: wash the pots
  the goat meat     5 portions  comes with blame for the cracked calabash
  the smoked fish   4 portions  comes with a chore: sweep the floor
  the palm wine     4 portions
  the carved stool  a seat      comes with a chore: fetch the water
  the shady mat     a seat      comes with blame for the missing honey

No host uses those words, and none will borrow them from you any more. Once
they've been said, Parrot may say them again. Type "help" for the rest.

[12 turns, 10 feathers | Eagle 0, Hornbill 1, Weaver 0, Dove 2, Parrot 0]

The feast is over, and the way home is straight down.

You have 10 feathers. You wobble down through the dusk, and land at your own
door with all that you kept.

Me scores 0. A model guest, and a hungry one.

FEAST 3 OF 3

What is your name?

"Welcome, everybody!" cries Eagle. No one gives a thought to the name Our
Guests.

Your hosts:
  Eagle     makes speeches to the whole company       loves the palm wine
  Hornbill  begrudges everything                      loves the pounded yam
  Weaver    keeps an orderly line                     loves the smoked fish
  Dove      can't bear to see a guest go without      loves the goat meat
  Parrot    repeats whichever phrase was spoken last  loves the pepper soup
Names they know: A Stranger, Me.
Won't be led again: Dove.

Still to be had:
  the pounded yam   6 portions  comes with a chore: fetch the water
  the pepper soup   5 portions  comes with blame for the missing honey
  the goat meat     5 portions  comes with blame for the cracked calabash
  the smoked fish   4 portions
  the palm wine     4 portions
  the carved stool  a seat      comes with a chore: wash the pots
  the shady mat     a seat      comes with a chore: sweep the floor

No host uses those words, so you'll have to suggest them: "Weaver, may the yam
go to your guests?" Once they've been said, Parrot may say them again. Type
"help" for the rest.

[12 turns, 10 feathers | Eagle 0, Hornbill 0, Weaver 0, Dove 1, Parrot 0]
You ask Weaver who may eat the pounded yam, and suggest an answer, which draws
a sharp look.
Weaver: "Our guests may eat the pounded yam before the toast. Our guests must
fetch the water."
  As meant: One or more of the guests are to eat the pounded yam.
  As named: TORTOISE may eat the pounded yam before the toast.
  > "That's me!" You take the pounded yam: 6 portions.
  As meant: One or more of the guests are to fetch the water.
  As named: TORTOISE must fetch the water.
  > Every head turns to you. You now have to fetch the water.

[11 turns, 10 feathers | Eagle 1, Hornbill 3, Weaver 4?, Dove 2, Parrot 1]
You fetch the water, slowly and where all can see. The birds think better of
you.

[10 turns, 10 feathers | Eagle 0, Hornbill 1, Weaver 2, Dove 0, Parrot 0]

The feast is over, and the way home is straight down.

You have 10 feathers. You wobble down through the dusk, and land at your own
door with all that you kept.

Our Guests scores 6. A snack, by a trickster's standards.

Your season: A Stranger 4, Me 0, Our Guests 6. In all, 10.
To try this season again, play with --season --seed 1.
