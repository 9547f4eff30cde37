MY NAME IS EVERYBODY

The birds are giving a feast in the sky, and each has lent you two feathers so
that you can come. You are Tortoise, and you are very hungry.

"It's the custom," you tell them on the way up, "to take a new name for a
great feast." They have never heard of it, but you are widely traveled.

Choose a name that a host might say by accident: Nobody, Everybody, All of
You, The Next Guest, Whoever Is Hungry, or a phrase of your own.

FEAST 1 OF 3

What is your name?
That is at the feast already, and it isn't you. Choose another.

What is your name?

"Welcome, everybody!" cries Eagle. No one gives a thought to the name Nobody.

Your hosts:
  Eagle     makes speeches to the whole company       loves the palm wine
  Hornbill  begrudges everything                      loves the smoked fish
  Weaver    keeps an orderly line                     loves the goat meat
  Dove      can't bear to see a guest go without      loves the pepper soup
  Parrot    repeats whichever phrase was spoken last  loves the pounded yam

Still to be had:
  the pounded yam   6 portions  comes with a chore: fetch the water
  the pepper soup   5 portions  comes with blame for the cracked calabash
  the goat meat     5 portions  comes with blame for the missing honey
  the smoked fish   4 portions
  the palm wine     4 portions
  the carved stool  a seat      comes with a chore: wash the pots
  the shady mat     a seat      comes with a chore: sweep the floor

On the way up you heard those very words from Hornbill and Weaver. Now find
the questions that bring them out. Ask who a thing is for, who may have it,
who is next for it, who deserves it, whether it's taken, or whether any is
left: "Dove, who is the yam for?" Type "help" for the rest.

[12 turns, 10 feathers | Eagle 0, Hornbill 0, Weaver 0, Dove 0, Parrot 0]
Ask a host about one thing on the table. How you ask decides how they answer:
  Eagle, who is the yam for?            Weaver, who is next for the fish?
  Hornbill, may I have the soup?        Dove, is there any wine left?
  Weaver, is the stool taken?           Eagle, who deserves the goat?
  Dove, who will wash the pots?         Weaver, who took the honey?
You win all that's left of a thing if the answer gives it to your name, word
for word. Once a way of asking has won, no sober bird falls for it again. You
can also put the words in a bird's beak ("Dove, is the yam for all of us?"),
but that alarms it.

Every win alarms the birds. At 4 a bird is wary (?) and rephrases. At 7 it's
suspicious (!), and each alarm costs you a feather. You need 7 feathers to fly
home. A portion scores 1, and a seat 4.

Share the palm wine, and the bird is tipsy until its next answer, whatever
that's about, or until the feast ends. More wine lasts no longer. A tipsy bird
can fall for a question that has already won, but it still rephrases if it's
wary.

  table, hosts, help     look around (free)
  share yam with Dove    calm one bird by 2, or 3 with its favorite (free)
  listen to Weaver       overhear how a host answers (a turn)
  work                   do a chore you owe: calms every bird by 2 (a turn)
  leave                  go home. Chores left undone alarm every bird

A season is three feasts, and its score is their total. If you fly home, the
next feast begins. A fall ends the season, and so does "quit" or "exit". The
birds remember you:

Habits: At each later feast, a bird's answers about dishes and seats are
shuffled among the questions, so listen again. Its answers about chores and
blame stay.

Old names: Each feast needs a new name. You still answer to the old ones, and
their chores and blame are yours, but any bird, even a tipsy one, rephrases
before it gives one a prize. You can only suggest your present name.

Leading: A bird that you have led into giving you a prize won't be led at any
later feast. "hosts" lists those birds, and the names they know.

Grudges: A bird begins a feast with half the wariness that you left it with,
rounded down, plus 1 for each mishap that you were blamed for at the last one.
Feathers that were taken back stay gone.

[12 turns, 10 feathers | Eagle 0, Hornbill 0, Weaver 0, Dove 0, Parrot 0]
Still to be had:
  the pounded yam   6 portions  comes with a chore: fetch the water
  the pepper soup   5 portions  comes with blame for the cracked calabash
  the goat meat     5 portions  comes with blame for the missing honey
  the smoked fish   4 portions
  the palm wine     4 portions
  the carved stool  a seat      comes with a chore: wash the pots
  the shady mat     a seat      comes with a chore: sweep the floor

[12 turns, 10 feathers | Eagle 0, Hornbill 0, Weaver 0, Dove 0, Parrot 0]
Your hosts:
  Eagle     makes speeches to the whole company       loves the palm wine
  Hornbill  begrudges everything                      loves the smoked fish
  Weaver    keeps an orderly line                     loves the goat meat
  Dove      can't bear to see a guest go without      loves the pepper soup
  Parrot    repeats whichever phrase was spoken last  loves the pounded yam

[12 turns, 10 feathers | Eagle 0, Hornbill 0, Weaver 0, Dove 0, Parrot 0]
Parrot only repeats whichever phrase was spoken last.

[11 turns, 10 feathers | Eagle 0, Hornbill 0, Weaver 0, Dove 0, Parrot 0]

The feast is over, and the way home is straight down.

You have 10 feathers. You wobble down through the dusk, and land at your own
door with all that you kept.

Nobody scores 0. A model guest, and a hungry one.

Your season: Nobody 0. In all, 0.
To try this season again, play with --season --seed 1.
