# Reviews

## 2027-01-09, at 9cdec01 (after the palm wine)
Three small bugs, all in understanding a typed line. None was found in the awards, the wine's rules
or the score.

### What was tried
- The 15 given cases, which match byte for byte.
- 3,000 random seasons under 15 names, with much wine, checked from the printed text by a separate
  model: who wins each sentence, portions, who is tipsy, dead questions, earlier names and scores.
  They had 990 wins by a question that wine had bought back.
- 6,000 made-up names, each with 40 jumbled lines. Nothing crashed, and all 3,477 hints to lead a
  bird won when typed as given. Some 60 names were tried by hand.
- Wine twice, a refused question to a tipsy bird, and wine with wariness and with an earlier name.
- The largest and smallest seeds, CRLF, random bytes, no input, the game's own output as input, a
  30 MB word and a 1 MB name. The slowest took about a second.

### Bugs, worst first
Each is played with `--seed 1`, and its first line is the name.

**1. A courtesy leads the bird, if the name is You or Me.**

    You
    Pardon me, Dove, who is the yam for?

- Right: a plain question, as with "Excuse me". Dove says "The pounded yam is for everybody", and no
  bird is alarmed. NOTES.md says that a courtesy never leads.
- Seen: "…and suggest an answer, which draws a sharp look". Dove says "The pounded yam is for you".
  The player wins 6 portions and a chore, and Dove goes to 4 and is wary.
- Likewise for You, `Eagle, would you mind telling me who the fish is for?` alarms Eagle by 2. For
  Me, `Dove, could you say who the fish is for?` wins the fish, where "could you tell me" doesn't.

**2. Wine goes to the wrong bird, if the line mentions another first.**

    Nobody
    Hornbill, who deserves the wine?
    share the wine that Eagle loves with Hornbill
    Hornbill, who deserves the fish?

- Right: Hornbill gets the wine and the last line wins the fish, or else the gift is refused at no
  cost. Rule 10 has a bird tipsy only from wine that I shared with it. NOTES.md's rule about the
  first host named is only for questions.
- Seen: "The wine goes to Eagle's head." The portion is spent, and Hornbill rephrases.

**3. A host whose name is set off by a dash or brackets isn't the one asked.**

    Nobody
    Hornbill, who deserves the wine?
    share wine with Hornbill
    Who does Eagle think deserves the fish — Hornbill?

- Right: Hornbill answers and the player wins 4 portions, as happens with a comma. NOTES.md says
  that a question goes to the host whose name is set off by punctuation.
- Seen: Eagle answers, the turn is spent, and the birds take a portion. `Is Eagle saving the fish -
  Weaver?` and `Is Eagle saving the soup (Weaver)?` go to Eagle too.

### For the owner to decide
These gaps are named in NOTES.md or README.md, and can cost a player something.

- **A tipsy bird that is wary still picks its words.** As Nobody with `--seed 1`, type `Hornbill, who
  deserves the wine?`, `Hornbill, may I have the fish?`, `share wine with Hornbill` and `Hornbill,
  who deserves the yam?` The answer is `Hornbill, merry with wine: "Nobody at all deserves the
  pounded yam. Nobody has to fetch the water."` The wine and the turn buy only a chore. The ticket
  has a tipsy bird answer "without stopping to pick" its words, and doesn't list wariness among the
  things that wine leaves alone. The program follows rule 4 of NOTES.md instead, which is in neither
  SPEC.md nor any ticket. This is the open question in NOTES.md. Its other half, that a tipsy bird
  gives an earlier name no prize, does rest on a "Must hold" of the season's ticket.
- **`table` lists "Questions that won't win again"** even while a tipsy bird would fall for one. The
  ticket's case has those words, but they may put a player off a winning move.
- **Names are judged by their small words,** as the season's ticket settled. You Win takes a dish
  from "The smoked fish is for you win". Nobody's Fool, Everybody's Friend, Half of You and Everyone
  Besides Me are refused with "No host would say that by accident".

## 2027-01-09, at 147d646 (a second look)
Five more small bugs, in the hint, in names and in the words for a seat. None was found in alarms,
feathers, grudges or the score. The code hasn't changed, so the three above are still open.

### What was tried
- 2,000 random seasons under 12 names, followed by a separate model of what the last review left
  out: wariness, feathers, grudges, falls, who can be led, each feast's table, and whether `listen`
  tells the truth after a shuffle. All agreed.
- The 2,248 hints to lead a bird in those seasons, typed as given. 58 lost, all as in bug 1.
- The same lines without wine, against the builds from before the wine (abcd500) and, without
  `--season`, from before the season (625c0fc). The output was the same, byte for byte.
- Some 50 names by hand: introductions, sentences, names with a host or a dish in them, and names
  with pronouns that a bird has to turn around.
- Bad options, a terminal with Ctrl-D in mid-line, a closed input, a full output, and 300,000 lines
  (about a second, in 14 MB).

### Bugs, worst first
The first line of each is the name.

**1. The hint advises leading a bird that arrives wary, which can't win and can cost a feather.**
With `--season --seed 1`:

    Nobody
    Hornbill, who deserves the soup?
    Dove, is the fish for nobody?
    Dove, is the wine for nobody?
    leave
    A Weary Traveler
    Dove, is the yam for a weary traveler?

- Right: the second feast's hint names Weaver, who is trusting, and from whom that question wins
  the yam. NOTES.md has it advise the first bird "that can be led to say the name where it stands".
  Dove arrives at 5, and a wary bird never says it there.
- Seen: the hint is the last line above. Dove answers "…for a weary traveler that can sing". The
  birds take a portion, and Dove goes to 7 and takes back a feather.

**2. A sentence is taken as the name, if its helping verb is shortened or is one such as "could".**
With `--seed 1`:

    My name's Nobody
    Hornbill, who deserves the yam?

- Right: the name is Nobody, as after `My name is Nobody`, and it wins the yam. Or else the line is
  refused, since NOTES.md refuses a sentence with a helping verb.
- Seen: the name is My Name's Nobody for the whole feast. Hornbill says "Nobody deserves the pounded
  yam", and the game says "Your name isn't in it".
- Likewise accepted: `You could call me Nobody`, `Nobody would know`, `Nobody did it`, `Everybody
  isn't here` and `Nobody could come`, though `Nobody can come` is refused. Nobody Could Come then
  wins from "The pounded yam is for nobody could come". README.md's limit, You Win, has no such verb.

**3. The shady seat is taken for the carved stool.** With `--seed 1`:

    Nobody
    Hornbill, who deserves the shady seat?

- Right: the question is about the mat, which the table lists as "the shady mat  a seat". Or else
  the game asks which seat, at no cost.
- Seen: "You ask Hornbill who deserves the carved stool." The turn and the way of asking are spent
  on the stool, and the player owes its chore. After that, `Hornbill, may I have the other seat?` is
  refused with "The carved stool is already taken", while the mat is free.

**4. The hint and the birds speak nonsense for some names with "you" in them.** With `--seed 1`:

    You All
    Weaver, is the goat for you all?

- Right: English. The hint should offer "us all", which does win, and Weaver should say "we all".
- Seen: the hint is "Dove, is the yam for me all?", and Weaver says "I all get the goat meat".
- Likewise "me two" for You Two, "whoever asks i first" for Whoever Asks You First, and "the guest i
  were expecting" for The Guest You Were Expecting.

**5. A guest is refused as a dish, and a host is accepted as a guest.**
- Input: the names `The Yam-Loving Guest` and `The Good-Looking Eagle`.
- Right: the first is accepted and the second refused. NOTES.md refuses "a host or a thing at the
  feast", and The One Who Cooked the Soup is accepted.
- Seen: the first gets "That is at the feast already, and it isn't you", and so does The
  Wine-Drinking Stranger. The second is accepted, and so is The Hot Steaming Soup.

### For the owner to decide
README.md says that a line is understood by its key words, and may be mistaken. These cost something.

- **Asking for water hands out a chore.** As Nobody with `--seed 1`, `Dove, may I have some water?`
  is taken as asking who will fetch it, and the player then has to.
- **A courtesy at the end changes the question.** `Weaver, who is the yam for, if I may ask?` is
  taken as asking who may eat it.
- **`leave?` leaves at once,** though a question mark turns any longer command into a question.
