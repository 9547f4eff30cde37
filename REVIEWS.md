# Reviews

## 2027-01-09, at 9cdec01 (after the palm wine)
Three small bugs, all in understanding a typed line. None was found in the awards, the wine's rules
or the score.

### What was tried
- The 15 given cases, which match byte for byte.
- 3,000 random seasons under 15 names, with much wine, checked from the printed text by a separate
  model: who wins each sentence, portions, who is tipsy, dead questions, earlier names and scores.
  They had 990 wins by a question that wine had bought back.
- 6,000 made-up names, each with 40 jumbled lines. Nothing crashed, and all 3,477 hints to lead a
  bird won when typed as given. Some 60 names were tried by hand.
- Wine twice, a refused question to a tipsy bird, and wine with wariness and with an earlier name.
- The largest and smallest seeds, CRLF, random bytes, no input, the game's own output as input, a
  30 MB word and a 1 MB name. The slowest took about a second.

### Bugs, worst first
Each is played with `--seed 1`, and its first line is the name.

**1. A courtesy leads the bird, if the name is You or Me.**

    You
    Pardon me, Dove, who is the yam for?

- Right: a plain question, as with "Excuse me". Dove says "The pounded yam is for everybody", and no
  bird is alarmed. NOTES.md says that a courtesy never leads.
- Seen: "…and suggest an answer, which draws a sharp look". Dove says "The pounded yam is for you".
  The player wins 6 portions and a chore, and Dove goes to 4 and is wary.
- Likewise for You, `Eagle, would you mind telling me who the fish is for?` alarms Eagle by 2. For
  Me, `Dove, could you say who the fish is for?` wins the fish, where "could you tell me" doesn't.

**2. Wine goes to the wrong bird, if the line mentions another first.**

    Nobody
    Hornbill, who deserves the wine?
    share the wine that Eagle loves with Hornbill
    Hornbill, who deserves the fish?

- Right: Hornbill gets the wine and the last line wins the fish, or else the gift is refused at no
  cost. Rule 10 has a bird tipsy only from wine that I shared with it. NOTES.md's rule about the
  first host named is only for questions.
- Seen: "The wine goes to Eagle's head." The portion is spent, and Hornbill rephrases.

**3. A host whose name is set off by a dash or brackets isn't the one asked.**

    Nobody
    Hornbill, who deserves the wine?
    share wine with Hornbill
    Who does Eagle think deserves the fish — Hornbill?

- Right: Hornbill answers and the player wins 4 portions, as happens with a comma. NOTES.md says
  that a question goes to the host whose name is set off by punctuation.
- Seen: Eagle answers, the turn is spent, and the birds take a portion. `Is Eagle saving the fish -
  Weaver?` and `Is Eagle saving the soup (Weaver)?` go to Eagle too.

### For the owner to decide
These gaps are named in NOTES.md or README.md, and can cost a player something.

- **A tipsy bird that is wary still picks its words.** As Nobody with `--seed 1`, type `Hornbill, who
  deserves the wine?`, `Hornbill, may I have the fish?`, `share wine with Hornbill` and `Hornbill,
  who deserves the yam?` The answer is `Hornbill, merry with wine: "Nobody at all deserves the
  pounded yam. Nobody has to fetch the water."` The wine and the turn buy only a chore. The ticket
  has a tipsy bird answer "without stopping to pick" its words, and doesn't list wariness among the
  things that wine leaves alone. The program follows rule 4 of NOTES.md instead, which is in neither
  SPEC.md nor any ticket. This is the open question in NOTES.md. Its other half, that a tipsy bird
  gives an earlier name no prize, does rest on a "Must hold" of the season's ticket.
- **`table` lists "Questions that won't win again"** even while a tipsy bird would fall for one. The
  ticket's case has those words, but they may put a player off a winning move.
- **Names are judged by their small words,** as the season's ticket settled. You Win takes a dish
  from "The smoked fish is for you win". Nobody's Fool, Everybody's Friend, Half of You and Everyone
  Besides Me are refused with "No host would say that by accident".
