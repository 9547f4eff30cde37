# Notes

## Open questions about the spec
- Should the pots, the floor and the calabash need a word for the work or the damage, as the water
  and the honey do? "May I sit on the floor?" is taken as asking who will sweep it, and can hand the
  player that chore. The ticket gave words and a refusal only for those two, so the rest have none.

## Rules that must always hold
1. I win something only when a host says my name word for word, where a name could stand.
2. When a host does say it there, the sentence holds: for chores and blame as much as for food.
   I never win a prize without the chore or blame that comes with it.
3. No portion is awarded twice, and none appears or vanishes.
4. A wary bird never hands me a prize by accident.
5. A bird takes back a feather only when it is suspicious, and only one that it lent.
6. A line that the game refuses costs me nothing.
7. A name from an earlier feast never wins me a dish or a seat, and never escapes a chore or blame
   that is spoken of it.
8. Every rule of a single feast holds at each feast of a season. No feather comes back, and the
   total counts each feast once.
9. No rule of a season touches a game without `--season`.
10. A bird is tipsy only from wine that I shared with it, and for one answer only.
11. Apart from `help`, no rule of wine touches a game in which I share none.
12. If the hint tells me to suggest my name, its question wins when I type it as my first move.
13. A gift goes only to the one bird that my line names.

## Other rules
The game's `help` gives the thresholds, the points and what each command costs.
- The birds are the hosts, and they lent the feathers.
- A name can stand as the whole subject or object that says who gets something. Part of a longer
  phrase isn't that ("nobody at all"), and nor is the subject of a plural verb ("all of you get it").
- A name is a phrase for a person that opens with a small word ("the…", "his…", "whoever…",
  "all of…", "nobody"). A plain name, and a host or a thing at the feast, are refused. So is a
  sentence with any helping verb ("is", "could", "didn't", "'ll"), or one like "nobody knows". A
  helping verb may stand in a clause, as in The One Who Could Eat.
- "My name is", "My name's", "Call me", "I am" or "I'm" before a name isn't part of it.
- A host makes a phrase the subject of a sentence only if its number is plain, as in "the next
  guest" or "the guest and his wife". Any other is made an object: "The yam is for the ibis".
- Case and punctuation don't matter when words are compared.
- A name takes all that's left of an item. Otherwise the ordinary reading holds: the birds take one
  portion, or nothing if the sentence meant no one.
- Five of the seven prizes come with a chore or a mishap, which the host hands to the same person in
  a second sentence. Each is settled once, and isn't brought up again.
- A burden is always worded so that a name can stand in it: "All of you must fetch the water".
- A win alarms every bird by 1, the speaker by 1 more, and the bird who loves the dish by 2 more.
  Blame alarms every bird by 1. A leading question alarms the bird who is asked by 2.
- After a way of asking has won, every sober bird rephrases its answer to it, and `table` lists it
  once. Birds never rephrase to spare you a burden, and a suspicious one names you for it on purpose.
- Eagle and Hornbill can't be led. The others answer from their own side: "us" returns as "you".
- Parrot repeats what was last said to you, and not what you overhear by listening.
- A question leads whenever it has words that would come back as the name, so "May I have the yam?"
  leads for a player named You. A courtesy such as "can you tell me" never does.
- A question goes to the host whose name is set off by punctuation, or else to the first it names.
- A question that names no host goes to the last one asked, and at first to Eagle.
- A question is about the water only if it has a form of "fetch" or "carry", and about the honey
  only if it has "took", "stole", "ate", "missing", "blame" or "fault". Any other that names just
  one of them is refused as not on the table. The words of a suggested name don't count.
- In a question, the shady seat, chair or "one" is the mat, and the carved one is the stool. One
  about a seat or a chair that doesn't say which is refused, even if only one is free.
- "Give me…" is a request and not a gift, and "Listen…" is a question if it names a thing.
- A gift of a dish that names two or more different birds is refused. "Eagle's" counts as one.
- A shared portion is a gift from what you won. It scores nothing, and never returns to the table.
- Shared wine calms like any gift, and makes the bird tipsy, which is said each time. Its next
  answer is "merry with wine", and can win by a way of asking that has already won. That win alarms
  and scores like any other. Wine changes no habit, no leading, and nothing said of chores or blame.
- Wine never gets a prize out of a wary bird, or for an earlier name. A tipsy bird rephrases just
  those answers. It's still "merry with wine", and the answer still sobers it.
- Any answer sobers the bird who gives it, and nothing else does, not even a refused question or
  being overheard. More wine lasts no longer. Every bird begins each feast sober.
- Each chore left undone alarms every bird by 2 as you leave. A feather is never lent again.
- With too few feathers you fall and keep half your points, or none if Parrot is suspicious.
- The end of the input counts as leaving.

## Other rules of a season
- With `--seed N`, the three feasts have the tables and favorites of seeds N, N+1 and N+2.
- If you fly home, the next feast begins. A fall ends the season. So do `quit`, `exit` and the end
  of the input, in a feast (as leaving) or at a later name prompt. At the first prompt, `quit` and
  `exit` are only unsuitable names.
- The season ends with each feast's name and score, and their total, unless you never took a name.
- At each later feast, each bird's six answers about prizes are shuffled among the six questions, by
  the seed and the feast's number alone. Answers about chores and blame stay. Each name that the
  opening offers is still the answer to at least three questions about prizes.
- Each feast needs a new name, and you still answer to the earlier ones. If a sentence fits several
  of your names, the reading tells of the one that comes nearest to standing.
- Even a trusting bird rephrases before it gives an earlier name a prize. No bird rephrases one of
  your names into another: with Nobody and Nobody at All, it says "nobody at all at all".
- Only your present name can be suggested, and it's the one that a suspicious bird names on purpose.
  In a question, the words of an earlier name are ordinary words.
- Once a bird has repeated your suggestion and so given you a prize, it treats suggestions as Eagle
  does at all later feasts. Only its own answer counts, and not Parrot's repeating it afterward.
  Eagle and Hornbill were never led, so `hosts` doesn't list them.
- The welcome's hint advises leading Dove, or else Weaver, or else Parrot: the first that can be
  led to say the name where it stands, and doesn't arrive wary or suspicious. If there is none, it
  says whether those who could be led are all wary, or none can be.
- A bird begins a later feast with half the wariness that it had after you left, rounded down, plus
  1 for each mishap that you were blamed for at that feast. Arriving costs no feather.
