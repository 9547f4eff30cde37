# Notes

## Open questions about the spec
There are none.

## Rules that must always hold
1. I win something only when a host says my name word for word, where a name could stand.
2. When a host does say it there, the sentence holds: for chores and blame as much as for food.
   I never win a prize without the chore or blame that comes with it, and never escape one that is
   spoken of a name from an earlier feast.
3. No portion is awarded twice, and none appears or vanishes.
4. I never win a prize from a wary bird, or by a name from an earlier feast. The bird rephrases that
   answer, even if it's tipsy.
5. A bird takes back a feather only when it is suspicious, and only one that it lent. No feather
   comes back.
6. A line that the game refuses costs me nothing.
7. Every rule of a single feast holds at each feast of a season, and the total counts each feast
   once.
8. A bird is tipsy only from wine that I shared with it, and for one answer only.
9. If the hint tells me to suggest my name, its question wins when I type it as my first move.
10. A gift goes only to the one bird that my line names. A gift of a dish that names two different
    birds is refused, and "Eagle's" names Eagle.

## Other rules
The game's `help` gives the thresholds, the points and what each command costs. README.md gives the
limits within which the game understands a name or a line, and these rules hold within them.

### Names
- A name can stand as the whole subject or object that says who gets something. Part of a longer
  phrase isn't that ("nobody at all"), and nor is the subject of a plural verb ("you get it").
- A name is a phrase for a person that opens with a small word ("the…", "his…", "whoever…",
  "all of…", "nobody"). It's refused if its main noun is taken to be a host or a thing at the feast.
  It's also refused if a verb is found outside a clause: a helping verb ("is", "could", "didn't",
  "'ll"), "gets", or one like that in "nobody knows". The One Who Could Eat is a name.
- "My name is", "My name's", "Call me", "I am" or "I'm" before a name isn't part of it.
- Case and punctuation don't matter when words are compared, apart from an apostrophe in a word.

### Understanding a line
- A question goes to the host whose name is set off by a comma, a period, a colon, a semicolon, "!"
  or "?", or else to the first it names. One that names no host goes to the last one asked, and at
  first to Eagle.
- A question leads whenever it has words that would come back as the name, so "May I have the yam?"
  leads for a player named You. A listed courtesy, such as "can you tell me", doesn't lead for a
  name of one word.
- The words of a suggested name aren't key words, so The Missing Guest doesn't ask about a theft.
- In a question, the shady seat, chair or "one" is the mat, and the carved one is the stool. One
  about a seat or a chair that doesn't say which is refused, even if only one is free.
- "Give me…" is a request and not a gift, and "Listen…" is a question if it names a thing.

### What the birds say
- A host makes a phrase the subject of a sentence only if its number is plain, as in "the next
  guest" or "the guest and his wife". Any other is made an object: "The yam is for the ibis".
- A host hands a prize's burden to the same person, in a second sentence. Each burden is settled
  once, and isn't brought up again.
- A burden is always worded so that a name can stand in it: "All of you must fetch the water". Birds
  never rephrase to spare you one, and a suspicious bird names your present name for it on purpose.
- `table` lists a way of asking once, however often it has won.
- A bird that is led answers from its own side: "us" returns as "you".
- Parrot repeats what was last said to you, and not what you overhear by listening.

### Alarms, gifts and going home
- A win alarms every bird by 1, the speaker by 1 more, and the bird who loves the dish by 2 more.
  Blame alarms every bird by 1. A leading question alarms the bird who is asked by 2. Each chore
  left undone alarms every bird by 2 as you leave.
- A shared portion never returns to the table.
- Shared wine calms like any gift, and the game says each time that it goes to the bird's head. More
  wine lasts no longer. The next answer is "merry with wine" and sobers the bird, even if it's
  rephrased. A win from it alarms and scores like any other.
- The end of the input counts as leaving.

### A season
- With `--seed N`, the three feasts have the tables and favorites of seeds N, N+1 and N+2.
- `quit`, `exit` and the end of the input end the season in a feast (as leaving) or at a later name
  prompt. At the first prompt, `quit` and `exit` are only unsuitable names.
- The season ends with each feast's name and score, and their total, unless you never took a name.
- The shuffle of a bird's six answers about prizes depends on the seed and the feast's number alone.
  Each name that the opening offers is still the answer to at least three questions about prizes.
- If a sentence fits several of your names, the reading tells of the one that comes nearest to
  standing. No bird rephrases one of your names into another: with Nobody and Nobody at All, it says
  "nobody at all at all".
- Only your present name can be suggested. In a question, the words of an earlier name are ordinary
  words.
- A bird that won't be led again treats suggestions as Eagle does. Only its own answer counts as
  being led to a prize, and not Parrot's repeating it afterward. Eagle and Hornbill were never led,
  so `hosts` doesn't list them.
- The welcome's hint advises leading Dove, or else Weaver, or else Parrot: the first that can be
  led to say the name where it stands, and doesn't arrive wary or suspicious. If there is none, it
  says whether those who could be led are all wary, or none can be.
- Arriving with a grudge costs no feather.
