# Notes

## Open questions about the spec
- Are the hosts and the birds the same? In the tale the hosts are the sky people, but the spec has
  the birds rephrase their speech. Here the birds are the hosts, and they lent the feathers.
- The spec doesn't say where "a name could grammatically stand". Here that is the whole subject or
  object that says who gets something. Part of a longer phrase isn't ("nobody at all"), and nor is
  the subject of a plural verb ("all of you deserve it").
- How well must a name be checked, with no dictionary? A sentence such as You Win passes for a
  phrase, and a phrase that opens with a noun or an adjective, such as Hungry Guests, is refused as
  a plain name would be. The alternatives are to ship a word list, or to accept any name.

## Rules that must always hold
1. I win something only when a host says my name word for word, where a name could stand.
2. When a host does say it there, the sentence holds: for chores and blame as much as for food.
   I never win a prize without the chore or blame that comes with it.
3. No portion is awarded twice, and none appears or vanishes.
4. A wary bird never hands me a prize by accident.
5. A bird takes back a feather only when it is suspicious, and only one that it lent.
6. A line that the game refuses costs me nothing.

## Other rules
The game's `help` gives the thresholds, the points and what each command costs.
- A name is a phrase for a person that opens with a small word ("the…", "his…", "whoever…",
  "all of…", "nobody"). A plain name, and a host or a thing at the feast, are refused. So is a
  sentence with a helping verb ("is", "can"), or one like "nobody knows".
- A host makes a phrase the subject of a sentence only if its number is plain, as in "the next
  guest" or "the guest and his wife". Any other is made an object: "The yam is for the ibis".
- Case and punctuation don't matter when words are compared.
- A name takes all that's left of an item. Otherwise the ordinary reading holds: the birds take one
  portion, or nothing if the sentence meant no one.
- Five of the seven prizes come with a chore or a mishap, which the host hands to the same person in
  a second sentence. Each is settled once, and isn't brought up again.
- A burden is always worded so that a name can stand in it: "All of you must fetch the water".
- A win alarms every bird by 1, the speaker by 1 more, and the bird who loves the dish by 2 more.
  Blame alarms every bird by 1. A leading question alarms the bird who is asked by 2.
- After a way of asking has won, every bird rephrases its answer to it. Birds never rephrase to
  spare you a burden, and a suspicious one names you for it on purpose.
- Eagle and Hornbill can't be led. The others answer from their own side: "us" returns as "you".
- A question leads whenever it has words that would come back as the name, so "May I have the yam?"
  leads for a player named You. A courtesy such as "can you tell me" never does.
- A question goes to the host whose name is set off by punctuation, or else to the first it names.
- A question that names no host goes to the last one asked, and at first to Eagle.
- "Give me…" is a request and not a gift, and "Listen…" is a question if it names a thing.
- A shared portion is a gift from what you won. It scores nothing, and never returns to the table.
- Each chore left undone alarms every bird by 2 as you leave. A feather is never lent again.
- With too few feathers you fall and keep half your points, or none if Parrot is suspicious.
- The end of the input counts as leaving.
