# Notes

## Open questions about the spec
- Are the hosts and the birds the same? In the tale the hosts are the sky people, but the spec has
  the birds rephrase their speech. Here the birds are the hosts, and they lent the feathers.
- The spec doesn't say where "a name could grammatically stand". Here that is the whole subject or
  object that says who gets something. Part of a longer phrase isn't ("nobody at all"), and nor is
  the subject of a plural verb ("all of you deserve it").

## Rules that must always hold
1. I win something only when a host says my name word for word, where a name could stand.
2. When a host does say it there, the sentence holds: for chores and blame as much as for food.
3. No portion is awarded twice, and none appears or vanishes.
4. A wary bird never hands me a prize by accident.
5. A bird takes back a feather only when it is suspicious, and only one that it lent.
6. A line that the game refuses costs me nothing.
