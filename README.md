# My Name Is Everybody

A word game for the terminal. SPEC.md describes it.
