// The small grammatical words by which a phrase is taken apart, both to judge it as a name and to
// find its number. A list that only one of those jobs needs is beside the code that uses it.

pub const indefinites = "nobody everybody everyone somebody someone anybody anyone"
pub const pronouns = "{indefinites} whoever whoever's you me"

pub const determiners =
  "the a an any every each some no another my our your his her their this that these those"

// These join more words to a noun, as in "the guest of honor".
pub const links = "of in at on with without from to for by beside behind near who whom that and or"
