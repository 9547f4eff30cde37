// What a host can say about an item, and whether a name can stand in it.
import ./feast { Item }
import ./phrase { Number, Phrase }
import ./words

// The ways to ask about an item. Each has an answer with WHO as its subject, and one with WHO as an
// object. WHO is the only place in an answer where a guest's name could stand. A verb that agrees
// with it is written singular/plural.
pub table Angle | asks: Str                     | as_subject: Str                           | as_object: Str {
  owner         | "who ITEM is for"             | "WHO gets/get ITEM"                       | "ITEM is for WHO"
  permission    | "who may VERB ITEM"           | "WHO may VERB ITEM before the toast"      | "i allow WHO to VERB ITEM"
  order         | "who is next for ITEM"        | "WHO stands/stand first in line for ITEM" | "i am about to offer ITEM to WHO"
  spare         | "whether ITEM is going spare" | "WHO can have ITEM if it is going spare"  | "if ITEM is going spare i leave it to WHO"
  promise       | "whether ITEM is taken"       | "WHO has/have been promised ITEM"         | "i am saving ITEM for WHO"
  merit         | "who deserves ITEM"           | "WHO deserves/deserve ITEM"               | "ITEM rightly belongs to WHO"
  duty          | "who will ITEM"               | "WHO has/have to ITEM"                    | "i expect WHO to ITEM"
  fault         | "who is to blame for ITEM"    | "WHO must answer for ITEM"                | "i blame WHO for ITEM"
}

// There is only one way to speak of a burden. Returns none for a prize.
pub fn burden_angle(item: Item) -> Angle? {
  match item.kind {
    :chore => :duty
    :mishap => :fault
    :dish | :seat => none
  }
}

// The six ways to ask about a prize.
pub const prize_angles: List<Angle> = Angle.all.filter(angle => angle is not :duty | :fault)

pub type Position = subject | object

// A sentence that gives `item` to `who`. Its words are `before`, then `who`, then `after`.
pub data Sentence { item: Item, before: List<Text>, who: Phrase, after: List<Text> }

// Puts the item's words into a form from Angle's table.
pub fn fill(form: Str, item: Item) -> Text {
  form.replace("ITEM", item.label).replace("VERB", item.verb)
}

pub fn compose(angle: Angle, position: Position, item: Item, speaking_of: Phrase) -> Sentence {
  claim result.item == item and result.who == in_position(speaking_of, position)

  // "I" takes the same verbs as a plural.
  who = in_position(speaking_of, position)
  number: Number? = if who.words.first() is some("i") { :plural } else { who.number() }

  // A wrong verb would decide a claim, so a phrase whose number is in doubt is made an object.
  form = if position == :subject and number is not none {
    angle.as_subject
  } else {
    angle.as_object
  }

  (before, some(rest)) = fill(form, item).cut_text("WHO") else panic("every form has a WHO")

  after = rest.words().map(word => match word.cut('/') {
    (singular, some(plural)) => Text(if number == :plural { plural } else { singular })
    (_, none) => Text(word)
  })

  Sentence { item, before: phrase.of(before).words, who, after }
}

// As a subject, "me" becomes "I".
fn in_position(who: Phrase, position: Position) -> Phrase {
  if position == :object or who.words.first() is not some("me") { return who }
  Phrase { words: ["i"] + who.words[1..] }
}

// Hands out a burden in words where a name could stand, so that no name slips it by being plural.
pub fn impose(burden: Item, position: Position, speaking_of: Phrase) -> Sentence {
  claim result.item == burden and result.who == in_position(speaking_of, position)
  claim name_stands(result, result.who)

  angle = burden_angle(burden) else panic("only chores and mishaps are burdens")
  said = compose(angle, position, burden, speaking_of)
  if not said.has_plural_verb() { return said }

  // Only a chore's verb has a plural. "Have to wash the pots" becomes "must wash the pots".
  Sentence { ..said, after: ["must"] + phrase.of(burden.label).words }
}

const plural_verbs: List<Text> = Angle.all.flat_map(angle => {
  angle.as_subject.words().filter_map(word => word.cut('/').1.map(plural => Text(plural)))
})

fn Sentence.has_plural_verb(self) -> Bool {
  @after.first() is some(verb) and plural_verbs.has(verb)
}

pub fn Sentence.words(self) -> List<Text> { @before + @who.words + @after }

// The sentence as it's spoken.
pub fn Sentence.text(self) -> Text { written(@words()) }

// The sentence with Tortoise in the place of whoever it speaks of.
pub fn Sentence.substituted(self) -> Text { written(@before + ["TORTOISE"] + @after) }

fn written(spoken: [Text]) -> Text {
  words.capitalize(spoken.map(word => if word == "i" { Text("I") } else { word }).join(" ")) + "."
}

// How a name fits a sentence. Only a name that `stands` has a claim.
// The cases are in order, from the nearest to standing.
pub type Fit =
  | stands
  | wrong_number   // "All of you deserve it", where a name would need "deserves"
  | inside_phrase  // "nobody at all"
  | elsewhere      // the words are there, but don't say who gets the item
  | absent

// The name is the whole of the phrase that says who gets the item, and the verb suits one person.
pub spec fn name_stands(sentence: Sentence, name: Phrase) -> Bool {
  sentence.who.words.size == name.words.size
    and (every at in 0..name.words.size { sentence.who.words[at] == name.words[at] })
    and sentence.after.first() is not some("get" | "stand" | "have" | "deserve")
}

pub fn Sentence.fit(self, name: Phrase) -> Fit {
  claim (result == :stands) == name_stands(self, name)

  // A name never wins from words that weren't spoken.
  claim if result == :stands and @words() returns spoken {
    spoken[@before.size..@before.size + name.words.size] == name.words
  }

  if @who.words == name.words {
    return if @has_plural_verb() { :wrong_number } else { :stands }
  }

  if words.has_run(@who.words, name.words) { return :inside_phrase }
  if words.has_run(@words(), name.words) { :elsewhere } else { :absent }
}

pub spec fn any_stands(sentence: Sentence, names: [Phrase]) -> Bool {
  any name in names { name_stands(sentence, name) }
}

// The fit of whichever name comes nearest to standing.
pub fn Sentence.best_fit(self, names: [Phrase]) -> Fit {
  claim (result == :stands) == any_stands(self, names)

  names.map(name => @fit(name)).min_by(fit => Int(fit)) else :absent
}
