// The state of a game, and the moves that change it. Nothing here reads or prints.
part ask_rules

import ./deal { Deal }
import ./feast { Feast, Item }
import ./flock { Flock }
import ./hosts { Bird }
import ./phrase { Phrase }
import ./question { Question }
import ./reading { Reading, Reply }
import ./rephrasing
import ./sentence { Angle, Sentence }

pub const turns = 12

// A leading question unsettles the bird who is asked it, whether it works or not.
const alarm_at_leading = 2
const alarm_at_shirking = 2

pub const calm_from_gift = 2
pub const calm_from_favorite = 3
pub const calm_from_chore = 2

// What the birds bring to a feast from the earlier ones of a season.
pub data Memory {
  flock: Flock = Flock.new(),
  names: List<Phrase> = [],  // in the order that Tortoise took them
  fooled: List<Bird> = [],   // the birds who were led into giving him a prize
}

pub type Game {
  pub readonly name: Phrase,
  pub readonly deal: Deal,
  pub readonly memory: Memory,
  pub readonly feast: Feast = Feast.new(),
  pub readonly flock: Flock,
  // The angles that have won a prize. Every bird heard, and no sober one falls for it again.
  pub readonly spent_angles: List<Angle> = [],
  // The birds who have been led into giving a prize here. They can be led until the feast is over.
  fooled: List<Bird> = [],
  // The birds who have been given wine, and haven't answered since.
  pub readonly tipsy: Set<Bird> = Set(),
  pub readonly turns_left: Size = turns,
  // The host who answers a question that names none.
  addressed: Bird = :eagle,
  // The last phrase that a host spoke, for Parrot to repeat. Eagle has just welcomed everybody.
  last_phrase: Phrase = phrase.of("everybody"),
}
  claim every method {
    feast.keeps_awards((old self).feast, @feast) and @name == old @name
  }
  claim every method { identical(@deal, old @deal) and @memory == old @memory }
  claim every method {
    every angle in (old self).spent_angles { @spent_angles.has(angle) }
  }

  // Only a host's reply awards anything.
  claim every method except [ask] { feast.awards_nothing((old self).feast, @feast) }

  // Only a question fools a bird.
  claim every method except [ask] { @fooled == old @fooled }

  // Only a gift makes a bird tipsy, and only a question sobers one.
  claim every method except [ask, share] { @tipsy == old @tipsy }

  // Each tipsy bird has cost him a portion of wine.
  claim @tipsy.size <= @feast.won(:wine) - @feast.held(:wine)

  // A way of asking is listed once, however often it has won.
  claim every angle in @spent_angles { @spent_angles.count(each => each == angle) == 1 }

  // He never has more of a bird's feathers than he came with.
  claim every bird: Bird { @flock.of(bird).feathers <= @memory.flock.of(bird).feathers }

  // Feathers go only to suspicion, and only at a question or on leaving.
  claim every method { flock.reclaims_fairly((old self).flock, @flock) }
  claim every method except [ask, leave] {
    every bird: Bird {
      @flock.of(bird).feathers == (old self).flock.of(bird).feathers
    }
  }

// Why a move can't be made. A refused move changes nothing.
pub type Refusal = already_settled(Item) | not_food(Item) | not_yours(Item) | no_chore

// A question, and all that came of it.
pub data Exchange {
  bird: Bird,
  asked: Question,
  is_led: Bool,  // whether the bird took up a suggestion
  is_careful: Bool,
  is_tipsy: Bool,
  reply: Reply,
  readings: List<Reading>,
  reclaimed: List<Bird>,  // the birds who took back a feather
}

// `shirked` are the chores that were left undone, and `reclaimed` has a bird for each feather that
// they cost.
pub data Departure { shirked: List<Item>, reclaimed: List<Bird> }

// The list names each bird once for each feather that it has taken back.
spec fn lists_lost_feathers(reclaimed: [Bird], was: Flock, now: Flock) -> Bool {
  every bird: Bird {
    reclaimed.count(each => each == bird) == was.of(bird).feathers - now.of(bird).feathers
  }
}

pub fn Game.new(name: Phrase, dealt: Deal, memory: Memory = Memory {}) -> Game {
  claim result.name == name and result.memory == memory and result.flock == memory.flock
  claim result.fooled.is_empty() and result.tipsy.is_empty()
  claim every portion in result.feast.portions { portion.holder is none }
  claim if memory == (Memory {}) {
    every bird: Bird { result.flock.of(bird).feathers == flock.feathers_lent }
  }

  Game { name, deal: dealt, memory, flock: memory.flock }
}

pub fn Game.is_over(self) -> Bool { @turns_left == 0 }

// All the names that he answers to, with the present one last.
fn Game.names(self) -> List<Phrase> { @memory.names + [@name] }

// Has a host answer the question, and settles all that comes of it. ask_rules.stet spells out the
// rules that its claims name.
pub fn Game.ask(edit self, asked: Question) -> Exchange {
  require not @is_over()

  // A question is refused, at no cost, just when its item is settled. Any other is answered.
  claim fails == ((old self).feast.left(asked.item) == 0)
  claim if fails { identical(self, old self) }
  claim if succeeds { result.asked == asked }
  claim if succeeds { result.reply.answer.item == asked.item }
  claim if succeeds { asked_bird_answers(old self, self, result) }

  // Only what is said changes hands, and the player is told of it.
  claim if succeeds { gains_what_is_given(old self, self, result.reply) }
  claim if succeeds { leaves_other_items(old self, self, result.reply) }
  claim if succeeds { reports_awards(old self, self, result) }

  // A prize takes his present name, a bird that isn't wary, and a new way of asking or else wine.
  claim if succeeds { wins_by_present_name(old self, self, result) }
  claim if succeeds { gives_earlier_names_no_prize(old self, result) }
  claim if succeeds { wins_only_by_new_name(old self, self, result.reply.answer) }
  claim if succeeds { wary_bird_gives_no_prize(old self, self, result.bird) }
  claim if succeeds { spends_winning_angle(old self, self, result) }

  // A burden comes with its prize, and sticks to any of his names.
  claim if succeeds { goes_on_to_open_burden(old self, result) }
  claim if succeeds { burden_follows_prize(old self, self, result.reply) }
  claim if succeeds { escapes_no_burden(self, result) }

  // Wine loosens one answer.
  claim if succeeds { sobers_only_speaker(old self, self, result) }
  claim if succeeds { tipsy_bird_speaks_offhand(old self, result) }

  // A bird that is led to a prize isn't led at a later feast.
  claim if succeeds { leads_only_unfooled_bird(old self, result) }
  claim if succeeds { fools_bird_led_to_prize(old self, self, result) }

  // It costs at most one of each bird's feathers, and reports just those.
  claim costs_one_feather_at_most((old self).flock, @flock)
  claim if succeeds {
    lists_lost_feathers(result.reclaimed, (old self).flock, @flock)
  }

  if @feast.left(asked.item) == 0 { fail Refusal.already_settled(asked.item) }
  bird = asked.bird else @addressed
  is_careful = @is_careful(bird, asked)
  reply = @reply(bird, asked, is_careful)
  readings = reading.settle_reply(edit @feast, reply, @names())
  var reclaimed = List<Bird>()
  for at, listener in Bird.all {
    invariant every each: Bird {
      @flock.of(each).feathers >= (old self).flock.of(each).feathers - Int(Int(each) < at)
    }

    nudged = if listener == bird and asked.offered is not none { alarm_at_leading } else { 0 }
    alarm = nudged + readings.sum(heard => @alarm_at(heard, listener, speaker: bird))
    if @flock.alarm(listener, alarm) { reclaimed.push(listener) }
  }

  is_led = @suggestion_taken(bird, asked) is not none
  if asked.item.is_prize() and readings[0].fit == :stands {
    @spent_angles.push_unique(asked.angle)
    if is_led { @fooled.push(bird) }
  }

  is_tipsy = @tipsy.swap_remove(bird)
  @addressed = bird
  @last_phrase = (reply.afterthought else reply.answer).who
  @turns_left -= 1
  Exchange { bird, asked, is_led, is_careful, is_tipsy, reply, readings, reclaimed }
}

// Whether the bird keeps his names out of its answer, which it only does over a prize. Wine makes
// it forget which questions have won, but not its wariness or his earlier names.
fn Game.is_careful(self, bird: Bird, asked: Question) -> Bool {
  if not asked.item.is_prize() { return false }
  @flock.of(bird).mood() != :trusting
    or (@spent_angles.has(asked.angle) and not @tipsy.has(bird))
    or @memory.names.any(known => @offhand_answer(bird, asked).fit(known) == :stands)
}

// What the bird says of a prize if it takes no care.
fn Game.offhand_answer(self, bird: Bird, asked: Question) -> Sentence {
  sentence.compose(asked.angle, bird.position, asked.item, @phrase_in_mind(bird, asked))
}

// The answer, and then a sentence that hands the same person any burden that comes with it.
fn Game.reply(self, bird: Bird, asked: Question, is_careful: Bool) -> Reply {
  claim result.answer.item == asked.item
  claim if result.afterthought is some(more) { asked.item.is_prize() and not more.item.is_prize() }
  claim if is_careful and asked.item.is_prize() { not sentence.any_stands(result.answer, @names()) }
  claim if sentence.name_stands(result.answer, @name) and result.afterthought is some(more) {
    sentence.name_stands(more, @name)
  }

  claim if asked.item.is_prize() and @offhand_answer(bird, asked) returns offhand {
    (is_careful and sentence.any_stands(offhand, @names())) or result.answer == offhand
  }

  who = @phrase_in_mind(bird, asked)
  if not asked.item.is_prize() {
    return Reply { answer: @speak_of_burden(bird, asked.item, who) }
  }

  var answer = @offhand_answer(bird, asked)
  if is_careful {
    answer = rephrasing.rephrase(answer, @names(), bird, @flock.of(bird).mood())
  }

  burden = @burden_with(asked.item) else return Reply { answer }
  Reply { answer, afterthought: @speak_of_burden(bird, burden, who) }
}

fn Game.phrase_in_mind(self, bird: Bird, asked: Question) -> Phrase {
  @suggestion_taken(bird, asked) else @deal.habits.answer(bird, asked.angle) else @last_phrase
}

fn Game.suggestion_taken(self, bird: Bird, asked: Question) -> Phrase? {
  if @can_lead(bird) { asked.offered } else { none }
}

pub fn Game.can_lead(self, bird: Bird) -> Bool { bird.can_be_led and not @memory.fooled.has(bird) }

// No bird takes care to spare Tortoise a burden, and a suspicious one names him on purpose.
fn Game.speak_of_burden(self, bird: Bird, burden: Item, who: Phrase) -> Sentence {
  claim result.item == burden and not burden.is_prize()

  if @flock.of(bird).mood() == :suspicious { return sentence.impose(burden, :object, @name) }
  sentence.impose(burden, bird.position, who)
}

// How much warier a bird grows when it hears this.
fn Game.alarm_at(self, heard: Reading, listener: Bird, speaker: Bird) -> Int {
  item = heard.sentence.item
  if heard.fit != :stands or item.kind == :chore { return 0 }
  embarrassment = if item.is_prize() and listener == speaker { 1 } else { 0 }
  loss = if @deal.favorites.get(listener) == item { 2 } else { 0 }
  1 + embarrassment + loss
}

// The burden that comes with a prize, until someone has been given it.
pub fn Game.burden_with(self, prize: Item) -> Item? {
  burden = try @deal.burdens.get(prize)
  if @feast.left(burden) > 0 { burden } else { none }
}

// Gives a bird one of Tortoise's portions, which takes no turn. Returns whether it's the favorite.
pub fn Game.share(edit self, dish: Item, bird: Bird) -> Bool {
  claim succeeds == (dish.kind == :dish and (old self).feast.held(dish) > 0)
  claim if fails { identical(self, old self) }
  claim if succeeds { feast.spends_one((old self).feast, @feast, dish) }
  claim @turns_left == old @turns_left
  claim every each: Bird {
    @tipsy.has(each)
      == ((old self).tipsy.has(each) or (succeeds and dish == :wine and each == bird))
  }

  // No other bird is calmed by it.
  claim every other: Bird {
    other == bird or @flock.of(other) == (old self).flock.of(other)
  }

  if dish.kind != :dish { fail Refusal.not_food(dish) }
  if @feast.held(dish) == 0 { fail Refusal.not_yours(dish) }
  is_favorite = @deal.favorites.get(bird) == dish
  @feast.spend(dish)
  @flock.calm(bird, if is_favorite { calm_from_favorite } else { calm_from_gift })
  if dish == :wine { @tipsy.add(bird) }
  is_favorite
}

pub spec fn Game.owes(self, item: Item) -> Bool { item.kind == :chore and @feast.held(item) > 0 }

pub fn Game.chores_owed(self) -> List<Item> {
  claim every item: Item { result.has(item) == @owes(item) }

  Item.all.filter(item => item.kind == :chore and @feast.held(item) > 0)
}

// Does the chosen chore, or else the first that is owed, and returns it.
pub fn Game.work(edit self, chosen: Item?) -> Item {
  require not @is_over()
  claim if chosen is some(named) { succeeds == (old self).owes(named) }
  claim if chosen is none {
    succeeds == any item in Item.all { (old self).owes(item) }
  }

  claim if fails { identical(self, old self) }
  claim if succeeds {
    (old self).owes(result) and (chosen is none or chosen == result)
  }

  claim if succeeds { feast.spends_one((old self).feast, @feast, result) }
  claim if succeeds { @turns_left == old @turns_left - 1 }

  chore =
    @chores_owed().first_where(owed => chosen is none or chosen == owed) else fail Refusal.no_chore
  @feast.spend(chore)
  for bird in Bird.all { @flock.calm(bird, calm_from_chore) }
  @turns_left -= 1
  chore
}

// Eavesdropping changes nothing but the time.
pub fn Game.listen(edit self) {
  require not @is_over()
  claim identical(self, Game { ..old self, turns_left: old @turns_left - 1 })

  @turns_left -= 1
}

// Ends the feast. Each chore that is still owed alarms every bird.
pub fn Game.leave(edit self) -> Departure {
  claim @is_over() and @feast == old @feast
  claim result.shirked == (old self).chores_owed()
  claim lists_lost_feathers(result.reclaimed, (old self).flock, @flock)

  // A guest who has done his chores leaves with all the feathers that he had.
  claim if result.shirked.is_empty() { @flock == old @flock }

  shirked = @chores_owed()
  var reclaimed = List<Bird>()
  for bird in Bird.all {
    for _ in shirked {
      if @flock.alarm(bird, alarm_at_shirking) { reclaimed.push(bird) }
    }
  }

  @turns_left = 0
  Departure { shirked, reclaimed }
}

// What the birds bring to the next feast, once Tortoise has left this one.
pub fn Game.remembered(self) -> Memory {
  require @is_over()
  claim result.names == @memory.names + [@name]
  claim result.fooled == @memory.fooled + @fooled
  claim every bird: Bird {
    result.flock.of(bird).wariness
      == @flock.of(bird).wariness / 2 + @feast.won(:calabash) + @feast.won(:honey)
  }

  mishaps = Item.all.sum(item => if item.kind == :mishap { @feast.won(item) } else { 0 })
  Memory { flock: @flock.with_grudges(mishaps), names: @names(), fooled: @memory.fooled + @fooled }
}
