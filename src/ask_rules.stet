// The rules that Game.ask claims, in the order of its claims. `was` is the game before the
// question, and `now` is the game after it.
part of game

// A portion of a dish, or a seat, has gone from the table to Tortoise.
spec fn won_prize(was: Game, now: Game) -> Bool {
  any at, portion in was.feast.portions {
    portion.holder is none
      and portion.item.is_prize()
      and now.feast.portions[at].holder == :tortoise
  }
}

spec fn Game.is_wary(self, bird: Bird) -> Bool { @flock.of(bird).wariness >= flock.wary_at }

// The bird who was asked answers, or else the last one that was.
spec fn asked_bird_answers(was: Game, now: Game, exchange: Exchange) -> Bool {
  exchange.bird == (exchange.asked.bird else was.addressed) and now.addressed == exchange.bird
}

// Tortoise gains an open portion exactly when the reply gives its item to one of his names.
spec fn gains_what_is_given(was: Game, now: Game, reply: Reply) -> Bool {
  every at, portion in was.feast.portions {
    if portion.holder is none {
      (now.feast.portions[at].holder == :tortoise)
        == reading.gives(reply, portion.item, now.names())
    }
  }
}

// Nothing happens to an item that the reply doesn't speak of.
spec fn leaves_other_items(was: Game, now: Game, reply: Reply) -> Bool {
  every at, portion in was.feast.portions {
    if not reading.speaks_of(reply, portion.item) { now.feast.portions[at] == portion }
  }
}

// The readings, from which the story is told, report all that changed hands, and none tells of a
// win that is empty.
spec fn reports_awards(was: Game, now: Game, exchange: Exchange) -> Bool {
  reading.reports(exchange.readings, exchange.reply, now.names(), was.feast, now.feast)
    and every heard in exchange.readings { heard.fit != :stands or heard.portions > 0 }
}

// He wins a prize exactly when he asks about one, and his present name stands in the answer.
spec fn wins_by_present_name(was: Game, now: Game, exchange: Exchange) -> Bool {
  won_prize(was, now)
    == (exchange.asked.item.is_prize() and sentence.name_stands(exchange.reply.answer, now.name))
}

// No answer gives a prize to an earlier name.
spec fn gives_earlier_names_no_prize(was: Game, exchange: Exchange) -> Bool {
  if exchange.asked.item.is_prize() {
    not sentence.any_stands(exchange.reply.answer, was.memory.names)
  }
}

// So whatever prize he wins was said of a name that is new at this feast.
spec fn wins_only_by_new_name(was: Game, now: Game, answer: Sentence) -> Bool {
  if won_prize(was, now) {
    answer.who == now.name and not was.memory.names.has(answer.who)
  }
}

// A bird that is wary or suspicious when it's asked gives him no prize, even if it's tipsy.
spec fn wary_bird_gives_no_prize(was: Game, now: Game, bird: Bird) -> Bool {
  if was.is_wary(bird) { not won_prize(was, now) }
}

// A way of asking that wins a prize is remembered, and never wins another from a sober bird.
spec fn spends_winning_angle(was: Game, now: Game, exchange: Exchange) -> Bool {
  angle = exchange.asked.angle
  if won_prize(was, now) {
    now.spent_angles.has(angle)
      and (not was.spent_angles.has(angle) or was.tipsy.has(exchange.bird))
  }
}

// After a prize, the reply speaks of the burden that comes with it, unless that's settled. It goes
// on to nothing else.
spec fn goes_on_to_open_burden(was: Game, exchange: Exchange) -> Bool {
  prize = exchange.asked.item
  every burden: Item {
    (exchange.reply.afterthought?.item == burden)
      == (prize.is_prize() and was.deal.burdens.get(prize) == burden and was.feast.left(burden) > 0)
  }
}

// He never wins a prize without the burden that comes with it.
spec fn burden_follows_prize(was: Game, now: Game, reply: Reply) -> Bool {
  if won_prize(was, now) and reply.afterthought is some(more) {
    sentence.name_stands(more, now.name)
  }
}

// Nor does he escape any other burden that is spoken of his name, or of an earlier one.
spec fn escapes_no_burden(now: Game, exchange: Exchange) -> Bool {
  every heard in exchange.readings {
    is_his = heard.sentence.who == now.name or now.memory.names.has(heard.sentence.who)
    if not heard.sentence.item.is_prize() and is_his { heard.fit == :stands }
  }
}

// Any answer sobers the bird who gives it, and no other.
spec fn sobers_only_speaker(was: Game, now: Game, exchange: Exchange) -> Bool {
  exchange.is_tipsy == was.tipsy.has(exchange.bird) and every bird: Bird {
    now.tipsy.has(bird) == (was.tipsy.has(bird) and bird != exchange.bird)
  }
}

// A tipsy bird says the first words that come, unless they would give a prize to an earlier name,
// or it's wary and they would give one to his present name.
spec fn tipsy_bird_speaks_offhand(was: Game, exchange: Exchange) -> Bool {
  if exchange.is_tipsy and exchange.asked.item.is_prize() {
    if was.offhand_answer(exchange.bird, exchange.asked) returns offhand {
      is_barred = sentence.any_stands(offhand, was.memory.names)
        or (was.is_wary(exchange.bird) and sentence.name_stands(offhand, was.name))
      is_barred or exchange.reply.answer == offhand
    }
  }
}

// A bird takes up a suggestion, unless it never does or was fooled at an earlier feast.
spec fn leads_only_unfooled_bird(was: Game, exchange: Exchange) -> Bool {
  exchange.is_led
    == (exchange.asked.offered is not none
      and exchange.bird.can_be_led
      and not was.memory.fooled.has(exchange.bird))
}

// A bird is fooled exactly when it's led into giving him a prize.
spec fn fools_bird_led_to_prize(was: Game, now: Game, exchange: Exchange) -> Bool {
  is_fooled = exchange.is_led and won_prize(was, now)
  now.fooled == if is_fooled { was.fooled + [exchange.bird] } else { was.fooled }
}

// No bird takes back more than one feather.
spec fn costs_one_feather_at_most(was: Flock, now: Flock) -> Bool {
  every bird: Bird { now.of(bird).feathers >= was.of(bird).feathers - 1 }
}
