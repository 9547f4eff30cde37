// Reads a sentence both ways, and awards its item by whichever reading holds.
import ./feast { Feast, Item }
import ./phrase { Phrase }
import ./sentence { Fit, Sentence }

// `portions` went to Tortoise if one of his names stands, and otherwise to the birds.
pub data Reading { sentence: Sentence, fit: Fit, portions: Size }

// A host's answer, and what it goes on to say about another item.
pub data Reply { answer: Sentence, afterthought: Sentence? = none }

pub fn Reply.text(self) -> Text {
  more = @afterthought else return @answer.text()
  "{@answer.text()} {more.text()}"
}

// Whether the reply gives the item to one of the names.
pub spec fn gives(reply: Reply, item: Item, names: [Phrase]) -> Bool {
  (reply.answer.item == item and sentence.any_stands(reply.answer, names))
    or (reply.afterthought is some(more) and more.item == item and sentence.any_stands(more, names))
}

pub spec fn speaks_of(reply: Reply, item: Item) -> Bool {
  reply.answer.item == item or reply.afterthought?.item == item
}

// The reading says truly who got its item, and how many portions.
pub spec fn is_true(heard: Reading, names: [Phrase], was: Feast, now: Feast) -> Bool {
  item = heard.sentence.item
  (heard.fit == :stands) == sentence.any_stands(heard.sentence, names)
    and now.left(item) == was.left(item) - heard.portions
    and now.held(item) == was.held(item) + if heard.fit == :stands { heard.portions } else { 0 }
}

// There is a true reading of each sentence, in the order that they were spoken.
pub spec fn reports(
  readings: [Reading],
  reply: Reply,
  names: [Phrase],
  was: Feast,
  now: Feast,
) -> Bool {
  readings.size == 1 + Int(reply.afterthought is not none)
    and readings[0].sentence == reply.answer
    and (reply.afterthought is none or reply.afterthought == readings[1].sentence)
    and every heard in readings { is_true(heard, names, was, now) }
}

// Returns a reading for each sentence, with the answer's first.
pub fn settle_reply(edit laid: Feast, reply: Reply, names: [Phrase]) -> List<Reading> {
  proved require reply.afterthought?.item != reply.answer.item
  claim reports(result, reply, names, old laid, laid)
  claim every at, was in (old laid).portions {
    if not speaks_of(reply, was.item) { laid.portions[at] == was }
  }

  claim feast.keeps_awards(old laid, laid)
  claim every at, was in (old laid).portions {
    if was.holder is none {
      (laid.portions[at].holder == :tortoise) == gives(reply, was.item, names)
    }
  }

  first = settle(edit laid, reply.answer, names)
  more = reply.afterthought else return [first]
  [first, settle(edit laid, more, names)]
}

// The reading with a name comes first. If it holds, the ordinary one has nothing left to award.
fn settle(edit laid: Feast, said: Sentence, names: [Phrase]) -> Reading {
  claim result.sentence == said and is_true(result, names, old laid, laid)
  claim feast.keeps_awards(old laid, laid)

  claim every at, was in (old laid).portions {
    if was.item != said.item { laid.portions[at] == was }
  }

  // Tortoise gains just what was spoken of his names, whether it's a prize or a burden.
  claim every at, was in (old laid).portions {
    if was.holder is none {
      (laid.portions[at].holder == :tortoise)
        == (was.item == said.item and sentence.any_stands(said, names))
    }
  }

  fit = said.best_fit(names)
  portions = if fit == :stands {
    laid.award_tortoise(said.item)
  } else if said.who.sense() == :no_one {
    0
  } else {
    laid.award_birds(said.item)
  }

  Reading { sentence: said, fit, portions }
}
