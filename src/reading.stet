// Reads a sentence both ways, and awards its item by whichever reading holds.
import ./feast { Feast }
import ./phrase { Phrase }
import ./sentence { Fit, Sentence }

// `portions` went to Tortoise if the name stands, and otherwise to the birds.
pub data Reading { sentence: Sentence, fit: Fit, portions: Size }

// The reading with the name comes first. If it holds, the ordinary one has nothing left to award.
pub fn settle(edit laid: Feast, said: Sentence, name: Phrase) -> Reading {
  claim result.sentence == said and (result.fit == :stands) == sentence.name_stands(said, name)
  claim feast.keeps_awards(old laid, laid)

  // Tortoise gains just what was spoken of his name, whether it's a prize or a burden.
  claim every at, was in (old laid).portions {
    if was.holder is none {
      (laid.portions[at].holder == :tortoise)
        == (was.item == said.item and sentence.name_stands(said, name))
    }
  }

  fit = said.fit(name)
  portions = if fit == :stands {
    laid.award_tortoise(said.item)
  } else if said.who.sense() == :no_one {
    0
  } else {
    laid.award_birds(said.item)
  }

  Reading { sentence: said, fit, portions }
}
