// Reads a question for comparing with others: a single copy of it, and then its synonyms.

import ./copies { single_copy }
import ./cues { Cues }
import ./pairs { Pairs }
import ./phrases { Phrases }
import ./synonyms { Synonyms }

// `reworded` is none if the question is to be compared just as it was typed.
pub data Reading { typed: [Char], reworded: List<Char>? }

pub fn Reading.of(folded: [Char], cues: Cues, synonyms: Synonyms) -> Reading {
  typed = single_copy(folded, cues)
  Reading { typed, reworded: synonyms.reword(typed) }
}

pub fn Reading.pairs(self, fillers: Phrases) -> Pairs {
  reworded = @reworded else return Pairs.of(@typed, fillers)
  Pairs.of(reworded, fillers)
}
