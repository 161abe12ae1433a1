// Reads a question for comparing with others: a single copy of it, and then its synonyms.

import ./copies { copy_with_ending, single_copy }
import ./cues { Cues }
import ./measures { measures_in, without_goes_on_marks }
import ./pairs { Pairs }
import ./phrases { Phrases }
import ./synonyms { Synonyms }

// The words that a shop has supplied, by which each question is read.
pub data Vocabulary { cues: Cues, fillers: Phrases, size_words: Phrases, synonyms: Synonyms }

// `reworded` is none if the question is to be compared just as it was typed.
pub data Reading { typed: [Char], reworded: List<Char>? }

// Questions only merge if both of these are the same. What was typed keeps 2米 from 2块, though
// both are read as 2钱. What's read keeps apart the sizes and long names that synonyms put in.
pub data Measures { typed: List<Char>, reworded: List<Char> }

pub fn Reading.of(folded: [Char], vocabulary: Vocabulary) -> Reading {
  typed = single_copy(folded, vocabulary.cues)

  // A listed word may end in punctuation, which doubling the question mustn't hide.
  Reading { typed, reworded: vocabulary.synonyms.reword(copy_with_ending(folded, typed.size)) }
}

pub fn Reading.measures(self, vocabulary: Vocabulary) -> Measures {
  Vocabulary { size_words, fillers, .. } = vocabulary
  typed = measures_in(@typed, size_words, fillers)

  // Only what was typed says where a number ends. If 米 is read as 钱, which is no unit, the 1 of
  // 100斤1米6 would seem to be the rest of 100斤.
  reworded = @reworded else return Measures { typed, reworded: without_goes_on_marks(typed) }
  Measures { typed, reworded: without_goes_on_marks(measures_in(reworded, size_words, fillers)) }
}

pub fn Reading.pairs(self, vocabulary: Vocabulary) -> Pairs {
  reworded = @reworded else return Pairs.of(@typed, vocabulary.fillers)
  Pairs.of(reworded, vocabulary.fillers)
}
