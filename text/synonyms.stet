// Reads each word that a shop has listed as the first of its set, so that 什么价 can be compared as
// 多少钱.

import ./folding
import ./phrases { Phrases }

pub type Flaw = short_set | blank_word | listed_twice

// `first_of` has each of the words, folded, with the first of its set.
pub type Synonyms { words: Phrases, first_of: Map<List<Char>, List<Char>> }
  claim every word: List<Char> {
    if @words.has(word) { @first_of.has(word) }
  }

pub fn Synonyms.is_empty(self) -> Bool { @first_of.is_empty() }

pub fn Synonyms.of(sets: [List<Text>]) -> Synonyms fails Flaw {
  claim if sets.is_empty() { succeeds }
  claim if succeeds { result.is_empty() == sets.is_empty() }

  words = Phrases.of(sets.flat_map(set => set)) else fail Flaw.blank_word
  var first_of = Map<List<Char>, List<Char>>()
  for at, set in sets {
    invariant every done in sets[..at] { has_all(first_of, done) }

    if set.size < 2 { fail Flaw.short_set }
    first = folding.fold(set[0])
    for text in set {
      word = folding.fold(text)
      if first_of.has(word) { fail Flaw.listed_twice }
      first_of[word] = first
    }
  }

  prove has_all(first_of, sets.flat_map(set => set))
  Synonyms { words, first_of }
}

spec fn has_all(first_of: Map<List<Char>, List<Char>>, texts: [Text]) -> Bool {
  every text in texts { first_of.has(folding.fold(text)) }
}

// Returns folded text with its listed words replaced, from left to right and the longest at each
// place. Returns none if that changes nothing, or leaves no wording to compare.
pub fn Synonyms.reword(self, text: [Char]) -> List<Char>? {
  claim if @is_empty() { result is none }
  claim if result is some(words) { words.any(folding.is_wording) }

  if @is_empty() { return none }
  var reworded = List<Char>(), at = 0
  while at < text.size {
    size = @words.longest_prefix(text[at..])
    if size == 0 {
      reworded.push(text[at])
      at += 1
    } else {
      reworded.extend(@first_of[text[at..at + size]])
      at += size
    }
  }

  if reworded == text or not reworded.any(folding.is_wording) { return none }
  reworded
}
