// A set of phrases that can be looked for in folded text, which has no spaces between its words.

import ./folding

pub type Phrases { by_first_char: Map<Char, List<List<Char>>> }

// Returns none if a phrase is blank, since that would be found everywhere.
pub fn Phrases.of(texts: [Text]) -> Phrases? {
  claim if result is some(phrases) {
    every phrase: List<Char> {
      if phrases.has(phrase) {
        any text in texts { folding.fold(text) == phrase }
      }
    }
  }

  var by_first_char = Map<Char, List<List<Char>>>()
  for text in texts {
    phrase = folding.fold(text)
    first = try phrase.first()
    by_first_char.get_or_insert(first, []).push(phrase)
  }

  Phrases { by_first_char }
}

// Returns one of the library's own lists, whose words are written with spaces between them.
pub fn Phrases.listed(words: Str) -> Phrases {
  Phrases.of(words.words().map(word => "{word}")) else panic("a word isn't blank")
}

pub spec fn Phrases.has(self, phrase: [Char]) -> Bool {
  first = phrase.first() else return false
  @by_first_char.get(first) is some(phrases) and any listed in phrases { listed == phrase }
}

// Returns the size of the longest phrase that the text starts with, or 0 if it starts with none.
pub fn Phrases.longest_prefix(self, text: [Char]) -> Size {
  claim result <= text.size
  claim result == 0 or @has(text[..result])

  first = text.first() else return 0
  phrases = @by_first_char.get(first) else return 0
  var longest: Size = 0
  for phrase in phrases {
    if longest < phrase.size <= text.size and text[..phrase.size] == phrase {
      longest = phrase.size
    }
  }

  longest
}

// Says of each character of the text whether it's inside a phrase. Phrases may overlap.
pub fn Phrases.cover(self, text: [Char]) -> List<Bool> {
  claim result.size == text.size

  var covered = List<Bool>(), end = 0
  for at in 0..text.size {
    end = max(end, at + @longest_prefix(text[at..]))
    covered.push(at < end)
  }

  covered
}
