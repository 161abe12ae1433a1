// Says what it means for one text to have the same numbers as another, and has the lemmas for
// proving that. Only claims and proofs use this, so none of it runs.

import ./folding { is_alphabetic, is_numeral }

// 一 is a numeral, but it also starts everyday words such as 一下. So each claim says whether it
// takes 一 for part of a number.
pub type Numerals = with_one | without_one

// Whether a character can be part of a number or of a code such as 2XL.
pub spec fn is_in_number(c: Char, numerals: Numerals) -> Bool {
  (is_numeral(c) or is_alphabetic(c)) and (numerals == :with_one or c != '一')
}

spec fn ends_in_number(text: [Char], numerals: Numerals) -> Bool {
  text.size > 0 and is_in_number(text[text.size - 1], numerals)
}

// Each unbroken run of numerals and letters, with a space before it. So 身高160穿2xl gives
// " 160 2xl", and 1,5 isn't the same as 15.
pub spec fn numbers_in(text: [Char], numerals: Numerals) -> [Char] {
  last = text.last() else return []
  before = text[..text.size - 1]
  if not is_in_number(last, numerals) { return numbers_in(before, numerals) }
  numbers_in(before, numerals) + if ends_in_number(before, numerals) { [last] } else { [' ', last] }
}

// Whether what a loop has kept has the numbers of the text that it has done. `is_touching` says
// that it kept the last character, which it has to if that's part of a number.
pub spec fn keeps_numbers(
  kept: [Char],
  done: [Char],
  is_touching: Bool,
  numerals: Numerals,
) -> Bool {
  numbers_in(kept, numerals) == numbers_in(done, numerals)
    and if is_touching {
      ends_in_number(kept, numerals) == ends_in_number(done, numerals)
    } else {
      not ends_in_number(done, numerals)
    }
}

// What such a loop may do with the character at `at`. It may keep it, after a space if it would
// join a number that it didn't touch. If it's no part of a number, it may drop it.
pub proof fn next_char(kept: [Char], text: [Char], at: Int, is_touching: Bool, numerals: Numerals) {
  require 0 <= at < text.size

  spec c = text[at]
  spec done = text[..at + 1]
  spec holds = keeps_numbers(kept, text[..at], is_touching, numerals)
  spec would_join = ends_in_number(kept, numerals) and is_in_number(c, numerals)
  claim if holds and (is_touching or not would_join) {
    keeps_numbers(kept + [c], done, true, numerals)
  }

  claim if holds and not is_touching { keeps_numbers(kept + [' '] + [c], done, true, numerals) }
  claim if holds and not is_in_number(c, numerals) { keeps_numbers(kept, done, false, numerals) }
}

// It may also put a mark before that character, if the one before is no part of a number.
pub proof fn next_char_marked(kept: [Char], mark: Char, text: [Char], at: Int, is_touching: Bool) {
  require 0 < at < text.size
  require not is_in_number(mark, :with_one), not is_in_number(text[at - 1], :with_one)
  claim every numerals: Numerals {
    if keeps_numbers(kept, text[..at], is_touching, numerals) {
      keeps_numbers(kept + [mark] + [text[at]], text[..at + 1], true, numerals)
    }
  }
}

// What adding one character to a text does to its numbers: it extends the last, starts a new one,
// or leaves them alone.
pub proof fn numbers_after_adding(text: [Char], c: Char) {
  claim every numerals: Numerals {
    numbers_in(text + [c], numerals)
      == if not is_in_number(c, numerals) {
        numbers_in(text, numerals)
      } else if ends_in_number(text, numerals) {
        numbers_in(text, numerals) + [c]
      } else {
        numbers_in(text, numerals) + [' ', c]
      }
  }
}

// Whether `all` is just `one`, once or several times over.
pub spec fn is_copies_of(all: [Char], one: [Char]) -> Bool {
  if one.size == 0 or all.size <= one.size { return all == one }
  all[all.size - one.size..] == one and is_copies_of(all[..all.size - one.size], one)
}

// Two texts keep their own numbers when they're joined, unless one runs from the first to the next.
pub proof fn numbers_join(first: [Char], next: [Char], numerals: Numerals) {
  require not (ends_in_number(first, numerals)
    and next.size > 0
    and is_in_number(next[0], numerals))
  claim numbers_in(first + next, numerals)
    == numbers_in(first, numerals) + numbers_in(next, numerals)

  if next.last() is some(last) {
    spec before = next[..next.size - 1]
    numbers_join(first, before, numerals)
  }
}
