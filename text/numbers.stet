// Says what it means for one text to have the same numbers as another. Only claims use this.

import ./folding { is_alphabetic, is_numeral }

// Whether a character can be part of a number or of a code such as 2XL. 一 is also part of many
// everyday words, so a claim says whether it counts.
pub spec fn is_in_number(c: Char, with_one: Bool) -> Bool {
  (is_numeral(c) or is_alphabetic(c)) and (with_one or c != '一')
}

spec fn ends_in_number(text: [Char], with_one: Bool) -> Bool {
  text.size > 0 and is_in_number(text[text.size - 1], with_one)
}

// Each unbroken run of numerals and letters, with a space before it. So 身高160穿2xl gives
// " 160 2xl", and 1,5 isn't the same as 15.
pub spec fn numbers_in(text: [Char], with_one: Bool) -> [Char] {
  last = text.last() else return []
  before = text[..text.size - 1]
  if not is_in_number(last, with_one) { return numbers_in(before, with_one) }
  numbers_in(before, with_one) + if ends_in_number(before, with_one) { [last] } else { [' ', last] }
}

// Whether what a loop has kept has the numbers of the text that it has done. `is_touching` says
// that it kept the last character, which it has to if that's part of a number.
pub spec fn keeps_numbers(kept: [Char], done: [Char], is_touching: Bool, with_one: Bool) -> Bool {
  numbers_in(kept, with_one) == numbers_in(done, with_one)
    and if is_touching {
      ends_in_number(kept, with_one) == ends_in_number(done, with_one)
    } else {
      not ends_in_number(done, with_one)
    }
}

// What such a loop may do with the character at `at`. It may keep it, after a space if it would
// join a number that it didn't touch. If it's no part of a number, it may drop it.
pub proof fn next_char(kept: [Char], text: [Char], at: Int, is_touching: Bool, with_one: Bool) {
  require 0 <= at < text.size

  spec c = text[at]
  spec done = text[..at + 1]
  spec holds = keeps_numbers(kept, text[..at], is_touching, with_one)
  spec would_join = ends_in_number(kept, with_one) and is_in_number(c, with_one)
  claim if holds and (is_touching or not would_join) {
    keeps_numbers(kept + [c], done, true, with_one)
  }

  claim if holds and not is_touching { keeps_numbers(kept + [' '] + [c], done, true, with_one) }
  claim if holds and not is_in_number(c, with_one) { keeps_numbers(kept, done, false, with_one) }
}

// It may also put a mark before that character, if the one before is no part of a number.
pub proof fn next_char_marked(kept: [Char], mark: Char, text: [Char], at: Int, is_touching: Bool) {
  require 0 < at < text.size
  require not is_in_number(mark, true), not is_in_number(text[at - 1], true)
  claim every with_one: Bool {
    if keeps_numbers(kept, text[..at], is_touching, with_one) {
      keeps_numbers(kept + [mark] + [text[at]], text[..at + 1], true, with_one)
    }
  }
}

pub proof fn one_more(text: [Char], c: Char) {
  claim every with_one: Bool {
    numbers_in(text + [c], with_one)
      == if not is_in_number(c, with_one) {
        numbers_in(text, with_one)
      } else if ends_in_number(text, with_one) {
        numbers_in(text, with_one) + [c]
      } else {
        numbers_in(text, with_one) + [' ', c]
      }
  }
}

// Whether `all` is just `one`, once or several times over.
pub spec fn is_copies_of(all: [Char], one: [Char]) -> Bool {
  if one.size == 0 or all.size <= one.size { return all == one }
  all[all.size - one.size..] == one and is_copies_of(all[..all.size - one.size], one)
}

// Two texts keep their own numbers when they're joined, unless one runs from the first to the next.
pub proof fn numbers_join(first: [Char], next: [Char], with_one: Bool) {
  require not (ends_in_number(first, with_one)
    and next.size > 0
    and is_in_number(next[0], with_one))
  claim numbers_in(first + next, with_one)
    == numbers_in(first, with_one) + numbers_in(next, with_one)

  if next.last() is some(last) {
    spec before = next[..next.size - 1]
    numbers_join(first, before, with_one)
  }
}
