// Says what it means for one text to have the same numbers as another. Only claims use this.

import ./folding { is_alphabetic, is_numeral }

// Whether a character can be part of a number or of a code such as 2XL. 一 is also part of many
// everyday words, so a claim says whether it counts.
pub spec fn is_in_number(c: Char, with_one: Bool) -> Bool {
  (is_numeral(c) or is_alphabetic(c)) and (with_one or c != '一')
}

pub spec fn ends_in_number(text: [Char], with_one: Bool) -> Bool {
  text.size > 0 and is_in_number(text[text.size - 1], with_one)
}

// Each unbroken run of numerals and letters, with a space before it. So 身高160穿2xl gives
// " 160 2xl", and 1,5 isn't the same as 15.
pub spec fn numbers_in(text: [Char], with_one: Bool) -> [Char] {
  last = text.last() else return []
  before = text[..text.size - 1]
  if not is_in_number(last, with_one) { return numbers_in(before, with_one) }
  numbers_in(before, with_one) + if ends_in_number(before, with_one) { [last] } else { [' ', last] }
}

pub proof fn one_more(text: [Char], c: Char) {
  claim every with_one: Bool {
    numbers_in(text + [c], with_one)
      == if not is_in_number(c, with_one) {
        numbers_in(text, with_one)
      } else if ends_in_number(text, with_one) {
        numbers_in(text, with_one) + [c]
      } else {
        numbers_in(text, with_one) + [' ', c]
      }
  }
}
