// Knows what belongs to a number in folded text: its numerals, the signs before it, and whatever
// joins it to the next.

import ./everyday { starts_with_everyday_word }
import ./folding { is_numeral, is_wording, run_together }
import ./units { ends_in_amount, is_likely_rest_of_number, is_unit }

// These count before a number, alone or together, as in .5, -5, >$20, 几十 and 第2.
const sign_chars = Set.of(".-−+<>≤≥≦≧$¥€£负負几幾第".char_list())

// These count between two numbers, as in 1/2 and 5斤×2, and are punctuation anywhere else.
const joiner_chars = Set.of("。·–—~〜/\u{2044}:*×".char_list())

// Whether this is a numeral that stands for a number, as the 一 of 看一下 doesn't.
pub fn is_numeral_at(text: [Char], at: Int) -> Bool {
  require 0 <= at < text.size

  is_numeral(text[at])
    and (text[at] != '一'
      or not starts_with_everyday_word(text[at..])
      or could_end_number(text, at))
}

// Whether this is a 一 that could either end a number or start an everyday word, as in 一米七一般.
pub fn is_one_in_doubt(text: [Char], at: Int) -> Bool {
  require 0 <= at < text.size

  text[at] == '一' and starts_with_everyday_word(text[at..]) and could_end_number(text, at)
}

// Whether a 一 here could be the end of a number that has begun, as in 十一, 第一 and 一米一.
fn could_end_number(text: [Char], at: Int) -> Bool {
  require 0 <= at < text.size

  (at > 0 and (is_numeral(text[at - 1]) or text[at - 1] == '第'))
    or is_likely_rest_of_number(text, at)
}

// Whether a number starts here, with or without signs. No number has the same sign twice, so a row
// of dashes is punctuation up to its last.
pub fn is_number_at(text: [Char], start: Int) -> Bool {
  require 0 <= start <= text.size

  for at in start..text.size {
    if not could_be_sign(text, at) { return is_numeral_at(text, at) }
    if text[start..at].has(text[at]) { return false }
  }

  false
}

// Whether this is one of the signs that a number starts with.
pub fn is_sign_at(text: [Char], at: Int) -> Bool {
  require 0 <= at < text.size

  could_be_sign(text, at) and is_number_at(text, at)
}

// An = is only a sign as the end of <= or >=, so 身高=160 is the same as 身高160. A dot can't be a
// decimal point before 第, or after another dot. Folding has made each … into three.
fn could_be_sign(text: [Char], at: Int) -> Bool {
  require 0 <= at < text.size

  if text[at..] is ['.', '第', ..] or text[..=at] is [.., '.', '.'] { return false }
  sign_chars.has(text[at]) or (text[at] == '=' and at > 0 and text[at - 1] is '<' | '>')
}

pub fn is_dash(c: Char) -> Bool { c is '-' | '−' }

// Whether this character joins two numbers, as in 1/2, 5斤×2 and 120(公斤)/2. `found` is the
// measures before it, and `may_be_unit` says that no other wording has come since those.
pub fn is_joiner_at(text: [Char], at: Int, found: [Char], may_be_unit: Bool) -> Bool {
  require 0 <= at < text.size

  // Two bare numerals are enough, even if one may be no number, like the 一 of 5/一般. After a
  // unit, such a character is more often punctuation, so it takes a sure number on each side.
  joiner_chars.has(text[at])
    and (is_between_numerals(text, at)
      or (may_be_unit and follows_amount(text, at, found) and is_number_at(text, at + 1)))
}

// Whether this character comes straight after a number or its unit, so that it could join that to
// the next, as in 39码-40. `found` is the measures before it. Nothing joins a number to an ordinal.
pub fn follows_amount(text: [Char], at: Int, found: [Char]) -> Bool {
  require 0 <= at < text.size

  before = text[..at].last() else return false
  (is_wording(before) or is_unit(before) or before == ')')
    and text.get(at + 1) != '第'
    and ends_in_amount(found)
}

fn is_between_numerals(text: [Char], at: Int) -> Bool {
  0 < at < text.size - 1 and is_numeral(text[at - 1]) and is_numeral(text[at + 1])
}

// Whether one number, or one word in letters, has characters on both sides of this point.
pub fn is_inside_number(text: [Char], at: Int) -> Bool {
  require 0 <= at < text.size

  if at == 0 { return false }
  run_together(text[at - 1], text[at])
    or is_sign_at(text, at - 1)
    or is_middle_of_number(text, at - 1)
    or is_middle_of_number(text, at)
}

// Whether this character makes one number of the numerals around it, as in 1.5, 1/2 and 一米六.
fn is_middle_of_number(text: [Char], at: Int) -> Bool {
  require 0 <= at < text.size

  if not is_between_numerals(text, at) { return false }
  c = text[at]
  c is '.' | '+' or is_dash(c) or joiner_chars.has(c) or is_likely_rest_of_number(text, at + 1)
}
