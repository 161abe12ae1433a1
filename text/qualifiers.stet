// Knows the words that qualify a size or a number: a color, who it's for, or which side is meant.
//
// Each list has its words in both simplified and traditional characters.

import ./numbers { is_number_at }
import ./phrases { Phrases }

// These say who a size is for. They count wherever they stand, apart from the 女 of 美女.
const wearer_words = Phrases.listed("男 女 童 成人")

// These say which side of a number is meant. They only count straight before one, as in 不到120斤.
const bound_words = Phrases.listed(
  "不到 不足 不满 未满 超过 大于 小于 高于 低于 多于 少于 "
    + "不滿 未滿 超過 大於 小於 高於 低於 多於 少於"
)

// These count straight before a bound word, since they turn it around, as in 不超过120斤. Those
// such as 有没有 are listed whole, so that they aren't taken for the denial that they end with.
const denial_words = Phrases.listed(
  "不 没 没有 未 别 不能 不要 不会 不可 不可以 不得 有没有 能不能 会不会 可不可以 "
    + "沒 沒有 別 不會 有沒有 會不會"
)

// Returns the size of the qualifier that starts here, or else 0. That's a color, a wearer word, a
// bound word or the denial of one.
pub fn qualifier_size_at(text: [Char], at: Int) -> Size {
  require 0 <= at < text.size

  rest = text[at..]
  if rest is [name, '色', ..] and name is not '颜' | '顏' { return 2 }  // 颜色 only means "color".
  if at > 0 and text[at - 1] == '美' and text[at] == '女' { return 0 }  // This addresses the host.
  if bound_size(rest) > 0 { return bound_size(rest) }
  denial = denial_words.longest_prefix(rest)
  if denial > 0 and bound_size(rest[denial..]) > 0 { return denial }
  wearer_words.longest_prefix(rest)
}

// Returns the size of the bound word that the text starts with, or 0 if no number follows one.
fn bound_size(text: [Char]) -> Size {
  size = bound_words.longest_prefix(text)
  if size > 0 and is_number_at(text, size) { size } else { 0 }
}

// Returns how a qualifier's character is kept, after the measures that were found before it. 超過
// is kept as 超过.
pub fn respelled(c: Char, found: [Char]) -> Char {
  if c == '過' and found.last() == '超' { '过' } else { c }
}
