// Finds the sizes, numbers and colors in a question. Questions only merge if these are the same.
//
// Finding too much only splits a count, while finding too little could merge a question about one
// size into another. So whatever is in doubt is kept, including every word that's spelled in
// letters, since in Chinese chat those are mostly sizes, units and models.
//
// Each list has its words in both simplified and traditional characters.

import ./everyday { has_everyday_one, starts_with_everyday_word }
import ./folding { is_alphabetic, is_numeral, is_wording, run_together }
import ./number_proofs {
  is_in_number, keeps_numbers, next_char, next_char_marked, numbers_after_adding, numbers_in,
}
import ./numbers {
  follows_amount, is_dash, is_joiner_at, is_number_at, is_numeral_at, is_one_in_doubt, is_sign_at,
}
import ./phrases { Phrases }
import ./units { ends_in_amount, is_rest_of_number, is_size_label, is_unit, makes_amount }

// These tell sizes apart wherever they stand, as in 大码, 均码 and 加长.
const size_chars = Set.of("大中小均长長短宽寬窄高厚薄深双雙".char_list())

const size_words = Phrases.listed(
  "加大 加加 加肥 特大 特特 特小 特长 超大 超超 超小 超长 加长 最大 最小 迷你 标准 单人 "
    + "欧码 美码 英码 日码 国码 体重 胸围 腰围 臀围 头围 肩宽 衣长 袖长 裤长 裙长 脚长 直径 容量 "
    + "特長 超長 加長 標準 單人 歐碼 美碼 英碼 日碼 國碼 體重 胸圍 腰圍 臀圍 頭圍 肩寬 衣長 袖長 "
    + "褲長 裙長 腳長 直徑"
)

// These say who a size is for. They count wherever they stand, apart from the 女 of 美女.
const wearer_words = Phrases.listed("男 女 童 成人")

// These say which side of a number is meant. They only count straight before one, as in 不到120斤.
const bound_words = Phrases.listed(
  "不到 不足 不满 未满 超过 大于 小于 高于 低于 多于 少于 "
    + "不滿 未滿 超過 大於 小於 高於 低於 多於 少於"
)

// These count straight before a bound word, since they turn it around, as in 不超过120斤. Those
// such as 有没有 are listed whole, so that they aren't taken for the denial that they end with.
const denial_words = Phrases.listed(
  "不 没 没有 未 别 不能 不要 不会 不可 不可以 不得 有没有 能不能 会不会 可不可以 "
    + "沒 沒有 別 不會 有沒有 會不會"
)

// This is put where a number goes on after its unit, so that 1米4 isn't the same as 1米，4. Folded
// text never has it.
const goes_on_mark = '＿'

// Returns the numbers, units, sizes and qualifiers in folded text, in the order they were written.
pub fn measures_in(text: [Char], shop_size_words: Phrases, fillers: Phrases) -> List<Char> {
  // Whatever the lists of words hold, no digit is lost, added or moved.
  claim result.filter(Char.is_digit) == text.filter(Char.is_digit)

  // Nor is any other numeral or letter, and none are run together or parted. That leaves out 一
  // only in a text where it starts an everyday word.
  claim numbers_in(result, :without_one) == numbers_in(text, :without_one)
  claim if not has_everyday_one(text) {
    numbers_in(result, :with_one) == numbers_in(text, :with_one)
  }

  var measures = List<Char>(), size_word_end = 0, measure_end = 0, may_be_unit = false
  var qualifier_end = 0, was_in_size_word = false

  // 码 or a letter shows that a size is whole, so a filler after it changes nothing. After a bare
  // number, a filler shows that there's no unit, as in 20的包.
  var is_labeled = false, filler_end = 0
  for at, c in text {
    invariant measures.filter(Char.is_digit) == text[..at].filter(Char.is_digit)
    invariant measure_end <= at
    invariant keeps_numbers(measures, text[..at], at == measure_end, :without_one)
    invariant has_everyday_one(text)
      or keeps_numbers(measures, text[..at], at == measure_end, :with_one)

    proof next_char(measures, text, at, at == measure_end, :without_one)
    proof next_char(measures, text, at, at == measure_end, :with_one)
    rest = text[at..]
    is_in_size_word = at < size_word_end  // One that began earlier, as 加大 does for 大.
    size_word = max(size_words.longest_prefix(rest), shop_size_words.longest_prefix(rest))
    size_word_end = max(size_word_end, at + size_word)
    qualifier_end = max(qualifier_end, at + qualifier_size_at(text, at))
    if is_labeled {
      filler_end = max(filler_end, at + fillers.longest_prefix(rest))
    }

    if c.is_digit() or at < size_word_end or is_measure_at(text, at, measures, may_be_unit) {
      is_parted =
        is_labeled and at >= max(size_word_end, qualifier_end) and makes_amount(measures, rest)
      if may_be_unit and is_rest_of_number(text, at) {
        proof next_char_marked(measures, goes_on_mark, text, at, at == measure_end)
        measures.push(goes_on_mark)
      } else if at > measure_end and (is_parted or needs_gap(measures, text, at, may_be_unit)) {
        measures.push(' ')
      }

      measures.push(c)
      measure_end = at + 1
      may_be_unit = true
      is_labeled = is_alphabetic(c) or is_size_label(c)
    } else if at < qualifier_end {
      prove not is_in_number('过', :with_one)
        and not is_in_number(c, if has_everyday_one(text) { :without_one } else { :with_one })
      kept = if c == '過' and measures.last() == '超' { '过' } else { c }  // 超過 is 超过.
      proof numbers_after_adding(measures, kept)
      measures.push(kept)
      may_be_unit = false  // A qualifier has no unit, so 男款 is the same size as 男码.
      is_labeled = false
    } else if is_labeled and at < filler_end {
      may_be_unit = at + 1 == filler_end  // The 个 of 这个 is no unit.
    } else if is_size_label(c) {
      is_labeled = may_be_unit

      // One character could be part of any word, so it takes this to tell 大码 from 大衣.
      if not was_in_size_word and ends_in_size_char(text[..at]) {
        prove not is_in_number('码', :with_one)
        proof numbers_after_adding(measures, '码')
        measures.push('码')
      }
    } else if is_wording(c) {
      may_be_unit = false  // A unit may follow punctuation or 码, as in 120(公斤) and 38码以上.
      is_labeled = false
    }

    was_in_size_word = is_in_size_word
  }

  measures
}

pub fn without_goes_on_marks(measures: [Char]) -> List<Char> {
  measures.filter(c => c != goes_on_mark)
}

fn is_measure_at(text: [Char], at: Int, found: [Char], may_be_unit: Bool) -> Bool {
  require 0 <= at < text.size

  c = text[at]
  if is_alphabetic(c) or is_numeral_at(text, at) { return true }
  if starts_with_everyday_word(text[at..]) { return false }

  // A word whose 一 is in doubt is kept whole, so 一米七一般 is merged with neither 一米七 nor
  // 一米七一.
  size_chars.has(c)
    or (at > 0 and is_one_in_doubt(text, at - 1))
    or (may_be_unit and is_unit(c))
    or is_sign_at(text, at)
    or is_joiner_at(text, at, found, may_be_unit)
}

// Whether the last character could name a size by itself. After 多 it only asks for one, as in
// 多大码.
fn ends_in_size_char(text: [Char]) -> Bool {
  text.last() is some(last) and size_chars.has(last) and text is not [.., '多', _]
}

// Returns the size of the qualifier that starts here, or else 0. That's a color, a wearer word, a
// bound word or the denial of one.
fn qualifier_size_at(text: [Char], at: Int) -> Size {
  require 0 <= at < text.size

  rest = text[at..]
  if rest is [name, '色', ..] and name is not '颜' | '顏' { return 2 }  // 颜色 only means "color".
  if at > 0 and text[at - 1] == '美' and text[at] == '女' { return 0 }  // This addresses the host.
  if bound_size(rest) > 0 { return bound_size(rest) }
  denial = denial_words.longest_prefix(rest)
  if denial > 0 and bound_size(rest[denial..]) > 0 { return denial }
  wearer_words.longest_prefix(rest)
}

// Returns the size of the bound word that the text starts with, or 0 if no number follows one.
fn bound_size(text: [Char]) -> Size {
  size = bound_words.longest_prefix(text)
  if size > 0 and is_number_at(text, size) { size } else { 0 }
}

// Whether a character would change the number before it, if the text between them were left out.
fn needs_gap(measures: [Char], text: [Char], at: Int, may_be_unit: Bool) -> Bool {
  require 0 <= at < text.size

  last = measures.last() else return false
  c = text[at]
  if run_together(last, c) { return true }
  if c == '第' or not is_number_at(text, at) { return false }
  if not is_dash(c) { return is_numeral(last) }

  // 39码-40 is a range, as 39-40 is, but 5度，-3度 is two numbers.
  is_range = may_be_unit and follows_amount(text, at, measures)
  not is_range and (is_numeral(last) or ends_in_amount(measures))
}
