// Finds the sizes, numbers and colors in a question. Questions only merge if these are the same.
//
// Finding too much only splits a count, while finding too little could merge a question about one
// size into another. So whatever is in doubt is kept, including every word that's spelled in
// letters, since in Chinese chat those are mostly sizes, units and models.
//
// Each list has its words in both simplified and traditional characters.

import ./everyday { has_everyday_one, starts_with_everyday_word }
import ./folding { is_alphabetic, is_numeral, is_wording, run_together }
import ./number_proofs {
  is_in_number, keeps_numbers, next_char, next_char_marked, numbers_after_adding, numbers_in,
}
import ./phrases { Phrases }
import ./units {
  ends_in_amount, is_likely_rest_of_number, is_rest_of_number, is_size_label, is_unit, makes_amount,
}

// These tell sizes apart wherever they stand, as in 大码, 均码 and 加长.
const size_chars = Set.of("大中小均长長短宽寬窄高厚薄深双雙".char_list())

const size_words = Phrases.listed(
  "加大 加加 加肥 特大 特特 特小 特长 超大 超超 超小 超长 加长 最大 最小 迷你 标准 单人 "
    + "欧码 美码 英码 日码 国码 体重 胸围 腰围 臀围 头围 肩宽 衣长 袖长 裤长 裙长 脚长 直径 容量 "
    + "特長 超長 加長 標準 單人 歐碼 美碼 英碼 日碼 國碼 體重 胸圍 腰圍 臀圍 頭圍 肩寬 衣長 袖長 "
    + "褲長 裙長 腳長 直徑"
)

// These say who a size is for. They count wherever they stand, apart from the 女 of 美女.
const wearer_words = Phrases.listed("男 女 童 成人")

// These say which side of a number is meant. They only count straight before one, as in 不到120斤.
const bound_words = Phrases.listed(
  "不到 不足 不满 未满 超过 大于 小于 高于 低于 多于 少于 "
    + "不滿 未滿 超過 大於 小於 高於 低於 多於 少於"
)

// These count straight before a bound word, since they turn it around, as in 不超过120斤. Those
// such as 有没有 are listed whole, so that they aren't taken for the denial that they end with.
const denial_words = Phrases.listed(
  "不 没 没有 未 别 不能 不要 不会 不可 不可以 不得 有没有 能不能 会不会 可不可以 "
    + "沒 沒有 別 不會 有沒有 會不會"
)

// This is put where a number goes on after its unit, so that 1米4 isn't the same as 1米，4. Folded
// text never has it.
const link = '＿'

// These count before a number, alone or together, as in .5, -5, >$20, 几十 and 第2.
const sign_chars = Set.of(".-−+<>≤≥≦≧$¥€£负負几幾第".char_list())

// These count between two numbers, as in 1/2 and 5斤×2, and are punctuation anywhere else.
const joiner_chars = Set.of("。·–—~〜/\u{2044}:*×".char_list())

// Returns the numbers, units, sizes and qualifiers in folded text, in the order they were written.
pub fn measures_in(text: [Char], shop_size_words: Phrases, fillers: Phrases) -> List<Char> {
  // Whatever the lists of words hold, no digit is lost, added or moved.
  claim result.filter(Char.is_digit) == text.filter(Char.is_digit)

  // Nor is any other numeral or letter, and none are run together or parted. That leaves out 一
  // only in a text where it starts an everyday word.
  claim numbers_in(result, :without_one) == numbers_in(text, :without_one)
  claim if not has_everyday_one(text) {
    numbers_in(result, :with_one) == numbers_in(text, :with_one)
  }

  var measures = List<Char>(), size_word_end = 0, measure_end = 0, may_be_unit = false
  var qualifier_end = 0, was_in_size_word = false

  // 码 or a letter shows that a size is whole, so a filler after it changes nothing. After a bare
  // number, a filler shows that there's no unit, as in 20的包.
  var is_labeled = false, filler_end = 0
  for at, c in text {
    invariant measures.filter(Char.is_digit) == text[..at].filter(Char.is_digit)
    invariant measure_end <= at
    invariant keeps_numbers(measures, text[..at], at == measure_end, :without_one)
    invariant has_everyday_one(text)
      or keeps_numbers(measures, text[..at], at == measure_end, :with_one)

    proof next_char(measures, text, at, at == measure_end, :without_one)
    proof next_char(measures, text, at, at == measure_end, :with_one)
    rest = text[at..]
    is_in_size_word = at < size_word_end  // One that began earlier, as 加大 does for 大.
    size_word = max(size_words.longest_prefix(rest), shop_size_words.longest_prefix(rest))
    size_word_end = max(size_word_end, at + size_word)
    qualifier_end = max(qualifier_end, at + qualifier_size_at(text, at))
    if is_labeled {
      filler_end = max(filler_end, at + fillers.longest_prefix(rest))
    }

    joins_amounts = may_be_unit and is_between_amounts(measures, text, at)
    if c.is_digit() or at < size_word_end or joins_amounts or is_measure_at(text, at, may_be_unit) {
      is_parted =
        is_labeled and at >= max(size_word_end, qualifier_end) and makes_amount(measures, rest)
      if may_be_unit and is_rest_of_number(text, at) {
        proof next_char_marked(measures, link, text, at, at == measure_end)
        measures.push(link)
      } else if at > measure_end and (is_parted or needs_gap(measures, text, at, joins_amounts)) {
        measures.push(' ')
      }

      measures.push(c)
      measure_end = at + 1
      may_be_unit = true
      is_labeled = is_alphabetic(c) or is_size_label(c)
    } else if at < qualifier_end {
      prove not is_in_number('过', :with_one)
        and not is_in_number(c, if has_everyday_one(text) { :without_one } else { :with_one })
      kept = if c == '過' and measures.last() == '超' { '过' } else { c }  // 超過 is 超过.
      proof numbers_after_adding(measures, kept)
      measures.push(kept)
      may_be_unit = false  // A qualifier has no unit, so 男款 is the same size as 男码.
      is_labeled = false
    } else if is_labeled and at < filler_end {
      may_be_unit = at + 1 == filler_end  // The 个 of 这个 is no unit.
    } else if is_size_label(c) {
      is_labeled = may_be_unit

      // One character could be part of any word, so it takes this to tell 大码 from 大衣.
      if not was_in_size_word and ends_in_size_char(text[..at]) {
        prove not is_in_number('码', :with_one)
        proof numbers_after_adding(measures, '码')
        measures.push('码')
      }
    } else if is_wording(c) {
      may_be_unit = false  // A unit may follow punctuation or 码, as in 120(公斤) and 38码以上.
      is_labeled = false
    }

    was_in_size_word = is_in_size_word
  }

  measures
}

pub fn without_links(measures: [Char]) -> List<Char> { measures.filter(c => c != link) }

fn is_measure_at(text: [Char], at: Int, may_be_unit: Bool) -> Bool {
  require 0 <= at < text.size

  c = text[at]
  if is_alphabetic(c) or (is_numeral(c) and (c != '一' or may_be_in_number(text, at))) {
    return true
  }

  if starts_with_everyday_word(text[at..]) { return false }
  if is_numeral(c) or size_chars.has(c) or (at > 0 and is_one_in_doubt(text, at - 1)) {
    return true
  }

  if may_be_unit and is_unit(c) { return true }
  if is_sign_at(text, at) { return is_number_at(text, at) }
  joiner_chars.has(c) and is_between_numerals(text, at)
}

// Whether the last character could name a size by itself. After 多 it only asks for one, as in
// 多大码.
fn ends_in_size_char(text: [Char]) -> Bool {
  text.last() is some(last) and size_chars.has(last) and text is not [.., '多', _]
}

// Whether a numeral here would be the rest of a number that has begun, as in 十一, 一米一 and 第一.
fn may_be_in_number(text: [Char], at: Int) -> Bool {
  require 0 <= at < text.size

  (at > 0 and (is_numeral(text[at - 1]) or text[at - 1] == '第'))
    or is_likely_rest_of_number(text, at)
}

// Whether this is a 一 that could either end a number or start an everyday word. The whole word is
// then kept, so that 一米七一般 is merged with neither 一米七 nor 一米七一.
fn is_one_in_doubt(text: [Char], at: Int) -> Bool {
  require 0 <= at < text.size

  text[at] == '一' and may_be_in_number(text, at) and starts_with_everyday_word(text[at..])
}

// Returns the size of the qualifier that starts here, or else 0. That's a color, a wearer word, a
// bound word or the denial of one.
fn qualifier_size_at(text: [Char], at: Int) -> Size {
  require 0 <= at < text.size

  rest = text[at..]
  if rest is [name, '色', ..] and name is not '颜' | '顏' { return 2 }  // 颜色 only means "color".
  if at > 0 and text[at - 1] == '美' and text[at] == '女' { return 0 }  // This addresses the host.
  if bound_size(rest) > 0 { return bound_size(rest) }
  denial = denial_words.longest_prefix(rest)
  if denial > 0 and bound_size(rest[denial..]) > 0 { return denial }
  wearer_words.longest_prefix(rest)
}

// Returns the size of the bound word that the text starts with, or 0 if no number follows one.
fn bound_size(text: [Char]) -> Size {
  size = bound_words.longest_prefix(text)
  if size > 0 and is_number_at(text, size) { size } else { 0 }
}

// Whether a number starts here, with or without signs. No number has the same sign twice, so a row
// of dashes is punctuation up to its last.
fn is_number_at(text: [Char], start: Int) -> Bool {
  require 0 <= start <= text.size

  for at in start..text.size {
    if not is_sign_at(text, at) {
      return is_numeral(text[at])
        and (not starts_with_everyday_word(text[at..]) or may_be_in_number(text, at))
    }

    if text[start..at].has(text[at]) { return false }
  }

  false
}

// An = is only a sign as the end of <= or >=, so 身高=160 is the same as 身高160. A dot can't be a
// decimal point before 第, or after another dot. Folding has made each … into three.
fn is_sign_at(text: [Char], at: Int) -> Bool {
  require 0 <= at < text.size

  if text[at..] is ['.', '第', ..] or text[..=at] is [.., '.', '.'] { return false }
  sign_chars.has(text[at]) or (text[at] == '=' and at > 0 and text[at - 1] is '<' | '>')
}

// Whether one number, or one word in letters, has characters on both sides of this point.
pub fn is_inside_number(text: [Char], at: Int) -> Bool {
  require 0 <= at < text.size

  if at == 0 { return false }
  run_together(text[at - 1], text[at])
    or (is_sign_at(text, at - 1) and is_number_at(text, at - 1))
    or is_link_at(text, at - 1)
    or is_link_at(text, at)
}

// Whether this character makes one number of the numerals around it, as in 1.5, 1/2 and 一米六.
fn is_link_at(text: [Char], at: Int) -> Bool {
  require 0 <= at < text.size

  is_between_numerals(text, at)
    and (text[at] is '.' | '+'
      or is_dash(text[at])
      or joiner_chars.has(text[at])
      or is_likely_rest_of_number(text, at + 1))
}

fn is_between_numerals(text: [Char], at: Int) -> Bool {
  0 < at < text.size - 1 and is_numeral(text[at - 1]) and is_numeral(text[at + 1])
}

// Whether this is a joiner or a dash with a number straight after it, and the end of another or of
// its unit straight before it, as in 5斤×2, 39码-40 and 120(公斤)/2.
fn is_between_amounts(measures: [Char], text: [Char], at: Int) -> Bool {
  require 0 <= at < text.size

  // A dash is read as the start of the second number.
  start = if joiner_chars.has(text[at]) {
    at + 1
  } else if is_dash(text[at]) {
    at
  } else {
    return false
  }

  before = text[..at].last() else return false
  (is_wording(before) or is_unit(before) or before == ')')
    and is_number_at(text, start)
    and text.get(at + 1) != '第'
    and ends_in_amount(measures)
}

fn is_dash(c: Char) -> Bool { c is '-' | '−' }

// Whether a character would change the number before it, if the text between them were left out.
fn needs_gap(measures: [Char], text: [Char], at: Int, joins_amounts: Bool) -> Bool {
  require 0 <= at < text.size

  last = measures.last() else return false
  if run_together(last, text[at]) { return true }
  if joins_amounts or text[at] == '第' or not is_number_at(text, at) { return false }

  // 5度，-3度 is no range.
  is_numeral(last) or (is_dash(text[at]) and ends_in_amount(measures))
}
