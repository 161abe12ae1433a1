// Knows the units that follow a number, and whether the number goes on after one, as 1米4 does.
//
// Each list has its words in both simplified and traditional characters.

import ./everyday { starts_with_everyday_word }
import ./folding { is_alphabetic, is_numeral, is_wording, run_together }
import ./number_proofs { is_in_number }
import ./phrases { Phrases }

// These count after a number, a size or each other, as in 120公斤 and 大杯. 码 isn't one,
// since it only means "size", and 39码 is the same as 39.
const unit_chars = Set.of(
  [
    "公市毫厘分英平立方米寸吋尺斤克吨磅盎司升度瓦安伏匹核号號段代款版档层人",
    "个個件只支条條对套包袋盒箱瓶罐桶杯碗份片粒颗张卷提抽岁歲年月周天日时点點秒期",
    "元块塊毛角折倍成多来几以之上下内到至釐噸檔層隻對顆張捲週時來幾內%‰°+$¥€£",
  ].join("").char_list()
)

// A number often goes on after these units, as in 一米一 and 九块一.
const often_inner_units = Set.of("米尺寸斤元块塊毛角点點".char_list())

// It also can after these, as in 1岁3个月 and 36度5, though a new one is as likely to follow.
const sometimes_inner_units = Set.of("岁歲年月周週天时時分度折升克吨噸吋磅".char_list())

// A number with one of these is a whole one, and never the rest of another, as in 100斤1米6.
const whole_units = Phrases.listed(
  "米 斤 公斤 千克 kg 岁 元 块 个 件 只 支 条 双 对 套 包 袋 盒 箱 瓶 罐 桶 杯 份 片 粒 颗 张 卷 "
    + "歲 塊 個 隻 條 雙 對 顆 張 捲"
)

// These only start like one of those, so the number before them can go on, as in 1米8双人床.
const false_whole_units = Phrases.listed("个月 双人 双层 双面 包退 包换 個月 雙人 雙層 雙面 包換")

// These start like units, but mean the same after 39 as after 39码.
const loose_units = Phrases.listed("多 来 几 以 之 上 下 内 到 至 + 包退 包换 來 幾 內 包換")

// After a unit such as 件, these are words of their own, as in 第二件半价.
const half_words = Phrases.listed("半价 半袖 半身 半个 半天 半年 半價 半個")

pub fn is_unit(c: Char) -> Bool { unit_chars.has(c) }

// Whether this is 码, in either spelling.
pub fn is_size_label(c: Char) -> Bool { c is '码' | '碼' }

// Whether the character here is taken for more of a number that has had its unit, as in 1米4,
// 1岁3个月 and 两瓶半. This keeps such a number from merging with its two parts, so it takes in
// every unit that a number can go on after.
pub fn is_rest_of_number(text: [Char], at: Int) -> Bool {
  require 0 <= at < text.size

  may_go_on(text[..at], text[at]) and not is_new_number(text[at - 1], text[at..])
}

// The same, but only after a numeral and one unit that a number often goes on after. This is for
// characters that have another likely reading, where a wrong guess would count a viewer twice.
// After 3岁, a 6 more likely starts a second copy of the comment, and a 一 more likely starts 一般.
pub fn is_likely_rest_of_number(text: [Char], at: Int) -> Bool {
  require 0 <= at < text.size

  text[..=at] is [.., numeral, unit, next]
    and often_inner_units.has(unit)
    and is_numeral(numeral)
    and is_numeral(next)
    and not is_new_number(unit, text[at..])
}

// Whether this character could be more of a number that the text ends with, as 6 is after 1米,
// whatever comes next. 半 could be after any unit but a symbol, as in 两瓶半 and 37码半.
pub fn may_go_on(text: [Char], next: Char) -> Bool {
  claim if result {
    text.size > 0 and not is_in_number(text[text.size - 1], :with_one)
  }

  unit = text.last() else return false
  (is_inner_unit(unit) or (next == '半' and is_in_unit(unit) and is_wording(unit)))
    and is_numeral(next)
    and not run_together(unit, next)
    and ends_in_amount(text)
}

// Whether the text starts with a number of its own, though it comes straight after another's unit.
// It does in 100斤160, 100斤1米6 and 100斤29码, but not in 1米65, 2块5毛 or 1点5米.
fn is_new_number(unit_before: Char, text: [Char]) -> Bool {
  if not is_inner_unit(unit_before) { return half_words.longest_prefix(text) > 0 }
  digits = text.first_items(3).count(Char.is_digit)
  if digits == 3 { return true }
  if unit_before is '点' | '點' { return false }

  end = text.find_where(c => not is_numeral(c) and c != '.') else return false
  if is_size_label(text[end]) { digits == 2 } else { starts_with_whole_unit(text[end..]) }
}

fn starts_with_whole_unit(text: [Char]) -> Bool {
  whole_units.longest_prefix(text) > 0
    and not starts_with_everyday_word(text)
    and false_whole_units.longest_prefix(text) == 0
}

// Whether the text starts with a unit that would make an amount of the number that `before` ends
// with, as 月底 would of 6.
pub fn makes_amount(before: [Char], text: [Char]) -> Bool {
  last = before.last() else return false
  first = text.first() else return false
  is_numeral(last) and is_unit(first) and loose_units.longest_prefix(text) == 0
}

// Whether the text ends with a number, and any units after it, as in 5公斤 and 500 ml.
pub fn ends_in_amount(text: [Char]) -> Bool {
  before_units = text.last_where(c => not (is_in_unit(c) or is_alphabetic(c) or c == ' '))
  before_units is some(c) and is_numeral(c)
}

fn is_inner_unit(c: Char) -> Bool { often_inner_units.has(c) or sometimes_inner_units.has(c) }

// The 双 of 2双 and the 小 of 1小时 are found as sizes, so they aren't listed as units.
fn is_in_unit(c: Char) -> Bool { is_unit(c) or is_size_label(c) or c is '双' | '雙' | '小' }
