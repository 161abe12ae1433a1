// Knows the units that follow a number, and which of them the number can go on after.

import ./folding { is_alphabetic, is_numeral, is_wording, run_together }
import ./number_proofs { is_in_number }

// These count after a number, a size or each other, as in 120公斤 and 大杯. 码 isn't one,
// since it only means "size", and 39码 is the same as 39.
pub const unit_chars = Set.of(
  [
    "公市毫厘分英平立方米寸吋尺斤克吨磅盎司升度瓦安伏匹核号號段代款版档层人",
    "个個件只支条條对套包袋盒箱瓶罐桶杯碗份片粒颗张卷提抽岁歲年月周天日时点點秒期",
    "元块塊毛角折倍成多来几以之上下内到至釐噸檔層隻對顆張捲週時來幾內%‰°+$¥€£",
  ].join("").char_list()
)

// A number often goes on after these units, as in 一米一 and 九块一.
pub const inner_unit_chars = Set.of("米尺寸斤元块塊毛角点點".char_list())

// It also can after these, as in 1岁3个月 and 36度5, though a new one is as likely to follow.
const other_inner_unit_chars = Set.of("岁歲年月周週天时時分度折升克吨噸吋磅".char_list())

pub fn is_inner_unit(c: Char) -> Bool { inner_unit_chars.has(c) or other_inner_unit_chars.has(c) }

// Whether this character could be more of a number that the text ends with, as 6 is after 1米. 半
// could be after any unit but a symbol, as in 两瓶半 and 37码半.
pub fn may_go_on(text: [Char], next: Char) -> Bool {
  claim if result {
    text.size > 0 and not is_in_number(text[text.size - 1], :with_one)
  }

  unit = text.last() else return false
  (is_inner_unit(unit) or (next == '半' and is_in_unit(unit) and is_wording(unit)))
    and is_numeral(next)
    and not run_together(unit, next)
    and ends_in_amount(text)
}

// Whether the text ends with a number, and any units after it, as in 5公斤 and 500 ml.
pub fn ends_in_amount(text: [Char]) -> Bool {
  before_units = text.last_where(c => not (is_in_unit(c) or is_alphabetic(c) or c == ' '))
  before_units is some(c) and is_numeral(c)
}

// The 双 of 2双 and the 小 of 1小时 are found as sizes, so they aren't listed as units.
fn is_in_unit(c: Char) -> Bool { unit_chars.has(c) or c is '码' | '碼' | '双' | '雙' | '小' }
