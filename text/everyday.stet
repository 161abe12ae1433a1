// Knows the everyday words whose first character looks like a number, a size or a unit, but isn't
// one.

import ./folding { is_numeral }
import ./phrases { Phrases }

// 一 is the only numeral that these can hide.
const everyday_words = Phrases.listed(
  "一下 一样 一起 一直 一般 一定 一共 一些 大家 大概 大约 小姐 小黄车 多少 多久 包邮 下单 "
    + "一樣 大約 小黃車 包郵 下單"
)

pub fn starts_with_everyday_word(text: [Char]) -> Bool { everyday_words.longest_prefix(text) > 0 }

// Whether the text has a word such as 一下 that isn't the end of a number, as it is in 十一下单.
pub spec fn has_everyday_one(text: [Char]) -> Bool {
  any at, c in text {
    c == '一'
      and everyday_words.longest_prefix(text[at..]) > 0
      and not (at > 0 and is_numeral(text[at - 1]))
  }
}
