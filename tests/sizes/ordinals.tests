// Checks that the second item is never taken for two items.

import digest { Settings }
import /tests/chat { loosest, outcomes_of }

test "the price of the second item isn't the price of two" {
  texts = ["第2件多少钱", "2件多少钱", "第二件多少钱", "二件多少钱", "主播第2件多少钱啊"]
  expect outcomes_of(texts) == [:started, :started, :started, :started, :joined]
}

test "an ordinal is apart from its number, whatever is around it" {
  settings = Settings { ..loosest(), fillers: each(["主播"], ["第", "第2"]) }
  for before in ["", "主播", "嗯...", "39码", "双十一，", "XL", "红色", "超过", "不超过", ">="] {
    for number in "2 ２ 12 二 十二 一 几十 ②".words() {
      for after in ["", "件", "的", "下单", "一般"] {
        texts = [
          "{before}第{number}{after}多少钱",
          "{before}{number}{after}多少钱",
          "{before} 第 {number}{after}多少钱",
        ]
        expect (texts[0], outcomes_of(texts.map(text => text[..]), settings))
          == (texts[0], [:started, :started, :joined])
      }
    }
  }
}

test "an ordinal has sides, as any number does" {
  texts = ["第2", "超过第2", "不超过第2", "不到第2", ">第2", "<第2"].map(rank => "{rank}名有奖吗")
  expect outcomes_of(texts.map(text => text[..]), loosest()) == List.filled(6, :started)
}

test "a comma or dots before an ordinal make no difference" {
  before = each("", "主播", "双十一", "39")
  (plain, parted) = ("{before}第二件半价吗", "{before}{each("，", ".", "……")}第二件半价吗")
  expect outcomes_of([plain[..], parted[..]]) == [:started, :joined]
}

test "第 with no number straight after it is ordinary wording" {
  texts = each(["这是第几件", "这是几件"], ["排第，2件多少钱", "2件多少钱"])
  expect outcomes_of(texts, loosest()) == [:started, :joined]
}
