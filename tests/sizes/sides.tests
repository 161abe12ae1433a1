// Checks the words for a side of a number, such as 不到 and 超过, and their denials.

import digest { Release }
import ./meanings { expect_apart_if_meanings_differ, is_merged, spellings, Part }
import /tests/chat { new_show, outcomes_of, plain_settings, say_all }

test "under a number, over it and the number itself stay apart" {
  var show = new_show(plain_settings)
  texts = ["不到120斤可以穿吗", "超过120斤可以穿吗", "120斤可以穿吗", "不到 120斤可以穿吗"]
  expect say_all(edit show, texts) == [:started, :started, :started, :joined]
  expect show.tick(0s) is some(Release { text: "不到120斤可以穿吗", count: 2, .. })
}

test "under and over a Chinese numeral stay apart" {
  texts = ["不到三岁的宝宝可以用吗", "超过三岁的宝宝可以用吗"]
  expect outcomes_of(texts, plain_settings) == [:started, :started]
}

test "not over a number stays apart from over it" {
  texts = ["超过120斤可以穿吗", "不超过120斤可以穿吗", "少于120斤可以穿吗", "多于120斤可以穿吗"]
  expect outcomes_of(texts, plain_settings) == [:started, :started, :started, :started]
}

test "不到 with no number after it is ordinary wording" {
  expect outcomes_of(["收不到货怎么办", "没收到货怎么办"], plain_settings) == [:started, :joined]
}

fn denials_of(words: [Str]) -> List<Text> {
  "不 没 没有 未 别 不能 不要 不会 不可 不可以 不得".words()
    .list()
    .flat_map(denial => words.map(word => "{denial}{word}"))
}

test "words for different sides of a number are never merged" {
  number = each("120斤", "三岁", "¥100")
  over = ["超过", "超過", "大于", "高于", "多于"]
  under = ["小于", "低于", "少于"]
  sides = spellings("just", [""])
    + spellings("over", over)
    + spellings("over", ["有没有超过", "能不能超过", "会不会超过", "可不可以超过", "是不是超过"])
    + spellings("at most", ["只要不要超过", "可能不会超过"])
    + spellings("under", under)
    + spellings("under", ["不到", "不足", "不满", "未满"])
    + denials_of(over).map(text => Part { text, meaning: "at most" })
    + denials_of(under).map(text => Part { text, meaning: "at least" })
  expect_apart_if_meanings_differ(sides.map(side => Part { ..side, text: side.text + number }))
}

test "a denial or a comparison with no number after it is ordinary wording" {
  expect is_merged("", each("不超过预算", "没有", "不能", "低于别家", "不满意", "库存不足"))
  expect is_merged("39", each("没有39", "不要39"))
}
