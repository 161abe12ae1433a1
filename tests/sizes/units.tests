// Checks where a number ends: whether it goes on after its unit, as 1米4 does, and whether it takes
// in the 一 of an everyday word.

import ./meanings { each_of, every_joining, expect_grouped_by_meaning, is_merged, spellings }
import /tests/chat { answer, four_sets, new_show, outcomes_of, plain_settings, say }

test "a height and a size aren't taken for one longer height" {
  var show = new_show(four_sets)
  a = answer(edit show, ["孩子身高1米4能穿吗"], "能")
  expect say(edit show, "ann", "孩子身高1米4能穿吗") == a
  expect say(edit show, "bo", "孩子身高1米，4码能穿吗") == :started
  expect say(edit show, "cy", "孩子身高1米 4码能穿吗") == :joined
  expect say(edit show, "dee", "1岁半的宝宝能不能穿") == :started
  expect say(edit show, "dee", "1岁的宝宝能不能穿半袖") == :started
  expect say(edit show, "eve", "我家孩子身高1米6可以穿吗") == :started
  expect say(edit show, "eve", "我家孩子身高1米可以穿6码吗") == :started
}

test "a comma between two whole numbers makes no difference" {
  texts = each(
    ["身高160体重120斤穿什么码", "身高160，体重120斤，穿什么码"],
    ["100斤1米6穿什么码", "100斤，1米6穿什么码"],
  )

  expect outcomes_of(texts, four_sets) == [:started, :joined]
}

const partings = [" ", "\u{3000}", "，", "、", "？", "😀", "的", "，主播", "的宝宝能不能穿", "还是"]

test "one number is never grouped with its two parts, whatever comes between those" {
  (starts, ends) = each(
    (
      "1米 一米 2尺 1英尺 3寸 2斤 1公斤 5磅 1吨 1升 3克 9块 9塊 5元 3毛 8折 36度",
      "4 65 六 半 8寸 5毛 2两 9包邮",
    ),
    ("1岁 一岁 1歲 2年 3月 3个月 38周 1天 1小时 3点 1分", "半 3 3个月 5号 10天 30分"),
    ("1点 一點", "5米 五斤"),
    ("1个 两瓶 3包 2件 2双 37码 38碼", "半"),
  )

  between = spellings("one number", [""]) + spellings("two numbers", partings)
  expect_grouped_by_meaning(every_joining([each_of(starts), between, each_of(ends)]))
}

// The replay's synonyms read 米 and 块 as 钱, which is no unit.
test "two whole numbers are grouped whatever comes between them" {
  (starts, ends) = each(
    (
      "100斤 50公斤 1米 3岁 99元 9块 2件",
      "160 1米6 一米六 1.6米 30斤 55kg 5岁 9块9 两件 3袋 2个 29码",
    ),
    ("第二件 第2瓶 2双 39码", each("半价", "半袖", "半身裙", "半个月", "4")),
    ("3岁 2件", "一般穿哪个"),
  )

  between = spellings("", [""]) + spellings("", partings)
  expect_grouped_by_meaning(every_joining([each_of(starts), between, each_of(ends)]))
}

test "a word that only starts like a unit doesn't cut the number before it in two" {
  (word, parting) = each(("双人床", "的"), ("雙層", "的"), ("包退", "，"), ("包邮", "，"))
  expect_grouped_by_meaning(
    spellings("one number", ["1米8{word}", "1米8{parting}{word}"])
      + spellings("two numbers", ["1米，8{word}"])
  )
}

test "a 一 that may end a number or start a word doesn't merge two heights" {
  texts = ["一米七一穿什么码", "一米七一般穿什么码", "宝宝一米下单什么码", "宝宝一米一下单什么码"]
  expect outcomes_of(texts, plain_settings) == [:started, :started, :started, :started]
}

// Chinese has no spaces, so a number can run into the word after it. Here the same characters can
// be a number and then 一般, or a number that ends in 一 and then another word.
test "different numbers are never merged, whatever word follows them" {
  start = each("二十", "一米七", "一米", "1米", "九块", "二尺", "三点", "第")
  words = ["", "的", "下单", "一下", "一样", "一起", "一直", "一般", "一定", "一共", "一些"]
  for word in words {
    for other in words {
      (with_one, without) = ("{start}一{word}", "{start}{other}")
      expect (with_one, without, is_merged(with_one, without)) == (with_one, without, false)
    }
  }
}

test "a number that ends in 一 is the same before 下单" {
  number = each("双十一", "一米一", "第一")
  expect is_merged(number, "{number}下单")
}

test "the 一 of an everyday word only counts after a unit that a number often goes on after" {
  expect outcomes_of(["宝宝一岁穿什么码", "宝宝一岁一般穿什么码"], four_sets) == [:started, :joined]
  expect outcomes_of(["宝宝一米穿什么码", "宝宝一米一般穿什么码"], four_sets)
    == [:started, :started]
}

// README.md gives these as limits.
test "two numbers with nothing between them can be read as one" {
  expect outcomes_of(["孩子身高1米4码能穿吗", "孩子身高1米4能穿吗"], four_sets)
    == [:started, :joined]
  expect outcomes_of(["宝宝3岁 95cm穿多大", "宝宝3岁95cm穿多大"], four_sets) == [:started, :started]
}
