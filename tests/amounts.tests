// Checks numbers that have units, and what may come between one of those and the next number.

import ./chat {
  answer, each_of, every_joining, expect_grouped_by_meaning, four_sets, new_show, outcomes_of, say,
  spellings,
}

test "a height and a size aren't taken for one longer height" {
  var show = new_show(four_sets)
  a = answer(edit show, ["孩子身高1米4能穿吗"], "能")
  expect say(edit show, "ann", "孩子身高1米4能穿吗") == a
  expect say(edit show, "bo", "孩子身高1米，4码能穿吗") == :started
  expect say(edit show, "cy", "孩子身高1米 4码能穿吗") == :joined
  expect say(edit show, "dee", "1岁半的宝宝能不能穿") == :started
  expect say(edit show, "dee", "1岁的宝宝能不能穿半袖") == :started
  expect say(edit show, "eve", "我家孩子身高1米6可以穿吗") == :started
  expect say(edit show, "eve", "我家孩子身高1米可以穿6码吗") == :started
}

test "a comma between two whole numbers makes no difference" {
  texts = each(
    ["身高160体重120斤穿什么码", "身高160，体重120斤，穿什么码"],
    ["100斤1米6穿什么码", "100斤，1米6穿什么码"],
  )

  expect outcomes_of(texts, four_sets) == [:started, :joined]
}

const partings = [" ", "\u{3000}", "，", "、", "？", "😀", "的", "，主播", "的宝宝能不能穿", "还是"]

test "one number is never grouped with its two parts, whatever comes between those" {
  (starts, ends) = each(
    (
      "1米 一米 2尺 1英尺 3寸 2斤 1公斤 5磅 1吨 1升 3克 9块 9塊 5元 3毛 8折 36度",
      "4 65 六 半 8寸 5毛 2两 9包邮",
    ),
    ("1岁 一岁 1歲 2年 3月 3个月 38周 1天 1小时 3点 1分", "半 3 3个月 5号 10天 30分"),
    ("1点 一點", "5米 五斤"),
    ("1个 两瓶 3包 2件 2双 37码 38碼", "半"),
  )

  between = spellings("one number", [""]) + spellings("two numbers", partings)
  expect_grouped_by_meaning(every_joining([each_of(starts), between, each_of(ends)]))
}

// The replay's synonyms read 米 and 块 as 钱, which is no unit.
test "two whole numbers are grouped whatever comes between them" {
  (starts, ends) = each(
    (
      "100斤 50公斤 1米 3岁 99元 9块 2件",
      "160 1米6 一米六 1.6米 30斤 55kg 5岁 9块9 两件 3袋 2个 29码",
    ),
    ("第二件 第2瓶 2双 39码", each("半价", "半袖", "半身裙", "半个月", "4")),
    ("3岁 2件", "一般穿哪个"),
  )

  between = spellings("", [""]) + spellings("", partings)
  expect_grouped_by_meaning(every_joining([each_of(starts), between, each_of(ends)]))
}

test "an amount doesn't get the answer for one with another sign" {
  var show = new_show(four_sets)
  wordings: List<Text> = ["这个是5斤×2袋吗", "是20元/2件吗", "500ml*2瓶多少钱", "价格是100$吗"]
  a = answer(edit show, wordings, "是的")
  expect say(edit show, "ann", "是5斤×2袋吗") == a
  for text in ["这个是5斤/2袋吗", "是20元×2件吗", "500ml/2瓶多少钱", "价格是100￥吗"] {
    expect (text, say(edit show, "bo", text)) == (text, :started)
  }
}

test "each sign between two numbers counts, whatever unit the first has" {
  start = each(
    "5",
    "5斤",
    "五公斤",
    "120(公斤)",
    "500ml",
    "500 ml",
    "39码",
    "3双",
    "2小时",
    "50%",
    "9$",
    "5斤多",
  )
  var signs = spellings("none", ["，", "，还有", "。。。"])
  for sign in "。·–—~〜/\u{2044}:*×-−+".chars {
    signs += spellings("{sign}", ["{sign}", " {sign} "])
  }

  expect_grouped_by_meaning(every_joining([
    spellings("", [start]),
    signs,
    each_of("2袋 两件 半斤 ¥20"),
  ]))
}

test "each currency counts, before a number or after it" {
  currencies = spellings("", [""])
    + spellings("dollar", ["$", "＄", " $ "])
    + spellings("yuan", ["¥", "￥"])
    + each_of("€ £")
  numbers = each_of("100 一百 9.9 100多 5k")
  expect_grouped_by_meaning(every_joining([currencies, numbers, currencies]))
}

test "a sign is punctuation unless it has a number on each side" {
  (before, after) = each(
    ("身高160体重", "120"),
    ("长200宽", "230"),
    ("39码的问一下", "2件"),
    ("XL", "2件"),
    ("5斤", "包邮"),
    ("5斤", "一般"),
    ("2件", "第二件"),
  )

  texts = ["，", "：", "~", "。", "/"].map(sign => "{before}{sign}{after}")
  expect_grouped_by_meaning(spellings("", texts.map(text => text[..])))
}

test "a range isn't taken for a number and a negative one" {
  start = each("10", "10度", "10码", "10cm")
  between = spellings("range", ["-", " - "]) + spellings("negative", ["，-", "还是-"])
  expect_grouped_by_meaning(every_joining([each_of(start), between, each_of("5 5度")]))
}

test "a word that only starts like a unit doesn't cut the number before it in two" {
  (word, parting) = each(("双人床", "的"), ("雙層", "的"), ("包退", "，"), ("包邮", "，"))
  expect_grouped_by_meaning(
    spellings("one number", ["1米8{word}", "1米8{parting}{word}"])
      + spellings("two numbers", ["1米，8{word}"])
  )
}
