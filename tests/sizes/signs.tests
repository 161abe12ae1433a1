// Checks the signs around a number and between two, such as currencies, dashes and decimal points,
// and the punctuation that only looks like them.

import digest { Release }
import ./meanings {
  each_of, every_joining, expect_apart_if_meanings_differ, expect_grouped_by_meaning, is_merged,
  spellings, Part,
}
import /tests/chat {
  answer, expect_same_question, four_sets, new_show, outcomes_of, plain_settings, say,
}

test "a number keeps all of its signs" {
  texts = [
    ">=120斤可以穿吗", "<=120斤可以穿吗", ">¥100包邮吗", "<¥100包邮吗", "是十块钱吗",
    "是几十块钱吗",
  ]
  expect outcomes_of(texts, plain_settings)
    == [:started, :started, :started, :started, :started, :started]
}

// Returns every way to write these parts in this order, with each part chosen or left out.
fn every_prefix(parts: [Str]) -> List<Text> {
  var prefixes: List<Text> = [""]
  for choices in parts {
    prefixes += prefixes.flat_map(start => choices.words().map(choice => "{start}{choice}"))
  }

  prefixes
}

test "numbers that differ in any of their signs are never merged" {
  (parts, number) = each(
    (["< > <= >= ≤ ≥ ≦ ≧", "- +", "¥ $", "."], "5"),
    (["不到 超过", "¥ $", "- +", "."], "5"),
    (["< >", "负", "几"], "十"),
  )

  // Two spellings of one comparison may merge or not.
  expect_apart_if_meanings_differ(every_prefix(parts).map(prefix => Part {
    text: prefix + number,
    meaning: prefix.replace("≦", "≤").replace("<=", "≤").replace("≧", "≥").replace(">=", "≥"),
  }))
}

test "punctuation before a number isn't taken for more signs" {
  expect is_merged("身高160", "身高=160") and is_merged("嗯..39", "嗯......39")
}

test "an amount doesn't get the answer for one with another sign" {
  var show = new_show(four_sets)
  wordings: List<Text> = ["这个是5斤×2袋吗", "是20元/2件吗", "500ml*2瓶多少钱", "价格是100$吗"]
  a = answer(edit show, wordings, "是的")
  expect say(edit show, "ann", "是5斤×2袋吗") == a
  for text in ["这个是5斤/2袋吗", "是20元×2件吗", "500ml/2瓶多少钱", "价格是100￥吗"] {
    expect (text, say(edit show, "bo", text)) == (text, :started)
  }
}

test "each sign between two numbers counts, whatever unit the first has" {
  start = each(
    "5",
    "5斤",
    "五公斤",
    "120(公斤)",
    "500ml",
    "500 ml",
    "39码",
    "3双",
    "2小时",
    "50%",
    "9$",
    "5斤多",
  )
  var signs = spellings("none", ["，", "，还有", "。。。"])
  for sign in "。·–—~〜/\u{2044}:*×-−+".chars {
    signs += spellings("{sign}", ["{sign}", " {sign} "])
  }

  expect_grouped_by_meaning(every_joining([
    spellings("", [start]),
    signs,
    each_of("2袋 两件 半斤 ¥20"),
  ]))
}

test "each currency counts, before a number or after it" {
  currencies = spellings("", [""])
    + spellings("dollar", ["$", "＄", " $ "])
    + spellings("yuan", ["¥", "￥"])
    + each_of("€ £")
  numbers = each_of("100 一百 9.9 100多 5k")
  expect_grouped_by_meaning(every_joining([currencies, numbers, currencies]))
}

test "a sign is punctuation unless it has a number on each side" {
  (before, after) = each(
    ("身高160体重", "120"),
    ("长200宽", "230"),
    ("39码的问一下", "2件"),
    ("XL", "2件"),
    ("5斤", "包邮"),
    ("5斤", "一般"),
    ("2件", "第二件"),
  )

  texts = ["，", "：", "~", "。", "/"].map(sign => "{before}{sign}{after}")
  expect_grouped_by_meaning(spellings("", texts.map(text => text[..])))
}

test "a range isn't taken for a number and a negative one" {
  start = each("10", "10度", "10码", "10cm")
  between = spellings("range", ["-", " - "]) + spellings("negative", ["，-", "还是-"])
  expect_grouped_by_meaning(every_joining([each_of(start), between, each_of("5 5度")]))
}

test "an ellipsis before a size doesn't make a repeat count" {
  expect_same_question("39码还有货吗", each("主播……39码还有货吗", "主播...39码还有货吗"))
}

test "a viewer who sends up to six copies that end with an ellipsis is shown once" {
  var show = new_show(four_sets)
  expect say(edit show, "bo", "39码还有吗……") == :started
  for copies in 2..=6 {
    expect say(edit show, "bo", "39码还有吗……".repeat(copies)) == :repeated
  }

  expect show.tick(1s) is some(Release { text: "39码还有吗……", count: 1, .. })
  expect show.tick(11s) is none
}

test "one dot is still a decimal point, and an ellipsis still parts two numbers" {
  texts = each(
    ["这个是.5克的吗", "这个是5克的吗"],
    ["1.5米的还有货吗", "1……5米的还有货吗"],
    ["15米的还有货吗", "1……5米的还有货吗"],
  )

  expect outcomes_of(texts, four_sets) == [:started, :started]
}

const ellipses = ["…", "……", "‥", "..", "...", "．．", ". . .", "….", "......."]
const kinds_of_number = "5 三岁 39码 1.5米 -5度 ¥20 几十 第2件"

test "an ellipsis parts sizes just as a comma does" {
  starts = spellings("", ["", "主播"]) + each_of("1 1米 39码 XL 红色")
  marks = spellings("", ["，"]) + spellings("", ellipses)
  expect_grouped_by_meaning(every_joining([starts, marks, each_of(kinds_of_number)]))
}

test "copies count once, whatever number they start with and whatever ellipsis they end with" {
  for number in kinds_of_number.words() {
    for ellipsis in ellipses {
      piece = "{number}还有吗{ellipsis}"
      for gap in ["", " ", "，"] {
        expect_same_question(piece, piece + "{gap}{piece}".repeat(2))
      }
    }
  }
}

// README.md gives these as limits.
test "a full stop counts between a unit and a number, and no sign counts after another word" {
  expect outcomes_of(["100斤。160穿什么码", "100斤，160穿什么码"], four_sets)
    == [:started, :started]
  expect outcomes_of(["5斤装×2袋多少钱", "5斤装/2袋多少钱"], four_sets) == [:started, :joined]
}
