// Checks the sizes that are labeled with 码 or letters, such as 大码 and XL, and fillers after
// them.

import digest { Release, Settings }
import ./meanings { each_of, every_joining, expect_grouped_by_meaning, spellings, Part }
import /tests/chat {
  answer, expect_same_question, four_sets, new_show, outcomes_of, replay_settings, say,
}

test "size large isn't lost in a question about the coat" {
  var show = new_show(four_sets)
  expect say(edit show, "ann", "大衣什么时候补货") == :started
  expect say(edit show, "bo", "大码什么时候补货") == :started
  expect say(edit show, "cy", "小孩什么时候补货") == :started
  expect say(edit show, "dee", "小码什么时候补货") == :started
  expect say(edit show, "eve", "请问大码什么时候补货") == :joined
  expect show.tick(1s) is some(Release { text: "大码什么时候补货", count: 2, .. })
}

test "a size doesn't get the answer for another word that starts the same way" {
  var show = new_show(four_sets)
  a = answer(edit show, ["中长款什么时候发货", "大衣今天下单什么时候发货"], "明天")
  expect say(edit show, "ann", "中长款啥时候发货") == a
  expect say(edit show, "bo", "中码长款什么时候发货") == :started
  expect say(edit show, "cy", "大码今天下单什么时候发货") == :started
}

test "码 adds nothing to a number, a longer size or 多大" {
  texts = each(
    ["39码什么时候补货", "39什么时候补货"],
    ["加大码什么时候补货", "加大什么时候补货"],
    ["身高160穿多大码", "身高160穿多大"],
  )

  expect outcomes_of(texts, four_sets) == [:started, :joined]
}

test "a size is grouped with its own spellings, and with no word that shares its character" {
  var sizes = spellings("", [""])
  for c in "大中小均长長短宽寬窄高厚薄深双雙".chars {
    sizes += spellings("size {c}", ["{c}码", "{c}碼", "{c} 码", "请问{c}码的"])
      + spellings("some word with {c}", ["{c}衣服", "{c}孩子", "很{c}", "多{c}", "多{c}码"])
  }

  for size in "39 XL 加大 特大 超大 最大 特小 超小 最小 加长 偏大".words() {
    sizes += spellings(size, [size, "{size}码", "{size}碼"])
  }

  // A shop may list a size of one character too.
  size_words: List<Text> = each(["偏大"], ["偏大", "大", "中"])
  styles = spellings("", [""]) + spellings("long", ["，长款"]) + spellings("men's", ["，男款"])
  expect_grouped_by_meaning(every_joining([sizes, styles]), Settings { ..four_sets, size_words })
}

test "a filler after a size doesn't make a repeat count" {
  (size, question) = each(
    ("39码", "到货了吗"),
    ("XL", "到货了吗"),
    ("大码", "到货了吗"),
    ("39码", "几天能发货"),
    ("39码", "包退吗"),
  )

  expect_same_question("{size}{question}", "{size}的{question}")
}

test "a filler still parts a bare number from a unit, and a side still counts after 码" {
  texts = each(["20的包什么时候发货", "20包什么时候发货"], ["39码以上还有货吗", "39码还有货吗"])
  expect outcomes_of(texts, four_sets) == [:started, :started]
}

// Some of these have a unit, 码 or punctuation in them, and two overlap.
const fillers: List<Text> = [
  "的", "啊", "主播", "这个", "这件", "这款", "问一下", "码数", "[点赞]", "啊哈", "哈喽",
]

test "fillers after 码 or letters never change a size, whatever follows them" {
  size = each("39码", "三十九碼", "大码", "加大码", "多大码", "欧码", "XL", "2XL码", "500ml")
  between = spellings("", ["", "，", "的啊", "，主播，", "啊哈喽"])
    + fillers.map(text => Part { text, meaning: "" })
  words =
    each_of("到货 几天 包退 周末 上架 版型 以上 以下 之内 瓶 袋 米色 长款 男款 到41码 不到120斤")
  parts = every_joining([spellings("", [size]), between, spellings("", [""]) + words])
  expect_grouped_by_meaning(parts, Settings { ..four_sets, fillers })
}

test "a filler doesn't hide a sign after 码 or letters" {
  between = spellings("", ["", "的", "啊这个"])
  signs = spellings("", ["，"]) + each_of("× / -")
  expect_grouped_by_meaning(every_joining([each_of("39码 500ml"), between, signs, each_of("2")]))
}

test "a size isn't taken for an amount, with a filler after it or without" {
  size = spellings("size", ["6码", "6码的", "6碼啊"]) + spellings("amount", ["6"])
  expect_grouped_by_meaning(every_joining([size, each_of("包 袋 月底 号 米 件")]))
}

test "a side, a range or a color is the same after 码 as after the bare number" {
  size = spellings("", ["39", "39码", "39码的"])
  expect_grouped_by_meaning(every_joining([
    size,
    each_of("以上 以下 到41 到货 几天 包退 米色 日码 + /40"),
  ]))
}

test "a filler's synonym isn't passed over after 码" {
  settings = Settings { ..replay_settings, synonyms: [["的", "滴"]] }
  expect outcomes_of(["39码还有货吗", "39码滴还有货吗"], settings) == [:started, :joined]
  expect outcomes_of(["39码到货了吗", "39码滴到货了吗"], settings) == [:started, :started]
}

// README.md gives these as limits.
test "码 counts before what could be a unit, and a filler counts before a numeral" {
  texts = each(["39码周末到吗", "39周末到吗"], ["XL的两件多少钱", "XL两件多少钱"])
  expect outcomes_of(texts, four_sets) == [:started, :started]
}
