// Checks the words that name a size, or say who it's for.

import digest { Release, Settings }
import ./meanings { every_joining, expect_grouped_by_meaning, spellings, Part }
import /tests/chat { four_sets, loosest, new_show, outcomes_of, plain_settings, say, say_all }

test "the host hears about both men's and women's sizes" {
  var show = new_show(plain_settings)
  texts = ["男码还有货吗", "女码还有货吗", "主播，女码还有货吗？"]
  expect say_all(edit show, texts) == [:started, :started, :joined]
  expect show.tick(0s) is some(Release { text: "女码还有货吗", count: 2, .. })
  expect show.tick(10s) is some(Release { text: "男码还有货吗", count: 1, .. })
}

test "a viewer's question about another size is no repeat" {
  var show = new_show(plain_settings)
  expect say(edit show, "ann", "男码42有货吗") == :started
  expect say(edit show, "ann", "女码42有货吗") == :started
  expect say(edit show, "ann", "男码42有货吗") == :repeated
}

test "children's and adults' sizes stay apart, whatever the likeness and the fillers" {
  settings = each(plain_settings, loosest(plain_settings), Settings {
    ..plain_settings,
    fillers: ["主播", "男", "女", "童", "成人"],
  })

  texts = ["童码什么时候补货", "成人码什么时候补货", "男童130还有货吗", "女童130还有货吗"]
  expect outcomes_of(texts, settings) == [:started, :started, :started, :started]
}

test "sizes in traditional characters stay apart" {
  settings = Settings { ..plain_settings, question_cues: ["嗎"] }
  texts = ["美碼8還有貨嗎", "英碼8還有貨嗎", "胸圍90可以穿嗎", "腰圍90可以穿嗎"]
  expect outcomes_of(texts, settings) == [:started, :started, :started, :started]
}

test "addressing the host as 美女 names no size" {
  expect outcomes_of(["什么时候发货", "美女什么时候发货"], plain_settings) == [:started, :joined]
}

// README.md gives this pair as the limit of the built-in lists.
test "sizes that no list knows merge until the shop supplies them" {
  texts = ["孕妇款什么时候补货", "老人款什么时候补货"]
  expect outcomes_of(texts, plain_settings) == [:started, :joined]
  listed = Settings { ..plain_settings, size_words: ["孕妇", "老人"] }
  expect outcomes_of(texts, listed) == [:started, :started]
}

// Returns every question that has one choice from each of these parts, in this order.
fn every_question() -> List<Part> {
  openings = spellings("", ["", "美女", "主播，我找不到，"])
  wearers = spellings("", [""])
    + spellings("men", ["男码", "男款", "男士的"])
    + spellings("women", ["女码", "女款", "女"])
    + spellings("children", ["童码", "儿童款"])
    + spellings("boys", ["男童"])
    + spellings("girls", ["女童"])
    + spellings("adults", ["成人码", "成 人款"])
  bounds = spellings("", [""])
    + spellings("under", ["不到", "不 到 "])
    + spellings("over", ["超过", "超過\u{3000}"])
  numbers = spellings("120", ["120斤", "１２０斤"])
    + spellings("130", ["130斤"])
    + spellings("three", ["三岁"])

  every_joining([openings, wearers, bounds, numbers, spellings("", ["可以穿吗"])])
}

test "questions are grouped, or are repeats, exactly when they mean the same size" {
  fillers: List<Text> = each(["主播"], ["男", "女", "童", "成人", "不到", "超过", "超過"])
  expect_grouped_by_meaning(every_question(), Settings { ..plain_settings, fillers })
}

test "sizes and numbers are compared as they're written, and in that order" {
  texts = each(["120斤可以穿吗", "一百二十斤可以穿吗"], ["男码42有货吗", "42男码有货吗"])
  expect outcomes_of(texts, four_sets) == [:started, :started]
}

// README.md gives this as a limit.
test "女 doesn't count after 美, even where it's a size" {
  expect outcomes_of(["欧美女装什么时候发货", "欧美装什么时候发货"], four_sets)
    == [:started, :joined]
}
