// Checks which sizes and numbers keep questions apart, in a show that supplies no size words.

import digest { Release, Settings }
import ./chat {
  every_joining, expect_grouped_by_meaning, loosest, new_show, outcomes_of, plain_settings, say,
  say_all, spellings, Part,
}

test "the host hears about both men's and women's sizes" {
  var show = new_show(plain_settings)
  texts = ["男码还有货吗", "女码还有货吗", "主播，女码还有货吗？"]
  expect say_all(edit show, texts) == [:started, :started, :joined]
  expect show.tick(0s) is some(Release { text: "女码还有货吗", count: 2, .. })
  expect show.tick(10s) is some(Release { text: "男码还有货吗", count: 1, .. })
}

test "a viewer's question about another size is no repeat" {
  var show = new_show(plain_settings)
  expect say(edit show, "ann", "男码42有货吗") == :started
  expect say(edit show, "ann", "女码42有货吗") == :started
  expect say(edit show, "ann", "男码42有货吗") == :repeated
}

test "children's and adults' sizes stay apart, whatever the likeness and the fillers" {
  settings = each(plain_settings, loosest(plain_settings), Settings {
    ..plain_settings,
    fillers: ["主播", "男", "女", "童", "成人"],
  })

  texts = ["童码什么时候补货", "成人码什么时候补货", "男童130还有货吗", "女童130还有货吗"]
  expect outcomes_of(texts, settings) == [:started, :started, :started, :started]
}

test "under a number, over it and the number itself stay apart" {
  var show = new_show(plain_settings)
  texts = ["不到120斤可以穿吗", "超过120斤可以穿吗", "120斤可以穿吗", "不到 120斤可以穿吗"]
  expect say_all(edit show, texts) == [:started, :started, :started, :joined]
  expect show.tick(0s) is some(Release { text: "不到120斤可以穿吗", count: 2, .. })
}

test "under and over a Chinese numeral stay apart" {
  texts = ["不到三岁的宝宝可以用吗", "超过三岁的宝宝可以用吗"]
  expect outcomes_of(texts, plain_settings) == [:started, :started]
}

test "not over a number stays apart from over it" {
  texts = ["超过120斤可以穿吗", "不超过120斤可以穿吗", "少于120斤可以穿吗", "多于120斤可以穿吗"]
  expect outcomes_of(texts, plain_settings) == [:started, :started, :started, :started]
}

test "a number keeps all of its signs" {
  texts = [
    ">=120斤可以穿吗", "<=120斤可以穿吗", ">¥100包邮吗", "<¥100包邮吗", "是十块钱吗",
    "是几十块钱吗",
  ]
  expect outcomes_of(texts, plain_settings)
    == [:started, :started, :started, :started, :started, :started]
}

test "a 一 that may end a number or start a word doesn't merge two heights" {
  texts = ["一米七一穿什么码", "一米七一般穿什么码", "宝宝一米下单什么码", "宝宝一米一下单什么码"]
  expect outcomes_of(texts, plain_settings) == [:started, :started, :started, :started]
}

test "sizes in traditional characters stay apart" {
  settings = Settings { ..plain_settings, question_cues: ["嗎"] }
  texts = ["美碼8還有貨嗎", "英碼8還有貨嗎", "胸圍90可以穿嗎", "腰圍90可以穿嗎"]
  expect outcomes_of(texts, settings) == [:started, :started, :started, :started]
}

test "addressing the host as 美女 names no size" {
  expect outcomes_of(["什么时候发货", "美女什么时候发货"], plain_settings) == [:started, :joined]
}

test "不到 with no number after it is ordinary wording" {
  expect outcomes_of(["收不到货怎么办", "没收到货怎么办"], plain_settings) == [:started, :joined]
}

// README.md gives this pair as the limit of the built-in lists.
test "sizes that no list knows merge until the shop supplies them" {
  texts = ["孕妇款什么时候补货", "老人款什么时候补货"]
  expect outcomes_of(texts, plain_settings) == [:started, :joined]
  listed = Settings { ..plain_settings, size_words: ["孕妇", "老人"] }
  expect outcomes_of(texts, listed) == [:started, :started]
}

// Returns every question that has one choice from each of these parts, in this order.
fn every_question() -> List<Part> {
  openings = spellings("", ["", "美女", "主播，我找不到，"])
  wearers = spellings("", [""])
    + spellings("men", ["男码", "男款", "男士的"])
    + spellings("women", ["女码", "女款", "女"])
    + spellings("children", ["童码", "儿童款"])
    + spellings("boys", ["男童"])
    + spellings("girls", ["女童"])
    + spellings("adults", ["成人码", "成 人款"])
  bounds = spellings("", [""])
    + spellings("under", ["不到", "不 到 "])
    + spellings("over", ["超过", "超過\u{3000}"])
  numbers = spellings("120", ["120斤", "１２０斤"])
    + spellings("130", ["130斤"])
    + spellings("three", ["三岁"])

  every_joining([openings, wearers, bounds, numbers, spellings("", ["可以穿吗"])])
}

test "questions are grouped, or are repeats, exactly when they mean the same size" {
  fillers: List<Text> = each(["主播"], ["男", "女", "童", "成人", "不到", "超过", "超過"])
  expect_grouped_by_meaning(every_question(), Settings { ..plain_settings, fillers })
}

// Whether a second viewer's question joins the first's, at a likeness that any shared pair meets.
fn is_merged(first: Str, second: Str) -> Bool {
  outcomes = outcomes_of(["{first}可以吗", "{second}可以吗"], loosest(plain_settings))
  expect outcomes is [:started, :started | :joined]
  outcomes[1] == :joined
}

fn expect_apart_if_meanings_differ(parts: [Part]) {
  for at, late in parts {
    for early in parts[..at] {
      if early.meaning == late.meaning { continue }
      expect (early.text, late.text, is_merged(early.text, late.text))
        == (early.text, late.text, false)
    }
  }
}

fn denials_of(words: [Str]) -> List<Text> {
  "不 没 没有 未 别 不能 不要 不会 不可 不可以 不得".words()
    .list()
    .flat_map(denial => words.map(word => "{denial}{word}"))
}

test "words for different sides of a number are never merged" {
  number = each("120斤", "三岁", "¥100")
  over = ["超过", "超過", "大于", "高于", "多于"]
  under = ["小于", "低于", "少于"]
  sides = spellings("just", [""])
    + spellings("over", over)
    + spellings("over", ["有没有超过", "能不能超过", "会不会超过", "可不可以超过", "是不是超过"])
    + spellings("at most", ["只要不要超过", "可能不会超过"])
    + spellings("under", under)
    + spellings("under", ["不到", "不足", "不满", "未满"])
    + denials_of(over).map(text => Part { text, meaning: "at most" })
    + denials_of(under).map(text => Part { text, meaning: "at least" })
  expect_apart_if_meanings_differ(sides.map(side => Part { ..side, text: side.text + number }))
}

test "a denial or a comparison with no number after it is ordinary wording" {
  expect is_merged("", each("不超过预算", "没有", "不能", "低于别家", "不满意", "库存不足"))
  expect is_merged("39", each("没有39", "不要39"))
}

// Returns every way to write these parts in this order, with each part chosen or left out.
fn every_prefix(parts: [Str]) -> List<Text> {
  var prefixes: List<Text> = [""]
  for choices in parts {
    prefixes += prefixes.flat_map(start => choices.words().map(choice => "{start}{choice}"))
  }

  prefixes
}

test "numbers that differ in any of their signs are never merged" {
  (parts, number) = each(
    (["< > <= >= ≤ ≥ ≦ ≧", "- +", "¥ $", "."], "5"),
    (["不到 超过", "¥ $", "- +", "."], "5"),
    (["< >", "负", "几"], "十"),
  )

  // Two spellings of one comparison may merge or not.
  expect_apart_if_meanings_differ(every_prefix(parts).map(prefix => Part {
    text: prefix + number,
    meaning: prefix.replace("≦", "≤").replace("<=", "≤").replace("≧", "≥").replace(">=", "≥"),
  }))
}

test "punctuation before a number isn't taken for more signs" {
  expect is_merged("身高160", "身高=160") and is_merged("嗯..39", "嗯......39")
}

// Chinese has no spaces, so a number can run into the word after it. Here the same characters can
// be a number and then 一般, or a number that ends in 一 and then another word.
test "different numbers are never merged, whatever word follows them" {
  start = each("二十", "一米七", "一米", "1米", "九块", "二尺", "三点", "第")
  words = ["", "的", "下单", "一下", "一样", "一起", "一直", "一般", "一定", "一共", "一些"]
  for word in words {
    for other in words {
      (with_one, without) = ("{start}一{word}", "{start}{other}")
      expect (with_one, without, is_merged(with_one, without)) == (with_one, without, false)
    }
  }
}

test "a number that ends in 一 is the same before 下单" {
  number = each("双十一", "一米一", "第一")
  expect is_merged(number, "{number}下单")
}
