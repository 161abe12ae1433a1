// Checks that colors keep questions apart, in a show whose shop lists none.

import digest { Release, Settings }
import /tests/chat { loosest, new_show, outcomes_of, replay_settings, say }

test "the host hears about both red and black" {
  var show = new_show()
  expect say(edit show, "ann", "红色还有货吗") == :started
  expect say(edit show, "ann", "黑色还有货吗") == :started
  expect say(edit show, "bo", "黑色款还有货吗") == :joined
  expect say(edit show, "cy", "还有货吗") == :started
  expect say(edit show, "dee", "还有什么颜色") == :started
  expect say(edit show, "eve", "还有什么") == :joined
  expect show.tick(1s) is some(Release { text: "黑色还有货吗", count: 2, .. })
  expect outcomes_of(["红色还有货吗", "黑色还有货吗"], loosest()) == [:started, :started]
}

// Some of these are also numbers, sizes, units or parts of words that the library knows.
const colors = "红 紅 黑 白 蓝 米 深 双 三 一 女 成 样 家 第 x 🔴 ⚫"

test "questions are grouped exactly when they have the same colors" {
  fillers: List<Text> = each(["主播"], ["红", "黑色", "色", "主播，白"])
  before = each("", "主播，", "美", "39码", "男款")
  var show = new_show(Settings { ..loosest(), fillers })
  expect say(edit show, "ann", "{before}还有货吗") == :started
  for color in colors.words() {
    text = "{before}{color}色还有货吗"
    expect (text, say(edit show, "ann", text)) == (text, :started)
    for at, spelling in ["色", " 色 ", "色款", "色号", "色的", "色，这个颜色", "色顏色"] {
      same = "{before}{color}{spelling}还有货吗"
      expect (same, say(edit show, "viewer {at}", same)) == (same, :joined)
    }
  }
}

test "every Chinese character before 色 is a color of its own, apart from 颜 and 顏" {
  var show = new_show(loosest())
  expect say(edit show, "ann", "有货吗") == :started
  for code in 0x4e00..=0x9fff {
    c = Char.of(u32(code)) else panic("these are all characters")
    outcome = say(edit show, "ann", "{c}色有货吗")
    expect (c, outcome) == (c, if c is '颜' | '顏' { :repeated } else { :started })
  }
}

test "a color has its place in the order" {
  parts = ["红色39", "39红色", "红色男", "男红色", "红色黑色", "黑色红色", "红色红色", "红色"]
  texts = parts.map(part => "{part}有货吗")
  expect outcomes_of(texts.map(text => text[..]), loosest()) == List.filled(8, :started)
}

// README.md gives these as the limits.
test "a color without 色, and a shade of one, merge until the shop lists them" {
  texts = each(["红的还有货吗", "黑的还有货吗"], ["酒红色还有货吗", "玫红色还有货吗"])
  expect outcomes_of(texts) == [:started, :joined]
  listed = Settings { ..replay_settings, size_words: ["红", "黑", "酒红", "玫红"] }
  expect outcomes_of(texts, listed) == [:started, :started]
}
