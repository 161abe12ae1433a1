// Checks that one viewer counts once, however they repeat their question.

import digest { Release, Settings, Tuning }
import ./chat { four_sets, loosest, new_show, outcomes_of, replay_settings, say, with_likeness }

test "a doubled comment is a repeat" {
  var show = new_show()
  expect say(edit show, "bo", "有39吗") == :started
  expect say(edit show, "bo", "有39吗有39吗") == :repeated
  expect say(edit show, "bo", "有39吗？有39吗？有39吗") == :repeated
  expect show.tick(1s) is some(Release { text: "有39吗", count: 1, .. })
  expect show.tick(1m) is none
}

test "a doubled comment is joined by a single one, and is shown whole" {
  var show = new_show()
  expect say(edit show, "bo", "有XL吗 有ｘｌ吗") == :started
  expect say(edit show, "ann", "有XL吗") == :joined
  expect show.tick(1s) is some(Release { text: "有XL吗 有ｘｌ吗", viewer: "bo", count: 2, .. })
}

test "a comment isn't doubled if its copies differ, or if a number runs across them" {
  texts = ["有39吗", "有39吗有38吗", "1?", "11?", "1吗1", "1吗11吗1"]
  expect outcomes_of(texts) == List.filled(6, :started)
}

test "a viewer's rewording of their own counted comment is a repeat" {
  var show = new_show()
  expect say(edit show, "ann", "什么时候发货") == :started
  expect say(edit show, "bo", "啥时候发货") == :joined
  expect say(edit show, "bo", "啥时候发货") == :repeated
  expect say(edit show, "bo", "啥时候发货捏") == :repeated
  expect show.tick(1s) is some(Release { text: "什么时候发货", count: 2, .. })
  expect show.tick(120s) is none
  expect say(edit show, "bo", "啥时候发货捏") == :repeated
  expect say(edit show, "cy", "啥时候发货捏") == :started
}

test "a comment in a group that was dropped unshown makes nothing a repeat" {
  var show =
    new_show(Settings { ..replay_settings, per_minute: 1, tuning: Tuning { patience: 10s } })
  expect say(edit show, "dee", "包邮吗") == :started
  expect show.tick(1s) is some(Release { text: "包邮吗", .. })
  expect say(edit show, "ann", "什么时候发货") == :started
  expect say(edit show, "bo", "啥时候发货") == :joined
  expect show.tick(20s) is none
  expect say(edit show, "bo", "啥时候发货捏") == :started
}

test "a comment that wasn't counted makes nothing a repeat" {
  var show = new_show()
  expect say(edit show, "ann", "什么时候发货") == :started
  expect say(edit show, "ann", "啥时候发货") == :repeated
  expect show.tick(1s) is not none
  expect say(edit show, "bo", "啥时候发货") == :just_shown
  expect say(edit show, "ann", "啥时候发货捏") == :started
  expect say(edit show, "bo", "啥时候发货捏") == :joined
}

// These start and end with numbers, letters, sizes, units, cues and punctuation, and one is doubled
// already.
const pieces = [
  "有39吗",
  "39码有吗",
  "有吗39",
  "XL有吗",
  "有吗XL",
  "多大",
  "几号发货3号",
  "包邮?",
  "有39!？",
  "？有39吗",
  "主播，身高160 体重120穿什么码",
  "色差大吗",
  "160穿什么码100斤",
  "第2件多少钱",
  "39码怎么抢不到",
  "男款有吗😀",
  "有38吗有38吗",
]

test "a viewer counts once, however many copies they type and whatever comes between them" {
  var show = new_show(with_likeness(100))
  piece = pieces[each(0..pieces.size)]
  gaps = ["", " ", "\u{3000}", ",", "，", "、", "?", "？", "!", "！", "?! ,"]
  expect say(edit show, "bo", piece.repeat(each(1, 2))) == :started
  for gap in gaps {
    for ending in gaps {
      for more in 0..6 {
        text = piece + "{gap}{piece.lower_ascii()}".repeat(more) + ending
        expect (text, say(edit show, "bo", text)) == (text, :repeated)
      }
    }
  }

  expect say(edit show, "ann", piece) == :joined
  expect show.tick(1s) is some(Release { viewer: "bo", count: 2, .. })
}

// Each number is cut in two and put around a cue, so that it's only whole where two copies meet.
test "a number that two copies make between them is never lost" {
  number = each(
    "15",
    "十五",
    "xl",
    "2xl",
    "1.5",
    "1-5",
    "1/5",
    "-5",
    ">=¥5",
    "几十",
    "第5",
    "第一",
    "一米六",
    "3点5",
    "1米65",
  )
  chars = number.chars.map(c => "{c}")
  for cut in 1..chars.size {
    piece = chars[cut..].join("") + "可以吗" + chars[..cut].join("")
    expect (piece, outcomes_of([piece, piece + piece, "{piece},{piece}"], loosest()))
      == (piece, [:started, :started, :joined])
  }
}

test "a cheer is still a cheer if it's copies of a question" {
  expect outcomes_of(["哈?", "哈哈?", "么么哒么么哒"]) == [:started, :cheer, :cheer]
  expect outcomes_of(["么", "么么"], Settings { ..replay_settings, cheer_cues: ["么么"] })
    == [:started, :cheer]
}

test "a viewer who sends up to six copies of their height and weight is shown once" {
  piece = each("1米6穿什么码100斤", "一米六穿什么码100斤", "1.6米穿什么码100斤")
  var show = new_show(four_sets)
  expect say(edit show, "bo", piece) == :started
  for more in 1..6 {
    expect say(edit show, "bo", piece + " {piece}".repeat(more)) == :repeated
  }

  expect show.tick(1s) is some(release) and release.text == piece and release.count == 1
  expect show.tick(11s) is none
}

// The end of one copy and the start of the next are only one number if nothing parts them, and the
// second could be the rest of the first, as the 6 of 1米6 is.
test "copies count once whatever numbers they start and end with" {
  whole = "160 1米6 一米六 1.6米 55公斤 55kg 3岁 两件 39码 9块9".words().list()
  start = each(whole + ["6", "65", "六", "半", "4码", "3个月", "5毛"])
  for end in "100斤 一百斤 50公斤 1米 1.6米 2尺 9块 99元 5毛 3岁 2件 39码 3点".words() {
    var show = new_show(with_likeness(100, four_sets))
    piece = "{start}可以吗{end}"
    expect say(edit show, "bo", piece) == :started

    // 点 is also a decimal point, as in 3点1米.
    may_touch = whole.has(start) and end != "3点"
    for gap in [" ", "\u{3000}", "，", "？", if may_touch { "" } else { "  " }] {
      for more in 1..6 {
        text = piece + "{gap}{piece}".repeat(more)
        expect (text, say(edit show, "bo", text)) == (text, :repeated)
      }
    }
  }
}

test "a number only runs into the next copy after a unit that it often goes on after" {
  var show = new_show(four_sets)
  expect say(edit show, "bo", "6可以吗3岁") == :started
  expect say(edit show, "bo", "6可以吗3岁6可以吗3岁") == :repeated
  expect say(edit show, "bo", "6可以吗1米") == :started
  expect say(edit show, "bo", "6可以吗1米6可以吗1米") == :started
  expect say(edit show, "bo", "6可以吗1米 6可以吗1米") == :repeated
}

test "comments with an empty viewer id are all from one viewer" {
  var show = new_show(four_sets)
  expect say(edit show, "", "包邮吗") == :started
  expect say(edit show, "", "包邮么") == :repeated
  expect say(edit show, "ann", "包邮吗") == :joined
  expect show.tick(1s) is some(Release { text: "包邮吗", viewer: "", count: 2, .. })
}
