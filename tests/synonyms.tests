// Checks that a shop can list words that mean the same.

import digest { Answer, Digest, Release, Reply, Settings }
import ./chat { four_sets, loosest, new_show, outcomes_of, replay_settings, say, with_likeness }

fn with_sets(synonyms: List<List<Text>>) -> Settings { Settings { ..replay_settings, synonyms } }

test "synonyms share one group, which is shown as its first viewer wrote it" {
  var show = new_show(four_sets)
  expect say(edit show, "ann", "主播，什么价？") == :started
  expect say(edit show, "bo", "多少钱") == :joined
  expect say(edit show, "cy", "多少米啊") == :joined
  expect say(edit show, "dee", "怎么卖") == :joined
  expect show.tick(1s) is some(Release { text: "主播，什么价？", count: 4, .. })
  expect show.tick(11s) is none
}

test "a viewer's synonym of their own question is a repeat" {
  var show = new_show(four_sets)
  expect say(edit show, "ann", "啥时候发货") == :started
  expect say(edit show, "ann", "什么时候发货") == :repeated
  expect say(edit show, "bo", "包邮么") == :started
  expect say(edit show, "cy", "包邮嘛") == :joined
  expect say(edit show, "bo", "包邮吗包邮吗") == :repeated
  expect show.tick(1s) is some(Release { text: "包邮么", count: 2, .. })
  expect show.tick(11s) is some(Release { text: "啥时候发货", count: 1, .. })
}

test "the cooldown covers synonyms" {
  var show = new_show(four_sets)
  expect say(edit show, "ann", "多少钱") == :started
  expect show.tick(1s) is some(Release { text: "多少钱", .. })
  expect say(edit show, "bo", "怎么卖") == :just_shown
  expect say(edit show, "ann", "多少米") == :repeated
  expect show.tick(70s) is none
  expect say(edit show, "bo", "怎么卖") == :started
}

test "an answer covers the synonyms of its wordings" {
  var show = new_show(four_sets)
  expect say(edit show, "ann", "怎么卖") == :started
  expect say(edit show, "bo", "多少块") == :joined
  given = show.give_answer(Answer { text: "199元", wordings: ["什么价"], product: "coat" })
  expect given.viewers == ["ann", "bo"]
  expect say(edit show, "cy", "多少米") == :answered(Reply { id: given.id, text: "199元" })
  expect say(edit show, "ann", "多少钱") == :repeated
  expect show.tick(1s) is none
}

test "a word that has been put in is read no further" {
  var show = new_show(four_sets)
  expect say(edit show, "ann", "多少钱") == :started
  expect say(edit show, "bo", "啥价") == :started
  expect say(edit show, "cy", "什么价") == :joined
  expect show.tick(1s) is some(Release { text: "多少钱", count: 2, .. })
}

test "a synonym is no cue, but a filler's synonym is left out" {
  var show = new_show(with_sets([["多少钱", "报价"], ["主播", "宝子"]]))
  expect say(edit show, "ann", "多少钱") == :started
  expect say(edit show, "bo", "报价") == :chatter
  expect say(edit show, "cy", "报 价？") == :joined
  expect say(edit show, "dee", "贵吗") == :started
  expect say(edit show, "eve", "宝子贵吗") == :joined
  expect show.give_answer(Answer {
    text: "199元",
    wordings: ["报价"],
    product: none,
  }) fails :not_a_question
}

test "with no sets, each wording is its own question" {
  expect outcomes_of(["多少钱", "什么价", "多少米"]) == [:started, :started, :started]
}

test "flawed sets are refused" {
  expect Digest.new(with_sets([[]])) fails :too_few_synonyms
  expect Digest.new(with_sets([["啥"]])) fails :too_few_synonyms
  expect Digest.new(with_sets([["啥", " "]])) fails :blank_synonym
  expect Digest.new(with_sets([["什么", "什 么"]])) fails :repeated_synonym
  expect Digest.new(with_sets([["什么", "啥"], ["怎么", "啥"]])) fails :repeated_synonym
}

test "a cue or a cheer still counts if it's read as another word" {
  settings = with_sets([["报价", "多少钱"], ["如何", "怎么"]])
  expect outcomes_of(["多少钱", "怎么这么好看"], settings) == [:started, :cheer]
}

test "copies that are only synonyms of each other aren't a doubled comment" {
  exact = with_likeness(100, four_sets)
  expect outcomes_of(["包邮吗", "包邮么包邮么", "包邮吗包邮么"], exact)
    == [:started, :joined, :started]
}

test "fillers are looked for as they're listed" {
  expect outcomes_of(["贵吗", "主播贵吗"], with_sets([["宝子", "主播"]])) == [:started, :started]
}

test "a question that would be read as bare punctuation is still counted, and only once" {
  var show = new_show(with_sets([["💰", "价格"]]))
  expect say(edit show, "ann", "价格？") == :started
  expect say(edit show, "ann", "价格？？") == :repeated
  expect show.tick(1s) is some(Release { text: "价格？", count: 1, .. })
}

test "no synonym makes two sizes, numbers or colors the same" {
  (a, b) = each(
    ("2米", "2块"),
    ("一米五", "一块五"),
    ("米色", "块色"),
    ("红色", "黑色"),
    ("38", "39"),
    ("L", "XL"),
    ("家庭装", "旅行装"),
    ("大号", "胖款"),
  )

  sets = each(four_sets.synonyms, [[a, b]], [[b, a]], [["主播", a, b]])
  var show = new_show(loosest(with_sets(sets)))
  (one, other) = ("{a}的什么时候发货", "{b}的什么时候发货")
  expect say(edit show, "ann", one) == :started and say(edit show, "ann", other) == :started
  expect show.give_answer(Answer { text: "明天", wordings: [one], product: none }).viewers
    == ["ann"]
  expect say(edit show, "bo", other) == :joined
}

test "questions with the same sizes are still merged by their synonyms" {
  texts = ["2米的多少钱", "2米的多少米", "2米的怎么卖", "米色多少块", "米色什么价"]
  expect outcomes_of(texts, four_sets) == [:started, :joined, :joined, :started, :joined]
}

test "a long name that's put in still has to be the same, since it's left out of the pairs" {
  settings = with_sets([["iphone", "苹果", "爱疯"], ["huawei", "华为"]])
  expect outcomes_of(["苹果多少钱", "华为多少钱", "多少钱", "爱疯多少钱"], settings)
    == [:started, :started, :started, :joined]
}

test "a size that's put in keeps questions apart" {
  settings = with_sets([["家庭装", "全家装"], ["旅行装", "便携装"]])
  texts = ["全家装什么时候发货", "便携装什么时候发货", "什么时候发货", "家庭装什么时候发货"]
  expect outcomes_of(texts, settings) == [:started, :started, :started, :started]
}

test "doubling a question is a repeat, even if its punctuation is in a set" {
  sets: List<List<Text>> = each([["多少钱", "怎么卖?"]], [["吗", "?"]], [["呗", "卖!"]])
  var show = new_show(with_likeness(100, with_sets(sets)))
  text = each("怎么卖？", "怎么卖?!", "怎么卖!", "?怎么卖?", "有39?", "有39??")
  expect say(edit show, "ann", text) == :started
  expect say(edit show, "ann", [text, text, text][..each(2, 3)].join(each("", " ", "，")))
    == :repeated
}
