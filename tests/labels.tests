// Checks the sizes that are labeled with 码, such as 大码 and 39码.

import digest { Release }
import ./chat { answer, four_sets, new_show, outcomes_of, say }

test "size large isn't lost in a question about the coat" {
  var show = new_show(four_sets)
  expect say(edit show, "ann", "大衣什么时候补货") == :started
  expect say(edit show, "bo", "大码什么时候补货") == :started
  expect say(edit show, "cy", "小孩什么时候补货") == :started
  expect say(edit show, "dee", "小码什么时候补货") == :started
  expect say(edit show, "eve", "请问大码什么时候补货") == :joined
  expect show.tick(1s) is some(Release { text: "大码什么时候补货", count: 2, .. })
}

test "a size doesn't get the answer for another word that starts the same way" {
  var show = new_show(four_sets)
  a = answer(edit show, ["中长款什么时候发货", "大衣今天下单什么时候发货"], "明天")
  expect say(edit show, "ann", "中长款啥时候发货") == a
  expect say(edit show, "bo", "中码长款什么时候发货") == :started
  expect say(edit show, "cy", "大码今天下单什么时候发货") == :started
}

test "码 adds nothing to a number, a longer size or 多大" {
  texts = each(
    ["39码什么时候补货", "39什么时候补货"],
    ["加大码什么时候补货", "加大什么时候补货"],
    ["身高160穿多大码", "身高160穿多大"],
  )

  expect outcomes_of(texts, four_sets) == [:started, :joined]
}
