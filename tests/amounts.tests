// Checks numbers that have units, and what may come between one of those and the next number.

import ./chat { answer, four_sets, new_show, outcomes_of, say }

test "a height and a size aren't taken for one longer height" {
  var show = new_show(four_sets)
  a = answer(edit show, ["孩子身高1米4能穿吗"], "能")
  expect say(edit show, "ann", "孩子身高1米4能穿吗") == a
  expect say(edit show, "bo", "孩子身高1米，4码能穿吗") == :started
  expect say(edit show, "cy", "孩子身高1米 4码能穿吗") == :joined
  expect say(edit show, "dee", "1岁半的宝宝能不能穿") == :started
  expect say(edit show, "dee", "1岁的宝宝能不能穿半袖") == :started
  expect say(edit show, "eve", "我家孩子身高1米6可以穿吗") == :started
  expect say(edit show, "eve", "我家孩子身高1米可以穿6码吗") == :started
}

test "a comma between two whole numbers makes no difference" {
  texts = each(
    ["身高160体重120斤穿什么码", "身高160，体重120斤，穿什么码"],
    ["100斤1米6穿什么码", "100斤，1米6穿什么码"],
  )

  expect outcomes_of(texts, four_sets) == [:started, :joined]
}
