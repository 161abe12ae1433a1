// Checks that one viewer counts once, however they repeat their question.

import digest { Release }
import ./chat { new_show, outcomes_of, say }

test "a doubled comment is a repeat" {
  var show = new_show()
  expect say(edit show, "bo", "有39吗") == :started
  expect say(edit show, "bo", "有39吗有39吗") == :repeated
  expect say(edit show, "bo", "有39吗？有39吗？有39吗") == :repeated
  expect show.tick(1s) is some(Release { text: "有39吗", count: 1, .. })
  expect show.tick(1m) is none
}

test "a doubled comment is joined by a single one, and is shown whole" {
  var show = new_show()
  expect say(edit show, "bo", "有XL吗 有ｘｌ吗") == :started
  expect say(edit show, "ann", "有XL吗") == :joined
  expect show.tick(1s) is some(Release { text: "有XL吗 有ｘｌ吗", viewer: "bo", count: 2, .. })
}

test "a comment isn't doubled if its copies differ, or if a number runs across them" {
  texts = ["有39吗", "有39吗有38吗", "1?", "11?", "1吗1", "1吗11吗1"]
  expect outcomes_of(texts) == List.filled(6, :started)
}
