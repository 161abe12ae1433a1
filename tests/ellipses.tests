// Checks that an ellipsis is punctuation, and never a decimal point.

import digest { Release }
import ./chat {
  each_of, every_joining, expect_grouped_by_meaning, expect_same_question, four_sets, new_show,
  outcomes_of, say, spellings,
}

test "an ellipsis before a size doesn't make a repeat count" {
  expect_same_question("39码还有货吗", each("主播……39码还有货吗", "主播...39码还有货吗"))
}

test "a viewer who sends up to six copies that end with an ellipsis is shown once" {
  var show = new_show(four_sets)
  expect say(edit show, "bo", "39码还有吗……") == :started
  for copies in 2..=6 {
    expect say(edit show, "bo", "39码还有吗……".repeat(copies)) == :repeated
  }

  expect show.tick(1s) is some(Release { text: "39码还有吗……", count: 1, .. })
  expect show.tick(11s) is none
}

test "one dot is still a decimal point, and an ellipsis still parts two numbers" {
  texts = each(
    ["这个是.5克的吗", "这个是5克的吗"],
    ["1.5米的还有货吗", "1……5米的还有货吗"],
    ["15米的还有货吗", "1……5米的还有货吗"],
  )

  expect outcomes_of(texts, four_sets) == [:started, :started]
}

const ellipses = ["…", "……", "‥", "..", "...", "．．", ". . .", "….", "......."]
const numbers = "5 三岁 39码 1.5米 -5度 ¥20 几十 第2件"

test "an ellipsis parts sizes just as a comma does" {
  starts = spellings("", ["", "主播"]) + each_of("1 1米 39码 XL 红色")
  marks = spellings("", ["，"]) + spellings("", ellipses)
  expect_grouped_by_meaning(every_joining([starts, marks, each_of(numbers)]))
}

test "copies count once, whatever number they start with and whatever ellipsis they end with" {
  for number in numbers.words() {
    for ellipsis in ellipses {
      piece = "{number}还有吗{ellipsis}"
      for gap in ["", " ", "，"] {
        expect_same_question(piece, piece + "{gap}{piece}".repeat(2))
      }
    }
  }
}
