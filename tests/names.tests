// Checks that a long name in letters, such as a model's, doesn't make two questions alike.

import ./chat { loosest, outcomes_of, with_likeness }

test "a model's price and its stock are different questions" {
  texts = [
    "iphone15promax多少钱", "iphone15promax有货吗", "iphone15promax卖多少钱", "iphone15pro多少钱",
  ]
  expect outcomes_of(texts) == [:started, :started, :joined, :started]
}

test "a run with fewer than five letters is still wording" {
  expect outcomes_of(["160cm55kg穿什么码", "160cm55kg穿啥码"]) == [:started, :joined]
}

test "a question that's only a name is like itself" {
  expect outcomes_of(["iphone15?", "iPhone15？？"]) == [:started, :joined]
}

const questions = ["多少钱", "卖多少钱", "有货吗", "还有货吗", "什么时候发货", "啥时候发货", "贵吗"]

test "questions about a long name are grouped just as they are without it" {
  name = each(
    "redmi",
    "iphone15promax",
    "iPhone 15 Pro Max",
    "ＲＯＧ ８ ｐｒｏ",
    "a1 b2 c3 d4 e5",
    "2024macbook13",
    "Nestlé",
  )
  settings = with_likeness(each(1, 65, 100))
  for first in questions {
    for second in questions {
      expected = outcomes_of([first, second], settings)
      for (a, b) in [("{name}{first}", "{name}{second}"), ("{first}{name}", "{name}，{second}")] {
        expect (a, b, outcomes_of([a[..], b[..]], settings)) == (a, b, expected)
      }
    }
  }
}

// Each of these has enough pairs to carry two questions into one group, if they're counted.
test "only a run of five letters or more is left out, and only spaces and digits carry it on" {
  for name in ["abcd12345", "123456789", "abc123-de", "abc123和de", "abc123三de", "ab 12 345 cd"] {
    expect (name, outcomes_of(["{name}多少钱", "{name}有货吗"])) == (name, [:started, :joined])
  }
}

test "different long names stay apart" {
  texts = ["iphone15多少钱", "iphone16多少钱", "iphone 15多少钱", "huawei15多少钱", "多少钱"]
  expect outcomes_of(texts, loosest()) == List.filled(5, :started)
}
