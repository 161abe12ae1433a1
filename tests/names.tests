// Checks that a long name in letters, such as a model's, doesn't make two questions alike.

import ./chat { outcomes_of }

test "a model's price and its stock are different questions" {
  texts = [
    "iphone15promax多少钱", "iphone15promax有货吗", "iphone15promax卖多少钱", "iphone15pro多少钱",
  ]
  expect outcomes_of(texts) == [:started, :started, :joined, :started]
}

test "a run with fewer than five letters is still wording" {
  expect outcomes_of(["160cm55kg穿什么码", "160cm55kg穿啥码"]) == [:started, :joined]
}

test "a question that's only a name is like itself" {
  expect outcomes_of(["iphone15?", "iPhone15？？"]) == [:started, :joined]
}
