// Checks that the second item is never taken for two items.

import ./chat { outcomes_of }

test "the price of the second item isn't the price of two" {
  texts = ["第2件多少钱", "2件多少钱", "第二件多少钱", "二件多少钱", "主播第2件多少钱啊"]
  expect outcomes_of(texts) == [:started, :started, :started, :started, :joined]
}
