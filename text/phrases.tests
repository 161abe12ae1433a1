test "the longest phrase is found, however it was typed" {
  phrases = Phrases.of(["多", "多少 钱", "ＯＫ"]) else panic("none is blank")
  expect phrases.longest_prefix("多少钱啊".char_list()) == 3
  expect phrases.longest_prefix("多少".char_list()) == 1
  expect phrases.longest_prefix("ok".char_list()) == 2
  expect phrases.longest_prefix("啊多".char_list()) == 0
  expect phrases.longest_prefix([]) == 0
}

test "overlapping phrases cover all their characters" {
  phrases = Phrases.of(["哈哈"]) else panic("none is blank")
  expect phrases.cover("哈哈哈好哈".char_list()) == [true, true, true, false, false]
}

expect Phrases.of(["吗", each("", " ", "\u{200b}")]) is none
