import ./helpers { phrases_of }

test "the longest phrase is found, however it was typed" {
  phrases = phrases_of(["多", "多少 钱", "ＯＫ"])
  expect phrases.longest_prefix("多少钱啊".char_list()) == 3
  expect phrases.longest_prefix("多少".char_list()) == 1
  expect phrases.longest_prefix("ok".char_list()) == 2
  expect phrases.longest_prefix("啊多".char_list()) == 0
  expect phrases.longest_prefix([]) == 0
}

test "overlapping phrases cover all their characters" {
  phrases = phrases_of(["哈哈"])
  expect phrases.cover("哈哈哈好哈".char_list()) == [true, true, true, false, false]
}

expect Phrases.of(["吗", each("", " ", "\u{200b}")]) is none

test "phrases are found wherever a plain search finds them" {
  words: List<Text> = ["哈", "好", "哈哈", "哈好", "好哈好", "哈好哈哈"]
  listed = [words[each(0..6)], words[each(0..6)], words[each(0..6)]]
  phrases = phrases_of(listed)
  for number in 0..32 {
    text = List.filled_by(5, bit => if (number >> bit) % 2 == 0 { '哈' } else { '好' })
    var covered = List.filled(text.size, false), longest = 0
    for start in 0..text.size {
      for end in start + 1..=text.size {
        if not listed.any(word => word.char_list() == text[start..end]) { continue }
        for at in start..end { covered[at] = true }
        if start == 0 { longest = end }
      }
    }

    expect phrases.cover(text) == covered and phrases.longest_prefix(text) == longest
  }
}
