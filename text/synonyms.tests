import ./helpers { text_of }

fn reworded(text: Str, sets: [List<Text>]) -> Text? {
  Synonyms.of(sets).reword(folding.fold(text)).map(chars => text_of(chars))
}

test "each listed word is read as the first of its set" {
  expect reworded("啥时候发货么", [["什么", "啥"], ["吗", "么", "嘛"]]) == "什么时候发货吗"
  expect reworded(each("", "包邮吗", "什么"), [["什么", "啥"], ["吗", "么"]]) is none
}

test "case, width and spaces make no difference, in the text or in the set" {
  expect reworded(each("有T桖吗", "有 ｔ 桖吗"), [["Ｔ 恤", each("t桖", " T 桖")]]) == "有t恤吗"
}

test "the leftmost word wins, and then the longest" {
  sets: List<List<Text>> = [["甲", "多少"], ["乙", "多少钱"], ["丙", "少钱一件"]]
  expect reworded("多少钱一件", sets) == "乙一件"
  expect reworded("多少少钱一件", sets) == "甲丙"
}

test "what's put in isn't searched again" {
  sets: List<List<Text>> = [["多少钱", "什么价"], ["什么", "啥"], ["吗", "么"]]
  expect reworded("啥价", sets) == "什么价"
}

test "a text isn't reworded to bare punctuation" {
  expect reworded("吗!", [["?", "吗"]]) is none and reworded("贵吗", [["?", "吗"]]) == "贵?"
}

test "a flawed set is refused" {
  expect Synonyms.of([["吗", "么"], []]) fails :short_set
  expect Synonyms.of([["啥"]]) fails :short_set
  expect Synonyms.of([["啥", each("", " ", "\u{3000}", "\u{200b}")]]) fails :blank_word
  expect Synonyms.of([["什么", each("什么", "什 么")]]) fails :listed_twice
  expect Synonyms.of([["ok", "可以"], ["行", each("ＯＫ", "可以")]]) fails :listed_twice
}

// Tries every word at each place, the longest first.
fn slow_reworded(text: Str, sets: [List<Text>]) -> Text {
  first = text.chars.first() else return ""
  for size in reverse 1..=text.size {
    for set in sets {
      for word in set {
        if word.size == size and text.strip_prefix(word) is some(rest) {
          return set[0] + slow_reworded(rest, sets)
        }
      }
    }
  }

  "{first}{slow_reworded(text[first.utf8_size()..], sets)}"
}

test "every short text is reworded as a slow search would, by words that overlap" {
  words: List<Text> = ["哈", "好", "哈哈", "哈好", "好哈好", "哈好哈哈"]
  sets: List<List<Text>> = [[words[each(0..6)], words[each(0..6)]], [words[each(0..6)], "啊好"]]
  if Set.of(sets[0] + sets[1]).size < 4 {
    expect Synonyms.of(sets) fails :listed_twice
    return
  }

  var texts: List<Text> = [""]
  for _ in 0..5 {
    texts = texts.flat_map(text => "哈好啊".chars.map(c => "{text}{c}"))
    for text in texts {
      expect (reworded(text, sets) else text) == slow_reworded(text, sets)
    }
  }
}
