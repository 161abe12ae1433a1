import ./helpers { phrases_of }

fn kind(text: Str) -> Kind {
  questions = phrases_of(["吗", "多少", "怎么", "?", "好看不"])
  cheers = phrases_of(["好看", "怎么这么", "哈哈", "666", "👍"])
  Cues { questions, cheers }.kind_of(folding.fold(text))
}

test "a question cue makes a question, even beside a cheer" {
  expect kind(each("多少钱", "多 少 钱", "包邮？", "好看吗", "哈哈哈怎么买")) == :question
}

test "a question cue that only overlaps a cheer still counts" { expect kind("好看不") == :question }

test "a cue inside a cheer, or with only cheers around it, is cheering" {
  expect kind(each("怎么这么好看", "6666？", "👍👍", "主播好看")) == :cheer
}

test "anything else is chatter" { expect kind(each("", "？？？", "来了", "😀")) == :chatter }
