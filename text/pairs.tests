import ./helpers { no_phrases, phrases_of }

fn likeness(a: Str, b: Str) -> Int {
  fillers = phrases_of(["主播", "请问", "啊", "呢"])
  Pairs.of(folding.fold(a), fillers).likeness(Pairs.of(folding.fold(b), fillers))
}

test "likeness is the share of pairs that both have" {
  expect likeness("什么时候发货", "啥时候发货") == 66
  expect likeness("什么时候发货", "什么时候补货") == 60
  expect likeness("包邮吗", "多少钱") == 0
  expect likeness("上海", "海上") == 0
}

test "spaces, punctuation, emoji and fillers make no difference" {
  expect likeness("多少钱", each("多 少 钱", "多少钱？！😍", "请问主播，多少钱啊")) == 100
}

test "a pair that's repeated counts once" { expect likeness("多少钱", "多少钱多少钱多少钱") == 80 }

test "a wording of one character, or only of fillers, is like itself and no other" {
  expect likeness("贵?", "贵啊") == 100 and likeness("贵?", "有?") == 0
  expect likeness("主播呢", "主播呢?") == 100 and likeness("主播呢", "请问呢") == 0
}

test "if only long names and fillers are left, they all stay in" {
  expect likeness("iphone15?", "iPhone15") == 100 and likeness("主播iphone15?", "iphone15?") == 87
}

test "likeness is the same both ways, and from 0 to 100" (a: Text, b: Text) {
  expect likeness(a, b) == likeness(b, a) and 0 <= likeness(a, b) <= 100
}

test "no two pairs of characters are taken for the same pair" {
  var seen = Set<Pair>()
  for code in 0..0x40000 by 64 {
    second = Char.of(u32(code)) else continue
    if not folding.is_wording(second) { continue }
    for first in "一丁丂七".chars {
      expect Pairs.of([first, second], no_phrases).sorted is [pair] and not seen.has(pair)
      seen.extend(Pairs.of([first, second], no_phrases).sorted)
    }
  }
}
