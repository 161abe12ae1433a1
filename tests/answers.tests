// Checks that the host can answer a question once, for everyone who asks it.

import digest { Answer, Comment, Digest, Outcome, Release, Reply, Settings }
import ./chat { answer, four_sets, loosest, new_show, replay_settings, say, with_likeness }

test "each viewer who asks gets the answer once, and the host isn't shown them" {
  var show = new_show()
  a = answer(edit show, ["多少钱", "什么价"], "到手199元！")
  expect say(edit show, "ann", "主播多少钱啊") == a
  expect say(edit show, "bo", "卖多少钱") == a
  expect say(edit show, "cy", "什么价什么价") == a
  expect say(edit show, "ann", "什么价") == :repeated
  expect say(edit show, "dee", "2件多少钱") == :started
  expect show.tick(1s) is some(Release { text: "2件多少钱", count: 1, .. })
  expect show.tick(20s) is none
}

test "an answer is only for its own sizes, numbers and colors" {
  var show = new_show()
  a = answer(edit show, ["身高160体重120斤穿什么码"], "M码")
  b = answer(edit show, ["黑色什么时候发货"], "明天")
  expect say(edit show, "ann", "身高160，体重120斤穿什么码呀") == a
  expect say(edit show, "bo", "黑色的什么时候发货") == b
  expect say(edit show, "cy", "身高160体重130斤穿什么码") == :started
  expect say(edit show, "dee", "红色什么时候发货") == :started
}

test "a viewer gets the answer for the product that they saw" {
  var show = new_show()
  a = answer(edit show, ["多少钱"], "199元")
  b = answer(edit show, ["多少钱"], "59元", "scarf")
  expect show.tick(30s) is none
  show.show_product("scarf")
  expect show.tick(32s) is none
  expect say(edit show, "ann", "多少钱") == a
  expect show.add_comment(Comment { viewer: "bo", text: "多少钱", lag: 0s }) == b
  expect show.tick(40s) is none
  expect say(edit show, "ann", "多少钱") == b
  show.show_product("hat")
  expect show.tick(50s) is none
  expect say(edit show, "cy", "多少钱") == :started
}

test "a higher minimum likeness applies to answers too" {
  var show = new_show(with_likeness(90))
  a = answer(edit show, ["多少钱"], "199元")
  expect say(edit show, "ann", "多少钱呢") == a
  expect say(edit show, "bo", "卖多少钱") == :started
}

test "a lower minimum likeness doesn't, and the whole show includes times with no product" {
  var show = Digest.new(loosest())
  a = answer(edit show, ["包邮吗"], "包邮", none)
  expect say(edit show, "ann", "包邮吗？") == a
  expect say(edit show, "bo", "新疆包邮吗") == :started
}

test "an answer is in force at once, even for a viewer who is far behind" {
  var show = new_show()
  expect show.tick(1h) is none
  a = answer(edit show, ["多少钱"], " 199元\n😍 ")
  expect show.add_comment(Comment { viewer: "ann", text: "多少钱", lag: 30m }) == a
}

test "a wording is read as a comment would be" {
  var show = new_show()
  a = answer(edit show, ["主播，有ＸＬ吗？主播，有xl吗"], "有")
  expect say(edit show, "ann", "有XL吗") == a
  expect say(edit show, "bo", "有XXL吗") == :started
}

test "a cheer or chatter gets no answer, however like a wording it is" {
  var show = new_show()
  _ = answer(edit show, ["今天发货?", "真的很好看吗"], "是的")
  expect say(edit show, "ann", "今天发货") == :chatter
  expect say(edit show, "bo", "真的很好看") == :cheer
}

test "a near wording can get the wrong answer, unless the shop lists the word that differs" {
  is_listed = each(false, true)
  var show =
    new_show(Settings { ..replay_settings, size_words: if is_listed { ["新疆"] } else { [] } })
  a = answer(edit show, ["可以包邮吗"], "包邮")
  expect say(edit show, "ann", "新疆可以包邮吗") == if is_listed { :started } else { a }
}

test "an answer that's refused changes nothing" {
  var show = new_show()
  good = Answer { text: "199元", wordings: ["多少钱"], product: "coat" }
  expect say(edit show, "ann", "多少钱") == :started
  expect show.give_answer(Answer { ..good, wordings: [] }) fails :no_wordings
  for bad in ["666", "来了", "？", ""] {
    expect show.give_answer(Answer { ..good, wordings: ["多少钱", bad] }) fails :not_a_question
  }

  for text in ["", "   ", "\u{3000}\t\n", "\u{200b}"] {
    expect show.give_answer(Answer { ..good, text }) fails :blank_answer
  }

  expect say(edit show, "bo", "多少钱") == :joined
  expect show.tick(1s) is some(Release { text: "多少钱", count: 2, .. })
  expect answer(edit show, ["多少钱"], "199元") == :answered(Reply { id: 1, text: "199元" })
}

fn withdraw(edit show: Digest, answered: Outcome) {
  :answered(reply) = answered else panic("it came from `answer`")
  show.withdraw_answer(reply.id)
}

test "an answer comes before repeats and the cooldown, until it's withdrawn" {
  var show = new_show()
  expect say(edit show, "ann", "会起球吗") == :started
  expect show.tick(1s) is some(Release { text: "会起球吗", .. })
  a = answer(edit show, ["会起球吗"], "不起球")
  expect say(edit show, "ann", "会起球吗") == a
  expect say(edit show, "bo", "会起球吗") == a
  withdraw(edit show, a)
  expect withdraw(edit show, a) fails :unknown_answer
  expect say(edit show, "ann", "会起球吗") == :repeated
  expect say(edit show, "bo", "会起球吗") == :just_shown
  expect show.tick(120s) is none
  expect say(edit show, "bo", "会起球吗") == :started
}

test "the most alike answer wins, then the product's, then the newest" {
  var show = new_show()
  _ = answer(edit show, ["可以包邮吗"], "A", none)
  b = answer(edit show, ["新疆可以包邮吗"], "B", none)
  c = answer(edit show, ["可以包邮吗"], "C")
  d = answer(edit show, ["可以包邮吗"], "D")
  e = answer(edit show, ["可以包邮吗"], "E", none)
  expect say(edit show, "ann", "新疆可以包邮吗") == b
  expect say(edit show, "bo", "可以包邮吗") == d
  withdraw(edit show, d)
  expect say(edit show, "bo", "可以包邮吗") == c
  withdraw(edit show, c)
  expect say(edit show, "bo", "可以包邮吗") == e
  expect say(edit show, "bo", "可以包邮吗") == :repeated
}

test "an id that was never given is refused, and one that's withdrawn isn't used again" {
  var show = new_show()
  a = answer(edit show, ["多少钱"], "199元")
  expect show.withdraw_answer(each(0, 2, -1, Int.max_value())) fails :unknown_answer
  expect say(edit show, "ann", "多少钱") == a
  withdraw(edit show, a)
  b = answer(edit show, ["多少钱"], "199元")
  expect b != a and say(edit show, "ann", "多少钱") == b
}

fn for_coat(wordings: List<Text>) -> Answer { Answer { text: "是的", wordings, product: "coat" } }

test "an answer closes the waiting groups that match, and goes to their viewers who do" {
  var show = new_show()
  expect say(edit show, "ann", "包邮吗") == :started
  expect say(edit show, "bo", "新疆包邮吗") == :joined
  expect say(edit show, "dee", "包邮么") == :started
  expect say(edit show, "cy", "请问包邮吗") == :joined
  expect say(edit show, "ann", "包邮么") == :joined
  expect say(edit show, "eve", "会起球吗") == :started
  expect show.give_answer(for_coat(["包邮么", "包邮吗"])).viewers == ["ann", "cy", "dee"]
  expect say(edit show, "cy", "包邮吗") == :repeated
  expect say(edit show, "bo", "新疆包邮吗") == :started
  expect show.tick(1s) is some(Release { text: "会起球吗", count: 1, .. })
  expect show.tick(11s) is some(Release { text: "新疆包邮吗", count: 1, .. })
  expect show.tick(21s) is none
}

test "a group whose first comment doesn't match stays as it is, though a viewer in it does" {
  var show = new_show()
  expect say(edit show, "ann", "新疆包邮吗") == :started
  expect say(edit show, "bo", "包邮吗") == :joined
  a = answer(edit show, ["包邮吗"], "包邮")
  expect say(edit show, "bo", "包邮吗") == a
  expect show.tick(1s) is some(Release { text: "新疆包邮吗", count: 2, .. })
}

test "a closed group's viewer gets the answer that closed it, and then an older, more alike one" {
  var show = new_show(four_sets)
  expect say(edit show, "ann", "新疆包邮吗") == :started
  expect say(edit show, "bo", "包邮吗") == :joined
  first = answer(edit show, ["包邮吗"], "包邮")
  expect show.give_answer(for_coat(["新疆包邮吗", "能包邮吗"])).viewers == ["ann", "bo"]
  expect say(edit show, "bo", "包邮吗") == first
  expect say(edit show, "bo", "包邮吗") == :repeated
  expect show.tick(1s) is none
}

test "only an answer for the whole show closes the groups of other products" {
  var show = new_show()
  for (viewer, product) in [("ann", some("hat")), ("bo", none), ("cy", some("coat"))] {
    show.show_product(product)
    expect say(edit show, viewer, "包邮吗") == :started
  }

  expect show.give_answer(for_coat(["包邮吗"])).viewers == ["cy"]
  expect show.give_answer(Answer { ..for_coat(["包邮吗"]), product: none }).viewers == ["ann", "bo"]
  expect show.tick(1s) is none
}

test "a closed group doesn't come back with a withdrawal, and its viewers may ask again" {
  var show = new_show()
  expect say(edit show, "ann", "包邮吗") == :started
  show.withdraw_answer(show.give_answer(for_coat(["包邮吗"])).id)
  expect show.tick(1s) is none
  expect say(edit show, "ann", "包邮吗") == :started
  expect show.tick(1s) is some(Release { count: 1, waited: 0s, .. })
}
