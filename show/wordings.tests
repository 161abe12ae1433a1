import /text/helpers { pairs_in }
import /text/reading { Measures }

const topic = Topic { product: none, measures: Measures { typed: [], reworded: [] } }

// Has a wording for each of 100 regions, which is put before the stem. Their answers are 1 to 100.
fn for_regions(stem: Str) -> Wordings {
  var wordings = Wordings.new(80)
  for number in 0..100 {
    region = Char.of(u32(0x6000 + number)) else panic("it's a Chinese character")
    wording = Wording { topic, pairs: pairs_in("{region}州{stem}") }
    wordings.add((number + 1, 0), wording)
  }

  wordings
}

test "wordings that only share a stem with a question aren't compared with it" {
  expect for_regions("包邮吗").candidates(topic, pairs_in("包邮吗")).is_empty()
  expect for_regions("什么时候发货").candidates(topic, pairs_in("新疆什么时候发货")).is_empty()
}

test "a withdrawn wording isn't compared" {
  var wordings = for_regions("包邮吗")
  asked = pairs_in("\u{6000}州包邮吗")
  expect wordings.candidates(topic, asked) == [(1, 0)]
  wordings.remove(1)
  expect wordings.candidates(topic, asked).is_empty()
}

test "only a long search is remembered, and only until the wordings change" {
  var wordings = for_regions("什么时候发货")
  bare = pairs_in("什么时候发货")
  expect wordings.best_for(topic, pairs_in("\u{6000}州包邮吗")) is none
  expect wordings.winners.is_empty()
  for _ in 0..2 {
    expect wordings.best_for(topic, bare) == 100 and wordings.winners.size == 1
  }

  expect wordings.best_for(
    Topic { ..topic, measures: Measures { typed: ['3'], reworded: ['3'] } },
    bare,
  ) is none

  wordings.remove(100)
  expect wordings.best_for(topic, bare) == 99

  coat = Topic { ..topic, product: "coat" }
  expect wordings.best_for(coat, bare) == 99
  wordings.add((101, 0), Wording { topic: coat, pairs: bare })
  expect wordings.best_for(coat, bare) == 101 and wordings.best_for(topic, bare) == 99
}
