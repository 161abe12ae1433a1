import /text/folding
import /text/phrases { Phrases }

const topic = Topic { product: none, measures: [] }

fn pairs_in(text: Str) -> Pairs {
  Pairs.of(folding.fold(text), Phrases.of([]) else panic("none is blank"))
}

// Gives one answer for each of 100 regions, which is put before the stem.
fn for_regions(stem: Str) -> Answers {
  var answers = Answers.new(65)
  for number in 0..100 {
    region = Char.of(u32(0x6000 + number)) else panic("it's a Chinese character")
    wording = Wording { topic, pairs: pairs_in("{region}州{stem}") }
    _ = answers.add(Entry { text: "{region}", wordings: [wording], given_to: Set() })
  }

  answers
}

test "wordings that only share a stem with a question aren't compared with it" {
  expect for_regions("包邮吗").candidates(topic, pairs_in("包邮吗")).is_empty()
  expect for_regions("什么时候发货").candidates(topic, pairs_in("新疆什么时候发货")).is_empty()
}

test "a withdrawn wording isn't compared" {
  var answers = for_regions("包邮吗")
  asked = pairs_in("\u{6000}州包邮吗")
  expect answers.candidates(topic, asked) == [(1, 0)]
  answers.withdraw(1)
  expect answers.candidates(topic, asked).is_empty()
}

test "only a long search is remembered, and only until the answers change" {
  var answers = for_regions("什么时候发货")
  bare = pairs_in("什么时候发货")
  expect answers.best_for(topic, pairs_in("\u{6000}州包邮吗")) is none
  expect answers.winners.is_empty()
  for _ in 0..2 {
    expect answers.best_for(topic, bare) == 100 and answers.winners.size == 1
  }

  expect answers.best_for(Topic { ..topic, measures: ['3'] }, bare) is none

  answers.withdraw(100)
  expect answers.best_for(topic, bare) == 99

  coat = Topic { ..topic, product: "coat" }
  wordings: List<Wording> = [Wording { topic: coat, pairs: bare }]
  expect answers.best_for(coat, bare) == 99
  expect answers.add(Entry { text: "明天", wordings, given_to: Set() }) == 101
  expect answers.best_for(coat, bare) == 101 and answers.best_for(topic, bare) == 99
}
