const settings = Settings {
  per_minute: 6,
  question_cues: ["吗", "多少", "什么", "怎么", "?"],
  cheer_cues: ["666", "好看", "怎么这么"],
  fillers: ["主播", "请问", "这个", "啊"],
  size_words: ["家庭装", "旅行装"],
}

fn Digest.say(edit self, viewer: Str, text: Str, lag: Duration? = none) -> Outcome {
  @add_comment(Comment { viewer, text, lag })
}

test "the host gets the first wording, untouched, with a count of viewers" {
  var digest = Digest.new(settings)
  digest.show_product("coat")
  expect digest.say("ann", " 主播，这个 多少钱？？😍\n") == :started
  expect digest.say("bo", "多少钱") == :joined
  expect digest.say("bo", "请问多少钱啊") == :repeated
  expect digest.say("cy", "怎么这么好看666") == :cheer
  expect digest.say("di", "来了") == :chatter
  expect digest.tick(2s) == Release {
    text: " 主播，这个 多少钱？？😍\n",
    viewer: "ann",
    count: 2,
    product: "coat",
    waited: 2s,
  }

  expect digest.tick(1m) is none
}

test "different sizes and numbers stay apart, however loose the grouping" {
  (a, b) =
    each(("120斤", "130斤"), ("L码", "XL码"), ("大号", "小号"), ("家庭装", "旅行装"), ("两件", ""))
  var digest = Digest.new(Settings { ..settings, tuning: Tuning { min_likeness: 1 } })
  expect digest.say("ann", "这款今天拍{a}什么时候能发货") == :started
  expect digest.say("bo", "这款今天拍{b}什么时候能发货") == :started
}

test "a filler can't hide a size" {
  var digest = Digest.new(Settings { ..settings, fillers: ["xl", "39"] })
  for text in ["有货吗", "XL有货吗", "39有货吗"] { expect digest.say("ann", text) == :started }
}

test "a viewer who is behind is asking about the product that they can see" {
  var digest = Digest.new(settings)
  digest.show_product("coat")
  _ = digest.tick(60s)
  digest.show_product("hat")
  _ = digest.tick(64s)
  expect digest.say("ann", "多少钱") == :started
  expect digest.say("bo", "多少钱", 4s) == :started
  expect digest.say("cy", "多少钱", 9h) == :joined
  expect digest.tick(65s) is some(Release { product: "coat", count: 2, .. })
  expect digest.say("ann", "多少钱") == :joined
  expect digest.tick(75s) is some(Release { product: "hat", count: 2, .. })
}

test "a question with no product on show has none" {
  var digest = Digest.new(settings)
  _ = digest.say("ann", "几点开始?")
  expect digest.tick(0s) is some(Release { product: none, .. })
}

test "the cooldown lasts longer for a viewer who is further behind" {
  var digest = Digest.new(settings)
  _ = digest.say("ann", "包邮吗")
  _ = digest.tick(0s)
  _ = digest.tick(65s)
  expect digest.say("bo", "包邮吗", 6s) == :just_shown
  expect digest.say("cy", "包邮吗", 5s) == :started
}

test "a backlog comes out at the pace, which the host can change" {
  var digest = Digest.new(settings), times = List<Int>()
  for size in 30..50 { _ = digest.say("ann", "有{size}码吗") }
  for second in 0..=85 {
    if second == 25 { digest.set_pace(2) }
    for _ in 0..3 {
      if digest.tick(second * 1s) is not none { times.push(second) }
    }
  }

  expect times == [0, 10, 20, 50, 80]
}

test "a question that has gone stale isn't shown" {
  var digest = Digest.new(settings)
  _ = digest.say("ann", "包邮吗")
  expect digest.tick(each(181s, 9_000_000h)) is none
}

test "bad settings are refused" {
  expect Digest.new(Settings { ..settings, per_minute: each(0, -1) }) fails :bad_pace
  expect Digest.new(Settings { ..settings, question_cues: [] }) fails :no_question_cues
  blank = each(
    Settings { ..settings, question_cues: ["吗", ""] },
    Settings { ..settings, cheer_cues: [" "] },
    Settings { ..settings, fillers: [" "] },
    Settings { ..settings, size_words: [" "] },
  )

  expect Digest.new(blank) fails :blank_phrase
  expect Digest.new(Settings {
    ..settings,
    tuning: Tuning { min_likeness: each(0, 101) },
  }) fails :bad_likeness

  tuning = each(
    Tuning { lag: -1us },
    Tuning { viewer_worth: -1us },
    Tuning { patience: -1s },
    Tuning { cooldown: -1us },
  )
  expect Digest.new(Settings { ..settings, tuning }) fails :negative_duration
}

test "with every duration at zero, a question lasts for an instant and has no cooldown" {
  tuning = Tuning { lag: 0s, viewer_worth: 0s, patience: 0s, cooldown: 0s }
  var digest = Digest.new(Settings { ..settings, per_minute: Int.max_value(), tuning })
  expect digest.say("ann", "包邮吗") == :started
  for viewer in ["bo", "cy"] { _ = digest.say(viewer, "多少钱") }
  expect digest.tick(0s) is some(Release { text: "包邮吗", .. })
  expect digest.say("bo", "包邮吗") == :started
  expect digest.tick(1us) is none
}

test "a call that's refused changes nothing" {
  var digest = Digest.new(settings)
  _ = digest.tick(10s)
  _ = digest.say("ann", "包邮吗")
  expect digest.tick(9s) fails :clock_went_back
  expect digest.say("bo", "包邮吗", -1s) fails :negative_duration
  expect digest.set_pace(0) fails :bad_pace
  expect digest.tick(10s) is some(Release { count: 1, waited: 0s, .. })
  _ = digest.say("ann", "多少钱")
  expect digest.tick(19s) is none and digest.tick(20s) is not none
}

// This is the longest Duration that Go has, which a shop might choose to rank by count alone.
test "the more popular question comes first, however much a viewer is worth" {
  tuning = Tuning { viewer_worth: Duration.from_ms(9_223_372_036_854) }
  var digest = Digest.new(Settings { ..settings, tuning })
  for viewer in 0..200 { _ = digest.say("{viewer}", "包邮吗") }
  for viewer in 0..900 { _ = digest.say("{viewer}", "多少钱") }
  expect digest.tick(1s) is some(Release { text: "多少钱", count: 900, .. })
}

test "the longest cooldown lasts to the end of time" {
  forever = Duration.from_ms(Int.max_value())
  var digest = Digest.new(Settings { ..settings, tuning: Tuning { cooldown: forever, lag: 0s } })
  _ = digest.say("ann", "包邮吗")
  expect digest.tick(1s) is not none and digest.tick(forever) is none
  expect digest.say("bo", "包邮吗") == :just_shown
}
