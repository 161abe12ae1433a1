// Helpers for tests that play a few comments, usually with the Go replay's settings.

import digest { Answer, Comment, Digest, Outcome, Reply, Settings, Tuning }

fn listed(words: Str) -> List<Text> { words.words().map(word => "{word}") }

pub const replay_settings = Settings {
  per_minute: 6,
  question_cues: listed("? 吗 嘛 么 啥 哪 几 多少 多大 多久 怎么 有没有 能不能 可不可以 是不是"),
  cheer_cues: listed("666 哈哈 好看 漂亮 买了 冲 爱了 👍 ❤ 这么 那么 怎么这么 么么哒"),
  fillers: listed("主播 请问 这个 这件 这款 啊 呀 呢 哦 的"),
  size_words: listed("家庭装 旅行装"),
}

// The same, with the replay's synonyms.
pub const four_sets = Settings {
  ..replay_settings,
  synonyms: [
    ["多少钱", "什么价", "怎么卖"],
    ["钱", "米", "块"],
    ["什么", "啥"],
    ["吗", "么", "嘛"],
  ],
}

// A show with no cheers or size words, and only one filler.
pub const plain_settings = Settings {
  per_minute: 6,
  question_cues: ["吗", "什么", "怎么"],
  fillers: ["主播"],
}

pub fn with_likeness(min_likeness: Int, settings: Settings = replay_settings) -> Settings {
  Settings { ..settings, tuning: Tuning { ..settings.tuning, min_likeness } }
}

// At a likeness of 1, any two wordings with a pair in common match. So only their sizes, numbers
// and colors can keep them apart.
pub fn loosest(settings: Settings = replay_settings) -> Settings { with_likeness(1, settings) }

pub fn new_show(settings: Settings = replay_settings) -> Digest {
  var show = Digest.new(settings)
  show.show_product("coat")
  show
}

pub fn say(edit show: Digest, viewer: Str, text: Str) -> Outcome {
  show.add_comment(Comment { viewer, text })
}

// Gives an answer that nobody is waiting for, and returns the outcome for a viewer who asks for it.
pub fn answer(
  edit show: Digest,
  wordings: List<Text>,
  text: Str,
  product: Text? = "coat",
) -> Outcome {
  given = show.give_answer(Answer { text, wordings, product })
  expect given.viewers.is_empty()
  :answered(Reply { id: given.id, text })
}

// Checks that one viewer's second text is a repeat of their first, and gets the answer to it.
pub fn expect_same_question(first: Str, second: Str) {
  var show = new_show(four_sets)
  expect say(edit show, "bo", first) == :started and say(edit show, "bo", second) == :repeated

  var answered = new_show(four_sets)
  a = answer(edit answered, [first], "是的")
  expect say(edit answered, "bo", second) == a
}

// What becomes of these texts, if each comes from a different viewer.
pub fn say_all(edit show: Digest, texts: [Str]) -> List<Outcome> {
  var outcomes = List<Outcome>()
  for at, text in texts { outcomes.push(say(edit show, "viewer {at}", text)) }
  outcomes
}

// The same, in a new show.
pub fn outcomes_of(texts: [Str], settings: Settings = replay_settings) -> List<Outcome> {
  var show = new_show(settings)
  say_all(edit show, texts)
}
