// Helpers for tests that play a few comments, usually with the Go replay's settings.

import digest { Answer, Comment, Digest, Outcome, Reply, Settings, Tuning }

fn listed(words: Str) -> List<Text> { words.words().map(word => "{word}") }

pub const replay_settings = Settings {
  per_minute: 6,
  question_cues: listed("? 吗 嘛 么 啥 哪 几 多少 多大 多久 怎么 有没有 能不能 可不可以 是不是"),
  cheer_cues: listed("666 哈哈 好看 漂亮 买了 冲 爱了 👍 ❤ 这么 那么 怎么这么 么么哒"),
  fillers: listed("主播 请问 这个 这件 这款 啊 呀 呢 哦 的"),
  size_words: listed("家庭装 旅行装"),
}

// The same, with the replay's synonyms.
pub const four_sets = Settings {
  ..replay_settings,
  synonyms: [
    ["多少钱", "什么价", "怎么卖"],
    ["钱", "米", "块"],
    ["什么", "啥"],
    ["吗", "么", "嘛"],
  ],
}

// A show with no cheers or size words, and only one filler.
pub const plain_settings = Settings {
  per_minute: 6,
  question_cues: ["吗", "什么", "怎么"],
  fillers: ["主播"],
}

pub fn with_likeness(min_likeness: Int, settings: Settings = replay_settings) -> Settings {
  Settings { ..settings, tuning: Tuning { ..settings.tuning, min_likeness } }
}

// At a likeness of 1, any two wordings with a pair in common match. So only their sizes, numbers
// and colors can keep them apart.
pub fn loosest(settings: Settings = replay_settings) -> Settings { with_likeness(1, settings) }

pub fn new_show(settings: Settings = replay_settings) -> Digest {
  var show = Digest.new(settings)
  show.show_product("coat")
  show
}

pub fn say(edit show: Digest, viewer: Str, text: Str) -> Outcome {
  show.add_comment(Comment { viewer, text })
}

// Gives an answer that nobody is waiting for, and returns the outcome for a viewer who asks for it.
pub fn answer(
  edit show: Digest,
  wordings: List<Text>,
  text: Str,
  product: Text? = "coat",
) -> Outcome {
  given = show.give_answer(Answer { text, wordings, product })
  expect given.viewers.is_empty()
  :answered(Reply { id: given.id, text })
}

// Checks that one viewer's second text is a repeat of their first, and gets the answer to it.
pub fn expect_same_question(first: Str, second: Str) {
  var show = new_show(four_sets)
  expect say(edit show, "bo", first) == :started and say(edit show, "bo", second) == :repeated

  var answered = new_show(four_sets)
  a = answer(edit answered, [first], "是的")
  expect say(edit answered, "bo", second) == a
}

// What becomes of these texts, if each comes from a different viewer.
pub fn say_all(edit show: Digest, texts: [Str]) -> List<Outcome> {
  var outcomes = List<Outcome>()
  for at, text in texts { outcomes.push(say(edit show, "viewer {at}", text)) }
  outcomes
}

// The same, in a new show.
pub fn outcomes_of(texts: [Str], settings: Settings = replay_settings) -> List<Outcome> {
  var show = new_show(settings)
  say_all(edit show, texts)
}

// A way to write part of a question, and what it says about the size.
pub data Part { text: Text, meaning: Text }

pub fn spellings(meaning: Str, texts: [Str]) -> List<Part> {
  texts.map(text => Part { text, meaning })
}

// Each of these words is meant just as it's written.
pub fn each_of(words: Str) -> List<Part> {
  words.words().map(word => Part { text: word, meaning: word })
}

// Returns every text that has one choice from each of these lists, in this order.
pub fn every_joining(lists: [List<Part>]) -> List<Part> {
  var joined = spellings("", [""])
  for parts in lists {
    joined = joined.flat_map(start => parts.map(part => Part {
      text: start.text + part.text,
      meaning: "{start.meaning} {part.meaning}",
    }))
  }

  joined
}

// Asks about each part, as many viewers and as one, and checks that parts are grouped exactly when
// they have the same meaning.
pub fn expect_grouped_by_meaning(parts: [Part], settings: Settings = four_sets) {
  for again in [Outcome.joined, :repeated] {
    var show = new_show(loosest(settings))
    var asked = Set<Text>()
    for at, part in parts {
      viewer = "viewer {if again == :joined { at } else { 0 }}"
      expected: Outcome = if asked.has(part.meaning) { again } else { :started }
      expect (part.text, say(edit show, viewer, "{part.text}，可以吗")) == (part.text, expected)
      asked.add(part.meaning)
    }
  }
}
