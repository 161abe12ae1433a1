// Compares the Digest with a slow model that shares no code with it, on shows that are made up of
// a few viewers, products and wordings, so that they overlap often. Times are whole seconds.

import digest { Comment, Digest, Outcome, Release, Settings, Tuning }
import random

// Each is like its neighbors and less like the rest, so which group is closest matters.
const wordings: List<Text> = [
  "甲乙丙丁吗", "乙丙丁吗戊", "乙丙丁吗戊己庚", "丙丁吗戊己", "丁吗", "吗", "包邮吗",
]

// A show uses one of these lists, so that its sizes are few enough to meet often.
const plain_sizes: List<Text> = ["", "", "", "38", "39", "l"]
const qualified_sizes: List<Text> = ["38", "男38", "女38", "童38", "成人38", "不到38", "超过38"]

const products: List<Text?> = [none, "coat", "hat"]

type Pick = Int where 0 <= it < 42
type Seconds = Int where 0 <= it <= 25

type Step =
  | ask(Pick, Pick, Pick, Seconds?)  // A viewer, a wording, a size and a lag.
  | show(Pick)
  | wait(Seconds)
  | pace(Pick)

data Asked { viewer: Text, text: Text, size: Text, product: Text?, at: Int }
data Thread { asks: List<Asked>, shown_at: Int? = none }

data Model {
  min_likeness: Int,
  pace: Int = 4,
  now: Int = 0,
  changes: List<(Int, Text?)> = [],
  threads: List<Thread> = [],
}

fn pairs_in(text: Str) -> Set<Text> {
  chars = text.char_list()
  if chars.size == 1 { return Set.of(["{text}{text}"]) }
  var pairs = Set<Text>()
  for at in 1..chars.size { pairs.add("{chars[at - 1]}{chars[at]}") }
  pairs
}

fn likeness(a: Asked, b: Asked) -> Int {
  if a.size != b.size or a.product != b.product { return 0 }
  (left, right) = (pairs_in(a.text), pairs_in(b.text))
  200 * left.count(pair => right.has(pair)) / (left.size + right.size)
}

fn Model.ask(edit self, viewer: Str, text: Str, size: Str, lag: Int) -> Outcome {
  seen_at = max(@now - lag, 0)
  var product: Text? = none
  for (at, shown) in @changes {
    if at <= seen_at { product = shown }
  }

  asked = Asked { viewer, text, size, product, at: @now }
  var closest: Int? = none, best = 0
  for i, thread in @threads {
    score = likeness(thread.asks[0], asked)
    if score < @min_likeness { continue }
    if thread.asks.any(earlier => earlier.viewer == viewer) { return :repeated }
    if thread.shown_at is some(at) and seen_at >= at + 20 { continue }
    if score > best { (closest, best) = (i, score) }
  }

  i = closest else {
    @threads.push(Thread { asks: [asked] })
    return :started
  }

  if @threads[i].shown_at is not none { return :just_shown }
  @threads[i].asks.push(asked)
  :joined
}

fn Model.wait(edit self, seconds: Int) -> Release? {
  @now += seconds
  now = @now
  @threads.retain(
    thread => thread.shown_at is not none or thread.asks.any(ask => now - ask.at <= 40)
  )
  if @threads.any(thread => thread.shown_at is some(at) and (now - at) * @pace < 60) { return none }

  var next: Int? = none, best = -1
  for i, thread in @threads {
    score = now - thread.asks[0].at + 7 * thread.asks.size
    if thread.shown_at is none and score > best { (next, best) = (i, score) }
  }

  edit thread = @threads[try next]
  thread.shown_at = now
  Asked { viewer, text, product, at, .. } = thread.asks[0]
  Release { text, viewer, count: thread.asks.size, product, waited: (now - at) * 1s }
}

fn compare(steps: [Step], sizes: [Text], min_likeness: Int) {
  tuning = Tuning { min_likeness, lag: 3s, viewer_worth: 7s, patience: 40s, cooldown: 20s }
  var real = Digest.new(Settings { per_minute: 4, question_cues: ["吗"], tuning })
  var model = Model { min_likeness }
  for step in steps {
    match step {
      :ask(who, wording, size_pick, lag) => {
        size = sizes[size_pick % sizes.size]
        (viewer, text) = ("viewer {who}", size + wordings[wording % wordings.size])
        outcome = real.add_comment(Comment { viewer, text, lag: lag.map(seconds => seconds * 1s) })
        expect outcome == model.ask(viewer, text, size, lag else 3)
      }
      :show(pick) => {
        real.show_product(products[pick % products.size])
        model.changes.push((model.now, products[pick % products.size]))
      }
      :wait(seconds) => {
        expected = model.wait(seconds)
        expect real.tick(model.now * 1s) == expected
      }
      :pace(pick) => {
        real.set_pace(pick + 1)
        model.pace = pick + 1
      }
    }
  }
}

test "a short show agrees with the model" (steps: List<Step>) {
  compare(steps, each(plain_sizes, qualified_sizes), 65)
}

test "a long and busy show agrees with the model" {
  var rng = random.new(each(0..4)), steps = List<Step>()
  for _ in 0..1000 {
    steps.push(match rng.below(100) {
      0 => :show(rng.below(3))
      1 => :pace(rng.below(12))
      2..=20 => :wait(rng.below(9))
      21..=40 => :ask(rng.below(42), rng.below(42), rng.below(42), rng.below(26))
      else => :ask(rng.below(42), rng.below(42), rng.below(42), none)
    })
  }

  compare(steps, each(plain_sizes, qualified_sizes), each(1, 40, 50, 65, 75, 100))
}
