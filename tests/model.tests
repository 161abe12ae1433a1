// Compares the Digest with a slow model that shares no code with it, on shows that are made up of
// a few viewers, products and wordings, so that they overlap often.

import digest { Comment, Digest, Outcome, Release, Settings, Tuning }
import random

// No two of these phrases can overlap in a comment, so the model finds them with `replace`. One
// cheer and one filler have a cue inside them.
const question_cues: List<Text> = ["吗", "?"]
const cheer_cues: List<Text> = ["好看", "真的吗", "666"]
const fillers: List<Text> = ["主播", "啊", "在吗"]
const size_words: List<Text> = ["家庭装", "旅行装"]

// Each is like its neighbors and less like the rest, so which group is closest matters.
const wordings: List<Text> = [
  "甲乙丙丁吗", "乙丙丁吗戊", "乙丙丁吗戊己庚", "丙丁吗戊己", "丁吗", "吗", "包邮吗",
]

// These only make a question if they're given a cue, or some wording, by what's around them.
const asides: List<Text> = ["", "包邮", "真的吗", "在吗", "丙啊丁 吗戊己", "好看"]

// What comes before and after a comment in a noisy show.
const openings: List<Text> = ["", "主播,", "好看"]
const endings: List<Text> = ["", "", "啊", "?", "啊?", "666"]

// These have five letters or more.
const long_names: List<Text> = ["iphone15", "ipad air"]

// A show uses one of these lists, so that its sizes are few enough to meet often.
const plain_sizes: List<Text> = ["", "", "", "38", "39", "l"]

const qualified_sizes: List<Text> = [
  "38", "第38", "男38", "女38", "童38", "成人38", "不到38", "超过38",
]

const colored_sizes: List<Text> = ["", "红色", "黑色", "红色38", "38红色", "38"]
const named_sizes: List<Text> = ["", "l", "ipad11", "iphone15", "iphone15", "ipad air"]
const shop_sizes: List<Text> = ["", "", "", "家庭装", "旅行装", "家庭装38"]

const products: List<Text?> = [none, "coat", "hat"]

type Pick = Int where 0 <= it < 42

// A show counts time in beats. With the shortest beat, steps often land one microsecond to either
// side of a limit.
type Beats = Int where 0 <= it <= 25

data Line {
  viewer: Pick,
  wording: Pick,
  size: Pick,
  opening: Pick,
  ending: Pick,
  copies: Pick,
  lag: Beats?,
}

type Step = ask(Line) | show(Pick) | wait(Beats) | pace(Pick) | refused_calls

data Show { sizes: List<Text>, min_likeness: Int, is_noisy: Bool = false, beat: Duration = 1s }

// The text is one or more copies of the piece.
data Asked { viewer: Text, text: Text, piece: Text, size: Text, product: Text?, at: Int }
data Thread { asks: List<Asked>, shown_at: Int? = none }

// Its times are in beats.
data Model {
  min_likeness: Int,
  beat: Duration,
  pace: Int,
  now: Int = 0,
  changes: List<(Int, Text?)> = [],
  threads: List<Thread> = [],
}

fn without(text: Str, phrases: [Text]) -> Text {
  var rest = "{text}"
  for phrase in phrases { rest = rest.replace(phrase, "") }
  rest
}

fn wording_of(text: Str) -> Text { without(text, [",", "?", " "]) }

fn is_question(text: Str) -> Bool {
  rest = without(text, cheer_cues)
  question_cues.any(cue => rest.contains(cue)) and not wording_of(rest).is_empty()
}

fn pairs_in(text: Str) -> Set<Text> {
  trimmed = wording_of(without(text, fillers + long_names))
  wording = if trimmed.is_empty() { wording_of(text) } else { trimmed }
  chars = wording.char_list()
  if chars.size == 1 { return Set.of(["{wording}{wording}"]) }
  var pairs = Set<Text>()
  for at in 1..chars.size { pairs.add("{chars[at - 1]}{chars[at]}") }
  pairs
}

fn likeness(a: Asked, b: Asked) -> Int {
  if a.size != b.size or a.product != b.product { return 0 }
  (left, right) = (pairs_in(a.piece), pairs_in(b.piece))
  200 * left.count(pair => right.has(pair)) / (left.size + right.size)
}

fn Model.ask(edit self, viewer: Str, text: Str, piece: Str, size: Str, lag: Int) -> Outcome {
  if not is_question(text) {
    return if cheer_cues.any(cheer => text.contains(cheer)) { :cheer } else { :chatter }
  }

  seen_at = max(@now - lag, 0)
  var product: Text? = none
  for (at, shown) in @changes {
    if at <= seen_at { product = shown }
  }

  asked = Asked { viewer, text, piece, size, product, at: @now }
  counted = @threads.flat_map(thread => thread.asks.filter(earlier => earlier.viewer == viewer))
  if counted.any(earlier => likeness(earlier, asked) >= @min_likeness) { return :repeated }

  var closest: Int? = none, best = 0
  for i, thread in @threads {
    score = likeness(thread.asks[0], asked)
    if score < @min_likeness { continue }
    if thread.asks.any(earlier => earlier.viewer == viewer) { return :repeated }
    if thread.shown_at is some(at) and seen_at >= at + 20 { continue }
    if score > best { (closest, best) = (i, score) }
  }

  i = closest else {
    @threads.push(Thread { asks: [asked] })
    return :started
  }

  if @threads[i].shown_at is not none { return :just_shown }
  @threads[i].asks.push(asked)
  :joined
}

fn Model.wait(edit self, beats: Int) -> Release? {
  @now += beats
  now = @now
  @threads.retain(
    thread => thread.shown_at is not none or thread.asks.any(ask => now - ask.at <= 40)
  )
  if @threads.any(thread => thread.shown_at is some(at) and @beat * (now - at) * @pace < 1m) {
    return none
  }

  var next: Int? = none, best = -1
  for i, thread in @threads {
    score = now - thread.asks[0].at + 7 * thread.asks.size
    if thread.shown_at is none and score > best { (next, best) = (i, score) }
  }

  edit thread = @threads[try next]
  thread.shown_at = now
  Asked { viewer, text, product, at, .. } = thread.asks[0]
  Release { text, viewer, count: thread.asks.size, product, waited: (now - at) * @beat }
}

fn pick(texts: [Text], number: Pick) -> Text { texts[number % texts.size] }

// Returns one copy of a comment's text, and the sizes and numbers in it.
fn Show.write(self, line: Line) -> (Text, Text) {
  size = pick(@sizes, line.size)
  if not @is_noisy { return (size + pick(wordings, line.wording), size) }

  (opening, ending) = (pick(openings, line.opening), pick(endings, line.ending))
  text = "{opening}{size}{pick(wordings + asides, line.wording)},{ending}"
  (text, if ending == "666" { "{size} 666" } else { size })
}

fn compare(steps: [Step], show: Show) {
  Show { min_likeness, beat, .. } = show
  speed = 1s / beat
  tuning = Tuning {
    min_likeness,
    lag: 3 * beat,
    viewer_worth: 7 * beat,
    patience: 40 * beat,
    cooldown: 20 * beat,
  }

  var model = Model { min_likeness, beat, pace: 4 * speed }
  var real = Digest.new(Settings {
    per_minute: model.pace,
    question_cues,
    cheer_cues,
    fillers,
    size_words,
    tuning,
  })

  for step in steps {
    match step {
      :ask(line) => {
        viewer = "viewer {line.viewer}"
        (piece, size) = show.write(line)
        gap = if show.is_noisy { "," } else { "" }
        text = piece + "{gap}{piece}".repeat([0, 0, 0, 0, 1, 2][line.copies % 6])
        outcome = real.add_comment(Comment { viewer, text, lag: line.lag.map(lag => lag * beat) })
        expect (text, outcome) == (text, model.ask(viewer, text, piece, size, line.lag else 3))
      }
      :show(number) => {
        real.show_product(products[number % products.size])
        model.changes.push((model.now, products[number % products.size]))
      }
      :wait(beats) => {
        expected = model.wait(beats)
        expect real.tick(model.now * beat) == expected
      }
      :pace(number) => {
        model.pace = (number + 1) * speed
        real.set_pace(model.pace)
      }
      :refused_calls => {
        early = Comment { viewer: "viewer 0", text: "包邮吗", lag: -1us }
        expect real.add_comment(early) fails :negative_duration
        expect real.tick(model.now * beat - 1us) fails :clock_went_back
        expect real.set_pace(0) fails :bad_pace
      }
    }
  }
}

fn busy_steps(seed: Int) -> List<Step> {
  var rng = random.new(seed), steps = List<Step>()
  for _ in 0..1000 {
    line = Line {
      viewer: rng.below(42),
      wording: rng.below(42),
      size: rng.below(42),
      opening: rng.below(42),
      ending: rng.below(42),
      copies: rng.below(42),
      lag: none,
    }

    steps.push(match rng.below(100) {
      0 => :show(rng.below(3))
      1 => :pace(rng.below(12))
      2..=20 => :wait(rng.below(9))
      21..=40 => :ask(Line { ..line, lag: rng.below(26) })
      41 => :refused_calls
      else => :ask(line)
    })
  }

  steps
}

test "a short show agrees with the model" (steps: List<Step>) {
  compare(steps, Show {
    sizes: each(plain_sizes, qualified_sizes, colored_sizes),
    min_likeness: 65,
  })
}

test "a short and noisy show agrees with the model" (steps: List<Step>) {
  compare(steps, Show { sizes: shop_sizes, min_likeness: 65, is_noisy: true, beat: each(1s, 1us) })
}

test "a long and busy show agrees with the model" {
  sizes = each(plain_sizes, qualified_sizes)
  compare(busy_steps(each(0..4)), Show { sizes, min_likeness: each(1, 40, 50, 65, 75, 100) })
}

test "a long show with cheers, fillers and fractions of a second agrees with the model" {
  (seed, beat) = each((4, 333_333us), (5, 7ms), (6, 1us))
  sizes = each(plain_sizes, shop_sizes, colored_sizes, named_sizes)
  compare(busy_steps(seed), Show { sizes, min_likeness: each(40, 65, 100), is_noisy: true, beat })
}
