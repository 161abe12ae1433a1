// Compares the Digest with a slow model that shares no code with it, on shows that are made up of
// a few viewers, products and wordings, so that they overlap often.

import digest { Answer, Comment, Digest, Given, Outcome, Release, Reply, Settings, Tuning }
import random

// No two of these phrases can overlap in a comment, so the model finds them with `replace`. One
// cheer and one filler have a cue inside them.
const question_cues: List<Text> = ["吗", "?"]
const cheer_cues: List<Text> = ["好看", "真的吗", "666"]
const fillers: List<Text> = ["主播", "啊", "在吗"]
const size_words: List<Text> = ["家庭装", "旅行装"]

// Each is like its neighbors and less like the rest, so which group is closest matters.
const wordings: List<Text> = [
  "甲乙丙丁吗", "乙丙丁吗戊", "乙丙丁吗戊己庚", "丙丁吗戊己", "丁吗", "吗", "包邮吗",
]

// These only make a question if they're given a cue, or some wording, by what's around them.
const asides: List<Text> = ["", "包邮", "真的吗", "在吗", "丙啊丁 吗戊己", "好看"]

// What comes before and after a comment in a noisy show.
const openings: List<Text> = ["", "主播,", "好看"]
const endings: List<Text> = ["", "", "啊", "?", "啊?", "666"]

// These have five letters or more.
const long_names: List<Text> = ["iphone15", "ipad air"]

// A show uses one of these lists, so that its sizes are few enough to meet often.
const plain_sizes: List<Text> = ["", "", "", "38", "39", "l"]

const qualified_sizes: List<Text> = [
  "38", "第38", "男38", "女38", "童38", "成人38", "不到38", "超过38",
]

const colored_sizes: List<Text> = ["", "红色", "黑色", "红色38", "38红色", "38"]
const named_sizes: List<Text> = ["", "l", "ipad11", "iphone15", "iphone15", "ipad air"]
const shop_sizes: List<Text> = ["", "", "", "家庭装", "旅行装", "家庭装38"]

// These differ in their 码, their signs, or what comes between their numbers.
const measured_sizes: List<Text> = [
  "大码", "大衣", "1米4", "1米,4", "1米 4", "5斤×2", "5斤/2", "100$", "100¥", "39码几天",
  "39码啊几天", "…39码几天", "100斤1米4", "100斤,1米4",
]

// Each of these is the same size as the one beside it.
const respelled_sizes = Map.of_pairs([
  ("1米 4", "1米,4"),
  ("39码啊几天", "39码几天"),
  ("…39码几天", "39码几天"),
  ("100斤,1米4", "100斤1米4"),
])

// These overlap, and what's put in has listed words inside it. Some are read as a filler, as a size
// or as a long name, and one set joins two sizes.
const synonym_sets: List<List<Text>> = [
  ["甲乙丙丁", "包邮"],
  ["丙", "戊", "乙丙"],
  ["丁吗", "丁吗戊己"],
  ["啊", "好看"],
  ["38", "39"],
  ["家庭装", "庚"],
  ["iphone15", "真的"],
]

const products: List<Text?> = [none, "coat", "hat"]

type Pick = Int where 0 <= it < 42

// A show counts time in beats. With the shortest beat, steps often land one microsecond to either
// side of a limit.
type Beats = Int where 0 <= it <= 25

data Line {
  viewer: Pick,
  wording: Pick,
  size: Pick,
  opening: Pick,
  ending: Pick,
  copies: Pick,
  lag: Beats?,
}

type Step =
  | ask(Line)
  | show(Pick)
  | wait(Beats)
  | pace(Pick)
  | refused_calls
  | answer(List<Line>, Pick)  // Its wordings, and its product.
  | withdraw(Pick)            // How many answers ago it was given.

data Show {
  sizes: List<Text>,
  min_likeness: Int,
  is_noisy: Bool = false,
  beat: Duration = 1s,
  synonyms: List<List<Text>> = [],
}

// The text is one or more copies of the piece, which is kept as its synonyms are read.
data Asked { viewer: Text, text: Text, piece: Text, size: Text, product: Text?, at: Int }
data Thread { asks: List<Asked>, shown_at: Int? = none }

// An answer. Its wordings are kept as if a viewer had asked them about its product.
data Note { id: Int, text: Text, product: Text?, wordings: List<Asked>, is_withdrawn: Bool = false }

// Its times are in beats.
data Model {
  min_likeness: Int,
  beat: Duration,
  pace: Int,
  now: Int = 0,
  changes: List<(Int, Text?)> = [],
  threads: List<Thread> = [],
  notes: List<Note> = [],

  // Each answer's id, with each viewer who has been given it.
  sent: List<(Int, Text)> = [],
}

fn without(text: Str, phrases: [Text]) -> Text {
  var rest = "{text}"
  for phrase in phrases { rest = rest.replace(phrase, "") }
  rest
}

fn wording_of(text: Str) -> Text { without(text, [",", "?", " ", "×", "/", "$", "¥", "…"]) }

fn is_question(text: Str) -> Bool {
  rest = without(text, cheer_cues)
  question_cues.any(cue => rest.contains(cue)) and not wording_of(rest).is_empty()
}

// Reads each listed word as the first of its set, from the left and the longest first.
fn as_read(text: Str, sets: [List<Text>]) -> Text {
  first = text.chars.first() else return ""
  var word = "{first}", put_in = "{first}", is_listed = false
  for set in sets {
    for listed in set {
      if text.starts_with(listed) and (not is_listed or listed.size > word.size) {
        (word, put_in, is_listed) = (listed, set[0], true)
      }
    }
  }

  put_in + as_read(text[word.size..], sets)
}

fn pairs_in(text: Str) -> Set<Text> {
  trimmed = wording_of(without(text, fillers + long_names))
  wording = if trimmed.is_empty() { wording_of(text) } else { trimmed }
  chars = wording.char_list()
  if chars.size == 1 { return Set.of(["{wording}{wording}"]) }
  var pairs = Set<Text>()
  for at in 1..chars.size { pairs.add("{chars[at - 1]}{chars[at]}") }
  pairs
}

fn likeness(a: Asked, b: Asked) -> Int {
  if a.size != b.size or a.product != b.product { return 0 }
  (left, right) = (pairs_in(a.piece), pairs_in(b.piece))
  200 * left.count(pair => right.has(pair)) / (left.size + right.size)
}

// Returns the likeness of the answer's most alike wording, if the question matches the answer.
fn Model.fit(self, note: Note, asked: Asked) -> Int? {
  if note.is_withdrawn or (note.product is not none and note.product != asked.product) {
    return none
  }

  scores =
    note.wordings.map(wording => likeness(Asked { ..wording, product: asked.product }, asked))
  scores.filter(score => score >= 80 and score >= @min_likeness).max()
}

fn Model.winner(self, asked: Asked) -> Note? {
  var winner: Note? = none, best = 0
  for note in reverse @notes {
    score = @fit(note, asked) else continue
    is_narrower = winner is some(rival) and rival.product is none and note.product is not none
    if score > best or (score == best and is_narrower) { (winner, best) = (note, score) }
  }

  winner
}

fn Model.answer(edit self, note: Note) -> Given {
  var viewers = List<Text>(), kept = List<Thread>()
  for thread in @threads {
    if thread.shown_at is not none or @fit(note, thread.asks[0]) is none {
      kept.push(thread)
      continue
    }

    for ask in thread.asks {
      if @fit(note, ask) is not none { viewers.push_unique(ask.viewer) }
    }
  }

  @threads = kept
  @notes.push(note)
  for viewer in viewers { @sent.push((note.id, viewer)) }
  Given { id: note.id, viewers }
}

fn Model.ask(edit self, viewer: Str, text: Str, piece: Str, size: Str, lag: Int) -> Outcome {
  if not is_question(text) {
    return if cheer_cues.any(cheer => text.contains(cheer)) { :cheer } else { :chatter }
  }

  seen_at = max(@now - lag, 0)
  var product: Text? = none
  for (at, shown) in @changes {
    if at <= seen_at { product = shown }
  }

  asked = Asked { viewer, text, piece, size, product, at: @now }
  if @winner(asked) is some(note) {
    if @sent.has((note.id, asked.viewer)) { return :repeated }
    @sent.push((note.id, asked.viewer))
    return :answered(Reply { id: note.id, text: note.text })
  }

  counted = @threads.flat_map(thread => thread.asks.filter(earlier => earlier.viewer == viewer))
  if counted.any(earlier => likeness(earlier, asked) >= @min_likeness) { return :repeated }

  var closest: Int? = none, best = 0
  for i, thread in @threads {
    score = likeness(thread.asks[0], asked)
    if score < @min_likeness { continue }
    if thread.asks.any(earlier => earlier.viewer == viewer) { return :repeated }
    if thread.shown_at is some(at) and seen_at >= at + 20 { continue }
    if score > best { (closest, best) = (i, score) }
  }

  i = closest else {
    @threads.push(Thread { asks: [asked] })
    return :started
  }

  if @threads[i].shown_at is not none { return :just_shown }
  @threads[i].asks.push(asked)
  :joined
}

fn Model.wait(edit self, beats: Int) -> Release? {
  @now += beats
  now = @now
  @threads.retain(
    thread => thread.shown_at is not none or thread.asks.any(ask => now - ask.at <= 40)
  )
  if @threads.any(thread => thread.shown_at is some(at) and @beat * (now - at) * @pace < 1m) {
    return none
  }

  var next: Int? = none, best = -1
  for i, thread in @threads {
    score = now - thread.asks[0].at + 7 * thread.asks.size
    if thread.shown_at is none and score > best { (next, best) = (i, score) }
  }

  edit thread = @threads[try next]
  thread.shown_at = now
  Asked { viewer, text, product, at, .. } = thread.asks[0]
  Release { text, viewer, count: thread.asks.size, product, waited: (now - at) * @beat }
}

fn pick(texts: [Text], number: Pick) -> Text { texts[number % texts.size] }

// Returns one copy of a comment's text, and the sizes and numbers in it.
fn Show.write(self, line: Line) -> (Text, Text) {
  written = pick(@sizes, line.size)
  size = respelled_sizes.get(written) else written
  if not @is_noisy { return (written + pick(wordings, line.wording), size) }

  (opening, ending) = (pick(openings, line.opening), pick(endings, line.ending))
  text = "{opening}{written}{pick(wordings + asides, line.wording)},{ending}"
  (text, if ending == "666" { "{size} 666" } else { size })
}

fn Show.asked(self, line: Line, product: Text?, at: Int) -> Asked {
  (piece, size) = @write(line)
  gap = if @is_noisy { "," } else { "" }
  text = piece + "{gap}{piece}".repeat([0, 0, 0, 0, 1, 2][line.copies % 6])

  // The space in one aside is inside a listed word. A size that's put in counts, beside those
  // typed.
  reworded = as_read(piece.replace(" 吗", "吗"), @synonyms)
  sizes = "{size} {reworded.count("家庭装")} {reworded.count("iphone15")}"
  Asked { viewer: "viewer {line.viewer}", text, piece: reworded, size: sizes, product, at }
}

fn compare(steps: [Step], show: Show) {
  Show { min_likeness, beat, .. } = show
  speed = 1s / beat
  tuning = Tuning {
    min_likeness,
    lag: 3 * beat,
    viewer_worth: 7 * beat,
    patience: 40 * beat,
    cooldown: 20 * beat,
  }

  var model = Model { min_likeness, beat, pace: 4 * speed }
  var real = Digest.new(Settings {
    per_minute: model.pace,
    question_cues,
    cheer_cues,
    fillers,
    size_words,
    tuning,
    synonyms: show.synonyms,
  })

  for step in steps {
    match step {
      :ask(line) => {
        Asked { viewer, text, piece, size, .. } = show.asked(line, none, model.now)
        outcome = real.add_comment(Comment { viewer, text, lag: line.lag.map(lag => lag * beat) })
        expect (text, outcome) == (text, model.ask(viewer, text, piece, size, line.lag else 3))
      }
      :show(number) => {
        real.show_product(products[number % products.size])
        model.changes.push((model.now, products[number % products.size]))
      }
      :wait(beats) => {
        expected = model.wait(beats)
        expect real.tick(model.now * beat) == expected
      }
      :pace(number) => {
        model.pace = (number + 1) * speed
        real.set_pace(model.pace)
      }
      :refused_calls => {
        early = Comment { viewer: "viewer 0", text: "包邮吗", lag: -1us }
        expect real.add_comment(early) fails :negative_duration
        expect real.tick(model.now * beat - 1us) fails :clock_went_back
        expect real.set_pace(0) fails :bad_pace
        blank = Answer { text: " ", wordings, product: none }
        expect real.give_answer(blank) fails :blank_answer
      }
      :answer(lines, number) => {
        (id, product) = (model.notes.size + 1, products[number % products.size])
        asks = lines.map(line => show.asked(line, product, model.now))
        answer = Answer { text: "answer {id}", wordings: asks.map(ask => ask.text), product }
        if asks.is_empty() {
          expect real.give_answer(answer) fails :no_wordings
        } else if not answer.wordings.all(text => is_question(text)) {
          expect real.give_answer(answer) fails :not_a_question
        } else {
          expected = model.answer(Note { id, text: answer.text, product, wordings: asks })
          expect real.give_answer(answer) == expected
        }
      }
      :withdraw(age) => {
        id = model.notes.size - age
        if edit model.notes.get(id - 1) is some(note) and not note.is_withdrawn {
          note.is_withdrawn = true
          real.withdraw_answer(id)
        } else {
          expect real.withdraw_answer(id) fails :unknown_answer
        }
      }
    }
  }
}

fn busy_steps(seed: Int) -> List<Step> {
  var rng = random.new(seed), steps = List<Step>()
  for _ in 0..1000 {
    line = Line {
      viewer: rng.below(42),
      wording: rng.below(42),
      size: rng.below(42),
      opening: rng.below(42),
      ending: rng.below(42),
      copies: rng.below(42),
      lag: none,
    }

    steps.push(match rng.below(100) {
      0 => :show(rng.below(3))
      1 => :pace(rng.below(12))
      2..=20 => :wait(rng.below(9))
      21..=40 => :ask(Line { ..line, lag: rng.below(26) })
      41 => :refused_calls
      else => :ask(line)
    })
  }

  steps
}

// A busy show in which some comments become the wordings of answers, most of which don't last.
fn answered_steps(seed: Int) -> List<Step> {
  var rng = random.new(seed + 100), steps = List<Step>(), lines = List<Line>()
  for step in busy_steps(seed) {
    steps.push(step)
    if step is :ask(line) { lines.push(line) }
    match rng.below(100) {
      0..=3 => steps.push(:answer(copy lines.last_items(rng.below(5)), rng.below(3)))
      4..=11 => steps.push(:withdraw(rng.below(8)))
      else => {}
    }
  }

  steps
}

test "a short show agrees with the model" (steps: List<Step>) {
  compare(steps, Show {
    sizes: each(plain_sizes, qualified_sizes, colored_sizes),
    min_likeness: 65,
  })
}

test "a short and noisy show agrees with the model" (steps: List<Step>) {
  compare(steps, Show { sizes: shop_sizes, min_likeness: 65, is_noisy: true, beat: each(1s, 1us) })
}

test "a long and busy show agrees with the model" {
  sizes = each(plain_sizes, qualified_sizes)
  compare(busy_steps(each(0..4)), Show { sizes, min_likeness: each(1, 40, 50, 65, 75, 100) })
}

test "a long show with cheers, fillers and fractions of a second agrees with the model" {
  (seed, beat) = each((4, 333_333us), (5, 7ms), (6, 1us))
  sizes = each(plain_sizes, shop_sizes, colored_sizes, named_sizes)
  compare(busy_steps(seed), Show { sizes, min_likeness: each(40, 65, 100), is_noisy: true, beat })
}

test "a long show with answers and withdrawals agrees with the model" {
  sizes = each(plain_sizes, colored_sizes)
  compare(answered_steps(each(0..4)), Show { sizes, min_likeness: each(1, 65, 85, 100) })
}

test "a long and noisy show with answers and withdrawals agrees with the model" {
  sizes = each(plain_sizes, shop_sizes, named_sizes)
  compare(answered_steps(each(4..8)), Show { sizes, min_likeness: each(40, 65), is_noisy: true })
}

test "a short show with synonyms agrees with the model" (steps: List<Step>) {
  compare(steps, Show {
    sizes: plain_sizes,
    min_likeness: 65,
    is_noisy: each(false, true),
    synonyms: synonym_sets,
  })
}

test "a long show with synonyms, answers and withdrawals agrees with the model" {
  (sizes, is_noisy) = each((plain_sizes, false), (plain_sizes, true), (shop_sizes, true))
  show = Show { sizes, min_likeness: each(40, 65, 100), is_noisy, synonyms: synonym_sets }
  compare(answered_steps(each(8..11)), show)
}

test "a long show with units, signs and fillers in its sizes agrees with the model" {
  show = Show {
    sizes: measured_sizes,
    min_likeness: each(40, 65, 100),
    is_noisy: each(false, true),
  }

  compare(answered_steps(each(11..14)), show)
}
