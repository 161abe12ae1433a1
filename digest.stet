// Condenses a flood of live shopping chat into a trickle of questions that the host can read.
//
// A Digest has no clock of its own. Each tick tells it the time, and comments and product changes
// happen at the time of the latest tick, so tick at least once a second.

pub module

// A panic would cost the server all that the Digest holds.
must only panic explicitly

import ./show/answers { closes, is_closed_by, is_waiting_in, waiting_viewers, Answers, Entry }
import ./show/grouping {
  belongs_in, differ_only_at, is_joined_by, is_started_by, Board, Group, GroupId, Percent, Question,
  Rules, Topic,
}
import ./show/pacing { Pacer, PerMinute }
import ./show/products { Change, Timeline }
import ./show/wordings { AnswerId, Wording }
import ./text/copies { single_copy }
import ./text/cues { Cues }
import ./text/folding
import ./text/measures { measures_in, without_goes_on_marks }
import ./text/pairs { Pairs }
import ./text/phrases { Phrases }
import ./text/reading { Measures, Reading, Vocabulary }
import ./text/synonyms { Synonyms }

pub data Settings {
  // The host's pace, in questions a minute.
  per_minute: Int,

  // Phrases that mark a question, such as 吗 and 多少.
  question_cues: List<Text>,

  // Phrases that mark cheering, such as 666. A question cue inside one of these doesn't count.
  cheer_cues: List<Text> = [],

  // Phrases that are ignored when questions are compared, such as 主播 and 请问.
  fillers: List<Text> = [],

  // The shop's own names for sizes, such as 家庭装. They keep questions apart as numbers do.
  size_words: List<Text> = [],

  tuning: Tuning = Tuning {},

  // Sets of words that mean the same. When questions are compared, each is read as the first of its
  // set. They never make two sizes, numbers or colors the same.
  synonyms: List<List<Text>> = [],
}

pub data Tuning {
  // The percentage of their character pairs that two questions must share to be grouped.
  min_likeness: Int = 65,

  // How far a viewer's video is behind the show, unless their comment says.
  lag: Duration = 5s,

  // Each viewer who asks a question moves it up as much as this much waiting does.
  viewer_worth: Duration = 10s,

  // A waiting question is dropped once nobody new has asked it for longer than this.
  patience: Duration = 3m,

  // After a question is shown, asking it again does nothing for this long, while the host answers.
  cooldown: Duration = 1m,
}

// Returns the defaults, for languages whose records have none.
export fn Tuning.usual() -> Tuning { Tuning {} }

// `viewer` is any id that's the same for all of one viewer's comments. `lag` is how far their video
// is behind, if the server knows.
pub data Comment { viewer: Text, text: Text, lag: Duration? = none }

// What the server should reply to a question, so that the host needn't be shown it.
pub data Answer {
  // Viewers get this word for word.
  text: Text,

  // One or more ways to ask the question. Each is read as a comment would be.
  wordings: List<Text>,

  // The product that it's for, or none if it's for the whole show.
  product: Text?,
}

// An answer that has just been put in force.
pub data Given {
  // No other answer ever has this id.
  id: AnswerId,

  // Those who were already waiting for it. The server should send them its text.
  viewers: List<Text>,
}

// An answer to send to one viewer.
pub data Reply { id: AnswerId, text: Text }

// What became of a comment.
pub type Outcome =
  | started     // It's the first of a new group.
  | joined      // It was counted in a waiting group.
  | repeated    // Its viewer has already been counted for this question, or given its answer.
  | just_shown  // The host has only just been shown this question.
  | cheer
  | chatter          // It's neither a question nor a cheer.
  | answered(Reply)  // It matches an answer, which the server should send to its viewer.

// A question for the host to read.
pub data Release {
  // The group's first comment, word for word, and the viewer who wrote it.
  text: Text,
  viewer: Text,

  // How many different viewers asked.
  count: Int,

  // The product that they were looking at, which may have left the screen since.
  product: Text?,

  // The time since the first of them asked.
  waited: Duration,
}

pub table Problem   | message: Str {
  bad_pace          | "the pace must be at least one question a minute"
  bad_likeness      | "the minimum likeness must be from 1 to 100"
  negative_duration | "a duration can't be negative"
  no_question_cues  | "at least one question cue is needed"
  blank_phrase      | "a cue, a filler or a size word is blank"
  clock_went_back   | "a tick can't be earlier than the one before"
  no_wordings       | "an answer needs at least one wording"
  not_a_question    | "each wording of an answer must be a question"
  blank_answer      | "an answer's text is blank"
  unknown_answer    | "no answer with that id is in force"
  too_few_synonyms  | "a set of synonyms needs at least two words"
  blank_synonym     | "a synonym is blank"
  repeated_synonym  | "a synonym is listed twice"
}

Problem is Shown {
  fn text(self) -> Text { @message }
}

export fn Problem.describe(self) -> Text { @message }

pub type Digest {
  vocabulary: Vocabulary,
  usual_lag: Duration,
  now: Duration = 0s,
  timeline: Timeline,
  board: Board,
  answers: Answers,
  pacer: Pacer,

  // Every comment that has been accepted.
  heard: ProofOnly<List<Comment>> = proof_only([]),
}
  claim every _, group in @board.groups {
    was_written(@heard, group.first.viewer, group.first.text)
  }
  claim every _, group in @board.groups {
    group.first.topic.measures == measures_of(group.first.text, @vocabulary)
      and group.first.pairs == pairs_of(group.first.text, @vocabulary)
  }

  // Everyone in a count wrote a comment with the sizes and numbers of the one that's shown. The
  // wording that's kept for them is that comment's.
  claim every _, group in @board.groups {
    every viewer, own in group.viewers {
      was_asked(@heard, viewer, group.first.topic.measures, own, @vocabulary)
    }
  }

  claim every entry in @board.counted {
    entry.question.topic.measures == measures_of(entry.question.text, @vocabulary)
      and entry.question.pairs.sorted == pairs_of(entry.question.text, @vocabulary).sorted
  }

  // A viewer who sends the same text about the same product is never in two counts for it.
  claim every late in 0..@board.counted.size {
    every early in 0..late {
      if is_sent_again(@board.counted[late].question, @board.counted[early].question) {
        not @board.groups.has(@board.counted[early].id)
      }
    }
  }

  claim 0s <= @now and every _, group in @board.groups { 0s <= group.first_asked <= @now }

  claim @answers.wordings.min_likeness == max(@board.rules.min_likeness, 80)

  // No waiting question matches an answer that's in force.
  claim every _, group in @board.groups {
    if group.shown_at is none { not @answers.covers(group.first.topic, group.first.pairs) }
  }

  // What each method leaves alone, including any method that's added later.
  claim every method {
    identical(@vocabulary, old @vocabulary)
      and @usual_lag == old @usual_lag
      and @board.rules == old @board.rules
  }

  claim every method except [tick] { @now == old @now }
  claim every method except [show_product] { identical(@timeline, old @timeline) }
  claim every method except [add_comment, give_answer, tick] { identical(@board, old @board) }
  claim every method except [add_comment, give_answer, withdraw_answer] {
    identical(@answers, old @answers)
  }

  claim every method except [tick, set_pace] { identical(@pacer, old @pacer) }
  claim every method except [add_comment] {
    @heard == old @heard and identical(@board.counted, old @board.counted)
  }

spec fn is_sent_again(question: Question, earlier: Question) -> Bool {
  question.viewer == earlier.viewer
    and question.text == earlier.text
    and question.topic.product == earlier.topic.product
}

spec fn was_written(comments: [Comment], viewer: Str, text: Str) -> Bool {
  any comment in comments { comment.viewer == viewer and comment.text == text }
}

spec fn was_asked(
  comments: [Comment],
  viewer: Str,
  measures: Measures,
  pairs: Pairs,
  vocabulary: Vocabulary,
) -> Bool {
  any comment in comments {
    comment.viewer == viewer
      and measures_of(comment.text, vocabulary) == measures
      and pairs_of(comment.text, vocabulary) == pairs
  }
}

fn measures_of(text: Str, vocabulary: Vocabulary) -> Measures {
  spec typed = single_copy(folding.fold(text), vocabulary.cues)

  // So questions whose viewers typed different sizes never merge, whatever the synonyms are.
  claim result.typed == measures_in(typed, vocabulary.size_words, vocabulary.fillers)
  claim if vocabulary.synonyms.is_empty() { result.reworded == without_goes_on_marks(result.typed) }

  Reading.of(folding.fold(text), vocabulary).measures(vocabulary)
}

fn pairs_of(text: Str, vocabulary: Vocabulary) -> Pairs {
  claim if vocabulary.synonyms.is_empty() {
    result == Pairs.of(single_copy(folding.fold(text), vocabulary.cues), vocabulary.fillers)
  }

  Reading.of(folding.fold(text), vocabulary).pairs(vocabulary)
}

// The point in the show that a comment's viewer had watched up to.
spec fn Digest.seen_at(self, comment: Comment) -> Duration {
  max(@now - (comment.lag else @usual_lag), 0s)
}

// What a comment asks, if it's a question. Only claims use this.
fn question_of(comment: Comment, product: Text?, vocabulary: Vocabulary) -> Question {
  Question {
    viewer: comment.viewer,
    text: comment.text,
    topic: Topic { product, measures: measures_of(comment.text, vocabulary) },
    pairs: pairs_of(comment.text, vocabulary),
  }
}

// Starts a show at time 0, with no product on it.
export fn Digest.new(settings: Settings) -> Digest fails Problem {
  claim if succeeds {
    result.pacer.per_minute == settings.per_minute and result.heard.size == 0
  }

  claim if succeeds {
    result.now == 0s
      and result.timeline.changes.is_empty()
      and result.board.groups.is_empty()
      and result.answers.in_force.is_empty()
      and result.answers.sent.size == 0
      and result.pacer.last_release is none
  }

  // Each setting goes where it's meant to.
  claim if succeeds {
    result.usual_lag == settings.tuning.lag
      and result.board.rules.min_likeness == settings.tuning.min_likeness
      and result.board.rules.viewer_worth == settings.tuning.viewer_worth
      and result.board.rules.patience == settings.tuning.patience
      and result.board.rules.cooldown == settings.tuning.cooldown
      and identical(Phrases.of(settings.question_cues), some(result.vocabulary.cues.questions))
      and identical(Phrases.of(settings.cheer_cues), some(result.vocabulary.cues.cheers))
      and identical(Phrases.of(settings.fillers), some(result.vocabulary.fillers))
      and identical(Phrases.of(settings.size_words), some(result.vocabulary.size_words))
      and result.vocabulary.synonyms.is_empty() == settings.synonyms.is_empty()
  }

  Tuning { min_likeness, lag, viewer_worth, patience, cooldown } = settings.tuning
  if [lag, viewer_worth, patience, cooldown].any(span => span < 0s) { fail :negative_duration }
  if settings.question_cues.is_empty() { fail :no_question_cues }
  percent = Percent.of(min_likeness) else fail :bad_likeness

  Digest {
    vocabulary: vocabulary_of(settings),
    usual_lag: lag,
    timeline: Timeline.new(),
    board: Board.new(Rules { min_likeness: percent, viewer_worth, patience, cooldown }),
    answers: Answers.new(percent),
    pacer: Pacer.new(pace_of(settings.per_minute)),
  }
}

fn vocabulary_of(settings: Settings) -> Vocabulary {
  Vocabulary {
    cues: Cues {
      questions: phrases_of(settings.question_cues),
      cheers: phrases_of(settings.cheer_cues),
    },
    fillers: phrases_of(settings.fillers),
    size_words: phrases_of(settings.size_words),
    synonyms: synonyms_of(settings.synonyms),
  }
}

fn phrases_of(texts: [Text]) -> Phrases { Phrases.of(texts) else fail Problem.blank_phrase }

fn synonyms_of(sets: [List<Text>]) -> Synonyms {
  Synonyms.of(sets) catch flaw {
    fail match flaw {
      :short_set => Problem.too_few_synonyms
      :blank_word => Problem.blank_synonym
      :listed_twice => Problem.repeated_synonym
    }
  }
}

fn pace_of(per_minute: Int) -> PerMinute { PerMinute.of(per_minute) else fail Problem.bad_pace }

// Changes the host's pace. The wait for the next question counts from the last one.
export fn Digest.set_pace(edit self, per_minute: Int) fails Problem {
  claim fails == (per_minute < 1)
  claim if fails { identical(self, old self) } else { @pacer.per_minute == per_minute }
  claim @pacer.last_release == old @pacer.last_release

  @pacer.set_pace(pace_of(per_minute))
}

// Says that this product is now on show, or that none is.
export fn Digest.show_product(edit self, product: Text?) {
  claim @timeline.changes == old @timeline.changes + [Change { at: @now, product }]

  @timeline.record(Change { at: @now, product })
}

export fn Digest.add_comment(edit self, comment: Comment) -> Outcome fails Problem {
  claim fails == ((comment.lag else old @usual_lag) < 0s)
  claim if fails { identical(self, old self) } else { @heard == old @heard + [comment] }

  spec was = old @board
  spec kind = (old @vocabulary).cues.kind_of(folding.fold(comment.text))
  spec seen = (old self).seen_at(comment)
  spec on_show = (old @timeline).product_at(seen)
  spec asked = question_of(comment, on_show, old @vocabulary)

  spec known = old @answers
  spec has_answer = kind == :question and known.covers(asked.topic, asked.pairs)

  // Each outcome is given for its own reason. So a question is counted, unless it has an answer,
  // its viewer already was, or the host has just been shown it.
  claim if succeeds {
    (result == :cheer) == (kind == :cheer) and (result == :chatter) == (kind == :chatter)
  }

  claim if succeeds and has_answer {
    any id, entry in known.in_force {
      known.is_winner(id, asked.topic, asked.pairs)
        and if known.sent.has((id, comment.viewer)) {
          result == :repeated
        } else {
          result == :answered(Reply { id, text: entry.text })
        }
    }
  }

  claim if succeeds and kind == :question and not has_answer {
    if was.has_counted(asked) {
      result == :repeated
    } else if was.has_just_shown(asked, seen) {
      result == :just_shown or (result == :joined and was.is_awaiting(asked))
    } else {
      result == if was.is_awaiting(asked) { :joined } else { :started }
    }
  }

  // A viewer is only given an answer that's in force and matches their question, and only once.
  claim if succeeds and result is :answered(reply) {
    not known.sent.has((reply.id, comment.viewer))
      and known.in_force.get(reply.id)?.text == reply.text
      and any place, wording in known.wordings.all {
        place.0 == reply.id
          and (wording.topic.product is none or wording.topic.product == on_show)
          and wording.topic.measures == asked.topic.measures
          and asked.pairs.is_like(wording.pairs, 80)
      }
  }

  // Each outcome says just what changed.
  claim @answers.keeps_all_but(known, none) and @answers.next_id == known.next_id
  claim if succeeds and result is :answered(reply) {
    @answers.sent == known.sent + [(reply.id, comment.viewer)]
  } else {
    @answers.sent == known.sent
  }

  claim if succeeds and result is not :started | :joined { identical(@board, was) }
  claim if succeeds and result == :started {
    any id, group in @board.groups {
      is_started_by(group, asked, @now)
        and @board.has_added(was, asked, id)
        and differ_only_at(was, @board, id)
        and every older, _ in was.groups { older < id }
    }
  }

  claim if succeeds and result == :joined {
    any id, group in was.groups {
      belongs_in(asked, group, was.rules)
        and @board.groups.has(id)
        and is_joined_by(group, @board.groups[id], asked, @now)
        and @board.has_added(was, asked, id)
        and differ_only_at(was, @board, id)
    }
  }

  // A comment only ever counts in a group with the same sizes and numbers, and the product that its
  // viewer could see. That follows from the claims above, but they go by `belongs_in` and
  // `question_of`. This doesn't, so it would catch a slip in either.
  claim every id, group in @board.groups {
    if not identical((old @board.groups).get(id), some(group)) {
      measures_of(group.first.text, @vocabulary) == measures_of(comment.text, @vocabulary)
        and group.first.topic.product
          == @timeline.product_at(max(@now - (comment.lag else @usual_lag), 0s))
    }
  }

  lag = comment.lag else @usual_lag
  if lag < 0s { fail :negative_duration }
  @heard = proof_only(@heard + [comment])

  folded = folding.fold(comment.text)
  match @vocabulary.cues.kind_of(folded) {
    :cheer => return :cheer
    :chatter => return :chatter
    :question => {}
  }

  // A digest may be started in the middle of a show, so its first product stands for what came
  // before.
  seen_at = max(@now - lag, 0s)
  reading = Reading.of(folded, @vocabulary)
  topic = Topic { product: @timeline.product_at(seen_at), measures: reading.measures(@vocabulary) }

  pairs = reading.pairs(@vocabulary)
  question = Question { viewer: comment.viewer, text: comment.text, topic, pairs }
  if @answers.best_for(question.topic, question.pairs) is some(id) {
    if not @answers.give_to(id, comment.viewer) { return :repeated }
    return :answered(Reply { id, text: @answers.in_force[id].text })
  }

  prove identical(question, asked)
  prove was_asked(@heard, comment.viewer, asked.topic.measures, asked.pairs, @vocabulary) by {
    prove @heard[@heard.size - 1] == comment
    prove measures_of(comment.text, @vocabulary) == asked.topic.measures
    prove pairs_of(comment.text, @vocabulary) == asked.pairs
  }

  prove every _, group in @board.groups {
    every viewer, own in group.viewers {
      was_asked(@heard, viewer, group.first.topic.measures, own, @vocabulary)
    }
  }

  match @board.place(question, @now, seen_at) {
    :started => :started
    :joined => :joined
    :repeated => :repeated
    :just_shown => :just_shown
  }
}

// Puts an answer in force at once, and closes each waiting group whose first comment matches it.
export fn Digest.give_answer(edit self, answer: Answer) -> Given fails Problem {
  claim fails
    == (answer.wordings.is_empty()
      or (any text in answer.wordings {
        (old @vocabulary).cues.kind_of(folding.fold(text)) != :question
      })
      or folding.fold(answer.text).is_empty())
  claim if fails { identical(self, old self) }

  spec was = old @board
  spec known = old @answers
  spec percent = known.wordings.min_likeness
  spec asked = wordings_of(answer, old @vocabulary)

  // It's in force under a new id, and no other answer changes.
  claim if succeeds {
    result.id == known.next_id
      and @answers.next_id == result.id + 1
      and @answers.has(result.id, answer.text, asked)
      and @answers.keeps_all_but(known, result.id)
  }

  // It closes the waiting groups that match, and leaves the rest as they were.
  claim every id, group in @board.groups { identical(was.groups.get(id), some(group)) }
  claim if succeeds {
    every id, group in was.groups { @board.groups.has(id) != is_closed_by(asked, group, percent) }
  }

  // It goes to just those of their viewers whose own comment matches, once each.
  claim if succeeds {
    every viewer: Text {
      result.viewers.has(viewer)
        == any _, group in was.groups { is_waiting_in(viewer, group, asked, percent) }
    }
  }

  claim if succeeds { result.viewers.all_distinct(viewer => viewer) }
  claim if succeeds {
    @answers.sent == known.sent + result.viewers.map(viewer => (result.id, viewer))
  }

  if answer.wordings.is_empty() { fail :no_wordings }
  if answer.wordings.any(text => @vocabulary.cues.kind_of(folding.fold(text)) != :question) {
    fail :not_a_question
  }

  if folding.fold(answer.text).is_empty() { fail :blank_answer }

  wordings = wordings_of(answer, @vocabulary)
  min_likeness = @answers.wordings.min_likeness
  given_to = waiting_viewers(wordings, @board.groups, min_likeness)
  @board.drop_where(group => closes(wordings, group, min_likeness))
  id = @answers.add(Entry { text: answer.text, given_to }, wordings)

  // Each wording in force is one of these, which fit no group that's left, or was in force already.
  prove every place, wording in @answers.wordings.all {
    if place.0 == id { wordings.has(wording) } else { known.wordings.all.get(place) == wording }
  }

  Given { id, viewers: given_to.keys() }
}

fn wordings_of(answer: Answer, vocabulary: Vocabulary) -> List<Wording> {
  // Each is read as a comment would be.
  claim result.size == answer.wordings.size
  claim every at, text in answer.wordings {
    result[at].topic.product == answer.product
      and result[at].topic.measures == measures_of(text, vocabulary)
      and result[at].pairs == pairs_of(text, vocabulary)
  }

  answer.wordings.map(text => Wording {
    topic: Topic { product: answer.product, measures: measures_of(text, vocabulary) },
    pairs: pairs_of(text, vocabulary),
  })
}

// Takes an answer out of force, so that it matches nothing.
export fn Digest.withdraw_answer(edit self, id: AnswerId) fails Problem {
  claim fails == not (old @answers).in_force.has(id)
  claim if fails { identical(self, old self) } else { not @answers.in_force.has(id) }
  claim @answers.keeps_all_but(old @answers, id)
  claim @answers.next_id == old @answers.next_id and @answers.sent == old @answers.sent

  if not @answers.in_force.has(id) { fail :unknown_answer }
  @answers.withdraw(id)
}

// Moves the clock to `now`, which is the time since the digest was started. Returns the next
// question for the host, if one is waiting and the pace allows it.
export fn Digest.tick(edit self, now: Duration) -> Release? fails Problem {
  claim fails == (now < old @now)
  claim if fails { identical(self, old self) } else { @now == now }
  claim if succeeds and result is some(release) {
    was_written(old @heard, release.viewer, release.text)
  }

  // The host is never shown a question that matches an answer in force.
  claim if succeeds and result is some(release) {
    not @answers.covers(
      Topic { product: release.product, measures: measures_of(release.text, @vocabulary) },
      pairs_of(release.text, @vocabulary),
    )
  }

  // The pacer is asked about every release, and told of it.
  claim if succeeds and result is not none {
    (old @pacer).is_ready(now)
      and @pacer.per_minute == old @pacer.per_minute
      and @pacer.last_release == now
      and @pacer.releases == old @pacer.releases + [now]
  } else {
    identical(@pacer, old @pacer)
  }

  // A tick changes no count.
  claim every id, group in @board.groups {
    (old @board.groups).get(id) is some(was) and identical(group.viewers, was.viewers)
  }

  // It drops the groups that have gone stale, and no others.
  claim if succeeds {
    every id, group in old @board.groups {
      @board.groups.has(id) == (group.shown_at is not none or is_live(group, now, @board.rules))
    }
  }

  // If it releases nothing, it leaves the rest as they were.
  claim if succeeds and result is none {
    every id, group in @board.groups { identical((old @board.groups).get(id), some(group)) }
  }

  // The host isn't kept waiting for nothing.
  claim if succeeds and result is none and (old @pacer).is_ready(now) {
    every _, group in old @board.groups { not is_live(group, now, @board.rules) }
  }

  // What's released is the live group with the best score. That group alone is marked as shown, so
  // that it won't be released again.
  claim if succeeds and result is some(release) {
    any id, best in old @board.groups {
      is_best(old @board, id, now)
        and describes(release, best, now)
        and is_only_change(old @board, @board, id, Group { ..best, shown_at: now })
    }
  }

  // Nobody is passed over for a question that's no older and has fewer viewers, or for one that's
  // newer and has no more. That follows from the claim above, but this doesn't use `score`, so it
  // would catch a formula that was wrong both there and in the code.
  claim if succeeds and result is some(release) and @board.rules.viewer_worth > 0s {
    every _, group in old @board.groups {
      if is_live(group, now, @board.rules) and now - group.first_asked >= release.waited {
        group.viewers.size < release.count
          or (group.viewers.size == release.count and now - group.first_asked == release.waited)
      }
    }
  }

  if now < @now { fail :clock_went_back }
  @now = now
  @board.drop_expired(now)
  if not @pacer.is_ready(now) { return none }

  id = try @board.best_waiting(now)
  spec best = @board.groups[id]
  prove identical((old @board.groups).get(id), some(best)) and is_live(best, now, @board.rules)
  prove is_best(old @board, id, now)

  @pacer.record_release(now)
  @board.mark_shown(id, now)
  group = @board.groups[id]
  Release {
    text: group.first.text,
    viewer: group.first.viewer,
    count: group.viewers.size,
    product: group.first.topic.product,
    waited: now - group.first_asked,
  }
}

spec fn is_live(group: Group, now: Duration, rules: Rules) -> Bool {
  group.shown_at is none and now - group.last_asked <= rules.patience
}

// The time that a group has waited, plus the worth of each of its viewers.
spec fn score(group: Group, now: Duration, rules: Rules) -> Int {
  now.micros() - group.first_asked.micros() + group.viewers.size * rules.viewer_worth.micros()
}

// Whether this is the live group with the best score, and of equals the first that was started.
spec fn is_best(board: Board, id: GroupId, now: Duration) -> Bool {
  best = board.groups.get(id) else return false
  is_live(best, now, board.rules) and every other, rival in board.groups {
    if is_live(rival, now, board.rules) {
      score(rival, now, board.rules) < score(best, now, board.rules)
        or (score(rival, now, board.rules) == score(best, now, board.rules) and id <= other)
    }
  }
}

spec fn describes(release: Release, group: Group, now: Duration) -> Bool {
  release.text == group.first.text
    and release.viewer == group.first.viewer
    and release.count == group.viewers.size
    and release.product == group.first.topic.product
    and release.waited == now - group.first_asked
}

// Whether the board now has this group under this id, and every other group on it is as it was.
spec fn is_only_change(was: Board, board: Board, id: GroupId, changed: Group) -> Bool {
  identical(board.groups.get(id), some(changed)) and every other, group in board.groups {
    other == id or identical(was.groups.get(other), some(group))
  }
}
