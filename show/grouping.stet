// Gathers similar questions into groups, and chooses which group the host should hear from next.

import fnv
import ./lookup { Clue, Lookup }
import /text/pairs { Pairs, is_like_itself }
import /text/reading { Measures }

pub type Percent = Int where 1 <= it <= 100

// digest.Tuning says what each of these means.
pub data Rules {
  min_likeness: Percent,
  viewer_worth: Duration,
  patience: Duration,
  cooldown: Duration,
}

// What two questions must have exactly in common, before their wording is compared.
pub data Topic { product: Text?, measures: Measures }

pub data Question { viewer: Text, text: Text, topic: Topic, pairs: Pairs }

// Every member is compared with the first question, which is also the one that's shown. So a chain
// of small changes can't lead a group away from what the host will read.
pub data Group {
  first: Question,

  // Each viewer who is counted, and how they worded it. That's only used to know their own repeats.
  viewers: Map<Text, Pairs>,

  first_asked: Duration,
  last_asked: Duration,
  shown_at: Duration? = none,
}

pub type GroupId = Int
pub type Placement = started | joined | repeated | just_shown

// A question that started or joined the group with this id.
pub data Counted { question: Question, id: GroupId }

// A group that has been shown is kept for good, so that its viewers' repeats are recognized.
pub type Board {
  pub readonly rules: Rules,
  pub readonly groups: Map<GroupId, Group> = Map(),
  lookup: Lookup<GroupId> = Lookup.new(),
  next_id: GroupId = 0,

  // Every question that has been counted, even if its group has since been dropped.
  pub readonly counted: ProofOnly<List<Counted>> = proof_only([]),
}
  claim every id, _ in @groups { id < @next_id }

  // The lookup has every group under each of its clues, and has nothing else.
  claim every id: GroupId, clue: Clue {
    @lookup.has(id, clue) == (@groups.get(id) is some(group) and group.has_clue(clue))
  }

  claim every entry in @counted {
    entry.id < @next_id
      and if @groups.get(entry.id) is some(group) {
        belongs_in(entry.question, group, @rules) and group.has_wording_of(entry.question)
      }
  }

  // A viewer is only counted again for a question, or for one like it, if its first group was
  // dropped.
  claim every late in 0..@counted.size {
    every early in 0..late {
      if is_repeat(@counted[late].question, @counted[early].question, @rules) {
        not @groups.has(@counted[early].id)
      }
    }
  }

pub spec fn is_repeat(question: Question, earlier: Question, rules: Rules) -> Bool {
  question.viewer == earlier.viewer
    and question.topic == earlier.topic
    and (question.pairs.sorted == earlier.pairs.sorted
      or question.pairs.is_like(earlier.pairs, rules.min_likeness))
}

pub fn Board.new(rules: Rules) -> Board { Board { rules } }

// This leaves out the reworded measures, since they nearly always follow from the typed ones. A
// hash only narrows a search, and the topics that it finds are then compared whole.
pub fn Topic.hash(self) -> u64 {
  var hash = fnv.hash_64(@product else "")
  for c in @measures.typed { hash = fnv.hash_64(u32(Int(c)).le_bytes(), hash) }
  hash
}

spec fn Question.has_clue(self, clue: Clue) -> Bool {
  clue.0 == @topic.hash() and @pairs.sorted.has(clue.1)
}

fn Question.clues(self) -> List<Clue> {
  claim every clue: Clue { result.has(clue) == @has_clue(clue) }
  claim result.all_distinct(clue => clue)

  topic_hash = @topic.hash()
  @pairs.sorted.map(pair => (topic_hash, pair))
}

// A group has the clues of all its viewers' wordings, so that one search also finds a rewording.
spec fn Group.has_clue(self, clue: Clue) -> Bool {
  clue.0 == @first.topic.hash()
    and (@first.pairs.sorted.has(clue.1) or any _, pairs in @viewers { pairs.sorted.has(clue.1) })
}

fn Group.clues(self) -> List<Clue> {
  claim every clue: Clue { result.has(clue) == @has_clue(clue) }
  claim result.all_distinct(clue => clue)

  var all = Set.of(@first.pairs.sorted)
  for _, pairs in @viewers { all.extend(pairs.sorted) }
  topic_hash = @first.topic.hash()
  all.keys().map(pair => (topic_hash, pair))
}

// Whether the question's viewer is counted here, with just its wording.
pub spec fn Group.has_wording_of(self, question: Question) -> Bool {
  identical(@viewers.get(question.viewer), some(question.pairs))
}

// Whether a question has the topic of a group's first one, and is enough like it.
pub spec fn belongs_in(question: Question, group: Group, rules: Rules) -> Bool {
  question.topic == group.first.topic
    and question.pairs.is_like(group.first.pairs, rules.min_likeness)
}

// Whether a question's viewer is counted in a group, and the question matches either the group's
// first one or the one that they were counted for.
pub spec fn is_repeat_in(question: Question, group: Group, rules: Rules) -> Bool {
  own = group.viewers.get(question.viewer) else return false
  belongs_in(question, group, rules)
    or (question.topic == group.first.topic and question.pairs.is_like(own, rules.min_likeness))
}

pub fn Group.is_waiting(self) -> Bool { @shown_at is none }

pub fn Group.matches(self, question: Question, rules: Rules) -> Bool {
  claim result == belongs_in(question, self, rules)

  @first.topic == question.topic and @first.pairs.likeness(question.pairs) >= rules.min_likeness
}

fn Group.is_repeated_by(self, question: Question, rules: Rules) -> Bool {
  claim result == is_repeat_in(question, self, rules)

  own = @viewers.get(question.viewer) else return false
  @matches(question, rules)
    or (@first.topic == question.topic and own.likeness(question.pairs) >= rules.min_likeness)
}

// Whether the group was waiting, or had only just been shown, at the point that a viewer had seen.
fn Group.is_open(self, seen_at: Duration, rules: Rules) -> Bool {
  shown_at = @shown_at else return true
  seen_at - shown_at < rules.cooldown
}

pub fn Group.has_expired(self, now: Duration, rules: Rules) -> Bool {
  @is_waiting() and now - @last_asked > rules.patience
}

// This is in microseconds. A Duration would stop at its limit, and popular groups would then tie.
pub fn Group.priority(self, now: Duration, rules: Rules) -> i128 {
  i128(rules.viewer_worth.micros()) * @viewers.size + now.micros() - @first_asked.micros()
}

// Whether the question's viewer has already been counted for it, in a waiting or a shown group.
pub spec fn Board.has_counted(self, question: Question) -> Bool {
  any _, group in @groups { is_repeat_in(question, group, @rules) }
}

// Whether the question belongs in a group that's waiting.
pub spec fn Board.is_awaiting(self, question: Question) -> Bool {
  any _, group in @groups {
    belongs_in(question, group, @rules) and group.shown_at is none
  }
}

// Whether the question belongs in a group whose cooldown hadn't ended at `seen_at`.
pub spec fn Board.has_just_shown(self, question: Question, seen_at: Duration) -> Bool {
  any _, group in @groups {
    belongs_in(question, group, @rules)
      and group.shown_at is some(shown_at)
      and seen_at - shown_at < @rules.cooldown
  }
}

// Whether a waiting group gained the viewer of a question, and nobody else.
pub spec fn is_joined_by(was: Group, group: Group, question: Question, now: Duration) -> Bool {
  identical(group, Group { ..was, viewers: group.viewers, last_asked: now })
    and was.shown_at is none
    and not was.viewers.has(question.viewer)
    and group.has_wording_of(question)
    and keeps_viewers(was, group)
    and group.viewers.size == was.viewers.size + 1
}

// Whether everyone who was counted in a group still is, with the same wording.
spec fn keeps_viewers(was: Group, group: Group) -> Bool {
  every viewer, pairs in was.viewers { identical(group.viewers.get(viewer), some(pairs)) }
}

// Whether a group has just been started by this question.
pub spec fn is_started_by(group: Group, question: Question, now: Duration) -> Bool {
  identical(group.first, question)
    and group.viewers.size == 1
    and group.has_wording_of(question)
    and group.first_asked == now
    and group.last_asked == now
    and group.shown_at is none
}

// Whether two boards have the same groups, apart from the one with this id.
pub spec fn differ_only_at(was: Board, board: Board, id: GroupId) -> Bool {
  every other: GroupId {
    other == id or identical(board.groups.get(other), was.groups.get(other))
  }
}

// Whether the board's record of counted questions has gained this one, and nothing else.
pub spec fn Board.has_added(self, was: Board, question: Question, id: GroupId) -> Bool {
  identical(@counted, was.counted + [Counted { question, id }])
}

// Places a question that arrived at `now`, from a viewer who had watched up to `seen_at`.
pub fn Board.place(
  edit self,
  take question: Question,
  now: Duration,
  seen_at: Duration,
) -> Placement {
  proved require question.pairs.sorted.size > 0

  spec was = old self
  spec asked = old question

  // When each answer is given.
  claim (result == :repeated) == was.has_counted(asked)
  claim (result == :started)
    == not (was.has_counted(asked) or was.is_awaiting(asked) or was.has_just_shown(asked, seen_at))
  claim if result == :just_shown { was.has_just_shown(asked, seen_at) }

  // What each answer means.
  claim if result is :repeated | :just_shown { identical(self, was) }
  claim if result == :started {
    any id, group in @groups {
      is_started_by(group, asked, now)
        and @has_added(was, asked, id)
        and differ_only_at(was, self, id)
        and every older, _ in was.groups { older < id }
    }
  }

  claim if result == :joined {
    any id, group in was.groups {
      belongs_in(asked, group, @rules)
        and @groups.has(id)
        and is_joined_by(group, @groups[id], asked, now)
        and @has_added(was, asked, id)
        and differ_only_at(was, self, id)
    }
  }

  // So no group is lost, and each is as it was unless it counted this question.
  claim every id, _ in old @groups { @groups.has(id) }
  claim every id, group in @groups {
    if (old @groups).get(id) is some(before) {
      identical(group, before)
        or (is_joined_by(before, group, asked, now) and belongs_in(asked, before, @rules))
    } else {
      is_started_by(group, asked, now)
    }
  }

  // Nobody but its viewer is added to a count, and nobody's wording changes.
  claim every id, group in @groups {
    every viewer, own in group.viewers {
      (viewer == asked.viewer and own == asked.pairs and group.first.topic == asked.topic)
        or (was.groups.has(id)
          and was.groups[id].viewers.has(viewer)
          and was.groups[id].viewers[viewer] == own
          and was.groups[id].first.topic == group.first.topic)
    }
  }

  candidates = @candidates(question)

  // They're all checked, since the group that counted this viewer may not be the closest.
  if candidates.any(id => @groups[id].is_repeated_by(question, @rules)) { return :repeated }

  open = candidates.filter(
    id => @groups[id].is_open(seen_at, @rules) and @groups[id].matches(question, @rules)
  )
  closest = open.min_by(id => (-@groups[id].first.pairs.likeness(question.pairs), id)) else {
    @start_group(question, now)
    return :started
  }

  edit group = @groups[closest]
  if not group.is_waiting() { return :just_shown }
  group.viewers[question.viewer] = question.pairs
  group.last_asked = now
  @lookup.add(closest, question.clues())
  @counted = proof_only(@counted + [Counted { question, id: closest }])
  :joined
}

// Returns every group that the question belongs in or is a repeat in, and perhaps some others.
fn Board.candidates(self, question: Question) -> List<GroupId> {
  claim every id in result { @groups.has(id) }
  claim every id, group in @groups {
    if belongs_in(question, group, @rules) or is_repeat_in(question, group, @rules) {
      result.has(id)
    }
  }

  clues = question.clues()
  found = @lookup.candidates(clues, question.pairs.fewest_shared(@rules.min_likeness))
  prove every id, group in @groups {
    if belongs_in(question, group, @rules) or is_repeat_in(question, group, @rules) {
      found.has(id)
    }
  } by {
    spec is_like_first = belongs_in(question, group, @rules)
    spec alike = if is_like_first { group.first.pairs } else { group.viewers[question.viewer] }
    prove question.pairs.is_like(alike, @rules.min_likeness)
    prove question.topic.hash() == group.first.topic.hash()
    prove every i in 0..clues.size {
      if alike.sorted.has(question.pairs.sorted[i]) { @lookup.has(id, clues[i]) }
    }

    prove clues.count(clue => @lookup.has(id, clue)) >= question.pairs.shared_with(alike)
  }

  found.keys()
}

fn Board.start_group(edit self, take first: Question, now: Duration) {
  proved require first.pairs.sorted.size > 0 and not @has_counted(first)

  proof is_like_itself(first.pairs, @rules.min_likeness)
  @counted = proof_only(@counted + [Counted { question: first, id: @next_id }])
  var viewers = Map<Text, Pairs>()
  viewers[first.viewer] = first.pairs
  @lookup.add(@next_id, first.clues())
  @groups[@next_id] = Group { first, viewers, first_asked: now, last_asked: now }
  @next_id += 1
}

pub fn Board.drop_expired(edit self, now: Duration) {
  claim every id, group in @groups { identical((old @groups).get(id), some(group)) }
  claim every id, group in old @groups { @groups.has(id) == not group.has_expired(now, @rules) }

  rules = @rules
  @drop_where(group => group.has_expired(now, rules))
}

// Forgets these groups, and keeps the rest in the order that they were started.
pub fn Board.drop_where(edit self, is_dropped: pure fn(Group) -> Bool) {
  claim every id, group in @groups { identical((old @groups).get(id), some(group)) }
  claim every id, group in old @groups { @groups.has(id) == not is_dropped(group) }

  for id, group in @groups {
    invariant every other: GroupId, clue: Clue {
      @lookup.has(other, clue)
        == ((old @lookup).has(other, clue)
          and (_rest.has(other) or not (@groups.get(other) is some(done) and is_dropped(done))))
    }

    if is_dropped(group) { @lookup.remove(id, group.clues()) }
  }

  @groups.retain((_, group) => not is_dropped(group))
}

// Returns the waiting group with the highest priority, and of equals the one that was started
// first.
pub fn Board.best_waiting(self, now: Duration) -> GroupId? {
  claim (result is none) == every _, group in @groups { not group.is_waiting() }
  claim if result is some(best) {
    @groups.has(best) and @groups[best].is_waiting() and every id, group in @groups {
      if group.is_waiting() {
        group.priority(now, @rules) < @groups[best].priority(now, @rules)
          or (group.priority(now, @rules) == @groups[best].priority(now, @rules) and best <= id)
      }
    }
  }

  waiting = @groups.keys().filter(id => @groups[id].is_waiting())
  waiting.min_by(id => (-@groups[id].priority(now, @rules), id))
}

pub fn Board.mark_shown(edit self, id: GroupId, now: Duration) {
  require @groups.has(id)

  @groups[id].shown_at = now
}
