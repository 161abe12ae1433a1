// Keeps the host's written answers, and finds the one that a question should get.

import ./grouping { Group, GroupId, Percent, Topic }
import ./lookup { Clue, Lookup }
import /text/pairs { Pairs }

// This is stricter than grouping, since nobody checks a reply before it's sent.
const strict_likeness = 80

// A search that compares more wordings than this is worth remembering. Shorter ones would only fill
// the memory.
const long_search = 16

pub type AnswerId = Int

// One way to ask an answer's question. If its topic has no product, it's for the whole show.
pub data Wording { topic: Topic, pairs: Pairs }

pub data Entry { text: Text, wordings: List<Wording>, given_to: Set<Text> }

// An answer's id, and the position of one of its wordings.
type Place = (AnswerId, Int)

pub type Answers {
  pub readonly min_likeness: Percent,
  pub readonly in_force: Map<AnswerId, Entry> = Map(),
  pub readonly next_id: AnswerId = 1,
  lookup: Lookup<Place> = Lookup.new(),

  // How many pairs the wordings of each topic have, including any that were withdrawn.
  sizes: Map<Topic, Set<Size>> = Map(),

  // What the long searches found since the answers last changed. A popular question such as
  // 什么时候发货 can match the wording for every region.
  winners: Map<(Topic, Pairs), AnswerId?> = Map(),
}

// `grouping_likeness` is the least that puts two questions in one group.
pub fn Answers.new(grouping_likeness: Percent) -> Answers {
  Answers { min_likeness: max(grouping_likeness, strict_likeness) }
}

// Wordings of each size are filed apart, since the size says just how many pairs a match must
// share. Otherwise 包邮吗 would be compared with the wordings for 新疆包邮吗 and every other
// region.
fn clues_of(topic: Topic, size: Size, pairs: Pairs) -> List<Clue> {
  hash = topic.hash() +% u64(size)
  pairs.sorted.map(pair => (hash, pair))
}

fn Wording.clues(self) -> List<Clue> { clues_of(@topic, @pairs.sorted.size, @pairs) }

fn Wording.matches(self, topic: Topic, pairs: Pairs, min_likeness: Percent) -> Bool {
  (@topic.product is none or @topic.product == topic.product)
    and @topic.measures == topic.measures
    and @pairs.likeness(pairs) >= min_likeness
}

fn any_matches(wordings: [Wording], topic: Topic, pairs: Pairs, min_likeness: Percent) -> Bool {
  wordings.any(wording => wording.matches(topic, pairs, min_likeness))
}

// Whether an answer with these wordings closes the group.
pub fn closes(wordings: [Wording], group: Group, min_likeness: Percent) -> Bool {
  group.is_waiting() and any_matches(wordings, group.first.topic, group.first.pairs, min_likeness)
}

// Returns the viewers of the groups that these wordings close, if their own comment matches too.
// They're in the order of the groups, and then in the order they were counted.
pub fn waiting_viewers(
  wordings: [Wording],
  groups: Map<GroupId, Group>,
  min_likeness: Percent,
) -> Set<Text> {
  var viewers = Set<Text>()
  for _, group in groups {
    if not closes(wordings, group, min_likeness) { continue }
    for viewer, pairs in group.viewers {
      if any_matches(wordings, group.first.topic, pairs, min_likeness) { viewers.add(viewer) }
    }
  }

  viewers
}

pub fn Answers.add(edit self, take entry: Entry) -> AnswerId {
  id = @next_id
  @next_id += 1
  for at, wording in entry.wordings {
    @lookup.add((id, at), wording.clues())
    @sizes.get_or_insert(wording.topic, Set()).add(wording.pairs.sorted.size)
  }

  @in_force[id] = entry
  @winners.clear()
  id
}

// Returns the answer with the most alike matching wording. Of equals, one for a product beats one
// for the whole show, and then the newest wins.
pub fn Answers.best_for(edit self, topic: Topic, pairs: Pairs) -> AnswerId? {
  if not @winners.is_empty() and @winners.get((topic, pairs)) is some(winner) { return winner }

  places = @candidates(topic, pairs)
  matching = places.filter(place => @wording_at(place).matches(topic, pairs, @min_likeness))
  winner = matching.max_by(place => @wording_at(place).rank(pairs, place.0)).map(place => place.0)
  if places.size > long_search { @winners[(topic, pairs)] = winner }
  winner
}

fn Wording.rank(self, pairs: Pairs, id: AnswerId) -> (Int, Bool, AnswerId) {
  (@pairs.likeness(pairs), @topic.product is not none, id)
}

fn Answers.wording_at(self, place: Place) -> read Wording { @in_force[place.0].wordings[place.1] }

// Returns every wording that matches, and perhaps some others.
fn Answers.candidates(self, topic: Topic, pairs: Pairs) -> List<Place> {
  for_show = @candidates_in(Topic { ..topic, product: none }, pairs)
  if topic.product is none { for_show } else { for_show + @candidates_in(topic, pairs) }
}

// The same, of the wordings that have exactly this topic.
fn Answers.candidates_in(self, topic: Topic, pairs: Pairs) -> List<Place> {
  sizes = @sizes.get(topic) else return []
  var places = List<Place>()
  for size in sizes {
    needed = pairs.fewest_shared_with(size, @min_likeness)
    if needed <= min(size, pairs.sorted.size) {
      places += @lookup.candidates(clues_of(topic, size, pairs), needed).keys()
    }
  }

  places
}

// Records that a viewer is given an answer. Returns false if they already were.
pub fn Answers.give_to(edit self, id: AnswerId, viewer: Str) -> Bool {
  require @in_force.has(id)

  @in_force[id].given_to.add(viewer)
}

pub fn Answers.withdraw(edit self, id: AnswerId) {
  require @in_force.has(id)

  for at, wording in @in_force[id].wordings { @lookup.remove((id, at), wording.clues()) }
  @in_force.swap_remove(id)
  @winners.clear()
}
