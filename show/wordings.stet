// Keeps the wordings of the answers that are in force, and finds which answer a question should
// get.

import ./grouping { Percent, Topic }
import ./lookup { Clue, Lookup }
import /text/pairs { Pairs }

// A search that compares more wordings than this is worth remembering. Shorter ones would only fill
// the memory.
const long_search = 16

pub type AnswerId = Int

// An answer's id, and the position of one of its wordings.
pub type Place = (AnswerId, Int)

// One way to ask an answer's question. If its topic has no product, it's for the whole show.
pub data Wording { topic: Topic, pairs: Pairs }

pub type Wordings {
  pub readonly min_likeness: Percent,
  pub readonly all: Map<Place, Wording> = Map(),
  lookup: Lookup<Place> = Lookup.new(),

  // How many pairs the wordings of each topic have, including any that were removed.
  sizes: Map<Topic, Set<Size>> = Map(),

  // What the long searches found since the wordings last changed. A popular question such as
  // 什么时候发货 can match the wording for every region.
  winners: Map<(Topic, Pairs), AnswerId?> = Map(),
}

pub fn Wordings.new(min_likeness: Percent) -> Wordings { Wordings { min_likeness } }

pub fn Wording.matches(self, topic: Topic, pairs: Pairs, min_likeness: Percent) -> Bool {
  (@topic.product is none or @topic.product == topic.product)
    and @topic.measures == topic.measures
    and @pairs.likeness(pairs) >= min_likeness
}

// The most alike wording wins, then one for a product over one for the whole show, then the newest.
fn Wording.rank(self, pairs: Pairs, id: AnswerId) -> (Int, Bool, AnswerId) {
  (@pairs.likeness(pairs), @topic.product is not none, id)
}

// Wordings of each size are filed apart, since the size says just how many pairs a match must
// share. Otherwise 包邮吗 would be compared with the wordings for 新疆包邮吗 and every other
// region.
fn clues_of(topic: Topic, size: Size, pairs: Pairs) -> List<Clue> {
  hash = topic.hash() +% u64(size)
  pairs.sorted.map(pair => (hash, pair))
}

fn Wording.clues(self) -> List<Clue> { clues_of(@topic, @pairs.sorted.size, @pairs) }

pub fn Wordings.add(edit self, place: Place, take wording: Wording) {
  @lookup.add(place, wording.clues())
  @sizes.get_or_insert(wording.topic, Set()).add(wording.pairs.sorted.size)
  @all[place] = wording
  @winners.clear()
}

// Removes all of an answer's wordings.
pub fn Wordings.remove(edit self, id: AnswerId) {
  for place, wording in @all {
    if place.0 == id { @lookup.remove(place, wording.clues()) }
  }

  @all.retain((place, _) => place.0 != id)
  @winners.clear()
}

// Returns the answer whose matching wording has the highest rank.
pub fn Wordings.best_for(edit self, topic: Topic, pairs: Pairs) -> AnswerId? {
  if not @winners.is_empty() and @winners.get((topic, pairs)) is some(winner) { return winner }

  places = @candidates(topic, pairs)
  winner = @best_of(places, topic, pairs)
  if places.size > long_search { @winners[(topic, pairs)] = winner }
  winner
}

fn Wordings.best_of(self, places: [Place], topic: Topic, pairs: Pairs) -> AnswerId? {
  matching = places.filter(place => @all[place].matches(topic, pairs, @min_likeness))
  (try matching.max_by(place => @all[place].rank(pairs, place.0))).0
}

// Returns every wording that matches, and perhaps some others.
fn Wordings.candidates(self, topic: Topic, pairs: Pairs) -> List<Place> {
  for_show = @candidates_in(Topic { ..topic, product: none }, pairs)
  if topic.product is none { for_show } else { for_show + @candidates_in(topic, pairs) }
}

// The same, of the wordings that have exactly this topic.
fn Wordings.candidates_in(self, topic: Topic, pairs: Pairs) -> List<Place> {
  sizes = @sizes.get(topic) else return []
  var places = List<Place>()
  for size in sizes { places += @candidates_of_size(topic, size, pairs) }
  places
}

fn Wordings.candidates_of_size(self, topic: Topic, size: Size, pairs: Pairs) -> List<Place> {
  needed = pairs.fewest_shared_with(size, @min_likeness)
  if needed > min(size, pairs.sorted.size) { return [] }
  @lookup.candidates(clues_of(topic, size, pairs), needed).keys()
}
