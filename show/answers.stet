// Keeps the host's written answers, and finds the one that a question should get.

import ./grouping { Group, GroupId, Percent, Question, Topic }
import /text/pairs { Pairs }

// This is stricter than grouping, since nobody checks a reply before it's sent.
const strict_likeness = 80

pub type AnswerId = Int

// One way to ask an answer's question. If its topic has no product, it's for the whole show.
pub data Wording { topic: Topic, pairs: Pairs }

pub data Entry { text: Text, wordings: List<Wording>, given_to: Set<Text> }

pub type Answers {
  pub readonly min_likeness: Percent,
  pub readonly in_force: Map<AnswerId, Entry> = Map(),
  pub readonly next_id: AnswerId = 1,
}

// `grouping_likeness` is the least that puts two questions in one group.
pub fn Answers.new(grouping_likeness: Percent) -> Answers {
  Answers { min_likeness: max(grouping_likeness, strict_likeness) }
}

fn Wording.matches(self, topic: Topic, pairs: Pairs, min_likeness: Percent) -> Bool {
  (@topic.product is none or @topic.product == topic.product)
    and @topic.measures == topic.measures
    and @pairs.likeness(pairs) >= min_likeness
}

fn any_matches(wordings: [Wording], topic: Topic, pairs: Pairs, min_likeness: Percent) -> Bool {
  wordings.any(wording => wording.matches(topic, pairs, min_likeness))
}

// Whether an answer with these wordings closes the group.
pub fn closes(wordings: [Wording], group: Group, min_likeness: Percent) -> Bool {
  group.is_waiting() and any_matches(wordings, group.first.topic, group.first.pairs, min_likeness)
}

// Returns the viewers of the groups that these wordings close, if their own comment matches too.
// They're in the order of the groups, and then in the order they were counted.
pub fn waiting_viewers(
  wordings: [Wording],
  groups: Map<GroupId, Group>,
  min_likeness: Percent,
) -> Set<Text> {
  var viewers = Set<Text>()
  for _, group in groups {
    if not closes(wordings, group, min_likeness) { continue }
    for viewer, pairs in group.viewers {
      if any_matches(wordings, group.first.topic, pairs, min_likeness) { viewers.add(viewer) }
    }
  }

  viewers
}

pub fn Answers.add(edit self, take entry: Entry) -> AnswerId {
  id = @next_id
  @next_id += 1
  @in_force[id] = entry
  id
}

// Returns the answer with the most alike matching wording. Of equals, one for a product beats one
// for the whole show, and then the newest wins.
pub fn Answers.best_for(self, question: Question) -> AnswerId? {
  var ranks = List<(Int, Bool, AnswerId)>()
  for id, entry in @in_force {
    for wording in entry.wordings {
      if wording.matches(question.topic, question.pairs, @min_likeness) {
        ranks.push((wording.pairs.likeness(question.pairs), wording.topic.product is not none, id))
      }
    }
  }

  (try ranks.max()).2
}

// Records that a viewer is given an answer. Returns false if they already were.
pub fn Answers.give_to(edit self, id: AnswerId, viewer: Str) -> Bool {
  require @in_force.has(id)

  @in_force[id].given_to.add(viewer)
}

pub fn Answers.withdraw(edit self, id: AnswerId) {
  require @in_force.has(id)

  @in_force.swap_remove(id)
}
