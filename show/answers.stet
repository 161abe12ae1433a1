// Keeps the host's written answers, and who has been given each.

import ./grouping { Group, GroupId, Percent, Topic }
import ./wordings { AnswerId, Wording, Wordings }
import /text/pairs { Pairs }

// This is stricter than grouping, since nobody checks a reply before it's sent.
const strict_likeness = 80

pub data Entry { text: Text, given_to: Set<Text> }

pub type Answers {
  pub readonly in_force: Map<AnswerId, Entry> = Map(),
  pub readonly wordings: Wordings,
  pub readonly next_id: AnswerId = 1,
}

// `grouping_likeness` is the least that puts two questions in one group.
pub fn Answers.new(grouping_likeness: Percent) -> Answers {
  Answers { wordings: Wordings.new(max(grouping_likeness, strict_likeness)) }
}

pub fn Answers.add(edit self, take entry: Entry, wordings: [Wording]) -> AnswerId {
  id = @next_id
  @next_id += 1
  @in_force[id] = entry
  for at, wording in wordings { @wordings.add((id, at), wording) }
  id
}

pub fn Answers.withdraw(edit self, id: AnswerId) {
  @in_force.swap_remove(id)
  @wordings.remove(id)
}

pub fn Answers.best_for(edit self, topic: Topic, pairs: Pairs) -> AnswerId? {
  @wordings.best_for(topic, pairs)
}

// Records that a viewer is given an answer. Returns false if they already were.
pub fn Answers.give_to(edit self, id: AnswerId, viewer: Text) -> Bool {
  require @in_force.has(id)

  @in_force[id].given_to.add(viewer)
}

fn any_matches(wordings: [Wording], topic: Topic, pairs: Pairs, min_likeness: Percent) -> Bool {
  wordings.any(wording => wording.matches(topic, pairs, min_likeness))
}

// Whether an answer with these wordings closes the group.
pub fn closes(wordings: [Wording], group: Group, min_likeness: Percent) -> Bool {
  group.is_waiting() and any_matches(wordings, group.first.topic, group.first.pairs, min_likeness)
}

// Returns the viewers of the groups that these wordings close, if their own comment matches too.
// They're in the order of the groups, and then in the order they were counted.
pub fn waiting_viewers(
  wordings: [Wording],
  groups: Map<GroupId, Group>,
  min_likeness: Percent,
) -> Set<Text> {
  var viewers = Set<Text>()
  for _, group in groups {
    if not closes(wordings, group, min_likeness) { continue }
    for viewer, pairs in group.viewers {
      if any_matches(wordings, group.first.topic, pairs, min_likeness) { viewers.add(viewer) }
    }
  }

  viewers
}
