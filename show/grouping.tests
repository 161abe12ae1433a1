import /text/helpers { pairs_in }

const rules = Rules { min_likeness: 65, viewer_worth: 10s, patience: 3m, cooldown: 1m }

fn Board.ask(edit self, viewer: Str, text: Str, now: Duration = 0s) -> Placement {
  topic = Topic { product: none, measures: Measures { typed: [], reworded: [] } }
  @place(Question { viewer, text, topic, pairs: pairs_in(text) }, now, now)
}

fn Board.show(edit self, now: Duration) -> (Text, Int)? {
  id = try @best_waiting(now)
  @mark_shown(id, now)
  (@groups[id].first.text, @groups[id].viewers.size)
}

test "similar questions are counted under the first" {
  var board = Board.new(rules)
  expect board.ask("ann", "什么时候发货") == :started
  expect board.ask("bo", "啥时候发货") == :joined
  expect board.ask("bo", "什么时候发货") == :repeated
  expect board.ask("cy", "什么时候补货") == :started
  expect board.show(0s) == ("什么时候发货", 2)
  expect board.show(0s) == ("什么时候补货", 1)
  expect board.show(0s) is none
}

test "a group doesn't drift from its first question" {
  var board = Board.new(rules)
  expect board.ask("ann", "甲乙丙丁戊") == :started and board.ask("bo", "乙丙丁戊己") == :joined
  expect board.ask("cy", "丙丁戊己庚") == :started
}

test "a repeat isn't counted in a closer group that came later" {
  var board = Board.new(rules)
  expect board.ask("ann", "甲乙丙丁戊") == :started and board.ask("bo", "乙丙丁戊己") == :joined
  expect board.ask("cy", "乙丙丁戊己庚辛") == :started
  expect board.ask("di", "乙丙丁戊己") == :joined
  expect board.ask("bo", "乙丙丁戊己") == :repeated
  expect board.show(0s) == ("甲乙丙丁戊", 2) and board.show(0s) == ("乙丙丁戊己庚辛", 2)
}

test "a rewording is found even if it has no pair in common with its group's first question" {
  var board = Board.new(Rules { ..rules, min_likeness: 50 })
  expect board.ask("ann", "甲乙丙") == :started and board.ask("bo", "乙丙丁") == :joined
  expect board.ask("bo", "丙丁戊") == :repeated and board.ask("ann", "丙丁戊") == :started
}

test "waiting makes up for being less popular, and a tie goes to the older question" {
  (later, first) = each((19s, "多少钱"), (20s, "包邮吗"), (21s, "包邮吗"))
  var board = Board.new(rules)
  _ = board.ask("ann", "包邮吗")
  for viewer in ["bo", "cy", "di"] { _ = board.ask(viewer, "多少钱", later) }
  expect board.show(30s) is some((text, _)) and text == first
}

test "a question that was shown rests, and then only new viewers bring it back" {
  var board = Board.new(rules)
  _ = board.ask("ann", "包邮吗")
  _ = board.show(0s)
  expect board.ask("bo", "包邮吗", 59s) == :just_shown
  board.drop_expired(9h)
  expect board.ask("ann", "包邮吗", 9h) == :repeated
  expect board.ask("bo", "包邮吗", 9h) == :started
  expect board.ask("ann", "包邮吗", 9h) == :repeated
  expect board.show(9h) == ("包邮吗", 1)
}

test "a new viewer keeps a question waiting, and a repeat doesn't" {
  var board = Board.new(rules)
  _ = board.ask("ann", "包邮吗")
  _ = board.ask("bo", "包邮吗", 1m)
  _ = board.ask("bo", "包邮吗", 2m)
  board.drop_expired(4m)
  expect board.groups.size == 1
  board.drop_expired(4m + 1us)
  expect board.groups.size == 0
}
