test "a product is on show from its change until the next" {
  var timeline = Timeline.new()
  expect timeline.product_at(0s) is none

  timeline.record(Change { at: 10s, product: "coat" })
  timeline.record(Change { at: 20s, product: "hat" })
  timeline.record(Change { at: 30s, product: none })
  expect timeline.product_at(each(9s, 30s, 9h)) is none
  expect timeline.product_at(10s) == "coat" and timeline.product_at(19s) == "coat"
  expect timeline.product_at(20s) == "hat"
}

test "of two changes at one time, the second stands" {
  var timeline = Timeline.new()
  timeline.record(Change { at: 10s, product: "coat" })
  timeline.record(Change { at: 10s, product: "hat" })
  expect timeline.product_at(10s) == "hat"
}
