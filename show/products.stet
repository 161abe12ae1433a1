// Remembers which product was on show when, for viewers whose video is behind.

// From `at` on, this product is on show, or none is.
pub data Change { at: Duration, product: Text? }

pub type Timeline { pub readonly changes: List<Change> = [] }

pub fn Timeline.new() -> Timeline { Timeline {} }

pub fn Timeline.record(edit self, take change: Change) {
  claim @changes == old @changes + [old change]

  @changes.push(change)
}

// Returns the product of the last change that had been made by then.
pub fn Timeline.product_at(self, time: Duration) -> Text? {
  claim if @changes.all(change => change.at > time) { result is none }
  claim every i, change in @changes {
    if change.at <= time and every later in i + 1..@changes.size { @changes[later].at > time } {
      result == change.product
    }
  }

  @changes[try @changes.find_last_where(change => change.at <= time)].product
}
