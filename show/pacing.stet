// Spaces out what the host is shown. Questions come evenly, and a quiet spell earns no burst.

pub type PerMinute = Int where it >= 1

pub type Pacer {
  pub readonly per_minute: PerMinute,
  pub readonly last_release: Duration? = none,

  // When each question was released, since the pace was last set.
  pub readonly releases: ProofOnly<List<Duration>> = proof_only([]),
}
  // However a minute is chosen, it has no more questions than the pace. One more would have to come
  // less than a minute after the first.
  claim every first in 0..@releases.size - @per_minute {
    @releases[first + @per_minute].micros() - @releases[first].micros() >= 60_000_000
  }

  claim every early in 0..@releases.size {
    every late in early..@releases.size {
      (@releases[late].micros() - @releases[early].micros()) * @per_minute
        >= (late - early) * 60_000_000
    }
  }

  claim if @releases.size > 0 { @last_release == @releases[@releases.size - 1] }

pub fn Pacer.new(per_minute: PerMinute) -> Pacer { Pacer { per_minute } }

pub fn Pacer.is_ready(self, now: Duration) -> Bool {
  claim result
    == if @last_release is some(last) {
      (now.micros() - last.micros()) * @per_minute >= 60_000_000
    } else {
      true
    }

  last = @last_release else return true
  now.micros() - last.micros() >= 1m.micros().ceil_div(@per_minute)
}

pub fn Pacer.record_release(edit self, now: Duration) {
  proved require @is_ready(now)

  @last_release = now
  @releases = proof_only(@releases + [now])
}

// The new pace counts from the last release, so setting it never lets a question through early.
pub fn Pacer.set_pace(edit self, per_minute: PerMinute) {
  self = Pacer { per_minute, last_release: @last_release }
}
