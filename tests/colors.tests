// Checks that colors keep questions apart, in a show whose shop lists none.

import digest { Release, Settings, Tuning }
import ./chat { new_show, outcomes_of, replay_settings, say }

const loosest = Settings { ..replay_settings, tuning: Tuning { min_likeness: 1 } }

test "the host hears about both red and black" {
  var show = new_show()
  expect say(edit show, "ann", "红色还有货吗") == :started
  expect say(edit show, "ann", "黑色还有货吗") == :started
  expect say(edit show, "bo", "黑色款还有货吗") == :joined
  expect say(edit show, "cy", "还有货吗") == :started
  expect say(edit show, "dee", "还有什么颜色") == :started
  expect say(edit show, "eve", "还有什么") == :joined
  expect show.tick(1s) is some(Release { text: "黑色还有货吗", count: 2, .. })
  expect outcomes_of(["红色还有货吗", "黑色还有货吗"], loosest) == [:started, :started]
}
