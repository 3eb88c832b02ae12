// Notices a change that moves labels, even where it breaks no rule.

import ./crowded_maps { crowded_job, with_a_level_each }
import ./maps { run }

// The total has no meaning of its own. It adds up where the labels were when it was last taken. If
// it changes after work that shouldn't move any label, that work has a bug. If labels were meant to
// move, print each map's sum before and after, and check that just the maps that you expected have
// changed. Then put in the new total, and say in the commit which maps those were.
const last_total = -29134.052

test "labels on 2,000 crowded maps with no smaller forms are where they were" {
  var total = 0.0
  for seed in 0..2000 {
    total += run(with_a_level_each(crowded_job(seed))).labels
      .sum(label => label.center.x + label.center.y)
  }

  expect total.is_near(last_total, 0.01)
}
