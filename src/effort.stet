// Counts the work of ruling out mirrored mixes. It stands in for a clock, so that a file's answer
// doesn't depend on the machine's speed or load.
//
// Refit the costs when a change makes one of the tasks much quicker or slower, as a change to the
// bounds in envelope.stet or affine.stet may. Don't refit them for another machine, or after a
// small change: they decide where a search stops, so new ones change some files' answers and
// warnings.
//
// To refit them:
// 1. For the moment, have `spend` add up each task's count times its weight, and `trace` those sums
//    at the end of `thinning.thin`.
// 2. On an idle machine, time the built tool on slow searches, such as those in
//    slow/small_sections.sh and test/many_mixes.sh. Take off the time that each takes with a
//    `usual_limit` of zero, which is that of the other stages.
// 3. Choose costs whose products with the sums add up to those times, as by least squares.
// 4. Check that both scripts and test/octagons.sh pass, and that the times in README.md still hold.
//    `usual_limit` and `most_spent_with_long_lists` in areas.stet are in the same seconds.

// The costs were fitted to some 150 slow searches, each of which took from 0.7 to 1.6 times as long
// as they say. An enclosure is counted for each strip and cell, and an analysis for each strip and
// case.
pub table Task | seconds: F64 {
  enclosure    | 700e-9
  stress_bound | 900e-9
  usage_bound  | 700e-9
  analysis     | 200e-9
  sorted_total | 16e-9
}

// Across that range, a search of twenty seconds ends by itself, and a run takes about a minute at
// worst.
pub const usual_limit = 35.0

// Both are in seconds, by the costs above.
pub type Effort { limit: F64, pub readonly spent: F64 = 0.0 }

pub fn Effort.new(limit: F64) -> Effort { Effort { limit } }

// `weight` is how many times its usual cost the task takes.
pub fn Effort.spend(edit self, task: Task, count: Int, weight: F64 = 1.0) {
  @spent += task.seconds * F64(count) * weight
}

pub fn Effort.is_used_up(self) -> Bool { @spent >= @limit }
