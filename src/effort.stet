// Counts the work of ruling out mirrored mixes. It stands in for a clock, so that a file's answer
// doesn't depend on the machine's speed or load.

// The costs were fitted to some 150 slow searches, each of which took from 0.7 to 1.6 times as long
// as they say. An enclosure is counted for each strip and cell, and an analysis for each strip and
// case.
pub table Task | seconds: F64 {
  enclosure    | 700e-9
  stress_bound | 900e-9
  usage_bound  | 700e-9
  analysis     | 200e-9
  sorted_total | 16e-9
}

// Across that range, a search of twenty seconds ends by itself, and a run takes about a minute at
// worst.
pub const usual_limit = 35.0

// Both are in seconds, by the costs above.
pub type Effort { limit: F64, pub readonly spent: F64 = 0.0 }

pub fn Effort.new(limit: F64) -> Effort { Effort { limit } }

// `weight` is how many times its usual cost the task takes.
pub fn Effort.spend(edit self, task: Task, count: Int, weight: F64 = 1.0) {
  @spent += task.seconds * F64(count) * weight
}

pub fn Effort.is_used_up(self) -> Bool { @spent >= @limit }
