// Decides when the exhaustive search settles a block by listing its mixes' areas, and when it
// splits the block instead. That only changes how much effort the search takes.
//
// A list is usually only worth making if it's short. If a block has so many areas that some would
// be under the best so far if they were evenly spread, it's quicker to split it.
//
// But if strips are nearly the same length, the areas come in bunches, and there may be none in a
// wide gap. Splitting is slow to show that. So where a gap could be empty, a list may grow long
// until it has used up the block's budget.
import ./effort { Effort }
import ./mixes { Block, Mixes }
import ./totals { Choice, TooMany }

// This keeps the lists to some tens of megabytes.
const most_ever_listed = 300_000

// A block waits while its other half is searched, and splitting it is likely to take as long again.
// So it's worth this share of that effort to try to settle it whole.
const long_list_share = 0.25

// Long lists may be wasted, so they're only made in this much of the effort. That leaves enough for
// any search that takes twenty seconds without them.
const most_spent_with_long_lists = 3.0

// A block, and how much effort had been spent when it began to wait.
pub type Pending { pub readonly block: Block, spent_before: F64 }

pub fn waiting(blocks: [Block], effort: Effort) -> List<Pending> {
  blocks.map(block => Pending { block, spent_before: effort.spent })
}

// A list may be long until the search as a whole has spent this much effort.
pub data Budget { most_spent: F64 }

// `effort` is as it stands when the block's turn comes.
pub fn Pending.budget(self, effort: Effort) -> Budget {
  waited = effort.spent - @spent_before
  Budget { most_spent: min(effort.spent + long_list_share * waited, most_spent_with_long_lists) }
}

// How long a list of areas may be. With no budget, it has to be short.
data Quota { short: Int, budget: Budget? = none }

fn Quota.allows(self, count: Int, effort: Effort) -> Bool {
  may_be_long = @budget is some(budget) and effort.spent < budget.most_spent
  count <= if may_be_long { most_ever_listed } else { @short }
}

// The choice's total is the mix's area, and its picks are the steps that each tie loses.
pub type Outcome = lightest(Choice) | none_has_area_enough | better_split

// Looks for the block's lightest mix that has area enough to be adequate.
pub fn lightest_possible(
  mixes: Mixes,
  block: Block,
  best_area: F64,
  budget: Budget,
  edit effort: Effort,
) -> Outcome {
  areas = mixes.areas(block)
  spread = areas.sum(falling => falling[0] - falling[falling.size - 1])
  gap = best_area - block.least_area
  quota = Quota {
    short: (spread / gap).to_int_clamped(1, most_ever_listed),
    budget: if gap < mixes.widest_gap() { budget } else { none },
  }

  found = list_within(quota, areas, block.area_needed(), edit effort) catch TooMany(_) {
    return :better_split
  }

  Choice { total, picks } = found else return :none_has_area_enough
  :lightest(Choice { total, picks: block.steps_lost(picks) })
}

fn list_within(quota: Quota, areas: [List<F64>], target: F64, edit effort: Effort) -> Choice? {
  totals.least_reaching(areas, target, quota.short, edit effort, (count, so_far) => {
    quota.allows(count, so_far)
  })
}
