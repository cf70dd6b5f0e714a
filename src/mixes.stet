// The mixes of thicknesses in which a section's mirrored walls and groups are equal, and how to
// rule them out a block at a time.
import ./affine { Affine, most_unknowns }
import ./design { Design, Wall }
import ./effort { Effort }
import ./envelope
import ./geometry { to_mm }
import ./loads { most_usage }
import ./symmetry { Mirror }
import ./ties { Tie, by_mirrors }

// A bound has to be past a limit by this fraction, so that rounding doesn't rule a mix out.
const margin = 1e-10

// How many steps a tie may lose, from its thickness as drawn.
data Span { fewest: Int, most: Int }

// The mixes with each tie in its span.
pub type Block {
  spans: List<Span>,
  // None of them is adequate with less area than this.
  pub readonly least_area: F64 = 0.0,
  // The fraction by which each span moves the area, plus that for the tightest limit.
  influences: [F64; most_unknowns] = [1.0; most_unknowns],
}

pub type Mixes {
  design: read Design,
  mirror: read Mirror,
  pub readonly ties: List<Tie>,
  // The wall that each tie is thinned as.
  walls: List<Wall>,
}

pub fn Mixes.new(design: Design, mirror: Mirror) -> Mixes {
  ties = by_mirrors(design, [mirror])
  walls = ties.map(tie => design.shared_wall(tie.groups[0]) else panic("each group can be equal"))
  Mixes { design, mirror, ties, walls }
}

pub fn Mixes.whole(self) -> Block {
  spans = List.filled_by(@ties.size, tie => {
    Span { fewest: 0, most: @walls[tie].steps_to_lose(@design.step) }
  })

  Block { spans }
}

fn Mixes.length(self, tie: Size) -> F64 {
  @ties[tie].walls.sum(wall => @design.beam.lines[wall].length)
}

// The most that one mix's area can be from the next, which is a step of the longest tie.
pub fn Mixes.widest_gap(self) -> F64 {
  longest = List.filled_by(@ties.size, tie => @length(tie)).max() else panic("there's a wall")
  longest * to_mm(@design.step)
}

// In mm.
fn Mixes.thickness(self, tie: Size, steps_lost: Int) -> F64 {
  wall = @walls[tie]
  if steps_lost == 0 { return to_mm(wall.drawn) }
  to_mm(wall.thinner(@design.step, wall.drawn, steps_lost) else panic("it has steps to lose"))
}

// Each tie's thickness, as an unknown.
fn Mixes.ranges(self, block: Block) -> List<Affine> {
  List.filled_by(@ties.size, tie => {
    span = block.spans[tie]
    Affine.between(@thickness(tie, span.most), @thickness(tie, span.fewest), tie)
  })
}

// Returns a part of the block that has all its adequate mixes of up to `most_area`, or none if it
// surely has no such mix.
pub fn Mixes.narrow(self, take block: Block, most_area: F64, edit effort: Effort) -> Block? {
  ranges = @ranges(block)
  var area = affine.zero
  for tie, range in ranges { area = area.plus(range, @length(tie)) }

  block.least_area = max(block.least_area, area.low)
  if block.least_area > min(most_area, area.high * (1.0 + margin)) { return none }
  block = try @keep_within(block, ranges, area, most_area)

  usages = @usages(ranges, area.within(block.least_area, most_area), edit effort)
  for usage in usages {
    block = try @keep_within(block, ranges, usage, 1.0 + margin)
    block.least_area = max(block.least_area, least_area(area, usage, 1.0 + margin))
    if block.least_area > most_area { return none }
  }

  tightest = usages.max_by(usage => usage.center) else affine.zero
  for tie, edit influence in block.influences {
    influence =
      area.slopes[tie] / area.center + tightest.slopes[tie].abs() / max(tightest.center, 1.0)
  }

  block
}

// Lower bounds on the stresses, twists and panels' usages, as fractions of their limits. It leaves
// out those that rule nothing out.
fn Mixes.usages(self, ranges: [Affine], area: Affine, edit effort: Effort) -> List<Affine> {
  duty = @design.duty else return []
  var thicknesses = List.filled(@design.walls.size, affine.zero), usages = List<Affine>()
  for index, tie in @ties {
    for wall in tie.walls { thicknesses[wall] = ranges[index] }
  }

  // The bounds have more terms if the mirror isn't exact.
  weight = if @mirror.is_exact { 1.0 } else { 1.3 }
  effort.spend(:enclosure, @design.walls.size + @design.beam.layout.cells.size, weight)
  bounds = envelope.enclose(@design.beam, @mirror, thicknesses, area) else return []
  for load in duty.cases {
    (twist, stresses) = bounds.response(load, @design.material)
    for floors in stresses {
      effort.spend(:stress_bound, floors.size, weight)
      for stress in floors { usages.push(stress.scale(1.0 / duty.limits.most_stress())) }
    }

    for sign in [1.0, -1.0] { usages.push(twist.scale(sign / duty.limits.most_twist())) }

    safety_factor = duty.limits.buckling else continue
    for floors in bounds.usages(load, @design.material) {
      effort.spend(:usage_bound, floors.size, weight)
      for usage in floors { usages.push(usage.scale(safety_factor / most_usage)) }
    }
  }

  usages.retain(usage => usage.high > 1.0)
  usages
}

// Drops from the ends of each span the thicknesses that put the quantity over its limit, whatever
// the other ties do. Returns none if that leaves nothing.
fn Mixes.keep_within(
  self,
  take block: Block,
  ranges: [Affine],
  quantity: Affine,
  limit: F64,
) -> Block? {
  slack = limit - (quantity.center - quantity.radius())
  if slack < 0.0 or quantity.low > limit { return none }

  for tie, edit span in block.spans {
    (range, slope) = (ranges[tie], quantity.slopes[tie])
    if 2.0 * slope.abs() <= slack { continue }

    reach = slack / slope.abs() * range.radius()
    loop {
      if slope > 0.0 and @thickness(tie, span.fewest) > range.low + reach {
        span.fewest += 1
      } else if slope < 0.0 and @thickness(tie, span.most) < range.high - reach {
        span.most -= 1
      } else {
        break
      }

      if span.fewest > span.most { return none }
    }
  }

  block
}

// The least area that could bring the quantity down to its limit. From the thinnest mix, it adds
// metal where that helps most.
fn least_area(area: Affine, quantity: Affine, limit: F64) -> F64 {
  var least = area.low, excess = quantity.center - quantity.slopes.sum() - quantity.error - limit
  if not (excess > 0.0) { return least }

  var helpful = List<(F64, F64)>()
  for tie, slope in quantity.slopes {
    if slope < 0.0 { helpful.push((-2.0 * slope, 2.0 * area.slopes[tie])) }
  }

  helpful.sort_by(((relief, cost)) => cost / relief)
  for (relief, cost) in helpful {
    if relief >= excess { return least + cost * excess / relief }
    least += cost
    excess -= relief
  }

  least
}

// For each tie, the areas that it may have in the block, from the largest down.
pub fn Mixes.areas(self, block: Block) -> List<List<F64>> {
  List.filled_by(@ties.size, tie => {
    (span, length) = (block.spans[tie], @length(tie))
    List.filled_by(
      span.most - span.fewest + 1,
      pick => length * @thickness(tie, span.fewest + pick),
    )
  })
}

// Turns a position in each of those lists into the steps that each tie loses.
pub fn Block.steps_lost(self, take picks: List<Size>) -> List<Size> {
  for tie, span in @spans { picks[tie] += span.fewest }
  picks
}

// This is `least_area`, less what rounding may have added to it.
pub fn Block.area_needed(self) -> F64 { @least_area * (1.0 - margin) }

// Splits the span that does most to loosen the bounds, and puts the thinner half last. A single mix
// has no halves.
pub fn Mixes.halves(self, block: Block) -> List<Block> {
  var scores = List<(F64, Size)>()
  for tie, range in @ranges(block) {
    if range.low == range.high { continue }

    // Any span would be right. This blend was quickest on the hardest sections that were tried.
    width = range.radius() / range.center
    scores.push((width * (block.influences[tie] + 0.1 * width).powi(3), tie))
  }

  (_, chosen) = scores.max() else return []
  span = block.spans[chosen]
  middle = (span.fewest + span.most) / 2
  [Span { ..span, most: middle }, Span { ..span, fewest: middle + 1 }].map(part => {
    var half = copy block
    half.spans[chosen] = part
    half
  })
}
