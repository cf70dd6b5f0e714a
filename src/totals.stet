// Picks one amount from each of several lists, for the least total that reaches a target.
//
// It lists the totals of each half of the lists, and matches those up. That takes about the square
// root of the time that trying every choice would, and far less if many totals are the same.
import ./effort { Effort }

// `picks` has a position in each list.
pub data Choice { total: F64, picks: List<Size> }

pub type TooMany {}

// A total, and the number of the choice that gives it. That has a digit for each list.
data Subtotal { total: F64, number: Int }

// Returns none if no total reaches the target. It expects a half to have up to `usual_count`
// different totals. It asks `may_have` as their count grows, and fails with TooMany if it may not.
pub fn least_reaching(
  lists: [List<F64>],
  target: F64,
  usual_count: Int,
  edit effort: Effort,
  may_have: fn(Int, Effort) -> Bool,
) -> Choice? {
  (front, back) = (lists[..lists.size / 2], lists[lists.size / 2..])
  firsts = subtotals(front, usual_count, edit effort, may_have)
  seconds = subtotals(back, usual_count, edit effort, may_have)
  var least = F64.infinity(), numbers: (Int, Int)? = none
  for first in firsts {
    reaching = seconds.partition_point(other => first.total + other.total < target)
    second = seconds.get(reaching) else continue
    if first.total + second.total < least {
      least = first.total + second.total
      numbers = (first.number, second.number)
    }
  }

  (in_front, in_back) = try numbers
  Choice { total: least, picks: picks(front, in_front) + picks(back, in_back) }
}

// Totals that only differ in this many last bits count as one.
const rounding_bits = 10

// Each different total, in rising order.
fn subtotals(
  lists: [List<F64>],
  usual_count: Int,
  edit effort: Effort,
  may_have: fn(Int, Effort) -> Bool,
) -> List<Subtotal> {
  var found: List<Subtotal> = [Subtotal { total: 0.0, number: 0 }]
  for amounts in reverse lists {
    var next = List<Subtotal>(), room = usual_count
    for pick, amount in amounts {
      for earlier in found {
        next.push(Subtotal {
          total: earlier.total + amount,
          number: earlier.number * amounts.size + pick,
        })
      }

      // Repeats are dropped at the end, and sooner if the list grows long.
      if next.size <= 2 * room and pick < amounts.size - 1 { continue }
      effort.spend(:sorted_total, next.size)
      next.sort_by(subtotal => subtotal.total)
      next.dedup_by(subtotal => subtotal.total.bits() >> rounding_bits)
      room = max(room, next.size)
      if not may_have(next.size, effort) { fail TooMany {} }
    }

    found = next
  }

  found
}

fn picks(lists: [List<F64>], number: Int) -> List<Size> {
  var digits = List<Size>(), rest = number
  for amounts in lists {
    digits.push(rest % amounts.size)
    rest /= amounts.size
  }

  digits
}
