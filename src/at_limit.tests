// A stress or a twist that's exactly at its limit passes, and one that's just over doesn't. Each
// load here is worked out in whole numbers from a handbook's formula, so the test itself doesn't
// round.
import math { pi }
import ./input
import ./thinning

fn passes(text: Str) -> Bool {
  extrusion = input.parse(text).design
  extrusion.is_adequate(extrusion.drawn())
}

// Whether the design passes with this stress limit, and fails with one that's a billionth lower.
fn is_at_stress_limit(text: Str, limit: Int) -> Bool {
  passes("{text}\nlimits stress {limit} twist 1e12")
    and not passes("{text}\nlimits stress {limit * 999_999_999}e-9 twist 1e12")
}

// The width is in mm, and the thickness is in tenths of one.
fn bar(width: Int, tenths: Int) -> Text {
  "joint A 0 0\njoint B {width} 0\nstrip bar A B {tenths}e-1\n"
}

test "a bar that's pulled, pushed or bent exactly to its stress limit passes" {
  (width, limit) = (each(7, 30, 100, 333), each(90, 120, 255))
  for tenths in 1..=130 {
    for load in [
      "axial {limit * width * tenths}e-1",
      "axial -{limit * width * tenths}e-1",
      "moment-x {limit * width * tenths * tenths * 10 / 6}e-6",
      "moment-y {limit * width * width * tenths * 10 / 6}e-5",
    ] {
      expect is_at_stress_limit(bar(width, tenths) + "case a {load}", limit)
    }
  }
}

// The bar is 100 mm wide and rises 3 in 4, and the moment is about its strong axis.
test "a slanted bar that's far from the origin passes exactly at its stress limit" {
  for hundredths in 1..=400 {
    slanted = "joint A 900000.1 -5000.7\njoint B 900080.1 -4940.7\nstrip bar A B {hundredths}e-2\n"
    load = "moment-x {12 * hundredths}e-1 moment-y -{16 * hundredths}e-1"
    expect is_at_stress_limit(slanted + "case a {load}", 120)
  }
}

test "a zigzag of a thousand strips, whose area is a long sum, passes exactly at its stress limit" {
  tenths = each(7, 11, 23)
  var text = "joint j0 0 0\ncase a axial {100 * 5000 * tenths}e-1\n"
  for index in 1..=1000 {
    text.add("joint j{index} {3 * index} {4 * (index % 2)}\n")
    text.add("strip s{index} j{index - 1} j{index} {tenths}e-1\n")
  }

  expect is_at_stress_limit(text, 100)
}

// A twist in degrees is never a round number, so this limit has all the digits that a float holds.
// J is w t³ / 3, and the torque gives a twist of 0.01 radians for each meter.
test "a bar that's twisted exactly to its limit passes, either way" {
  (width, sign) = (each(30, 99, 120), each(1, -1))
  for tenths in 1..=130 {
    torque = sign * 26 * (width / 3) * tenths * tenths * tenths
    text = bar(width, tenths) + "case a torque {torque}e-8\nlimits stress 1e12 twist "
    expect passes(text + "{1.8 / pi}") and not passes(text + "{1.799_999_998 / pi}")
  }
}

test "a wall is thinned until it's exactly at its limit, and no further" {
  for tenths in 10..40 {
    for (extra, expected) in [("0", tenths), ("0001", tenths + 1)] {
      loads = "limits stress 100 twist 1\ncase a axial {1000 * tenths}.{extra}"
      expect thinning.thin(
        input.parse(bar(100, 40) + loads).design,
        trials: 0,
      )?.analysis.thicknesses == [expected * 100_000]
    }
  }
}

// Each leg is 50 mm wide, so at 1 mm it buckles at 0.425 × 0.9 × 69,000 / 2,500 = 10.557 MPa. The
// force that both can take grows as the cube of their thickness, and the safety factor halves it.
test "an angle is thinned until it's exactly at its buckling limit, and fails if it's over" {
  corner = "joint A 50 0\njoint B 0 0\njoint C 0 50\nlimits stress 1e12 twist 1 buckling 2\n"
  for tenths in 10..40 {
    force = 52_785 * tenths.pow(3)
    (exact, over) = ("case a axial -{force}e-5", "case a axial -{force * 1_000_000_001}e-14")
    legs = "strip a A B {tenths}e-1\nstrip b B C {tenths}e-1\n"
    expect passes(corner + legs + exact) and not passes(corner + legs + over)

    thick = input.parse(corner + "strip a A B 4\nstrip b B C 4\n" + exact).design
    expect thinning.thin(thick, trials: 0)?.analysis.thicknesses
      == [tenths * 100_000, tenths * 100_000]
  }
}
