type Small = Int where -20 <= it <= 20

test "finds a peak that's at neither the ends nor the middle" {
  // The curve is 21 - 100 (s - 0.45)².
  curve = Quadratic { constant: 0.75, linear: 90.0, square: -100.0 }
  expect largest_sum_of_squares(0.0, 0.0, curve).is_near(21.0 * 21.0, 1e-10)
}

test "the peak is the largest of many samples" (
  start: Small,
  rise: Small,
  heights: (Small, Small, Small),
) {
  // The curve has these heights at its start, middle and end.
  (first, middle, last) = (F64(heights.0), F64(heights.1), F64(heights.2))
  linear = 4.0 * middle - 3.0 * first - last
  curve = Quadratic { constant: first, linear, square: last - first - linear }

  var sampled = 0.0
  for n in 0..=2000 {
    s = F64(n) / 2000.0
    sampled = max(sampled, (F64(start) + F64(rise) * s).powi(2) + curve.at(s).powi(2))
  }

  peak = largest_sum_of_squares(F64(start), F64(rise), curve)
  expect sampled - 1e-10 <= peak <= sampled * 1.00001
}
