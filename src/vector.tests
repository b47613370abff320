type Tenths = Int where -100 <= it <= 100

fn point(east: Tenths, north: Tenths) -> Vector {
  Vector { east: F64(east) / 10, north: F64(north) / 10 }
}

test "courses run clockwise from north" {
  expect (toward(0) - point(0, 10)).length() < 1e-12
  expect (toward(90) - point(10, 0)).length() < 1e-12
  expect (point(10, 0).angle_from(45) - 45).abs() < 1e-9
  expect (point(-10, 0).angle_from(0) + 90).abs() < 1e-9
}

test "the closest approach may be at either end, or between them" {
  expect closest_approach(point(0, 20), point(0, 50)) == 2
  expect closest_approach(point(0, 50), point(0, 20)) == 2
  expect closest_approach(point(5, 20), point(5, -20)) == 0.5
  expect closest_approach(point(30, 40), point(30, 40)) == 5
}

test "the closest approach agrees with a search in small steps" (
  from: (Tenths, Tenths),
  to: (Tenths, Tenths),
) {
  start = point(from.0, from.1)
  end = point(to.0, to.1)
  var least = start.length()
  for step in 1..=1000 {
    least = min(least, (start + (end - start) * F64(step) / 1000).length())
  }

  half_step = (end - start).length() / 2000
  expect least - half_step - 1e-9 <= closest_approach(start, end) <= least + 1e-9
}
