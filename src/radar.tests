import ./samples { finest }

// What a ship on `course` sees of a target at a true bearing and a range in miles.
fn seen(course: Degrees, bearing: F64, miles: F64, resolution: Resolution) -> Contact {
  own = Ship { position: Vector { east: 3, north: -4 }, course, speed: 10, turn_rate: 30 }
  direction = Vector { east: bearing.to_radians().sin(), north: bearing.to_radians().cos() }
  observe(own, own.position + direction * miles, resolution)
}

test "a bearing is measured clockwise from the bow" {
  expect seen(0, 45, 5.84, finest).text() == "range 5.8 nm, bearing 045 relative"
  expect seen(90, 45, 5.86, finest).text() == "range 5.9 nm, bearing 315 relative"
  expect seen(350, 170, 12, finest) == Contact { range: 120, bearing: 180 }
}

test "a bearing just to port of the bow is 000, and never 360" {
  expect seen(0, 359.7, 2, finest).bearing == 0
  expect seen(0, 356, 2, Resolution { cables: 1, degrees: 10 }).bearing == 0
}

test "a coarse radar rounds to its nearest step" {
  coarse = Resolution { cables: 5, degrees: 5 }
  expect seen(1, 88.6, 3.26, coarse) == Contact { range: 35, bearing: 90 }
  expect seen(1, 88.4, 3.24, coarse) == Contact { range: 30, bearing: 85 }
}

test "a target in the same place has no range" { expect seen(77, 0, 0, finest).range == 0 }

test "a report is within half a step of the truth" (
  course: Degrees,
  bearing: Degrees,
  hundredths: u16,
  resolution: Resolution,
) {
  miles = F64(hundredths) / 100 + 0.01
  contact = seen(course, F64(bearing) + 0.3, miles, resolution)
  expect (F64(contact.range) - miles * 10).abs() <= F64(resolution.cables) / 2 + 1e-6

  error = (F64((contact.bearing + course - bearing).floor_mod(360)) - 0.3).abs()
  expect min(error, 360 - error) <= F64(resolution.degrees) / 2 + 1e-6
}

test "an exact half rounds up in range, and away from the bow in bearing, on any heading" {
  coarse = Resolution { cables: 2, degrees: 10 }
  for course in 0..360 {
    expect seen(course, F64(course + 85), 2.3, coarse) == Contact { range: 24, bearing: 90 }
    expect seen(course, F64(course + 275), 1.1, coarse) == Contact { range: 12, bearing: 270 }
  }
}
