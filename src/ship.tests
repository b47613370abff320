fn ship_on(course: Degrees) -> Ship {
  Ship { position: Vector { east: 1, north: 2 }, course, speed: 10, turn_rate: 30 }
}

test "a ship turns the shorter way, and no further than her turn rate" {
  expect ship_on(350).course_toward(10) == 10
  expect ship_on(350).course_toward(90) == 20
  expect ship_on(10).course_toward(270) == 340
  expect ship_on(10).course_toward(190) == 40
}

test "a ship at 20 knots runs a mile along her new course in a turn" {
  moved = ship_on(60).moved(Order { course: 120, speed: 20 })
  expect moved.course == 90
  expect (moved.position - Vector { east: 2, north: 2 }).length() < 1e-12
}

test "a stopped ship stays where she is" {
  expect ship_on(60).moved(Order { course: 70, speed: 0 }).position == ship_on(60).position
}
