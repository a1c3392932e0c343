const middle = Vector {}

test "the light falls to half at the lamp's reach, and follows the dimmer" {
  var water = Water()
  water.brightness = 80
  water.move_lamp(Vector { x: 100.0 })
  expect water.light_at(Vector { x: 100.0 }) == 80
  expect water.light_at(Vector { x: 100.0, y: 520.0 }) == 40
  expect water.light_at(Vector { x: -940.0 }) == 5
  water.brightness = 0
  expect water.light_at(Vector { x: 100.0 }) == 0
}

test "the lamp can't be moved out of the drop" {
  var water = Water()
  water.move_lamp(Vector { x: 3000.0, y: -4000.0 })
  expect water.lamp.distance_to(Vector { x: 552.0, y: -736.0 }) < 0.001
}

test "a pinch enriches the water near it, spreads, and is gone in the end" {
  var water = Water()
  water.add_pinch(middle)
  expect water.richness_at(middle) == 90
  expect water.richness_at(Vector { x: 300.0 }) == 30
  water.dissolve(10.0)
  expect water.richness_at(Vector { x: 300.0 }) == 90
  expect water.richness_at(Vector { x: 700.0 }) == 30
  water.dissolve(10.0)
  expect water.richness_at(middle) == 60
  water.dissolve(6.0)
  expect water.pinches.is_empty() and water.richness_at(middle) == 30
}

test "a new pinch replaces the oldest once there are eight, and a rinse removes them all" {
  var water = Water()
  for x in 0..10 { water.add_pinch(Vector { x: F64(x) }) }
  expect water.pinches.map(pinch => pinch.position.x) == [2.0, 3.0, 4.0, 5.0, 6.0, 7.0, 8.0, 9.0]
  expect water.richness_at(middle) == 100
  water.rinse()
  expect water.richness_at(middle) == 30
}

test "the water turns round a lit lamp, and is still far from it or in the dark" {
  var water = Water()
  current = water.current_at(Vector { x: 400.0 })
  expect current.x == 0.0 and current.y.is_near(18.0, 0.001)
  expect water.current_at(Vector { x: 800.0 }).length() == 0.0
  water.brightness = 0
  expect water.current_at(Vector { x: 400.0 }).length() == 0.0
}
