import math { tau }

fn is_clear(place: Vector, radius: F64, others: [Circle], gap: F64 = 0.0) -> Bool {
  place.length() + radius <= drop_radius
    and others.all(other => other.center.distance_to(place) >= other.radius + radius + gap)
}

test "she's right under a lamp that nobody is near, unless that would put her over the rim" {
  expect near(Vector { x: 300.0 }, 100.0, []) == Vector { x: 300.0 }
  expect near(Vector { y: 920.0 }, 150.0, []).distance_to(Vector { y: 850.0 }) < 0.01
}

test "she's beside a swimmer who's basking there" {
  lamp = Vector { x: each(0.0, -50.0) }
  place = near(lamp, 100.0, [Circle { center: Vector {}, radius: 120.0 }])
  expect place.distance_to(lamp).is_near(240.0 + lamp.x, 0.01)
}

// These leave a hole with a radius of 101 in the middle of the drop, and none larger.
fn all_but_full() -> List<Circle> {
  List.filled_by(24, i => Circle { center: toward(tau * F64(i) / 24.0) * 551.0, radius: 450.0 })
}

test "she finds the only gap that she fits, and with none she's under the lamp" {
  lamp = Vector { x: 900.0 }
  expect is_clear(near(lamp, 100.0, all_but_full()), 100.0, all_but_full())
  expect near(lamp, 102.0, all_but_full()).distance_to(Vector { x: 898.0 }) < 0.01
}

fn place_of(x: i8, y: i8) -> Vector { (Vector { x: F64(x), y: F64(y) } * 7.0).limited_to(920.0) }

test "no point of a grid is a better place" (
  lamp_at: (i8, i8),
  size: u8,
  crowd: List<(i8, i8, u8)>,
) {
  (lamp, radius) = (place_of(lamp_at.0, lamp_at.1), 20.0 + F64(size) / 2.0)
  others =
    crowd.map(((x, y, width)) => Circle { center: place_of(x, y), radius: 20.0 + F64(width) })
  place = near(lamp, radius, others)
  expect place.length() + radius <= drop_radius
  for i in 0..2500 {
    point = Vector { x: F64(i % 50 - 25), y: F64(i / 50 - 25) } * 40.0
    if is_clear(point, radius, others, gap: 0.1) { expect is_clear(place, radius, others) }
    if is_clear(point, radius, others, gap: 20.1) {
      expect place.distance_to(lamp) <= point.distance_to(lamp) + 0.1
    }
  }
}
