// Where a swimmer appears when she's put back in the drop.
import ./geometry { Circle, Vector, toward }
import ./water { drop_radius }

// This much water round her keeps her fringe clear of the others.
const elbow_room = 20.0

// A place that's worked out to touch a wall keeps this far off it, so that rounding can't matter.
const hair = 0.001

// The nearest place to the lamp where she's inside the rim and clear of the others. If there's no
// such place, she's only inside the rim.
pub fn near(lamp: Vector, radius: F64, others: [Circle]) -> Vector {
  rim = Circle { center: Vector {}, radius: drop_radius - radius - hair }
  nearest_clear(lamp, rim, widened(others, radius + elbow_room))
    else nearest_clear(lamp, rim, widened(others, radius))
    else lamp.limited_to(rim.radius)
}

fn widened(circles: [Circle], by: F64) -> List<Circle> {
  circles.map(circle => Circle { ..circle, radius: circle.radius + by })
}

// That's the lamp's own place, the point of one edge that faces it, or a corner between two edges.
fn nearest_clear(lamp: Vector, rim: Circle, taken: [Circle]) -> Vector? {
  edges = widened(taken, hair) + [rim]
  var places: List<Vector> = [lamp]
  for i, edge in edges {
    places.push(edge.center + toward((lamp - edge.center).angle()) * edge.radius)
    for other in edges[..i] { places.append(crossings(edge, other)) }
  }

  places
    .filter(place => place.length() < rim.radius + hair and not taken.any(it => it.has(place)))
    .min_by(place => place.distance_to(lamp))
}

fn crossings(one: Circle, other: Circle) -> List<Vector> {
  apart = other.center - one.center
  distance = apart.length()
  if not ((one.radius - other.radius).abs() < distance < one.radius + other.radius) { return [] }
  along = (distance * distance + one.radius.powi(2) - other.radius.powi(2)) / (2.0 * distance)
  turn = (along / one.radius).clamp(-1.0, 1.0).acos()
  [-turn, turn].map(side => one.center + toward(apart.angle() + side) * one.radius)
}
