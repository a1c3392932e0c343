// What a tap on the picture means.
import ../life/globe { Globe }
import ./anatomy
import ./geometry { Circle, Vector }
import ./pond { Pond }

// The id of the globe at this point of the drop, when the camera is at `level`. A tap reaches only
// one generation inside the globe in view, since those further in are too small to aim at.
pub fn globe_at(pond: Pond, point: Vector, level: Int) -> Size? {
  swimmer = try pond.swimmers.first_where(swimmer => swimmer.circle().has(point))
  entered = pond.line()[..level].map(globe => globe.id)
  innermost(swimmer.globe, swimmer.circle(), point, entered, pond.seconds)
}

fn innermost(globe: Globe, wall: Circle, point: Vector, entered: [Size], seconds: F64) -> Size {
  if not entered.has(globe.id) { return globe.id }
  for i, child in globe.young {
    cradle = anatomy.child_circle(globe, wall, i, seconds)
    if cradle.has(point) { return innermost(child, cradle, point, entered, seconds) }
  }

  globe.id
}
