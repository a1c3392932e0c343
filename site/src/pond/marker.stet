// Where the lamp's marker goes on the picture. Positions here are in pixels.
import page { Rect }
import ./camera { Viewport }
import ./geometry { Vector }

// The marker's middle keeps this far from the picture's edges, and from whatever lies over it.
const clearance = 20.0

// The nearest point to the lamp that's in plain sight, on the lamp's side of the middle.
pub fn place(port: Viewport, lamp: Vector, covers: [Rect]) -> Vector {
  inside = within(port, lamp)

  // The nearest clear point is level with that one, or at a cover's edge, in each direction.
  xs = [inside.x] + covers.flat_map(it => [it.x - clearance, it.x + it.width + clearance])
  ys = [inside.y] + covers.flat_map(it => [it.y - clearance, it.y + it.height + clearance])
  clear = xs.flat_map(x => ys.map(y => within(port, Vector { x, y }))).filter(point => {
    is_same_side(point - port.middle(), lamp - port.middle())
      and not covers.any(cover => is_too_near(cover, point))
  })

  clear.min_by(point => point.distance_to(inside)) else inside
}

fn within(port: Viewport, point: Vector) -> Vector {
  Vector {
    x: min(max(point.x, clearance), port.width - clearance),
    y: min(max(point.y, clearance), port.height - clearance),
  }
}

fn is_same_side(one: Vector, other: Vector) -> Bool { one.x * other.x + one.y * other.y >= 0.0 }

fn is_too_near(cover: Rect, point: Vector) -> Bool {
  cover.x - clearance < point.x < cover.x + cover.width + clearance
    and cover.y - clearance < point.y < cover.y + cover.height + clearance
}
