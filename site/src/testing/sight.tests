// What the page tests see in the picture. All of it is read from the pixels that were painted.
import math { tau }
import test_tabs { BoundingBox, BrowserTab, TestColor, css }
import ../pond/geometry { Circle, Vector, toward }
import ../pond/swimmer { Swimmer }

// At 1280 by 800, this is the middle of the picture.
pub const middle = Vector { x: 448.0, y: 400.0 }

// Where a swimmer is in a picture of the whole drop.
pub fn in_whole_drop(swimmer: Swimmer) -> Circle {
  scale = middle.y / 1040.0
  Circle { center: middle + swimmer.position * scale, radius: swimmer.circle().radius * scale }
}

// Positions here are from the canvas's top left corner.
pub fn color(tab: BrowserTab, at: Vector) -> TestColor {
  tab.color_at(css(".eyepiece canvas"), at.x, at.y)
}

// The water and a swimmer's fringe are bluer than this, and the lamp is redder.
fn is_green(shade: TestColor) -> Bool { shade.g - shade.b >= 14 and shade.g > shade.r }

// The wall of the globe that the camera is on, found from above her and from below.
pub fn wall_in_view(tab: BrowserTab) -> Circle {
  picture = tab.bounding_box(css(".eyepiece canvas"))
  x = picture.width / 2.0
  var top = 0.0, bottom = picture.height - 1.0
  while top < bottom and not is_green(color(tab, Vector { x, y: top })) { top += 1.0 }
  while top < bottom and not is_green(color(tab, Vector { x, y: bottom })) { bottom -= 1.0 }
  Circle { center: Vector { x, y: (top + bottom) / 2.0 }, radius: (bottom - top) / 2.0 }
}

// The middle of each of the young that are painted inside a wall, clockwise.
pub fn young_in(tab: BrowserTab, wall: Circle) -> List<Vector> {
  bare = greenness(tab, List.filled_by(9, i => wall.center + toward(F64(i)) * (wall.radius * 0.1)))
  patches(wall, spoke => greenness(tab, spoke) > bare + 8)
}

// Each wall that the eye looks through adds to this, and the lamp's gleam adds nothing. The median
// leaves out cells and crumbs, and a bud counts as more than any wall.
fn greenness(tab: BrowserTab, points: [Vector]) -> Int {
  shades = points.map(point => color(tab, point))
  amounts = shades.map(shade => if is_rosy(shade) { 255 } else { shade.g - shade.b - shade.r / 4 })
  amounts.sorted()[points.size / 2]
}

fn is_rosy(shade: TestColor) -> Bool { shade.r > shade.g and shade.b > shade.g - 30 }

// Goes round the ring where a globe keeps her young, and finds the middle of each stretch of it
// whose spokes cross one.
pub fn patches(wall: Circle, has_young: fn([Vector]) -> Bool) -> List<Vector> {
  steps = 72
  hits = List.filled_by(steps, i => {
    way = toward(tau * F64(i) / F64(steps)) * wall.radius
    has_young(List.filled_by(7, j => wall.center + way * (0.57 + 0.02 * F64(j))))
  })

  var middles = List<Vector>()
  for first in 0..steps {
    if not hits[first] or hits[(first + steps - 1) % steps] { continue }
    var last = first
    while hits[(last + 1) % steps] { last += 1 }

    // Even one of eight takes up a twentieth of the ring.
    if last - first < 2 { continue }
    middles.push(
      wall.center + toward(tau * F64(first + last) / F64(2 * steps)) * (wall.radius * 0.63)
    )
  }

  middles
}

// The lamp's marker with its rays, if its disk shows within 160 pixels of this point. The lamp's
// own glow is as pale, so what's painted behind a control isn't looked at.
pub fn marker_near(tab: BrowserTab, point: Vector) -> Circle? {
  clearing = clearing_of(tab)
  nearby = grid(point, 20, 8.0)
    .filter(center => clearing.has(Circle { center, radius: 9.0 }))
    .sorted_by(it => it.distance_to(point).to_int_clamped(0, 1000))
  var center = try nearby.first_where(it => grid(it, 1, 1.0).all(spot => is_lamplit(tab, spot)))
  for _ in 0..2 {
    var total = Vector {}
    disk = grid(center, 4, 2.0).filter(spot => is_lamplit(tab, spot))
    for spot in disk { total += spot }
    center = total / F64(disk.size)
  }

  Circle { center, radius: 14.0 }
}

// A square of points that reaches this many steps from its middle.
fn grid(center: Vector, steps: Int, pitch: F64) -> List<Vector> {
  side = 2 * steps + 1
  List.filled_by(side * side, i => {
    center + Vector { x: F64(i % side - steps), y: F64(i / side - steps) } * pitch
  })
}

fn is_lamplit(tab: BrowserTab, at: Vector) -> Bool {
  shade = color(tab, at)
  shade.r >= 175 and 120 <= shade.b <= 200 and (shade.r - shade.g).abs() < 25
}

// Whether all of a circle is in the picture, with no control or notice over it.
pub fn is_in_sight(tab: BrowserTab, circle: Circle) -> Bool { clearing_of(tab).has(circle) }

data Clearing { picture: BoundingBox, covers: List<BoundingBox> }

fn clearing_of(tab: BrowserTab) -> Clearing {
  Clearing {
    picture: tab.bounding_box(css(".eyepiece canvas")),
    covers: tab.bounding_boxes(css(".trail, .suggestion, .dock, .toast, .bench")),
  }
}

fn Clearing.has(self, circle: Circle) -> Bool {
  (center, radius) = (circle.center, circle.radius)
  in_window = Circle { center: center + Vector { x: @picture.x, y: @picture.y }, radius }
  radius <= center.x <= @picture.width - radius
    and radius <= center.y <= @picture.height - radius
    and not @covers.any(box => touches(box, in_window))
}

fn touches(box: BoundingBox, circle: Circle) -> Bool {
  circle.has(Vector {
    x: circle.center.x.clamp(box.x, box.x + box.width),
    y: circle.center.y.clamp(box.y, box.y + box.height),
  })
}
