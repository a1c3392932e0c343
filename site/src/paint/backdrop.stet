// The water behind the globes: the drop itself, the lamp's glow, and what floats there.
import browser
import math { tau }
import ../pond/geometry { Circle, Vector, ease, scatter, toward }
import ../pond/water { Pinch, Water, drop_radius, lamp_reach }
import ./brush { Brush, Tint, amber, lamplight }

const teal = Tint(6, 74, 96)
const lit_water = Tint(40, 190, 170)
const broth = Tint(190, 170, 0)
const foam = Tint(170, 230, 226)

pub fn paint_water(brush: Brush, water: Water) {
  brush.pen.fill_style = "#030b0e"
  brush.pen.fill_rect(0, 0, brush.port.width, brush.port.height)
  drop = brush.port.project(Circle { center: Vector {}, radius: drop_radius })
  brush.glow(drop, teal, [(0.0, 0.2), (0.8, 0.2), (0.96, 0.34), (1.0, 0.7)])
  brush.trace(drop)
  brush.stroke(foam.at(0.4), 1.5)
  brush.pen.global_composite_operation = :lighter
  paint_lamp(brush, water)
  paint_motes(brush)
  for pinch in water.pinches { paint_pinch(brush, pinch) }
  brush.pen.global_composite_operation = :source_over
}

fn paint_lamp(brush: Brush, water: Water) {
  glare = F64(water.brightness) / 100.0
  pool = brush.port.project(Circle { center: water.lamp, radius: lamp_reach * 1.6 })
  brush.glow(pool, lit_water, [
    (0.0, 0.09 * glare),
    (0.4, 0.07 * glare),
    (0.7, 0.025 * glare),
    (1.0, 0.0),
  ])
  brush.glow(Circle { ..pool, radius: min(pool.radius * 0.5, 260.0) }, lamplight, [
    (0.0, 0.85 * glare),
    (0.12, 0.4 * glare),
    (0.4, 0.08 * glare),
    (1.0, 0.0),
  ])
}

// Dust hangs still in the water, which shows that a globe is moving while the camera follows her.
fn paint_motes(brush: Brush) {
  var dots = List<Circle>()
  for i in 0..700 {
    home = toward(scatter(i, 1) * tau) * (scatter(i, 2).sqrt() * drop_radius * 0.98)
    sway = toward(brush.seconds * 0.2 + F64(i)) * 6.0
    mote = brush.port.project(Circle { center: home + sway, radius: 0.3 + scatter(i, 3).powi(3) })
    if brush.port.shows(mote) {
      dots.push(Circle { ..mote, radius: mote.radius.clamp(0.4, 4.0) })
    }
  }

  brush.fill(dots, foam.at(0.22))
}

fn paint_pinch(brush: Brush, pinch: Pinch) {
  cloud = brush.port.project(pinch.cloud())
  potency = pinch.potency()
  brush.glow(cloud, broth, [(0.0, 0.06 * potency), (0.55, 0.045 * potency), (1.0, 0.0)])

  // The grains burst from one point, and no two pinches scatter alike.
  seed = (pinch.position.x + pinch.position.y).to_int_clamped(-2000, 2000)
  burst = 1.0 - (-2.5 * pinch.age).exp()
  var dots = List<Circle>()
  for i in 0..260 {
    swirl = pinch.age * 0.04 * (scatter(i, 6) - 0.5)
    distance = scatter(i + seed, 5).pow(0.75) * cloud.radius * 0.85 * burst
    at = cloud.center + toward(scatter(i + seed, 4) * tau + swirl) * distance
    size = (brush.port.scale() * (0.6 + scatter(i, 7))).clamp(0.9, 3.2)
    grain = Circle { center: at, radius: size }
    if brush.port.shows(grain) { dots.push(grain) }
  }

  brush.fill(dots, amber.at(0.75 * potency))
}
