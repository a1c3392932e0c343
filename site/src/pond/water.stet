// The drop of water, with the two things that the keeper controls: the lamp and the nutrients.
import json { Json }
import ../life/care { Percent }
import ./geometry { Circle, Vector, ease }

pub const drop_radius = 1000.0

// The light is half as strong at this distance from the lamp.
pub const lamp_reach = 520.0

// Plain pond water is this rich, which is enough to live on.
pub const plain_richness = 30

pub const pinch_seconds = 26.0
pub const most_pinches = 8

pub data Pinch { position: Vector, age: F64 = 0.0 }
pub Pinch is Json

// A pinch spreads quickly at first, and thins out toward the end.
pub fn Pinch.cloud(self) -> Circle {
  Circle { center: @position, radius: 620.0 - 420.0 / (1.0 + max(@age, 0.0) * 1.2) }
}

pub fn Pinch.potency(self) -> F64 { ease((pinch_seconds - @age) / 12.0) }

pub type Water {
  pub readonly lamp: Vector = Vector {},
  pub brightness: Percent = 90,
  pub readonly pinches: List<Pinch> = [],
}

pub Water is Json

pub fn Water.new() -> Water { Water {} }

pub fn Water.move_lamp(edit self, to: Vector) { @lamp = to.limited_to(drop_radius * 0.92) }

pub fn Water.add_pinch(edit self, at: Vector) {
  if @pinches.size >= most_pinches { _ = @pinches.remove(0) }
  @pinches.push(Pinch { position: at.limited_to(drop_radius * 0.92) })
}

pub fn Water.rinse(edit self) { @pinches.clear() }

pub fn Water.dissolve(edit self, seconds: F64) {
  for edit pinch in @pinches { pinch.age += seconds }
  @pinches.retain(pinch => pinch.age < pinch_seconds)
}

pub fn Water.light_at(self, point: Vector) -> Percent {
  reaches = point.distance_to(@lamp) / lamp_reach
  (F64(@brightness) / (1.0 + reaches.powi(4))).round().to_int_clamped(0, 100)
}

pub fn Water.is_in_shade(self, point: Vector) -> Bool { point.distance_to(@lamp) > lamp_reach }

// The lamp's warmth turns the water slowly round it, so a crowd that has gathered there keeps
// moving.
pub fn Water.current_at(self, point: Vector) -> Vector {
  away = point - @lamp
  warmth = F64(@brightness) / 100.0 * (1.0 - ease(away.length() / 800.0))
  Vector { x: -away.y, y: away.x } * (0.1 * warmth)
}

pub fn Water.richness_at(self, point: Vector) -> Percent {
  var richness = F64(plain_richness)
  for pinch in @pinches {
    cloud = pinch.cloud()
    depth = 1.0 - point.distance_to(cloud.center) / cloud.radius
    richness += 60.0 * pinch.potency() * ease(depth * 2.2)
  }

  richness.round().to_int_clamped(0, 100)
}
