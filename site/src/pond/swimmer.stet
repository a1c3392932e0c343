// A globe that has been born, and how she moves.
import json { Json }
import math { pi, tau }
import ../life/globe { Globe }
import ./anatomy
import ./geometry { Circle, Vector, ease, mix, scatter, toward }
import ./water { Water, drop_radius }

// A newborn rolls clear of her mother, and then takes on water until she's her full size.
const rolling_seconds = 1.5
const unfolding_seconds = 6.0

pub type FreeGlobe = Globe where it.stage == :swimmer

pub data Swimmer {
  globe: FreeGlobe,
  // A wild swimmer's mother isn't known.
  mother_id: Size? = none,
  generation: Size = 1,
  position: Vector,
  heading: F64,
  // How far she has turned about the axis that she swims along.
  roll: F64 = 0.0,
  age: F64 = 0.0,
  birth_radius: F64 = 0.0,
  // One who has been put back from a jar never swims off. Her daughters don't inherit that.
  was_put_back: Bool = false,
}

pub Swimmer is Json

pub fn Swimmer.wild(take globe: FreeGlobe, position: Vector) -> Swimmer {
  heading = scatter(globe.seed(), 2) * tau
  Swimmer { globe, position, heading, age: rolling_seconds + unfolding_seconds }
}

// Any other came out of a mother, in this drop or an earlier one.
pub fn Swimmer.is_wild(self) -> Bool { @mother_id is none }

// Wild ones all count as sisters, from whichever drop.
pub fn Swimmer.is_sister_of(self, other: Swimmer) -> Bool { @mother_id == other.mother_id }

// The swimmer that her daughter at `index` becomes. She starts where she lay, facing outward.
pub fn Swimmer.bear(self, take globe: FreeGlobe, index: Int, seconds: F64) -> Swimmer {
  cradle = anatomy.child_circle(@globe, @circle(), index, seconds)
  Swimmer {
    globe,
    mother_id: @globe.id,
    generation: @generation + 1,
    position: cradle.center,
    heading: (cradle.center - @position).angle(),
    birth_radius: cradle.radius,
  }
}

pub fn Swimmer.circle(self) -> Circle {
  unfolded = ease((@age - rolling_seconds) / unfolding_seconds)
  Circle {
    center: @position,
    radius: mix(@birth_radius, anatomy.unfolded_radius(@globe), unfolded),
  }
}

// A strong swimmer goes faster, turns more sharply and spins more quickly.
pub fn Swimmer.swim(edit self, water: Water, seconds: F64) {
  power = F64(@globe.power()) / 100.0
  to_lamp = water.lamp - @position
  if @age > rolling_seconds {
    @steer(to_lamp, F64(water.brightness) / 100.0, power, seconds)
  }

  // She eases off under a lit lamp, so that she basks there and doesn't overshoot.
  basking = ease(F64(water.brightness) / 10.0) * (1.0 - ease(to_lamp.length() / 420.0))
  stroke = (14.0 + 110.0 * power) * (1.0 - 0.85 * basking)
  birth_push = 55.0 * ease(@age / 0.6) * (1.0 - ease(@age / 5.0))
  @position += (toward(@heading) * (stroke + birth_push) + water.current_at(@position)) * seconds
  @roll += (0.18 + 0.5 * power) * seconds
  @age += seconds
}

// She turns toward the lamp, and the dimmer it is, the more she wanders.
fn Swimmer.steer(edit self, to_lamp: Vector, brightness: F64, power: F64, seconds: F64) {
  error = (to_lamp.angle() - @heading + pi).floor_mod(tau) - pi
  pull = error.clamp(-1.0, 1.0) * brightness.sqrt() * (0.45 + 0.9 * power)
  wander = 0.3 * (@age * 0.35 + scatter(@globe.seed(), 3) * tau).sin() * (1.0 - 0.7 * brightness)
  @heading = (@heading + (pull + wander) * seconds).floor_mod(tau)
}

pub fn Swimmer.keep_in_drop(edit self) {
  @position = @position.limited_to(drop_radius - @circle().radius)
}

// Globes that overlap slide softly apart.
pub fn jostle(edit swimmers: [Swimmer], seconds: F64) {
  circles = swimmers.map(swimmer => swimmer.circle())
  for i, one in circles {
    for j in 0..i {
      apart = one.center - circles[j].center
      overlap = one.radius + circles[j].radius + 14.0 - apart.length()
      if overlap <= 0.0 { continue }
      push = toward(apart.angle()) * (overlap * min(seconds * 4.0, 0.5))
      swimmers[i].position += push
      swimmers[j].position -= push
    }
  }
}
