// The lamp, the nutrients, and choosing whom to follow.
import ../pond/geometry { Vector }
import ../pond/water { Water }
import ./eyepiece
import ./tending

fn change_water(change: fn(edit Water)) { tending.adjust(stock => stock.change_water(change)) }

pub fn set_brightness(brightness: Int) {
  change_water(water => water.brightness = brightness.clamp(0, 100))
}

pub fn feed_at(point: Vector) { change_water(water => water.add_pinch(point)) }
pub fn feed_followed() { feed_at(tending.pond.followed().position) }
pub fn rinse() { change_water(water => water.rinse()) }
pub fn move_lamp(to: Vector) { change_water(water => water.move_lamp(to)) }

pub fn look_at(id: Size) {
  tending.adjust(stock => {
    if stock.follow(id) is some(place) { eyepiece.zoom_to(place + 1) }
  })
}
