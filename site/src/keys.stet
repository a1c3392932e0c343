// The keyboard.
import browser
import widgets/shortcuts { Command }
import ./keeper/clock
import ./keeper/eyepiece
import ./keeper/shelving
import ./keeper/tending
import ./keeper/tools
import ./pond/geometry { Vector }

pub type Order =
  | lamp(x: F64, y: F64)
  | dimmer(Int)
  | zoom(Int)
  | feed
  | rinse
  | keep
  | pause
  | hurry

const keep_key = "j"

pub const commands: List<Command<Order>> = [
  Command { id: :lamp(-1.0, 0.0), label: "Lamp left", keys: "left" },
  Command { id: :lamp(1.0, 0.0), label: "Lamp right", keys: "right" },
  Command { id: :lamp(0.0, -1.0), label: "Lamp up", keys: "up" },
  Command { id: :lamp(0.0, 1.0), label: "Lamp down", keys: "down" },
  Command { id: :dimmer(-10), label: "Dimmer", keys: "d" },
  Command { id: :dimmer(10), label: "Brighter", keys: "b" },
  Command { id: :feed, label: "Add nutrients", keys: "n" },
  Command { id: :rinse, label: "Rinse", keys: "r" },
  Command { id: :keep, label: "Keep in a jar", keys: keep_key },
  Command { id: :zoom(1), label: "Zoom in", keys: "i" },
  Command { id: :zoom(-1), label: "Zoom out", keys: "o" },
  Command { id: :pause, label: "Pause or resume", keys: "p" },
  Command { id: :hurry, label: "Hurry", keys: "h" },
]

const lamp_step = 40.0

var listener = shortcuts.Listener()

pub fn press(event: KeyEvent) {
  // The tabs and the tree have keys of their own, and mark those that they've used.
  if browser.event_of(event.handle)?.default_prevented == true { return }
  order = @listener.press(event, commands) else return
  match order {
    :lamp(x, y) => tools.move_lamp(tending.pond.water.lamp + Vector { x, y } * lamp_step)
    :dimmer(change) => tools.set_brightness(tending.pond.water.brightness + change)
    :zoom(change) => eyepiece.zoom_to(eyepiece.camera.level() + change)
    :feed => tools.feed_followed()
    :rinse => tools.rinse()
    :keep => keep(event)
    :pause => tending.toggle_pause()
    :hurry => clock.toggle_hurry()
  }
}

// The tree takes every letter as the start of a name, but it's also where a keeper chooses whom to
// keep.
pub fn press_in_tree(event: KeyEvent) {
  if shortcuts.keys_of(event) != keep_key { return }
  event.prevent_default()
  keep(event)
}

// A key that's held down would fill the shelf.
fn keep(event: KeyEvent) {
  if not event.repeat { shelving.keep_followed() }
}
