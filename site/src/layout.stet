// What the picture needs to know of the page's layout, all of which site/layout.css decides.
import browser
import page { Rect }
import ./pond/camera { Viewport, usual_margin }
import ./pond/geometry { Circle }

fn box_of(selector: Str) -> Rect { page.rect(selector) else panic("the stage is always drawn") }

// The picture's size, and how much of it is clear of the controls.
pub fn viewport(shot: Circle) -> Viewport {
  (picture, clearing) = (box_of(".eyepiece canvas"), box_of(".clearing"))
  top = clearing.y - picture.y
  Viewport {
    shot,
    width: picture.width,
    height: picture.height,
    top,
    bottom: picture.height - clearing.height - top,
  }
}

// The controls and notices that lie over the picture, measured from its corner.
pub fn covers() -> List<Rect> {
  picture = box_of(".eyepiece canvas")
  [".trail", ".suggestion", ".dock", ".toasts:has(.toast)"]
    .filter_map(selector => page.rect(selector))
    .filter(box => box.overlaps(picture))
    .map(box => Rect { ..box, x: box.x - picture.x, y: box.y - picture.y })
}

// Only a layout that's short of room sets a margin of its own.
pub fn camera_margin() -> F64 {
  styles = window.get_computed_style(document.document_element)
  styles.get_property_value("--camera-margin").to_float() else usual_margin
}
