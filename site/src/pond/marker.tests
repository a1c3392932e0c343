import ./geometry { Circle }

const port = Viewport {
  shot: Circle { center: Vector {}, radius: 1.0 },
  width: 500.0,
  height: 400.0,
}

const trail = Rect { x: 100.0, y: 16.0, width: 300.0, height: 36.0 }
const notice = Rect { x: 16.0, y: 70.0, width: 200.0, height: 50.0 }
const hint = Rect { x: 130.0, y: 300.0, width: 240.0, height: 30.0 }
const dock = Rect { x: 10.0, y: 335.0, width: 480.0, height: 50.0 }

fn placed(x: F64, y: F64) -> Vector { place(port, Vector { x, y }, [trail, notice, hint, dock]) }

test "a lamp in plain sight has its marker where it is, even beside a control" {
  expect placed(250.0, 200.0) == Vector { x: 250.0, y: 200.0 }
  expect placed(450.0, 30.0) == Vector { x: 450.0, y: 30.0 }
}

test "any other has it at the nearest point that's clear" {
  expect placed(900.0, 200.0) == Vector { x: 480.0, y: 200.0 }
  expect placed(300.0, -900.0) == Vector { x: 300.0, y: 72.0 }
  expect placed(390.0, -900.0) == Vector { x: 420.0, y: 20.0 }
  expect placed(250.0, 900.0) == Vector { x: 250.0, y: 280.0 }
  expect placed(-900.0, 110.0) == Vector { x: 20.0, y: 140.0 }
}

type Pixel = Int where -600 <= it <= 1100

test "wherever the lamp is, its whole marker is in sight on its side" (x: Pixel, y: Pixel) {
  at = placed(F64(x), F64(y))
  rays = Rect { x: at.x - 14.0, y: at.y - 14.0, width: 28.0, height: 28.0 }
  expect 14.0 <= at.x <= 486.0 and 14.0 <= at.y <= 386.0
  expect not [trail, notice, hint, dock].any(cover => cover.overlaps(rays))
  expect (at.x - 250.0) * F64(x - 250) + (at.y - 200.0) * F64(y - 200) >= 0.0
}
