fn Camera.settle(edit self, pond: Pond) {
  for _ in 0..100 { @glide(pond, 0.1) }
}

test "the camera settles on the globe at its depth" {
  pond = Pond()
  var camera = Camera(pond)
  level = each(0..=3)
  camera.go_to(F64(level))
  camera.settle(pond)
  expect camera.level() == level
  expect camera.shot.center.distance_to(shots(pond)[level].center) < 0.001
  expect camera.shot.radius.is_near(shots(pond)[level].radius, 0.001)
}

test "the granddaughter stays in view all the way down to her" {
  pond = Pond()
  expect shot_at(pond, F64(each(0..=30)) / 10.0).has(shots(pond)[3].center)
}

test "the view doesn't jump when another family is chosen" {
  var pond = Pond()
  var camera = Camera(pond)
  camera.settle(pond)
  before = camera.shot
  _ = pond.follow(pond.swimmers[3].globe.id)
  camera.glide(pond, 0.001)
  expect camera.shot.center.distance_to(before.center) < 5.0
  camera.settle(pond)
  expect camera.shot.center.distance_to(Vector { x: 380.0, y: 420.0 }) < 0.001
}

test "an opening brings the camera out with an unborn globe, and no further" {
  var camera = Camera(Pond())
  (before, after) = each((0, 0), (1, 1), (2, 1), (3, 2))
  camera.go_to(F64(before))
  camera.move_out_a_generation()
  expect camera.level() == after
}

test "a viewport fits its shot to the shorter side, and maps points both ways" {
  port = Viewport {
    shot: Circle { center: Vector { x: 10.0 }, radius: 100.0 },
    width: 600.0,
    height: 400.0,
  }

  expect port.to_pixels(Vector { x: 60.0, y: -100.0 }) == Vector { x: 400.0, y: 0.0 }
  expect port.to_drop(Vector { x: 400.0, y: 0.0 }) == Vector { x: 60.0, y: -100.0 }
  expect port.shows(Circle { center: Vector { x: -5.0 }, radius: 10.0 })
  expect not port.shows(Circle { center: Vector { x: -15.0 }, radius: 10.0 })
}

test "all of a newborn's sisters are in view as they roll out" {
  var pond = Pond()
  var camera = Camera(pond)
  while pond.followed().generation == 1 or pond.followed().age < 1.0 {
    pond.advance(0.1)
    camera.glide(pond, 0.1)
  }

  expect pond.swimmers.count(it => it.mother_id == 0 and camera.shot.has(it.position)) == 5
}
