// The middle of the first granddaughter inside one of a swimmer's daughters.
fn granddaughter_point(pond: Pond, swimmer: Int, daughter: Int) -> Vector {
  mother = pond.swimmers[swimmer]
  wall = anatomy.child_circle(mother.globe, mother.circle(), daughter, 0.0)
  anatomy.child_circle(mother.globe.young[daughter], wall, 0, 0.0).center
}

test "taps on one spot go in by one generation at a time" {
  pond = Pond()
  point = granddaughter_point(pond, 0, 0)
  expect [0, 1, 2, 3].map(level => globe_at(pond, point, level) else 999) == [0, 1, 6, 6]
}

test "a tap on a sister or a neighbor picks her, and not what's inside her" {
  pond = Pond()
  expect globe_at(pond, granddaughter_point(pond, 0, 2), 2) == 3
  expect globe_at(pond, granddaughter_point(pond, 1, 0), 2) == pond.swimmers[1].globe.id
}

test "a tap between her daughters picks the mother, and one on open water picks nobody" {
  pond = Pond()
  expect globe_at(pond, pond.followed().position, 2) == 0
  expect globe_at(pond, Vector { y: 800.0 }, 0) is none
}
