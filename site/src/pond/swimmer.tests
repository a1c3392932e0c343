import ../life/care { Percent }
import ../testing/samples { wild }

fn swimmer_at(x: F64, buds: Percent = 34, size: Percent = 40) -> Swimmer {
  Swimmer.wild(wild(buds, size), Vector { x })
}

fn Swimmer.swim_for(edit self, water: Water, seconds: Int) {
  for _ in 0..seconds * 10 {
    @swim(water, 0.1)
    @keep_in_drop()
  }
}

test "a swimmer finds the lamp, whichever way she was facing" {
  var swimmer = swimmer_at(-700.0)
  swimmer.heading = each(0.0, 1.6, 3.1, 4.7)
  swimmer.swim_for(Water(), 60)
  expect swimmer.position.length() < 100.0
}

test "a strong swimmer is at the lamp while a weak one is still on her way" {
  var weak = swimmer_at(-800.0), strong = swimmer_at(-800.0)
  for _ in 0..500 { strong.globe.live_a_moment(100, 30) }
  weak.swim_for(Water(), 12)
  strong.swim_for(Water(), 12)
  expect strong.position.length() < 200.0 and weak.position.length() > 500.0
}

test "in the dark she wanders, but stays in the drop" {
  var water = Water(), swimmer = swimmer_at(800.0)
  water.brightness = 0
  for _ in 0..100 {
    swimmer.swim_for(water, 2)
    expect swimmer.position.length() + swimmer.circle().radius < drop_radius + 0.001
  }
}

test "two globes in the very same place slide apart" {
  var pair = [swimmer_at(0.0), swimmer_at(0.0)]
  for _ in 0..30 { jostle(edit pair, 0.1) }
  expect pair[0].position.distance_to(pair[1].position) > 2.0 * pair[0].circle().radius
}

fn is_inside(inner: Circle, outer: Circle) -> Bool {
  inner.center.distance_to(outer.center) + inner.radius < outer.radius
}

test "every unborn globe lies within her parent, right up to the opening" {
  var mother = swimmer_at(300.0, each(0, 17, 34, 50, 67, 100), each(0, 100))
  while not mother.globe.is_outgrown() { mother.globe.live_a_moment(100, 100) }
  for i, daughter in mother.globe.young {
    wall = anatomy.child_circle(mother.globe, mother.circle(), i, 12.0)
    expect is_inside(wall, mother.circle())
    for j in 0..daughter.young.size {
      expect is_inside(anatomy.child_circle(daughter, wall, j, 12.0), wall)
    }
  }
}

fn are_apart(circles: [Circle]) -> Bool {
  circles.all(
    one => circles.count(other => one.center.distance_to(other.center) < one.radius + other.radius)
      == 1
  )
}

test "sisters start evenly spaced in their parent, and clear of each other" {
  mother = swimmer_at(0.0, each(0, 17, 34, 50, 67, 100))
  for parent in [mother.globe, mother.globe.young[0]] {
    circles =
      List.filled_by(parent.young.size, i => anatomy.child_circle(parent, mother.circle(), i, 12.0))
    expect are_apart(circles)
    gaps = List.filled_by(
      circles.size,
      i => circles[i].center.distance_to(circles[(i + 1) % circles.size].center),
    )
    expect gaps.all(gap => gap.is_near(gaps[0], 0.001))
  }
}

test "a newborn starts just as she lay in her mother, and unfolds to the size that she was given" {
  var mother = swimmer_at(300.0), next_id: Size = 100
  while not mother.globe.is_outgrown() { mother.globe.live_a_moment(100, 100) }
  freed = mother.globe.release(edit next_id) else panic("she didn't open")
  var newborn = mother.bear(freed[2], 2, 5.0)
  expect newborn.circle() == anatomy.child_circle(mother.globe, mother.circle(), 2, 5.0)
  newborn.swim_for(Water(), 8)
  expect newborn.circle().radius.is_near(2.4 * F64(freed[2].cell_count()).sqrt(), 0.001)
}

test "buds stay within their granddaughter as new ones sprout" {
  var mother = swimmer_at(0.0)
  wall = Circle { center: Vector {}, radius: 10.0 }
  while mother.globe.young[0].young[0].bud_count() < 8 {
    mother.globe.live_a_moment(0, 100)
    granddaughter = mother.globe.young[0].young[0]
    for i in 0..granddaughter.bud_count() {
      bud = anatomy.bud_circle(granddaughter, wall, i, 0.0)
      expect bud.radius > 0.3 and is_inside(bud, wall)
    }
  }
}

test "each daughter is drawn to her own bulk, and at the opening they cover 52% of their mother" {
  var mother = swimmer_at(0.0)
  while not mother.globe.is_outgrown() { mother.globe.live_a_moment(100, 100) }
  wall = Circle { center: Vector {}, radius: 1.0 }
  areas = List.filled_by(5, i => anatomy.child_circle(mother.globe, wall, i, 0.0).radius.powi(2))
  expect math.sum(areas).is_near(0.52, 0.003)
  for i, daughter in mother.globe.young {
    expect areas[i].is_near(F64(daughter.bulk) / 2_200_000.0, 0.000001)
  }
}
