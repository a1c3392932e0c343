import ../testing/samples { wild }

fn Globe.is_ripe(self) -> Bool {
  var next_id: Size = 1000
  @release(edit next_id) is not none
}

// Tends her until she's ready to open, and returns how many seconds that took.
fn Globe.tend(edit self, light: Percent, water: Percent) -> Int {
  for moment in 0..3000 {
    if @is_ripe() { return moment / 10 }
    @live_a_moment(light, water)
  }

  panic("she didn't open within five minutes")
}

fn Globe.first_daughter(self, edit next_id: Size) -> Globe {
  (@release(edit next_id) else panic("she isn't ready to open"))[0]
}

test "a wild swimmer holds daughters, who hold granddaughters" {
  mother = wild(buds: 34, size: 40)
  expect (mother.bud_count(), mother.cell_count(), mother.power()) == (5, 2200, 10)
  expect mother.young.map(daughter => daughter.young.size) == [5, 5, 5, 5, 5]
  expect mother.room() == 1_144_000
  expect mother.brood_bulk() == 5 * (1_144_000 / 14)
}

test "bright, lean water makes the mother strong and does little for the others" {
  var mother = wild()
  _ = mother.tend(light: 90, water: 30)
  expect mother.power() == 100
  expect mother.young.all(daughter => daughter.cell_count() < 1600)
  expect mother.young[0].young.all(granddaughter => granddaughter.bud_count() == 3)
}

test "bright, rich water makes the daughters large and does little for the others" {
  var mother = wild()
  _ = mother.tend(light: 90, water: 100)
  expect mother.power() == 10
  expect mother.young.all(daughter => daughter.cell_count() > 3000)
  expect mother.young[0].young.all(granddaughter => granddaughter.bud_count() == 3)
}

test "dim, rich water gives the granddaughters buds and does little for the others" {
  var mother = wild()
  _ = mother.tend(light: 10, water: 100)
  expect mother.power() == 10
  expect mother.young.all(daughter => daughter.cell_count() < 1600)
  expect mother.young[0].young.all(granddaughter => granddaughter.bud_count() >= 7)
}

test "three different afternoons add up in one globe" {
  var next_id: Size = 1000
  var globe = wild()
  _ = globe.tend(light: 10, water: 100)
  globe = globe.first_daughter(edit next_id)
  _ = globe.tend(light: 90, water: 100)
  globe = globe.first_daughter(edit next_id)
  _ = globe.tend(light: 90, water: 30)
  expect globe.young.size >= 7 and globe.cell_count() > 3000 and globe.power() > 90
}

test "food reaches each generation a moment after the one outside it" {
  var mother = wild()
  for reached in 1..=3 {
    mother.live_a_moment(50, 100)
    line = [mother, mother.young[0], mother.young[0].young[0]]
    expect line.map(globe => globe.larder > 0) == [true, reached >= 2, reached >= 3]
  }
}

test "in the largest family, everyone gets the same light, and as much food as her sisters" {
  var mother = wild(buds: 100)
  for _ in 0..200 { mother.live_a_moment(70, 100) }
  granddaughters = mother.young.flat_map(daughter => daughter.young)
  expect (mother.young.size, granddaughters.size) == (8, 64)
  for generation in [mother.young, granddaughters] {
    expect generation.all(it => it.larder == generation[0].larder and it.food() == 100)
    expect generation.all(it => it.trait_of(it.stage).usual_care()?.light == 70)
  }
}

test "sisters who had the same care differ, but only a little" {
  var mother = wild(buds: 100)
  for _ in 0..200 { mother.live_a_moment(70, 100) }
  sizes = mother.young.map(daughter => daughter.size.growth).sorted()
  expect Set.of(sizes).size == 8 and sizes[7] * 85 <= sizes[0] * 116

  // The more cells she has, the faster she swells.
  expect mother.young.sorted_by(it => it.bulk) == mother.young.sorted_by(it => it.size.growth)
}

test "a mother who's never fed never opens, however bright it is" {
  var mother = wild()
  for _ in 0..2000 { mother.live_a_moment(100, 0) }
  expect mother.brood_bulk() == wild().brood_bulk()
  expect not mother.is_ripe()
}

test "daughters who exactly fill the room stay, and one more unit frees them" {
  var mother = wild(buds: 34, size: 0)
  for edit daughter in mother.young { daughter.bulk = 104_000 }
  expect mother.room() == 520_000 and not mother.is_ripe()
  mother.young[4].bulk += 1
  expect mother.is_ripe()
}

// A wild mother has her own pace. It takes two more generations for one kind of care to decide both
// the size of a brood and the food that it starts with.
test "an afternoon lasts from 30 to 70 seconds, in any water that the pond can have" {
  var next_id: Size = 1000, mother = wild(each(0, 100), each(0, 100))
  (light, water) = (each(0, 100), each(30, 100))
  for _ in 0..4 {
    expect 30 <= mother.tend(light, water) < 70
    mother = mother.first_daughter(edit next_id)
  }
}
