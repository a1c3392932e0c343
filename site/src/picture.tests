// The picture is true to the family. These tests go by the pixels that the page paints.
import math { tau }
import test_tabs { BrowserTab, css, role, wait }
import ./life/globe { Globe, growth_per_bud }
import ./pond/geometry { Circle, Vector, toward }
import ./pond/pond { Departure, Fate, Pond, SavedPond }
import ./pond/swimmer { Swimmer }
import ./saves { Save, encode }
import ./testing/samples { about_to_open, alone, wild }
import ./testing/sight { color, in_whole_drop, middle, wall_in_view, young_in }
import ./testing/visitor { number, visit, visit_first_drop, visit_paused }

with test_tabs

test "the page opens on a green globe in dark water" {
  tab = visit()
  wait(3s)
  wall = tab.color_at(css("canvas"), middle.x, 650.0)
  water = tab.color_at(css("canvas"), 60.0, 700.0)
  expect wall.g > water.g + 20 and wall.g > wall.r and water.g < 60
}

fn visit_alone(mother: Globe) -> BrowserTab {
  tab = visit_paused(encode(Save { pond: alone(mother) }))
  wait(4s)
  tab
}

// Zooms to the followed daughter, who's stop 2 on the trail, or granddaughter, and counts what's
// painted inside her.
fn count_inside(tab: BrowserTab, stop: Int) -> Int {
  tab.click(role(:button, tab.texts(css(".trail button"))[stop]))
  wait(3s)
  young_in(tab, Circle { center: middle, radius: if stop == 2 { 276.0 } else { 258.0 } }).size
}

test "Tamara is painted with seven daughters and seven in each, and Osilda with three and three" {
  set_time_limit(120s)
  (name, count) = each(("Tamara", 7), ("Osilda", 3))
  tab = visit_first_drop()
  tab.click("Family")
  tab.click(css("[role=treeitem]", showing: name))
  wait(4s)
  expect young_in(tab, wall_in_view(tab)).size == count
  expect count_inside(tab, 2) == count
}

test "a mother and her daughter are painted with as many young as their cards say" {
  set_time_limit(120s)
  (buds, count) = each((0, 3), (17, 4), (34, 5), (50, 6), (67, 7), (84, 8))
  tab = visit_alone(wild(buds, 50))
  expect number(tab, ".swimmer .of-granddaughter .amount") == count
  expect number(tab, ".daughter .of-granddaughter .amount") == count
  expect young_in(tab, wall_in_view(tab)).size == count
  expect count_inside(tab, 2) == count
}

test "a granddaughter is painted with as many buds as her card says" {
  set_time_limit(120s)
  count = each(3..=8)
  var mother = wild(0, 0)

  // A new bud starts small, so this lets it swell.
  while mother.young[0].young[0].buds.growth < (count - 3) * growth_per_bud + growth_per_bud / 5 {
    mother.live_a_moment(0, 100)
  }

  tab = visit_alone(mother)
  expect number(tab, ".granddaughter .forming .amount") == count
  expect count_inside(tab, 3) == count
}

fn visit_whole(pond: Pond) -> BrowserTab {
  tab = visit_paused(encode(Save { pond }))
  tab.click("Drop")
  wait(3s)
  tab
}

fn ring(circle: Circle, count: Int) -> List<Vector> {
  List.filled_by(count, i => circle.center + toward(tau * F64(i) / F64(count)) * circle.radius)
}

// Whether this circle is greener than the water beyond it, all the way round.
fn is_painted(tab: BrowserTab, wall: Circle) -> Bool {
  inside = ring(Circle { ..wall, radius: wall.radius - 1.0 }, 12)
  outside = ring(Circle { ..wall, radius: wall.radius * 1.25 }, 12)
  List.filled_by(12, i => color(tab, inside[i]).g - color(tab, outside[i]).g).all(it => it > 20)
}

test "in the whole first drop, Marina, Tamara, Osilda and Haluna are each painted in their places" {
  tab = visit_whole(Pond())
  places = [(352.0, 423.0, 49.0), (521.0, 300.0, 42.0), (233.0, 327.0, 33.0), (594.0, 562.0, 55.0)]
  for (x, y, radius) in places {
    expect is_painted(tab, Circle { center: Vector { x, y }, radius })
  }
}

// Swimmers at these places. The first is followed, and all but the last are her wild sisters, so
// only the last may leave.
fn drop_of(places: [Vector]) -> Pond {
  var swimmers =
    List.filled_by(places.size, i => Swimmer.wild(wild(34, 20, first_id: 100 * i), places[i]))
  swimmers[places.size - 1].mother_id = 9_999
  Pond.from_stand_in(SavedPond { swimmers, next_id: 10_000 }) else panic("two share an id")
}

// That's one too many.
fn crowd() -> Pond {
  drop_of(ring(Circle { center: Vector {}, radius: 750.0 }, 12) + [Vector { x: 100.0, y: -180.0 }])
}

test "every swimmer of a crowd is painted in her place" {
  pond = crowd()
  tab = visit_whole(pond)
  for swimmer in pond.swimmers { expect is_painted(tab, in_whole_drop(swimmer)) }
}

// The followed one's radius is 96, so a unit of the drop is 400 / 171 pixels, and the wall of one
// who's 230 to her right is at 762. Close up, a neighbor is faint.
test "close up, a neighbor who's partly in view is painted" {
  tab = visit_paused(encode(Save { pond: drop_of([Vector { x: 500.0 }, Vector { x: 730.0 }]) }))
  wait(4s)
  (wall, water) = (Vector { x: 763.0, y: 400.0 }, Vector { x: 722.0, y: 400.0 })
  expect color(tab, wall).g > color(tab, water).g + 25
}

fn next_departure(pond: Pond, fate: Fate) -> Departure {
  var ahead = copy pond
  loop {
    if ahead.advance(0.25).first_where(gone => gone.fate == fate) is some(gone) { return gone }
  }
}

// How much greener each point is for one who has gone, this long after she went. The departed
// aren't saved, so a reload gives the same picture without her.
fn traces_of(gone: Departure, pond: Pond, later: F64, points: [Vector]) -> List<Int> {
  tab = visit_whole(pond)
  tab.click("Resume")
  wait(Duration.from_ms(((gone.seconds - pond.seconds + later) * 1000.0).to_int_clamped(0, 60_000)))
  tab.click("Pause")
  wait(1s)
  with_her = points.map(at => color(tab, at).g)
  tab.reload()
  tab.click("Drop")
  wait(4s)
  List.filled_by(points.size, i => with_her[i] - color(tab, points[i]).g)
}

test "a mother's torn wall is seen a second after she opens, and is gone after six" {
  set_time_limit(120s)
  pond = about_to_open(each(true, false))
  gone = next_departure(pond, :opened)
  wall = in_whole_drop(gone.swimmer)

  // Each spoke crosses the band that the shreds draw back through, at every pixel.
  spokes = ring(Circle { center: Vector {}, radius: 1.0 }, 24)
  points =
    spokes.flat_map(way => List.filled_by(28, i => wall.center + way * (wall.radius + F64(i))))
  later = each(1.0, 6.0)
  traces = traces_of(gone, pond, later, points)
  if later == 1.0 {
    expect traces.chunks(28).list().count(spoke => spoke.any(amount => amount > 70)) >= 11
  } else {
    expect traces.all(amount => amount.abs() <= 2)
  }
}

test "a swimmer who leaves a crowd is still seen after a second, and is gone after six" {
  set_time_limit(120s)
  pond = crowd()
  gone = next_departure(pond, :left)
  wall = in_whole_drop(gone.swimmer)

  // She swims straight out from the middle, and this is every second pixel of her way to the rim.
  way = toward(gone.swimmer.position.angle())
  points = List.filled_by(170, i => wall.center + way * (2.0 * F64(i) - wall.radius))
  later = each(1.0, 6.0)
  traces = traces_of(gone, pond, later, points)
  if later == 1.0 {
    expect traces[..48].count(amount => amount > 5) >= 30
  } else {
    expect traces.all(amount => amount.abs() <= 2)
  }
}

// Whether strands cross this circle. They're paler than the water on either side of them, and
// there are too few motes to pass for them.
fn has_strands(tab: BrowserTab, circle: Circle) -> Bool {
  reds = ring(circle, 251).map(at => color(tab, at).r)
  water = reds.sorted()[125]
  reds.count(red => red > water + 15) >= 5
}

// How many pixels her fringe reaches beyond her wall.
fn fringe_reach(tab: BrowserTab, wall: Circle) -> F64 {
  var reached = 0.0, beyond = 96.0
  while beyond - reached > 1.0 {
    halfway = (reached + beyond) / 2.0
    circle = Circle { ..wall, radius: wall.radius + halfway }
    if has_strands(tab, circle) { reached = halfway } else { beyond = halfway }
  }

  reached
}

test "a stronger swimmer has a longer fringe, and the strongest three times the weakest's" {
  set_time_limit(120s)
  var mother = wild(34, 100), reaches = List<F64>()
  for strength in [10, 55, 100] {
    while mother.power() < strength { mother.live_a_moment(100, 0) }
    tab = visit_alone(mother)
    expect number(tab, ".swimmer .forming .amount") == strength

    // With 4,000 cells, her wall is this wide at any strength.
    wall = Circle { center: middle, radius: 268.0 }
    expect wall_in_view(tab).radius.is_near(wall.radius, 2.0)
    reaches.push(fringe_reach(tab, wall))
    tab.close()
  }

  expect 0.0 < reaches[0] < reaches[1] < reaches[2]
  expect reaches[2] >= 3.0 * reaches[0]

  // A phone leaves her just this much room.
  expect reaches[2] <= 0.22 * 268.0
}

// Those who were kept aren't in the drop that's saved, so a reload gives the picture without her.
test "at any zoom, paused or not, one who's kept is seen after a second, and is gone after five" {
  set_time_limit(120s)
  (stop, is_running) = each(("Drop", false), ("Drop", true), ("Marina", false), ("Fenis", false))
  tab = visit_first_drop()
  tab.click(stop)
  wait(4s)
  if is_running { tab.press("p") }
  tab.press("j")
  wait(1s)

  // She has risen 80 pixels, and from close up she has shrunk, about the middle of the picture.
  wall = match stop {
    "Drop" => Circle { center: Vector { x: 352.0, y: 343.0 }, radius: 49.0 }
    "Marina" => Circle { center: Vector { x: middle.x, y: 320.0 }, radius: 114.0 }
    else => Circle { center: Vector { x: 365.0, y: 328.0 }, radius: 114.0 }
  }

  expect young_in(tab, wall).size == 5
  if is_running { tab.press("p") }
  wait(4s)
  way_up = List.filled_by(40, i => Vector { x: wall.center.x, y: 10.0 * F64(i) })
  left = way_up.map(at => color(tab, at).r)
  tab.reload()
  if stop == "Drop" { tab.click("Drop") }
  wait(5s)
  expect List.filled_by(40, i => left[i] - color(tab, way_up[i]).r).all(amount => amount <= 5)
}
