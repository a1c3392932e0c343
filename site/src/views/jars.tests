import test_tabs { BrowserTab, css }
import ../pond/geometry { Circle, Vector }
import ../pond/pond { Pond }
import ../pond/swimmer { Swimmer }
import ../saves { Save, encode }
import ../shelf/jar { empty_shelf }
import ../testing/samples { wild }
import ../testing/sight { patches }
import ../testing/visitor {
  choose, figures_of, has_swimmers, keep_marina_by_ondony, names_shown, saved_in, trail,
  visit_having_kept, visit_paused,
}

with test_tabs

test "the shelf starts with six empty jars, and its own button fills the first" {
  tab = visit_having_kept(0)
  tab.click("Jars")
  expect names_shown(tab) == List.filled(6, "Empty")
  tab.click("Keep in a jar")
  expect names_shown(tab) == ["Marina", "Empty", "Empty", "Empty", "Empty", "Empty"]
}

test "Marina's jar gives her figures, and the drop goes on without her" {
  tab = keep_marina_by_ondony()
  expect figures_of(tab, 1) == ["5 buds", "2,800 cells", "strength 27", "57% full"]
  expect has_swimmers(tab, 3)
  expect trail(tab)[0] == "Osilda" and saved_in(tab).notebook.diary.is_empty()
}

// The first jar's mother, as it's painted: how wide she is, and how many young are inside her.
fn portrait(tab: BrowserTab) -> (F64, Int) {
  canvas = css(".jar canvas")
  half = tab.bounding_box(canvas).width / 2.0
  var radius = half - 1.0
  while radius > 0.0 and tab.color_at(canvas, half + radius, half).a < 128 { radius -= 0.5 }
  young = patches(Circle { center: Vector { x: half, y: half }, radius }, spoke => {
    shades = spoke.map(at => tab.color_at(canvas, at.x, at.y))

    // The canvas is clear behind her. This is about 6 in her own jelly, and 25 in a daughter.
    shades.count(shade => (shade.g - shade.b) * shade.a / 255 > 17) > spoke.size / 2
  })

  (2.0 * radius, young.size)
}

fn visit_jarred(mother: Swimmer) -> BrowserTab {
  var shelf = empty_shelf
  shelf[0] = Jar(mother, 0, 0)
  tab = visit_paused(encode(Save { pond: Pond(1000), shelf }))
  tab.click("Jars")
  tab
}

test "a jar is painted with as many daughters as its mother has, even if she's newborn" {
  set_time_limit(120s)
  (buds, count) = each((0, 3), (17, 4), (34, 5), (50, 6), (67, 7), (84, 8))
  grown = Swimmer.wild(wild(buds, 50), Vector {})
  tab = visit_jarred(
    if count == 4 { Swimmer { ..grown, age: 0.0, birth_radius: 9.0 } } else { grown }
  )
  expect portrait(tab).1 == count
}

test "a mother with more cells is painted larger in her jar" {
  var widths = List<F64>()
  for size in [0, 100] {
    tab = visit_jarred(Swimmer.wild(wild(34, size), Vector {}))
    widths.push(portrait(tab).0)
    tab.close()
  }

  expect 55.0 < widths[0] < widths[1] * 0.85
}

// The figures that have a star, jar by jar.
fn starred(tab: BrowserTab) -> List<List<Text>> {
  List
    .filled_by(6, i => tab.texts(css(".jar[aria-label='Jar {i + 1}'] li:has(.star)")))
    .map(figures => figures.map(figure => figure.split_text(", the").list()[0].trim()))
}

test "one jar has no stars, and unfolds to five daughters and 25 granddaughters" {
  tab = keep_marina_by_ondony()
  expect tab.count(css(".star")) == 0 and tab.count(css(".brood")) == 0
  tab.click("Unfold jar 1")
  expect tab.texts(css(".brood .daughter")) == [
    "Oselle 5 buds · 1,505 cells",
    "Tamora 5 buds · 1,604 cells",
    "Velia 5 buds · 1,522 cells",
    "Brenette 5 buds · 1,622 cells",
    "Jununa 5 buds · 1,540 cells",
  ]
  granddaughters = tab.texts(css(".granddaughters li"))
  expect granddaughters.size == 25 and granddaughters[16] == "Ondony 3 buds"
  tab.click("Unfold jar 1")
  expect tab.count(css(".brood")) == 0
}

test "no jar moves along its shelf when another is unfolded, and the next family starts folded" {
  tab = visit_having_kept(3)
  tab.click("Jars")
  before = tab.bounding_boxes(css(".jar"))
  for number in [1, 2] { tab.click("Unfold jar {number}") }
  after = tab.bounding_boxes(css(".jar"))
  expect after.map(box => box.x) == before.map(box => box.x) and after[2].y == after[0].y
  tab.click("Put back Marina, jar 1")
  tab.press("j")
  expect tab.texts(css(".brood h3")) == ["Inside Osilda, jar 2"]
}

test "the stars go to the best as jars are emptied and filled, and no jar changes place" {
  tab = visit_having_kept(3)
  tab.click("Jars")
  expect starred(tab) == [["2,800 cells", "strength 27"], [], ["7 buds"], [], [], []]
  expect tab.has_text(css(".best"), "the most buds")
  tab.click("Put back Osilda, jar 2")
  expect names_shown(tab)[..3] == ["Marina", "Empty", "Tamara"]
  choose(tab, ["Haluna"])
  tab.click("Jars")
  tab.press("j")
  expect names_shown(tab)[..3] == ["Marina", "Haluna", "Tamara"]
  expect starred(tab) == [["strength 27"], ["3,550 cells"], ["7 buds"], [], [], []]
}

// Their buds have grown to 34% and 49%, which both make five.
test "mothers whose figures read the same both have a star" {
  var shelf = empty_shelf
  shelf[0] = Jar(Swimmer.wild(wild(34, 50), Vector {}), 0, 0)
  shelf[5] = Jar(Swimmer.wild(wild(49, 20, first_id: 100), Vector {}), 0, 0)
  tab = visit_paused(encode(Save { pond: Pond(1000), shelf }))
  tab.click("Jars")
  expect starred(tab)
    == [["5 buds", "2,500 cells", "strength 10"], [], [], [], [], ["5 buds", "strength 10"]]
}
