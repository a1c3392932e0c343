import ../pond/geometry { Vector }
import ../pond/pond { Pond }

test "the diary keeps its last hundred entries, and goes on counting" {
  var notebook = Notebook {}
  pond = Pond()
  for _ in 0..103 { notebook.record(pond.swimmers[1]) }
  expect notebook.diary.size == 100 and notebook.diary[0].number == 4
  expect notebook.diary[99] == Entry {
    number: 103,
    name: "Tamara",
    buds: 7,
    cells: 2050,
    strength: pond.swimmers[1].globe.power(),
  }
}

test "an entry has the mother's own buds, and not her daughters'" {
  var notebook = Notebook {}, pond = Pond()
  while pond.followed().generation < 2 { pond.advance(1.0) }
  notebook.record(pond.followed())
  expect (notebook.diary[0].buds, pond.line()[1].bud_count()) == (5, 3)
}

test "a note is earned once, and with the mother whose occasion it was" {
  var notebook = Notebook {}, pond = Pond()
  pond.water.move_lamp(Vector { x: 40.0 })
  tamara = pond.swimmers[1]
  expect notebook.record(tamara).is_empty()
  expect notebook.earn(:looking(pond, 3)).map(find => (find.goal, find.globe_id))
    == [(:lamp, 0), (:depth, 0)]
  expect notebook.record(tamara, is_incomer: true) == [Find { goal: :heirloom, globe_id: 31 }]
  expect notebook.earn(:looking(pond, 3)).is_empty() and notebook.finds.size == 3
}
