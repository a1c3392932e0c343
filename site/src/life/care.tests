test "each trait has its own corner of light and food" {
  expect Stage.all.map(stage => Care { light: 0, food: 100 }.suits(stage)) == [100, 0, 0]
  expect Stage.all.map(stage => Care { light: 100, food: 100 }.suits(stage)) == [0, 100, 0]
  expect Stage.all.map(stage => Care { light: 100, food: 0 }.suits(stage)) == [0, 0, 100]
  expect Stage.all.map(stage => Care { light: 0, food: 0 }.suits(stage)) == [0, 0, 0]
  expect Stage.all.map(stage => Care { light: 80, food: 25 }.suits(stage)) == [5, 20, 60]
}

test "a trait remembers the average of its care" {
  var formed = Trait()
  expect formed.usual_care() is none
  formed.shape(Care { light: 100, food: 10 }, 700)
  formed.shape(Care { light: 40, food: 30 }, 50)
  expect formed.growth == 750
  expect formed.usual_care() == Care { light: 70, food: 20 }
}

test "a trait stops at full growth" {
  var formed = Trait(99)
  formed.shape(Care { light: 100, food: 100 }, full_growth)
  expect formed.growth == full_growth
}
