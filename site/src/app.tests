import test_tabs { css }
import ./testing/visitor { visit }

with test_tabs

test "random play doesn't break it" {
  set_time_limit(240s)
  tab = visit()
  tab.resize(800, 500)
  tab.run_random_steps(40)
  expect tab.count(css(".eyepiece canvas")) == 1
}
