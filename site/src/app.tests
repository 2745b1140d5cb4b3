import test_tabs { css, open_tab }
import ./screen { click_at, everything_saved, go_to_minute, in_main, middle_of, text_of }

with test_tabs

test "a click on a heading, a figure or any other label changes nothing" {
  set_time_limit(5m)
  tab = open_tab("/")
  tab.resize(each(390, 1280), 2400)
  go_to_minute(tab, 30)
  before = everything_saved(tab)
  labels = "h1, h2, h3, dt, dd, .figure, .legend, .hours, .scale, .sealed, .caption, #clock"

  // Reaching a label may scroll the page, so they're all found in `main` first.
  points = tab.bounding_boxes(css(labels)).map(middle_of).map(((x, y)) => in_main(tab, x, y))
  for (x, y) in points {
    click_at(tab, "main", x, y)
    expect text_of(tab, "#clock") == "22:30:00" and everything_saved(tab) == before
  }
}

test "clicking about at random breaks nothing" {
  set_time_limit(2m)
  tab = open_tab("/")
  if each(false, true) { tab.click("Run to the end of the shift") }
  tab.run_random_steps(50)
}
