import test_tabs { BrowserTab, css, open_tab, wait }
import ./cases { change_at, minute_of }
import ./screen {
  click_at, in_main, everything_saved, go_to_minute, middle_of, open_touch_screen, open_with,
  text_of,
}
import ./triggers { Trigger }

with test_tabs

test "the marks, the goals and the debrief's lists fit a phone, a tablet and a laptop" {
  set_time_limit(2m)
  tab = open_with(Trigger.all.map(trigger => change_at("00:00", trigger, 50)))
  tab.click("Run to the end of the shift")
  go_to_minute(tab, minute_of("01:23"))
  wait(100ms)
  expect tab.count(css(".left-on")) == 5 and tab.count(css(".lapse")) == 5
  for width in [320, 740, 1200] {
    tab.resize(width, 800)
    for part in ["html", "#lane-missing .heading", "#goals", "#mishaps > div", "#worths > div"] {
      expect not tab.overflows_horizontally(css(part))
    }
  }
}

test "the page fits a phone, a tablet and a laptop, before and after the reveal" {
  set_time_limit(2m)
  tab = open_tab("/")
  tab.resize(each(360, 740, 1200), 800)
  expect not tab.overflows_horizontally(css("html"))
  tab.click("Run to the end of the shift")
  expect not tab.overflows_horizontally(css("html"))
}

test "the forecasts and the totals fit a small phone, with nothing cut off or overlapping" {
  set_time_limit(2m)
  tab = open_with(cases.careful)
  tab.resize(320, 800)
  for minute in [0, 479] {
    go_to_minute(tab, minute)
    for part in ["html", "#goals", "#ledger"] { expect not tab.overflows_horizontally(css(part)) }
    labels = tab.bounding_boxes(css("#goals :is(h2, small, li, .figure, .forecast > *)"))
    for i, label in labels { expect not labels[..i].any(other => other.overlaps(label)) }
  }
}

test "a small touch screen doesn't scroll sideways, before or after the reveal" {
  set_time_limit(2m)
  tab = open_touch_screen(each(320, 344), 700)
  expect not tab.overflows_horizontally(css("html"))
  tab.tap("Run to the end of the shift")
  expect not tab.overflows_horizontally(css("html"))
}

// Nothing may spill out of the page or a panel, and the playback controls each have to be whole.
fn expect_fit(tab: BrowserTab) {
  expect not tab.overflows_horizontally(css("html, .panel, .transport :is(div, p, button)"))
  panel = tab.bounding_box(css(".transport"))
  controls = tab.bounding_boxes(css(".transport :is(#clock, button)"))
  expect controls.size == 9
  for i, control in controls {
    expect panel.x < control.x and control.x + control.width < panel.x + panel.width
    expect control.width >= 32.0 and not controls[..i].any(other => other.overlaps(control))
  }
}

test "from 320 px up, by touch or by mouse, everything stays inside the page and its panel" {
  set_time_limit(5m)
  tab = if each(true, false) { open_touch_screen(320, 720) } else { open_tab("/") }
  tab.click("Play")

  // These include both sides of each width at which the layout changes.
  widths = [320, 321, 344, 360, 375, 390, 430, 540, 704, 705, 768, 1024, 1152, 1153, 1280, 1920]
  for control in ["Soft: keep 1 in 5", "Run to the end of the shift", "Jump to 22:32:04"] {
    tab.click(control)
    for width in widths {
      tab.resize(width, 720)
      expect_fit(tab)
    }
  }
}

test "the whole desk is in view at once on a laptop" {
  set_time_limit(2m)
  (width, height) = each((1280, 720), (1366, 768))
  tab = open_with(Trigger.all.map(trigger => change_at("00:00", trigger, 50)))
  tab.resize(width, height)
  for minute in [0, 117, 203, 480] {
    go_to_minute(tab, minute)
    for panel in tab.bounding_boxes(css(".desk .panel, .wall .panel")) {
      expect panel.y >= 0.0 and panel.y + panel.height <= F64(height)
    }

    // The event picture gets what the other panels leave, and it has no more to give.
    expect tab.bounding_box(css("#display svg")).height >= 94.7
  }
}

test "a click on a heading, a figure or any other label changes nothing" {
  set_time_limit(5m)
  tab = open_tab("/")
  tab.resize(each(390, 1280), 2400)
  go_to_minute(tab, 30)
  before = everything_saved(tab)
  labels = "h1, h2, h3, dt, dd, .figure, .legend, .hours, .scale, .sealed, .caption, #clock"

  // Reaching a label may scroll the page, so they're all found in `main` first.
  points = tab.bounding_boxes(css(labels)).map(middle_of).map(((x, y)) => in_main(tab, x, y))
  for (x, y) in points {
    click_at(tab, "main", x, y)
    expect text_of(tab, "#clock") == "22:30:00" and everything_saved(tab) == before
  }
}

test "clicking about at random breaks nothing" {
  set_time_limit(2m)
  tab = open_tab("/")
  if each(false, true) { tab.click("Run to the end of the shift") }
  tab.run_random_steps(50)
}
