import test_tabs { BoundingBox, BrowserTab, css, open_tab, wait }
import ./clock { exact_time }
import ./night { Night }
import ./screen { click_window_at, middle_of, open_at, text_of }

with test_tabs

// Clicks the screen some pixels to the right of a mark's middle, as a mouse would.
fn click_beside(tab: BrowserTab, mark: BoundingBox, pixels: F64) {
  (x, y) = middle_of(mark)
  click_window_at(tab, x + pixels, y)
}

test "a click on the middle of a diamond jumps to that event, and not to the next" {
  set_time_limit(2m)
  tab = open_tab("/")
  tab.resize(1160, 900)
  tab.click("Run to the end of the shift")
  click_beside(tab, tab.bounding_box("Glimmer Pair at 22:57:03, recorded"), 0.0)
  expect text_of(tab, "#clock") == "22:57:03"
}

test "every diamond answers a click on the part of it that shows, however crowded they are" {
  set_time_limit(5m)
  (width, night) = each((360, 8), (740, 5), (1280, 11))
  tab = open_at(night, [], 288_000, is_revealed: true)
  tab.resize(width, 2400)
  for i, event in rare.of_night(Night(night)) {
    // A diamond's tips are under 6 pixels from its middle, and it's drawn over earlier ones. This
    // aims as near to the next in its row as whole pixels allow.
    marks = tab.bounding_boxes(css(".mark"))
    next = marks[i + 1..].first_where(other => other.y == marks[i].y)
    room = next.map(other => other.x - marks[i].x - 7.0) else 3.0
    click_beside(tab, marks[i], min(room, 3.0))
    expect text_of(tab, "#clock") == exact_time(event.at)

    // Otherwise the next click could count as a double one.
    wait(1s)
  }
}
