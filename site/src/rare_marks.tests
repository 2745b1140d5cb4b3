import test_tabs { BoundingBox, BrowserTab, css, open_tab }
import ./screen { click_at, text_of }

with test_tabs

// Clicks the screen some pixels to the right of a mark's middle, as a mouse would.
fn click_beside(tab: BrowserTab, mark: BoundingBox, pixels: F64) {
  page = tab.bounding_box(css("main"))
  (x, y) = (mark.x + mark.width / 2.0 + pixels, mark.y + mark.height / 2.0)
  click_at(tab, "main", x - page.x, y - page.y)
}

test "a click on the middle of a diamond jumps to that event, and not to the next" {
  set_time_limit(2m)
  tab = open_tab("/")
  tab.resize(1160, 900)
  tab.click("Run to the end of the shift")
  click_beside(tab, tab.bounding_box("Glimmer Pair at 22:57:03, recorded"), 0.0)
  expect text_of(tab, "#clock") == "22:57:03"
}
