// What a finger does to the desk. These all run in Chromium.
import test_tabs { BrowserTab, css, wait }
import ./screen { open_touch_screen, text_of }

with test_tabs

const slider = "Time of night"

fn open_phone() -> BrowserTab {
  tab = open_touch_screen(390, 844)
  tab.tap("Soft: keep 1 in 5")
  tab
}

fn page_top(tab: BrowserTab) -> F64 { tab.bounding_box(css("main")).y }

// Where a minute is, in pixels along the slider, which overhangs by 8 at each end.
fn along(tab: BrowserTab, minute: Int) -> F64 {
  8.0 + (tab.bounding_box(slider).width - 16.0) * F64(minute) / 480.0
}

// Slides a finger from a point of the page, and lifts it. The page may scroll meanwhile.
fn swipe(tab: BrowserTab, target: Str, x: F64, y: F64, dx: F64, dy: F64) {
  tab.finger_down(target, x, y)
  tab.finger_move(target, x + dx, y + dy)
  tab.finger_up()
}

test "a swipe up from the slider only scrolls" {
  set_time_limit(2m)
  tab = open_phone()
  for (minute, drift) in [(480, 0.0), (480, -8.0), (240, 0.0), (240, 8.0)] {
    swipe(tab, slider, along(tab, minute), 10.0, drift, -250.0)
    expect page_top(tab) < -200.0
    expect text_of(tab, "#clock") == "22:00:00" and tab.value(slider) == "0"
    tab.reload()
    expect text_of(tab, "#clock") == "22:00:00" and tab.count(css(".mark")) == 0
    tab.scroll_by(css("#clock"), 0.0, -1000.0)
  }
}

test "a tap on the slider's middle, or a sideways drag to it, goes to 02:00" {
  set_time_limit(2m)
  tab = open_phone()
  tab.finger_down(slider, along(tab, 240), 10.0)
  tab.finger_up()
  expect text_of(tab, "#clock") == "02:00:00"
  for from in [0, 100, 480] {
    tab.tap("Back to 22:00")
    swipe(tab, slider, along(tab, from), 10.0, along(tab, 240) - along(tab, from), 3.0)
    expect text_of(tab, "#clock") == "02:00:00" and tab.count(css(".mark")) == 0
  }
}

// Taps whatever is at a point of the window.
fn tap_at(tab: BrowserTab, x: F64, y: F64) {
  page = tab.bounding_box(css("main"))
  tab.finger_down(css("main"), x - page.x, y - page.y)
  tab.finger_up()
}

test "a double tap on Erase and start over leaves the fresh night at 22:00" {
  set_time_limit(2m)
  tab = open_phone()
  tab.tap("Start over")
  button = tab.bounding_box("Erase and start over")
  tab.tap("Erase and start over")
  wait(150ms)
  tap_at(tab, button.x + button.width / 2.0, button.y + button.height / 2.0)
  expect text_of(tab, "#clock") == "22:00:00" and tab.count(css("#changes li")) == 0
  expect tab.texts(css(".forecast b")) == ["110.5 min", "10,057", "74.9%"]
}
