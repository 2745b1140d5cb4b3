// What a finger does to the desk. These all run in Chromium.
import random { Rng }
import test_tabs { BrowserTab, css, wait }
import ./screen {
  click_window_at, everything_saved, go_to_minute, in_main, middle_of, open_touch_screen,
  tap_window_at, text_of,
}

with test_tabs

const slider = "Time of night"

fn open_phone() -> BrowserTab {
  tab = open_touch_screen(390, 844)
  tab.tap("Soft: keep 1 in 5")
  tab
}

fn page_top(tab: BrowserTab) -> F64 { tab.bounding_box(css("main")).y }

// Where a minute is, in pixels along the slider, which overhangs by 8 at each end.
fn along(tab: BrowserTab, minute: Int) -> F64 {
  8.0 + (tab.bounding_box(slider).width - 16.0) * F64(minute) / 480.0
}

// Slides a finger from a point of the page, and lifts it. The page may scroll meanwhile.
fn swipe(tab: BrowserTab, target: Str, x: F64, y: F64, dx: F64, dy: F64) {
  tab.finger_down(target, x, y)
  tab.finger_move(target, x + dx, y + dy)
  tab.finger_up()
}

test "a swipe up from the slider only scrolls" {
  set_time_limit(2m)
  tab = open_phone()
  for (minute, drift) in [(480, 0.0), (480, -8.0), (240, 0.0), (240, 8.0)] {
    swipe(tab, slider, along(tab, minute), 10.0, drift, -250.0)
    expect page_top(tab) < -200.0
    expect text_of(tab, "#clock") == "22:00:00" and tab.value(slider) == "0"
    tab.reload()
    expect text_of(tab, "#clock") == "22:00:00" and tab.count(css(".mark")) == 0
    tab.scroll_by(css("#clock"), 0.0, -1000.0)
  }
}

test "a tap on the slider's middle, or a sideways drag to it, goes to 02:00" {
  set_time_limit(2m)
  tab = open_phone()
  for y in [2.0, 18.0, 34.0] {
    tab.finger_down(slider, along(tab, 240), y)
    tab.finger_up()
    expect text_of(tab, "#clock") == "02:00:00"
    tab.tap("Back to 22:00")
  }

  for from in [0, 100, 480] {
    swipe(tab, slider, along(tab, from), 10.0, along(tab, 240) - along(tab, from), 3.0)
    expect text_of(tab, "#clock") == "02:00:00" and tab.count(css(".mark")) == 0
    tab.tap("Back to 22:00")
  }
}

test "a double tap on Erase and start over leaves the fresh night at 22:00" {
  set_time_limit(2m)
  tab = open_phone()
  tab.tap("Start over")
  (x, y) = middle_of(tab.bounding_box("Erase and start over"))
  tab.tap("Erase and start over")
  wait(150ms)
  tap_window_at(tab, x, y)
  expect text_of(tab, "#clock") == "22:00:00" and tab.count(css("#changes li")) == 0
  expect tab.texts(css(".forecast b")) == ["110.5 min", "10,057", "74.9%"]
}

// All that a stray touch could alter.
fn desk(tab: BrowserTab) -> (List<Text>, Text, Map<Text, Text>) {
  shown = tab.texts(css("#clock, #play, #changes, dialog, [aria-pressed=true], :checked"))
  (shown, tab.value(slider), everything_saved(tab))
}

fn draw_between(edit rng: Rng, low: F64, high: F64) -> F64 { low + (high - low) * rng.float() }

test "a swipe that scrolls does nothing else, whatever it begins on and however it slants" {
  set_time_limit(5m)
  (width, height, is_revealed) = each((390, 844, false), (1280, 500, true))
  tab = open_touch_screen(width, height)
  tab.tap("Soft: keep 1 in 5")
  if is_revealed { tab.tap("Run to the end of the shift") }
  go_to_minute(tab, 30)
  wait(1s)
  before = desk(tab)
  tab.focus(slider)
  tab.scroll_by(slider, 0.0, 100.0)

  // She goes to and fro among the fields at the top, and then on down the page.
  var rng = random.new(width)
  for round in 0..70 {
    (kind, top) = if round < 30 { ("input, select", 0.0) } else { ("button, .plot, .panel", 120.0) }
    in_view =
      tab.bounding_boxes(css(kind)).filter(box => top <= box.y and box.y + 20.0 <= F64(height))
    box = in_view[rng.below(in_view.size)]
    x = draw_between(edit rng, box.x, box.x + box.width)
    y = draw_between(edit rng, box.y, min(box.y + box.height, F64(height) - 1.0))

    // The finger has to stay on the screen.
    reach = draw_between(edit rng, 40.0, 120.0)
    is_back = y < reach or (round < 30 and page_top(tab) < 0.0)
    dx = (reach * draw_between(edit rng, -0.9, 0.9)).clamp(1.0 - x, F64(width) - 1.0 - x)
    (across, down) = in_main(tab, x, y)
    swipe(tab, css("main"), across, down, dx, if is_back { reach } else { -reach })
    expect desk(tab) == before
  }

  expect page_top(tab) < -F64(height)
}

test "a second tap or click on any dialog's button does nothing, whatever is behind it" {
  set_time_limit(5m)
  (width, height) = each((390, 844), (844, 390), (1280, 720))
  tab = open_touch_screen(width, height)
  var rng = random.new(width)
  for (opener, closer) in [
    ("Start over", "Erase and start over"),
    ("Start over", "Cancel"),
    ("How it works", "Back to the desk"),
  ] {
    for round in 0..4 {
      go_to_minute(tab, 30)
      tab.click(opener)
      wait(1s)
      tab.hover(closer)
      (middle_x, middle_y) = middle_of(tab.bounding_box(closer))
      if round % 2 == 0 { tab.tap(closer) } else { tab.click(closer) }
      before = desk(tab)

      wait(Duration.from_ms(rng.below(450)))
      x = middle_x + draw_between(edit rng, -40.0, 40.0)
      y = middle_y + draw_between(edit rng, -15.0, 15.0)
      if round % 2 == 0 { tap_window_at(tab, x, y) } else { click_window_at(tab, x, y) }
      expect desk(tab) == before
      wait(1s)
    }
  }
}

test "after a swipe, the mouse and the keys still move the slider" {
  set_time_limit(2m)
  tab = open_phone()
  swipe(tab, slider, along(tab, 480), 10.0, 0.0, -100.0)
  tab.press_in(slider, "right")
  expect text_of(tab, "#clock") == "22:01:00"
  swipe(tab, slider, along(tab, 480), 10.0, 0.0, 100.0)
  tab.point_at(slider, along(tab, 240), 10.0)
  tab.pointer_down()
  expect text_of(tab, "#clock") == "02:00:00"
  tab.point_at(slider, along(tab, 120), 10.0)
  tab.pointer_up()
  expect text_of(tab, "#clock") == "00:00:00"
}
