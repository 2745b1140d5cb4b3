// How the page fits a screen. These all run in Chromium.
import test_tabs { BrowserTab, css, open_tab, wait }
import ./cases { change_at, minute_of }
import ./screen { go_to_minute, open_touch_screen, open_with }
import ./triggers { Trigger }

with test_tabs

// These include both sides of each width at which the layout changes.
const widths: List<Int> = [
  320, 321, 344, 360, 375, 390, 430, 540, 704, 705, 768, 1024, 1152, 1153, 1280, 1920,
]

const screens: List<(Int, Int)> = widths.map(width => (width, 720))
  + [(1200, 800), (740, 800), (360, 800), (320, 800), (344, 700), (320, 700)]

const everything_left_on = Trigger.all.map(trigger => change_at("00:00", trigger, 50))

// On every screen, nothing may spill out of the page or any of its parts. The playback controls
// each have to be whole, and neither they nor the goals' labels may overlap.
fn expect_fit(tab: BrowserTab) {
  parts = "html, .panel, .transport :is(div, p, button), #lane-missing .heading, #mishaps > div, #worths > div"
  for (width, height) in screens {
    tab.resize(width, height)
    expect not tab.overflows_horizontally(css(parts))

    panel = tab.bounding_box(css(".transport"))
    controls = tab.bounding_boxes(css(".transport :is(#clock, button)"))
    expect controls.size == 9
    for i, control in controls {
      expect panel.x < control.x and control.x + control.width < panel.x + panel.width
      expect control.width >= 32.0 and not controls[..i].any(other => other.overlaps(control))
    }

    labels = tab.bounding_boxes(css("#goals :is(h2, small, li, .figure, .forecast > *)"))
    for i, label in labels { expect not labels[..i].any(other => other.overlaps(label)) }
  }
}

type Scene = untouched | playing | forecasting | left_on

test "from 320 px up, by touch or by mouse, everything stays inside the page and its panel" {
  set_time_limit(5m)
  (scene, is_touch) = each(
    (Scene.untouched, true),
    (Scene.untouched, false),
    (Scene.playing, true),
    (Scene.playing, false),
    (Scene.forecasting, false),
    (Scene.left_on, false),
  )
  tab = match scene {
    :untouched | :playing => if is_touch { open_touch_screen(320, 720) } else { open_tab("/") }
    :forecasting => open_with(cases.careful)
    :left_on => open_with(everything_left_on)
  }

  match scene {
    :untouched => {
      expect_fit(tab)
      finish = "Run to the end of the shift"
      if is_touch { tab.tap(finish) } else { tab.click(finish) }
      expect_fit(tab)
    }
    :playing => {
      tab.click("Play")
      for control in ["Soft: keep 1 in 5", "Run to the end of the shift", "Jump to 22:32:04"] {
        tab.click(control)
        expect_fit(tab)
      }
    }
    :forecasting => for minute in [0, 479] {
      go_to_minute(tab, minute)
      expect_fit(tab)
    }
    :left_on => {
      tab.click("Run to the end of the shift")
      go_to_minute(tab, minute_of("01:23"))
      wait(100ms)
      expect tab.count(css(".left-on")) == 5 and tab.count(css(".lapse")) == 5
      expect tab.is_visible(css("#mishaps")) and tab.is_visible(css("#worths"))
      expect_fit(tab)
    }
  }
}

test "the whole desk is in view at once on a laptop" {
  set_time_limit(2m)
  (width, height) = each((1280, 720), (1366, 768))
  tab = open_with(everything_left_on)
  tab.resize(width, height)
  for minute in [0, 117, 203, 480] {
    go_to_minute(tab, minute)
    for panel in tab.bounding_boxes(css(".desk .panel, .wall .panel")) {
      expect panel.y >= 0.0 and panel.y + panel.height <= F64(height)
    }

    // The event picture gets what the other panels leave, and it has no more to give.
    expect tab.bounding_box(css("#display svg")).height >= 94.7
  }
}
