import test_tabs { css, open_tab }
import ./model
import ./night { Night }
import ./screen { click_at, go_to_minute, text_of, trace_of }

with test_tabs

test "each lane has the faint trace of the whole untouched night" {
  set_time_limit(2m)
  tab = open_tab("/")
  entries = model.run(Night(1), [], 288_000)
  for lane in model.lanes {
    expect trace_of(tab, lane, "untouched") == model.trace(entries, lane)
  }

  beam = trace_of(tab, "beam", "untouched")
  expect beam[0] == "1,100.0" and beam[260] == "261,50.0"
}

test "her own trace stops at the playhead, and its figure is the last whole minute's" {
  tab = open_tab("/")
  expect tab.count(css(".mine")) == 0 and text_of(tab, "#lane-jet .figure") == "–/min"
  go_to_minute(tab, 40)
  tab.click("Rewind 10 minutes")
  entries = model.run(Night(1), [], 30 * 600)
  for lane in model.lanes {
    expect trace_of(tab, lane, "mine") == model.trace(entries, lane)
  }

  jets = entries[29 * 600..].count(it => it.crossing == :collision(:jet))
  expect text_of(tab, "#lane-jet .figure") == "{jets}/min"
  expect text_of(tab, "#lane-beam .figure") == "90%"
}

test "a click on a trace moves the playhead there" {
  set_time_limit(2m)
  tab = open_tab("/")
  plot = tab.bounding_box(css("#lane-jet .plot"))
  click_at(tab, "#lane-jet .plot", plot.width / 4.0, 10.0)
  expect text_of(tab, "#clock") == "00:00:00"
  playhead = tab.bounding_box(css("#lane-dead .playhead"))
  expect (playhead.x - plot.x - plot.width / 4.0).abs() < 1.0
}

test "a click on the number beside a trace doesn't end the shift" {
  set_time_limit(2m)
  tab = open_tab("/")
  click_at(tab, "#lane-jet .scale", 2.0, 2.0)
  expect text_of(tab, "#clock") == "22:00:00" and tab.count(css(".mark")) == 0
}

test "her run shows past the playhead only once she has seen the night through" {
  tab = open_tab("/")
  tab.click("Jet: keep 1 in 5")
  expect tab.count(css("polyline.ahead")) == 0
  tab.click("Run to the end of the shift")
  whole_night = trace_of(tab, "jet", "mine")
  tab.click("Back to 22:00")
  expect trace_of(tab, "jet", "ahead") == whole_night
}

test "a trigger's scale has room for its busiest minute with no prescale" {
  tab = open_tab("/")
  entries = model.run(Night(1), [], 288_000)
  busiest = entries.chunks(600)
      .map(minute => minute.count(it => it.crossing == :collision(:soft)))
      .max()
    else 0
  expect text_of(tab, "#lane-soft .scale") == "{busiest.ceil_div(10) * 10}"
}

test "a trace is drawn with its full scale at the top and zero at the bottom" {
  set_time_limit(2m)
  tab = open_tab("/")
  frame = tab.bounding_box(css("#lane-beam svg"))
  beam = tab.bounding_box(css("#lane-beam .untouched"))

  // The beam falls from 100% to 35%. The line's own width may add a pixel or two.
  expect (beam.y - frame.y).abs() < 2.0 and (beam.height - 0.65 * frame.height).abs() < 2.0
}
