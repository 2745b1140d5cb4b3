import test_tabs { css, open_tab }
import ./model
import ./night { Night }
import ./plan { Change }
import ./screen { go_to_minute, style_number, text_of, trace_of }

with test_tabs

test "a change bends her trace from that moment on, and leaves the faint one alone" {
  tab = open_tab("/")
  untouched = trace_of(tab, "jet", "untouched")
  go_to_minute(tab, 24)
  tab.click("Jet: keep 1 in 5")
  go_to_minute(tab, 40)
  entries = model.run(Night(1), [Change { at: 14_400, trigger: :jet, prescale: 5 }], 40 * 600)
  for lane in model.lanes {
    expect trace_of(tab, lane, "mine") == model.trace(entries, lane)
  }

  expect trace_of(tab, "jet", "mine")[..24] == untouched[..24]
  expect trace_of(tab, "jet", "untouched") == untouched
  expect tab.texts(css(".flag")) == ["1:5"]
  expect style_number(tab, "#lane-jet .flag") == 5.0
}

test "the lit button follows the playhead, and a change after a rewind keeps later ones" {
  tab = open_tab("/")
  lit = "#lane-soft [aria-pressed=true]"
  go_to_minute(tab, 30)
  tab.click("Soft: keep 1 in 20")
  expect text_of(tab, lit) == "20"
  tab.click("Rewind 10 minutes")
  expect text_of(tab, lit) == "2"
  tab.click("Soft: keep 1 in 5")
  expect text_of(tab, lit) == "5" and tab.texts(css(".flag.ahead")) == ["1:20"]
  go_to_minute(tab, 30)
  expect text_of(tab, lit) == "20"
}

test "pressing the button that's already lit erases no change" {
  tab = open_tab("/")
  for minute in [20, 10, 20] {
    go_to_minute(tab, minute)
    tab.click("Jet: keep 1 in 5")
  }

  tab.click("Take back the Jet change at 22:10:00")
  expect text_of(tab, "#lane-jet [aria-pressed=true]") == "5"
  expect tab.texts(css("#changes .link")) == ["22:20:00"]
}
