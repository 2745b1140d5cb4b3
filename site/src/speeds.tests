// The same choices give the same result, however the night is played.
import test_tabs { BrowserTab, css, open_tab, wait }
import ./clock { exact_time }
import ./model { Entry }
import ./night { Night }
import ./plan { Change }
import ./rare
import ./screen { text_of, trace_of }
import ./tally { Fate }

with test_tabs

fn is_playing(tab: BrowserTab) -> Bool { text_of(tab, "#play") == "Pause" }

// Expects the totals and the traces to be those of some ticks of the plain model.
fn expect_shown(tab: BrowserTab, entries: [Entry]) {
  expect tab.texts(css("#ledger dd b"))
    == Fate.all.map(fate => entries.count(it => it.fate == fate).with_commas())
  if entries.size < 600 { return }
  for lane in model.lanes {
    expect trace_of(tab, lane, "mine") == model.trace(entries, lane)
  }
}

// Plays on for as many fifths of a second as it takes to get from one minute to another.
fn play(tab: BrowserTab, from: Int, until: Int, minutes_a_second: Int) {
  tab.click("{minutes_a_second} min/s")
  if not is_playing(tab) { tab.click("Play") }
  wait(200ms * (5 * (until - from)).ceil_div(minutes_a_second))
  expect text_of(tab, "#clock") == exact_time(until * 600)
}

// Twelve minutes are a whole number of frames in each of these runs. So all of them can make a
// change on the very same tick, without pausing.
test "a whole night with alarms, a rewind and changes on the fly ends the same at any speed" {
  set_time_limit(5m)
  (frame_rate, first, second) = each((5, 4, 4), (10, 15, 15), (5, 1, 15))
  tab = open_tab("/")
  tab.set_frame_rate(frame_rate)
  tab.type("Night", "Night 2")

  // This night's alarms are at minutes 101, 189 and 288.
  play(tab, 0, 24, first)
  tab.click("Jet: keep 1 in 3")
  play(tab, 24, 101, second)
  expect not is_playing(tab)
  tab.click("Missing energy: keep 1 in 10")
  play(tab, 101, 125, first)
  tab.click("Missing energy: keep 1 in 1")
  play(tab, 125, 189, second)
  play(tab, 189, 201, first)
  tab.click("Soft: keep 1 in 50")
  tab.click("Photon: keep 1 in 2")
  expect is_playing(tab)

  // She goes back past that alarm, meets it again, and plays through the changes that she made.
  for _ in 0..2 { tab.click("Rewind 10 minutes") }
  tab.click("Soft: keep 1 in 5")
  play(tab, 181, 189, first)
  expect not is_playing(tab)
  play(tab, 189, 237, second)
  tab.click("Take back the Photon change at 01:21:00")
  tab.click("Soft: keep 1 in 1")
  play(tab, 237, 288, second)
  play(tab, 288, 300, first)
  tab.click("Muon: keep 1 in 20")
  play(tab, 300, 480, second)

  changes = [
    Change { at: 24 * 600, trigger: :jet, prescale: 3 },
    Change { at: 101 * 600, trigger: :missing, prescale: 10 },
    Change { at: 125 * 600, trigger: :missing, prescale: 1 },
    Change { at: 181 * 600, trigger: :soft, prescale: 5 },
    Change { at: 201 * 600, trigger: :soft, prescale: 50 },
    Change { at: 237 * 600, trigger: :soft, prescale: 1 },
    Change { at: 300 * 600, trigger: :muon, prescale: 20 },
  ]
  entries = model.run(Night(2), changes, 288_000)
  expect_shown(tab, entries)
  expect tab.texts(css("td .fate"))
    == rare.of_night(Night(2)).map(event => "{entries[event.at].fate?.label else ""}")
}
