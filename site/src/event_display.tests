import test_tabs { css, open_tab }
import ./model
import ./night { Night }
import ./plan { Change }
import ./screen { go_to_minute, open_at }

with test_tabs

test "a lost rare event is pictured with the full buffer that it met" {
  tab = open_tab("/")
  tab.click("Run to the end of the shift")
  expect tab.is_visible("The beam is off")
  tab.click("Fourfold Wisp at 22:32:04, lost")
  expect tab.texts(css(".caption span")) == ["Fourfold Wisp", "Lost"]
  expect tab.count(css("path.track")) == 4
  expect tab.count(css(".full .taken")) == 12 and tab.count(css(".taken.tint-soft")) == 4
}

test "an event that playback has already passed isn't called the next one" {
  tab = open_tab("/")
  tab.click("15 min/s")
  go_to_minute(tab, 4)
  tab.click("Play")
  expect tab.texts(css("#display header > *")) == ["Sample event", "22:00:00"]
  tab.click("Pause")
  expect tab.texts(css("#display header > *")) == ["Next event", "22:04:00"]
}

test "the display shows the next event to fire a trigger, with its fate" {
  tab = open_tab("/")
  tab.click("Jet: keep 1 in 50")
  tab.click("Photon: keep 1 in 2")
  changes = [
    Change { at: 0, trigger: :jet, prescale: 50 },
    Change { at: 0, trigger: :photon, prescale: 2 },
  ]
  entries = model.run(Night(1), changes, 300 * 600)
  for minute in [0, 50, 150, 151, 230, 280] {
    go_to_minute(tab, minute)
    ahead = entries[minute * 600..]
    next = ahead.first_where(it => it.crossing.trigger() is not none) else panic("nothing fires")
    name = if next.crossing is :collision(trigger) { trigger.label } else { "Noise" }
    expect tab.texts(css(".caption span")) == [name, next.fate?.label else ""]
    expect tab.count(css(".taken")) == next.waiting
    expect (tab.count(css(".noise")) > 0) == (minute is 150 | 151)
  }
}

test "the next event's fate doesn't count a change that lies between it and the playhead" {
  (at, trigger) = Night(1).next_firing(600) else panic("nothing fires")
  tab = open_at(1, [Change { at, trigger, prescale: 50 }], 600)
  shown = tab.texts(css(".caption span"))
  tab.click(css("#changes .ghost"))
  expect at > 600 and tab.texts(css(".caption span")) == shown
}
