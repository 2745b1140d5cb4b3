import test_tabs { css, open_tab, wait }
import ./clock { exact_time }
import ./model
import ./night { Night }
import ./plan { Change }
import ./screen { go_to_minute, open_at, style_number, text_of }
import ./tally { Fate }

with test_tabs

test "rare events are hidden until playback reaches 06:00, and stay shown after a rewind" {
  tab = open_tab("/")
  go_to_minute(tab, 479)
  expect tab.count(css(".mark")) == 0
  expect tab.texts(css("#lane-rare li")) == ["? recorded", "? skipped", "? lost"]
  tab.click("Play")
  wait(1s)
  tab.click("Back to 22:00")
  expect tab.count(css(".mark")) == 40
}

test "each rare event is marked with its fate, and a click jumps to its moment" {
  set_time_limit(2m)
  tab = open_tab("/")
  tab.click("Muon: keep 1 in 3")
  tab.click("Run to the end of the shift")
  entries = model.run(Night(1), [Change { at: 0, trigger: :muon, prescale: 3 }], 288_000)
  hidden = rare.of_night(Night(1))
  counts = rare.possible_fates.map(fate => hidden.count(it => entries[it.at].fate == fate))
  expect tab.texts(css("#lane-rare li"))
    == ["{counts[0]} recorded", "{counts[1]} skipped", "{counts[2]} lost"]
  expect text_of(tab, "#notice h2") == "06:00 You recorded {counts[0]} of 40 rare events"
  left_alone = model.run(Night(1), [], 288_000)
  expect tab.has_text(
    css("#notice"),
    "have recorded {hidden.count(it => left_alone[it.at].fate == Fate.recorded)}.",
  )

  for event in hidden {
    fate = entries[event.at].fate?.name else "nothing"
    tab.click("{event.species.label} at {exact_time(event.at)}, {fate}")
    expect text_of(tab, "#clock") == exact_time(event.at)
    expect text_of(tab, "#notice h2") == "{exact_time(event.at)} A {event.species.label} was {fate}"
    expect tab.count(css(".mark.tint-{fate}[aria-pressed=true]")) == 1
    expect (style_number(tab, ".mark[aria-pressed=true]") - F64(event.at) / 2880.0).abs() < 0.001
  }
}

test "before dawn, a rare event looks like any other, even from its own tick" {
  event = rare.of_night(Night(1))[0]
  tab = open_at(1, [], event.at)
  expect tab.texts(css(".caption span")) == ["Muon", "Recorded"]
  expect tab.count(css("path.track")) == 1 and not tab.screen().contains("Fourfold Wisp")

  tab.click("Run to the end of the shift")
  tab.click("Fourfold Wisp at 22:03:35, recorded")
  expect tab.texts(css(".caption span")) == ["Fourfold Wisp", "Recorded"]
  expect tab.count(css("path.track")) == 4
}
