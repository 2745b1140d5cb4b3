import test_tabs { BrowserTab, becomes_true, css, open_tab, wait }
import ./cases { minute_of }
import ./screen { go_to_minute, open_with, set_page_size, start_over, text_of }
import ./triggers { Trigger, prescale_choices }

with test_tabs

const photon_taken_back = "Take back the Photon change at 23:57:00"

fn amounts(tab: BrowserTab) -> List<Text> { tab.texts(css(".amount")) }

// Each row's figures, once they have all filled in.
fn settled(tab: BrowserTab) -> List<Text> {
  expect becomes_true(5s, () => not amounts(tab).has("…"))
  amounts(tab).chunks(4).map(row => row.join(" | "))
}

fn finished(changes: [Change]) -> BrowserTab {
  tab = open_with(changes)
  tab.click("Run to the end of the shift")
  tab
}

fn many_changes(count: Int) -> List<Change> {
  List.filled_by(count, i => Change {
    at: i * 2_503,
    trigger: Trigger.all[i % 5],
    prescale: prescale_choices[i % 4],
  })
}

test "with no changes, or none that touch the physics, none is named" {
  tab = finished([])
  expect settled(tab).is_empty() and text_of(tab, "#worths").starts_with("You made no changes.")
  go_to_minute(tab, 479)
  tab.click("Soft: keep 1 in 1")
  expect settled(tab)[0].starts_with("0.0 | ") and tab.count(css(".extremes li")) == 0
}

test "the worths are hidden until the reveal, and again once she starts over" {
  tab = open_with(cases.forgetful)
  go_to_minute(tab, 479)
  wait(1s)
  expect tab.count(css("#worths")) == 0
  tab.click("Run to the end of the shift")
  expect settled(tab).size == 2 and tab.has_text(css("#worths"), "they don't add up")
  start_over(tab)
  expect tab.count(css("#worths, #mishaps")) == 0
}

test "a ruinous shift has a change that cost the most, and none that gained" {
  tab = finished(cases.ruinous)
  expect settled(tab)[0] == "0.0 | +7.6 loss | +12,601 gain | 0"
  expect settled(tab)[4] == "−23.9 loss | −4.3 gain | +271 gain | −11 loss"
  expect tab.texts(css(".extremes li"))
    == ["Cost the most physics: Missing energy 1 in 50 at 22:00:00"]
}

test "the best and the worst change are named, and taking one back changes the other's worth" {
  tab = finished(cases.forgetful)
  expect settled(tab) == [
    "+6.5 gain | −28.6 gain | −6,756 loss | +2 gain",
    "−1.5 loss | −63.4 gain | +717 gain | +2 gain",
  ]
  expect tab.texts(css(".extremes li")) == [
    "Gained the most physics: Soft 1 in 5 at 22:00:00",
    "Cost the most physics: Photon 1 in 20 at 23:57:00",
  ]
  tab.click(photon_taken_back)
  expect shown_at_dawn(tab) == [820, 832, 4_296, 31]
  expect settled(tab) == ["+7.1 gain | −27.3 gain | −5,761 loss | +1 gain"]
}

test "the worths follow a change that's made after a rewind" {
  tab = finished(cases.forgetful)
  go_to_minute(tab, minute_of("01:23"))
  tab.click("Photon: keep 1 in 1")
  tab.click("Back to 22:00")
  expect settled(tab)[1..]
    == ["+7.5 gain | −54.8 gain | +657 gain | +2 gain", "+9.0 gain | +8.6 loss | −60 loss | 0"]
  expect tab.texts(css("#worths .link"))
    == ["Soft 1 in 5 at 22:00:00", "Photon 1 in 20 at 23:57:00", "Photon 1 in 1 at 01:23:00"]
}

test "no stale figure shows, whichever tab takes a change back, and however far the work has got" {
  set_time_limit(2m)
  tab = finished(cases.forgetful)
  actor = if each(true, false) { tab } else { open_tab("/") }
  wait(each(0ms, 15ms, 1s))
  fresh: List<Text> = ["+7.1 gain", "−27.3 gain", "−5,761 loss", "+1 gain"]
  always(
    () => tab.count(css("#changes li")) == 2 or amounts(tab) == fresh or is_blank(tab),
    () => {
      actor.click(photon_taken_back)
      wait(1s)
    },
  )

  expect amounts(tab) == fresh
}

fn is_blank(tab: BrowserTab) -> Bool {
  amounts(tab).all(it => it == "…") and tab.count(css(".extremes b")) == 0
}

test "another night with the same changes has its own worths" {
  tab = finished(cases.forgetful[..1])
  first = settled(tab)
  tab.type("Night", "Night 2")
  tab.click("Soft: keep 1 in 5")
  tab.click("Run to the end of the shift")
  expect settled(tab) != first
  tab.type("Night", "Night 1")
  expect is_blank(tab) and settled(tab) == first
}

// The number that some text starts with, in units of its last digit.
fn leading_number(text: Str) -> Int {
  digits = text.cut(' ').0.replace("−", "-").replace(",", "").replace(".", "").replace("%", "")
  digits.to_int() else panic("it doesn't start with a number")
}

fn shown_at_dawn(tab: BrowserTab) -> List<Int> {
  [
    "#goals .tint-physics .figure",
    "#goals .tint-dead .figure",
    "#goals .tint-soft .figure",
    "#lane-rare li.tint-recorded",
  ].map(selector => leading_number(text_of(tab, selector)))
}

test "taking any change back moves each figure at 06:00 by the opposite of its worth" {
  set_time_limit(2m)
  tab = finished(many_changes(9))
  for row in [4, 0, 6, 2, 2, 3, 0, 1, 0] {
    _ = settled(tab)
    (before, listed) =
      (shown_at_dawn(tab), amounts(tab)[4 * row..4 * row + 4].map(it => leading_number(it)))
    tab.click(css("#changes li:nth-child({row + 1}) .ghost"))
    expect shown_at_dawn(tab) == List.filled_by(4, i => before[i] - listed[i])
  }
}

test "with sixty changes the desk answers before the figures are in, and names none until they are" {
  set_time_limit(2m)
  tab = finished(many_changes(60))
  set_page_size(tab, "#worths", 100)
  wait(100ms)
  tab.click("Back to 22:00")
  expect text_of(tab, "#clock") == "22:00:00" and tab.count(css(".extremes b")) == 0
  expect amounts(tab)[0] != "…" and amounts(tab)[239] == "…"
  tab.click("Soft: keep 1 in 5")
  expect text_of(tab, "#lane-soft [aria-pressed=true]") == "5" and is_blank(tab)
  expect settled(tab).size == 60 and tab.count(css(".extremes b")) == 2

  // Neither a press that changes nothing nor a move of the playhead starts the work again.
  tab.click("Soft: keep 1 in 5")
  go_to_minute(tab, 30)
  expect not amounts(tab).has("…")
}

test "more than ten worths are counted and paged, and taking one back leaves no empty page" {
  tab = finished(many_changes(11))
  expect settled(tab).size == 10 and tab.is_visible("1–10 of 11")
  set_page_size(tab, "#worths", 25)
  expect settled(tab).size == 11 and tab.is_visible("1–11 of 11")
  last = settled(tab)[10]
  set_page_size(tab, "#worths", 10)
  tab.click(css("#worths [aria-label='Next page']"))
  expect settled(tab) == [last] and text_of(tab, "#worths .link") == "Soft 1 in 3 at 22:41:43"
  tab.click("Take back the Soft change at 22:41:43")
  expect settled(tab).size == 10 and tab.count(css("#worths [aria-label='Next page']")) == 0
}

test "neither long table hides a row, behind a scrollbar or under a phone's clock" {
  set_time_limit(2m)
  tab = finished(many_changes(30))
  tab.resize(each(320, 1280), 720)
  for table in ["#events", "#worths"] {
    tab.click(css("{table} [aria-label='Next page']"))
    wait(1s)
    first = tab.bounding_box(css("{table} tbody tr:first-child"))
    expect first.y >= 0.0 and not first.overlaps(tab.bounding_box(css(".transport")))

    set_page_size(tab, table, 50)
    last = tab.bounding_box(css("{table} tbody tr:last-child"))
    expect last.y + last.height <= tab.bounding_box(css("{table} [aria-label='Next page']")).y
  }
}

test "at a hundred to a page, changes past the hundredth are on a second" {
  set_time_limit(2m)
  tab = finished(many_changes(101))
  set_page_size(tab, "#worths", 100)
  expect tab.count(css("#worths .link")) == 100
  tab.click(css("#worths [aria-label='Next page']"))
  expect tab.texts(css("#worths .link")) == ["Soft 1 in 1 at 04:57:10"] and settled(tab).size == 1
}

test "a click on a change jumps to its very tick, and brings the desk back into view" {
  set_time_limit(2m)
  tab = finished(many_changes(2))
  tab.click("Read the debrief")
  tab.click("Jet 1 in 2 at 22:04:10")
  expect tab.attribute(css("#clock"), "data-tick") == "2503"
  expect tab.bounding_box(css("#lane-beam")).y > 0.0
}
