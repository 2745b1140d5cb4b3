// A save holds only the trainee's changes, so all else about a night has to stay as it was shipped.
// If a test here fails, your edit would rewrite shifts that people have saved. Don't paste in the
// new figures: undo the edit, or make it a night with a new number.
import codec
import sha256
import test_tabs { css, open_tab }
import ./clock { night_ticks }
import ./mishaps { Mishap }
import ./night { Crossing, Night, NightNumber, night_count }
import ./rare
import ./screen { everything_saved, open_saved, start_over }

// A new night needs a row in each table below.
expect night_count == 12

test mishaps_of {
  1  => "photon noise 116-203, link 257-302, muon halo 359-381"
  2  => "missing halo 100-131, link 188-231, muon noise 287-370"
  3  => "missing noise 101-189, link 239-284, muon halo 329-359"
  4  => "muon halo 108-142, link 187-236, jet noise 288-378"
  5  => "muon halo 114-146, link 198-249, photon noise 301-393"
  6  => "muon noise 121-203, link 247-287, missing halo 328-360"
  7  => "link 120-174, missing noise 238-331, muon halo 372-393"
  8  => "jet noise 112-206, link 255-298, muon halo 349-378"
  9  => "link 98-148, muon halo 211-242, photon noise 299-386"
  10 => "link 98-139, muon noise 189-272, missing halo 332-354"
  11 => "link 102-148, muon halo 190-214, missing noise 266-360"
  12 => "muon halo 121-155, link 202-245, jet noise 303-395"
}

test digest_of_ticks {
  1  => "2d1767523ea92963"
  2  => "4850d7a5423f41ff"
  3  => "badf840def1a9005"
  4  => "09c8c69ea9f8c53d"
  5  => "bda190e817e60406"
  6  => "1f4d9b9a2f2c9d98"
  7  => "2f5139a53268ecce"
  8  => "df5c2ffa818ead07"
  9  => "d6c5dadf5f00b4ac"
  10 => "0c38f55e86306f5b"
  11 => "6aec03ceb82d3185"
  12 => "09201c1a08ecf988"
}

test digest_of_rare_events {
  1  => "698d02cc31908289"
  2  => "bc48a3ee3c956928"
  3  => "e5859f2819278632"
  4  => "e97f974d0961975c"
  5  => "ad85f2931962d4d0"
  6  => "4b8dd14f3e1316b1"
  7  => "c5838c76ab7f3168"
  8  => "2e711eed1f8ebc41"
  9  => "260a0f7d8d856743"
  10 => "9042c472c10f549e"
  11 => "c8e179590f929b49"
  12 => "1968cb5d0e6b31c5"
}

// The rare events' fates, and then all that was recorded, rejected, skipped and lost.
const saved_results: List<Text> = [
  "29 recorded | 11 skipped | 0 lost | 21,658 | 49,023 | 52,984 | 43",
  "23 recorded | 14 skipped | 3 lost | 26,084 | 49,256 | 42,781 | 5,373",
  "24 recorded | 15 skipped | 1 lost | 26,208 | 49,001 | 35,354 | 14,066",
  "29 recorded | 10 skipped | 1 lost | 26,739 | 49,180 | 48,564 | 1,531",
  "32 recorded | 8 skipped | 0 lost | 27,062 | 49,449 | 35,052 | 14,324",
  "30 recorded | 8 skipped | 2 lost | 26,576 | 48,582 | 42,770 | 5,085",
  "26 recorded | 12 skipped | 2 lost | 26,200 | 48,674 | 34,778 | 14,625",
  "30 recorded | 10 skipped | 0 lost | 26,635 | 49,133 | 49,053 | 1,130",
  "26 recorded | 12 skipped | 2 lost | 26,420 | 48,654 | 35,265 | 13,729",
  "22 recorded | 15 skipped | 3 lost | 25,659 | 48,867 | 42,683 | 4,835",
  "26 recorded | 11 skipped | 3 lost | 26,356 | 48,842 | 35,127 | 15,010",
  "32 recorded | 8 skipped | 0 lost | 26,993 | 48,951 | 48,876 | 941",
]

test "a shift that was saved on any night, in either form, still shows its result" with test_tabs {
  set_time_limit(2m)
  number = each(1..=night_count)
  tab = open_saved(each(todays_form(number), retired_form(number)))
  expect tab.texts(css("#lane-rare li, #ledger dd b")).join(" | ") == saved_results[number - 1]
}

test "the page writes a finished shift in today's form, and nothing else" with test_tabs {
  set_time_limit(2m)
  tab = open_tab("/")
  tab.type("Night", "Night 7")
  start_over(tab)
  tab.click("Jet: keep 1 in 3")
  tab.click("Run to the end of the shift")
  expect everything_saved(tab).map((key, text) => "{key} {text}").sorted() == [
    `last-night 7`,
    `night-7/dawn {"attempt":1}`,
    `night-7/place {"attempt":1,"at":288000}`,
    `night-7/work {"attempt":1,"changes":[{"at":0,"trigger":"jet","prescale":3}]}`,
  ]
}

fn digest(text: Str) -> Text { codec.hex(sha256.sha256(text)[..8]) }

fn mishaps_of(number: NightNumber) -> Text { Night(number).mishaps.map(describe_mishap).join(", ") }

fn describe_mishap(mishap: Mishap) -> Text {
  fault = match mishap.fault {
    :noisy_channel(trigger) => "{trigger.name} noise"
    :lost_link => "link"
    :beam_halo(trigger) => "{trigger.name} halo"
  }

  "{fault} {mishap.from}-{mishap.until}"
}

// This covers all that the detector is given: each tick's crossing, and the readout's rate in it.
fn digest_of_ticks(number: NightNumber) -> Text {
  night = Night(number)
  var ticks = ""
  for at in 0..night_ticks {
    ticks.add("{describe_crossing(night.crossing(at))} {night.conditions(at).readout_rate}\n")
  }

  digest(ticks)
}

fn describe_crossing(crossing: Crossing) -> Text {
  match crossing {
    :empty => ""
    :dull => "dull"
    :collision(trigger) => trigger.name
    :false_alarm(trigger) => "false {trigger.name}"
  }
}

fn digest_of_rare_events(number: NightNumber) -> Text {
  digest(rare.of_night(Night(number)).map(event => "{event.at} {event.species.name}").join("\n"))
}

// These change every trigger.
const saved_changes = `[`
  + `{"at":0,"trigger":"jet","prescale":3},`
  + `{"at":599,"trigger":"soft","prescale":5},`
  + `{"at":70200,"trigger":"photon","prescale":20},`
  + `{"at":70200,"trigger":"muon","prescale":2},`
  + `{"at":150001,"trigger":"photon","prescale":1},`
  + `{"at":230017,"trigger":"missing","prescale":10}`
  + `]`

// A finished shift, as the page saves it today. Both forms are spelled out here, so that no edit to
// a shared helper can move them.
fn todays_form(number: NightNumber) -> List<(Text, Text)> {
  [
    ("last-night", "{number}"),
    ("night-{number}/work", `{"attempt":1,"changes":` + saved_changes + `}`),
    ("night-{number}/dawn", `{"attempt":1}`),
    ("night-{number}/place", `{"attempt":1,"at":288000}`),
  ]
}

// The same shift, as the page saved it when everything was under one key.
fn retired_form(number: NightNumber) -> List<(Text, Text)> {
  progress = `{"changes":` + saved_changes + `,"bookmark":{"at":288000,"has_reached_dawn":true}}`
  [("shifts", "\{\"last_night\":{number},\"nights\":[[{number},{progress}]]\}")]
}
