import test_tabs { BrowserTab, css }
import ./cases { change_at, minute_of }
import ./model
import ./night { Night, NightNumber }
import ./plan { Change }
import ./screen { go_to_minute, open_with }

// A change on, just before or just after one of the moments that the rule turns on.
data NearEdge {
  mishap: Int where 0 <= it < 3,
  is_at_all_clear: Bool,
  offset: Int where -1 <= it <= 1,
  is_soft: Bool,
  prescale: Int where 1 <= it <= 4,
}

test "each stretch is as long as the plain model says" (
  number: NightNumber,
  edges: List<NearEdge>,
) {
  set_time_limit(2m)
  trouble = Night(number).mishaps
  var plan = Plan()
  for edge in edges {
    mishap = trouble[edge.mishap]
    minute = if edge.is_at_all_clear { mishap.until } else { mishap.from - 10 }
    trigger: Trigger = if edge.is_soft { :soft } else { :muon }
    plan.set(Change { at: minute * 600 + edge.offset, trigger, prescale: edge.prescale })
  }

  for mishap in trouble {
    from = mishap.until * 600
    expect stretches(plan, mishap)
      == [Trigger.soft, :muon]
        .map(trigger => Stretch {
          trigger,
          from,
          until: from + model.ticks_left_on(plan.changes, mishap, trigger),
        })
        .filter(it => it.until > from)
  }
}

fn marked_at(tab: BrowserTab, time: Str) -> Text {
  go_to_minute(tab, minute_of(time))
  Trigger.all
    .filter(trigger => tab.texts(css("#lane-{trigger.name} .left-on")) == ["left on"])
    .map(trigger => "{trigger.name}")
    .join(" ")
}

test "a trigger is marked from the all-clear until it's as low as it was" with test_tabs {
  tab = open_with(cases.late)
  expect ["01:22", "01:23", "02:59", "03:00"].map(time => marked_at(tab, time))
    == ["", "photon", "photon", ""]
}

test "a mark lasts until 06:00, unless she lowers the prescale" with test_tabs {
  tab = open_with(cases.forgetful)
  expect ["05:59", "06:00", "01:23"].map(time => marked_at(tab, time)) == ["photon", "", "photon"]
  tab.click("Photon: keep 1 in 1")
  expect tab.count(css(".left-on")) == 0
}

test "a prescale that's in force ten minutes before the mishap is the usual one" with test_tabs {
  (time, marked) = each(("23:46", ""), ("23:47", "photon"))
  tab = open_with([change_at(time, :photon, 20)])
  expect marked_at(tab, "01:23") == marked and marked_at(tab, "05:59") == marked
}

test "every trigger and each mishap is judged separately" with test_tabs {
  tab = open_with([
    change_at("00:00", :jet, 3),
    change_at("00:00", :soft, 5),
    change_at("01:30", :soft, 2),
    change_at("01:40", :soft, 10),
    change_at("02:20", :jet, 10),
    change_at("03:10", :jet, 3),
    change_at("03:20", :jet, 1),
  ])
  expect ["01:23", "01:40", "03:02", "03:10", "03:20"].map(time => marked_at(tab, time))
    == ["soft jet", "jet", "jet", "jet", ""]
}
