import test_tabs { BrowserTab, css }
import ./cases { change_at }
import ./screen { open_with }
import ./triggers { prescale_choices }

test "a label drops to a lower row only while the ones above it are taken" {
  times = ["22:00", "23:57", "00:01", "00:07", "00:08", "00:09", "02:00", "05:59"]
  flags = laid_out(times.map(time => change_at(time, :jet, 5)))
  expect flags.map(flag => flag.row) == [0, 0, 1, 2, 3, 0, 0, 1]
  expect flags[1].next_in_row == flags[5].change.at and flags[6].next_in_row is none
}

// Expects the Photon lane's labels to be inside it, and clear of each other and of its scale.
// Returns whether each one shows.
fn clear_labels(tab: BrowserTab) -> List<Bool> {
  (plot, scale) =
    (tab.bounding_box(css("#lane-photon .plot")), tab.bounding_box(css("#lane-photon .scale")))
  labels = tab.bounding_boxes(css(".flag span"))
  shown = labels.filter(label => label.width > 0.0)
  for i, label in shown {
    expect label.width == 28.0
    expect not label.overlaps(scale) and not shown[..i].any(other => other.overlaps(label))
    expect plot.y <= label.y and label.y + label.height <= plot.y + plot.height
  }

  expect not tab.overflows_horizontally(css("html"))
  labels.map(label => label.width > 0.0)
}

test "flags that are minutes apart can all be read, on a phone and on a laptop" with test_tabs {
  set_time_limit(2m)
  tab = open_with([
    change_at("23:57", :photon, 5), change_at("00:01", :photon, 10),
    change_at("00:07", :photon, 20), change_at("05:59", :photon, 50),
  ])
  for width in [320, 740, 1280] {
    tab.resize(width, 720)
    expect clear_labels(tab) == [true, true, true, true]
    expect tab.texts(css(".flag")) == ["1:5", "1:10", "1:20", "1:50"]
  }
}

test "sixty flags never overlap, and the last three always keep their labels" with test_tabs {
  set_time_limit(2m)
  gap = each(1, 3_000, 4_870)
  tab = open_with(List.filled_by(60, i => Change {
    at: i * gap,
    trigger: :photon,
    prescale: prescale_choices[i % 7],
  }))

  for width in [320, 740, 1280] {
    tab.resize(width, 720)
    expect clear_labels(tab)[57..] == [true, true, true]
  }
}
