// Helpers that the page tests share.
import test_tabs { BrowserTab, css }

// The points of a lane's trace, where `which` is "mine" or "untouched".
pub fn trace_of(tab: BrowserTab, lane: Str, which: Str) -> List<Text> {
  points =
    tab.attribute(css("#lane-{lane} .{which}"), "points") else panic("the trace has no points")
  points.split(' ').list().map(point => "{point}")
}
