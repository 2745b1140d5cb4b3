// Helpers that the page tests share.
import test_tabs { BrowserTab, css }

// The points of a lane's trace, where `which` is "mine" or "untouched".
pub fn trace_of(tab: BrowserTab, lane: Str, which: Str) -> List<Text> {
  points =
    tab.attribute(css("#lane-{lane} .{which}"), "points") else panic("the trace has no points")
  points.split(' ').list().map(point => "{point}")
}

// The text of the one element that a selector matches.
pub fn text_of(tab: BrowserTab, selector: Str) -> Text {
  [text] = tab.texts(css(selector)) else panic("the selector doesn't match exactly one element")
  text
}

pub fn go_to_minute(tab: BrowserTab, minute: Int) { tab.type("Time of night", "{minute}") }
