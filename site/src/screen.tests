// Helpers that the page tests share.
import test_tabs { BoundingBox, BrowserTab, css, open_blank_tab }
import ./plan { Change }

// Opens the page in a browser that has saved some keys, each with its text.
pub fn open_saved(saved: [(Text, Text)]) -> BrowserTab {
  tab = open_blank_tab()
  for (key, text) in saved { tab.store(:local, key, text) }
  tab.visit("/")
  tab
}

// The keys that the page saves for a night that was left at a tick, with some changes made.
pub fn save_of(night: Int, changes: [Change], at: Int, is_revealed: Bool) -> List<(Text, Text)> {
  var saved: List<(Text, Text)> = [
    ("last-night", "{night}"),
    ("night-{night}/work", "\{\"attempt\":0,\"changes\":{json_of(changes)}\}"),
    ("night-{night}/place", "\{\"attempt\":0,\"at\":{at}\}"),
  ]
  if is_revealed { saved.push(("night-{night}/dawn", `{"attempt":0}`)) }
  saved
}

// The same in the retired form, which is only for tests of that.
pub fn old_save_of(
  night: Int,
  changes: [Change],
  at: Int,
  is_revealed: Bool,
) -> List<(Text, Text)> {
  bookmark = "\{\"at\":{at},\"has_reached_dawn\":{is_revealed}\}"
  progress = "\{\"changes\":{json_of(changes)},\"bookmark\":{bookmark}\}"
  [("shifts", "\{\"last_night\":{night},\"nights\":[[{night},{progress}]]\}")]
}

// Changes as both forms list them.
pub fn json_of(changes: [Change]) -> Text {
  each_change = changes.map(
    it => "\{\"at\":{it.at},\"trigger\":\"{it.trigger.name}\",\"prescale\":{it.prescale}\}"
  )
  "[{each_change.join(",")}]"
}

// Opens a night that was left at a tick, with some changes already made.
pub fn open_at(night: Int, changes: [Change], at: Int, is_revealed: Bool = false) -> BrowserTab {
  open_saved(save_of(night, changes, at, is_revealed))
}

// Opens the first night at 22:00, with some changes already made.
pub fn open_with(changes: [Change]) -> BrowserTab { open_at(1, changes, 0) }

// Opens a fresh first night on a touch screen.
pub fn open_touch_screen(width: Int, height: Int) -> BrowserTab {
  tab = open_blank_tab()
  tab.add_touch_screen()
  tab.resize(width, height)
  tab.visit("/")
  tab
}

pub fn everything_saved(tab: BrowserTab) -> Map<Text, Text> {
  Map.of(tab.stored_keys(:local), key => (key, tab.stored(:local, key) else ""))
}

// The points of a lane's trace, where `which` is "mine" or "untouched".
pub fn trace_of(tab: BrowserTab, lane: Str, which: Str) -> List<Text> {
  points =
    tab.attribute(css("#lane-{lane} .{which}"), "points") else panic("the trace has no points")
  points.split(' ').list().map(point => "{point}")
}

// The text of the one element that a selector matches.
pub fn text_of(tab: BrowserTab, selector: Str) -> Text {
  [text] = tab.texts(css(selector)) else panic("the selector doesn't match exactly one element")
  text
}

pub fn go_to_minute(tab: BrowserTab, minute: Int) { tab.type("Time of night", "{minute}") }

// A click in a dialog moves a test to Chromium, which is slower. Confirming by key doesn't.
pub fn start_over(tab: BrowserTab, confirms_by_key: Bool = false) {
  tab.click("Start over")
  if confirms_by_key {
    tab.press_in("Erase and start over", "enter")
  } else {
    tab.click("Erase and start over")
  }
}

// Chooses how many rows a page has, in the table that's inside an element.
pub fn set_page_size(tab: BrowserTab, selector: Str, rows: Int) {
  // On a phone, a table has another select for its order.
  tab.type(css("{selector} select:has(option[value='100'])"), "{rows}")
}

// Clicks whatever is at a point, which is in pixels from an element's top left corner.
pub fn click_at(tab: BrowserTab, selector: Str, x: F64, y: F64) {
  tab.point_at(css(selector), x, y)
  tab.pointer_down()
  tab.pointer_up()
}

pub fn middle_of(box: BoundingBox) -> (F64, F64) {
  (box.x + box.width / 2.0, box.y + box.height / 2.0)
}

// Where a point of the window is in `main`, however far that has scrolled.
pub fn in_main(tab: BrowserTab, x: F64, y: F64) -> (F64, F64) {
  page = tab.bounding_box(css("main"))
  (x - page.x, y - page.y)
}

pub fn click_window_at(tab: BrowserTab, x: F64, y: F64) {
  (across, down) = in_main(tab, x, y)
  click_at(tab, "main", across, down)
}

pub fn tap_window_at(tab: BrowserTab, x: F64, y: F64) {
  (across, down) = in_main(tab, x, y)
  tab.finger_down(css("main"), across, down)
  tab.finger_up()
}

// The number in an element's first inline style, such as 62.5 for "left: 62.5%".
pub fn style_number(tab: BrowserTab, selector: Str) -> F64 {
  style = tab.attribute(css(selector), "style") else panic("the element has no style")
  (_, some(value)) = style.cut(';').0.cut(':') else panic("the style is empty")
  value.replace("%", "").trim().to_float() else panic("the style isn't a number")
}
