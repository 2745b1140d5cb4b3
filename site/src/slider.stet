// The slider that moves the playhead. A browser's own jumps to a finger as soon as it lands, though
// it may be about to scroll. So this one heeds a finger only once it has gone sideways, or tapped.
import browser
import ./clock { Minute, hour_and_minute, night_minutes, ticks_per_minute }
import ./playback

// By this many pixels, a browser has decided whether a finger is scrolling.
const drag_threshold = 16.0

// A finger that may yet scroll.
data Finger { may_tap: Bool, minute: Minute? = none }

pub view Slider() {
  var landing = (0.0, 0.0)
  var finger: Finger? = none

  fn follow(event: PointerEvent) {
    (sideways, down) = ((event.client_x - @landing.0).abs(), (event.client_y - @landing.1).abs())
    if sideways >= drag_threshold and sideways > down { @finger = none }
  }

  fn slide_to(minute: Minute) {
    if edit @finger is some(finger) { finger.minute = minute } else { move_to(minute) }
  }

  // Once a finger scrolls, its pointer is canceled and never gets here.
  fn lift() {
    if @finger is some(Finger { may_tap: true, minute: some(minute) }) { move_to(minute) }
  }

  <input
    type="range"
    aria-label="Time of night"
    aria-valuetext={hour_and_minute(playback.now)}
    min="0"
    max={night_minutes}
    value={playback.minute}
    on.input={slide_to(value)}
    on.pointerdown={@landing = (event.client_x, event.client_y)}
    on.pointermove={follow(event)}
    on.pointerup={lift()}
    on.touchstart={@finger = Finger { may_tap: not stops_a_scroll(event.handle) }}
    on.touchend={@finger = none}
    on.touchcancel={@finger = none}
  />
}

// A browser lets nothing cancel a touch that lands while the page is still gliding.
fn stops_a_scroll(touch: EventHandle) -> Bool { browser.event_of(touch)?.cancelable == false }

fn move_to(minute: Minute) { playback.move_and_save(minute * ticks_per_minute) }
