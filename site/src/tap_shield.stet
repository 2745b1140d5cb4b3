// A dialog goes at the first tap of a double tap, and the second would land on the desk. So for a
// moment after any press in one, a clear patch lies under it.

const double_tap_time = 500ms

// The page's dialogs go inside this.
pub view TapShield(children: view()) {
  var pressed: (F64, F64)? = none

  action cover(x: F64, y: F64) {
    restart if running

    @pressed = (x, y)
    await sleep(double_tap_time)
    @pressed = none
  }

  <div class="dialogs" on.pointerup={cover(event.client_x, event.client_y)}>children()</div>
  if @pressed is some((x, y)) {
    <div class="shield" style.left="{x}px" style.top="{y}px"></div>
  }
}
