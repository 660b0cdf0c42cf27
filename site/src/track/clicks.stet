// A click on the track can move the view, shorten the track or scroll the page. So the second half
// of a double click would land on something that nobody aimed at, and has to do nothing.
//
// If it lands on the track, the track tells `press` of it, and `release` then says to ignore it. If
// the track has moved away from under the pointer, it lands on `Shield`, which clicks.css puts
// behind the track and over the rest of the page.

const double_click_time = 500ms

// This goes by the window's pixels, which stay put. `reach` is how far a hand may slip.
data Spot { x: F64, y: F64, reach: F64 }

var last_click: Spot? = none
var is_second = false

// It's the press that has to come in time, however long it's then held.
pub fn press(event: PointerEvent) {
  @is_second = @last_click is some(spot)
    and max((event.client_x - spot.x).abs(), (event.client_y - spot.y).abs()) <= spot.reach
}

// Returns whether the click counts. One that doesn't is still remembered, so nor does a third.
pub fn release(event: PointerEvent) -> Bool {
  remember(event)
  not @is_second
}

action remember(event: PointerEvent) {
  restart if running

  reach = if event.touch { 16.0 } else { 5.0 }
  @last_click = Spot { x: event.client_x, y: event.client_y, reach }
  await sleep(double_click_time)
  @last_click = none
}

// This covers just the spot of the last click. It leaves the focus where it is.
pub view Shield() {
  spot = @last_click else return

  <div
    class="click-shield"
    style.left="{spot.x - spot.reach}px"
    style.top="{spot.y - spot.reach}px"
    style.width="{2.0 * spot.reach}px"
    style.height="{2.0 * spot.reach}px"
    on.mousedown.prevent={}
    on.pointerup={remember(event)}
  ></div>
}
