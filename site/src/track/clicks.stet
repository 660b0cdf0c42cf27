// A click on the track can move the view, shorten the track or scroll the page. So the second half
// of a double click would land on something that nobody aimed at, and has to do nothing.

const double_click_time = 500ms

// This goes by the window's pixels, which stay put. `reach` is how far a hand may slip.
data Spot { x: F64, y: F64, reach: F64 }

var last_click: Spot? = none

pub action remember(event: PointerEvent) {
  restart if running

  reach = if event.touch { 16.0 } else { 5.0 }
  @last_click = Spot { x: event.client_x, y: event.client_y, reach }
  await sleep(double_click_time)
  @last_click = none
}

// Whether a press begins the second half of a double click.
pub fn is_second(press: PointerEvent) -> Bool {
  spot = @last_click else return false
  max((press.client_x - spot.x).abs(), (press.client_y - spot.y).abs()) <= spot.reach
}

// This lies behind the track and over the rest of the page, so it takes the second click if the
// track has moved away from under the pointer. It leaves the focus where it is.
pub view Shield() {
  spot = @last_click else return

  <div
    class="click-shield"
    style.left="{spot.x - spot.reach}px"
    style.top="{spot.y - spot.reach}px"
    style.width="{2.0 * spot.reach}px"
    style.height="{2.0 * spot.reach}px"
    on.mousedown.prevent={}
    on.pointerup={remember(event)}
  ></div>
}
