// A flight from one frame to another zooms out, moves and zooms in along one smooth curve. It's
// from van Wijk and Nuij's "Smooth and efficient zooming and panning" (2003), with their ρ² set
// to 2.
import ./frame { Frame }

// The frame when `progress` of the flight is done, from 0 to 1.
pub fn partway(from: Frame, to: Frame, progress: F64) -> Frame {
  distance = to.middle() - from.middle()

  // The curve divides by the distance, so a flight that only zooms goes straight.
  if distance.abs() < max(from.size, to.size) / 1e6 {
    return from.centered(to.middle(), from.size * (to.size / from.size).pow(progress))
  }

  growth = to.size * to.size - from.size * from.size
  reach = 4.0 * distance * distance
  start = -((growth + reach) / (4.0 * from.size * distance.abs())).asinh()
  end = -((growth - reach) / (4.0 * to.size * distance.abs())).asinh()
  now = start + (end - start) * progress
  traveled = from.size / 2.0 * (now - start).sinh() / now.cosh()
  from.centered(
    from.middle() + traveled * distance / distance.abs(),
    from.size * start.cosh() / now.cosh(),
  )
}
