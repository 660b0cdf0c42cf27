// Paces an animation, which eases in and out. There's none for someone who asks for less motion.
pub type Timer { began: F64, milliseconds: F64 }

pub fn Timer.start(milliseconds: F64) -> Timer {
  if Window.matches_media("(prefers-reduced-motion: reduce)") {
    return Timer { began: 0.0, milliseconds: 0.0 }
  }

  Timer { began: await Window.next_frame(), milliseconds }
}

// Waits for a frame, and gives the progress from 0 to 1, or none when the time is up.
pub fn Timer.next(self) -> F64? {
  if @milliseconds == 0.0 { return none }
  time = (await Window.next_frame() - @began) / @milliseconds
  if time >= 1.0 { none } else { time * time * (3.0 - 2.0 * time) }
}
