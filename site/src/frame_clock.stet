// Keeps a picture in time with its sound.

// Calls `show` at each frame with the milliseconds that have passed, and last of all with `length`.
// A hidden tab has no frames, but its sound plays on, so this catches up when it's shown again.
pub fn follow_clock(length: Int, show: fn(Int)) {
  started = await Window.next_frame()
  loop {
    passed = (await Window.next_frame() - started).to_int_clamped(0, max(length, 0))
    show(passed)
    if passed >= length { return }
  }
}
