// Calls `show` at each frame with a share that eases from 0 to 1, or just with 1 for someone who
// has asked for less motion.
pub fn ease(time: Duration, show: fn(F64)) {
  if not Window.matches_media("(prefers-reduced-motion: reduce)") {
    start = await Window.next_frame()
    loop {
      share = (await Window.next_frame() - start) / F64(time.ms())
      if share >= 1.0 { break }
      show(share * share * (3.0 - 2.0 * share))
    }
  }

  show(1.0)
}
