// The night that's being played, and all that changes it.
import router
import ./rules/night { Night }
import ./screen

// A hidden tab gets no frames, so a long gap counts as a short one.
const longest_frame = 100

// The address can name a dream, so that two people can try the same one.
pub var seed = router.query("dream")?.to_int() else Random.below(1_000_000)
pub var tonight = Night(:monday, @seed)

// The seconds for which the dream has drifted, which only the pictures use.
pub var drift = 0.0

task run_frames {
  var last_frame = (await Window.next_frame()).floor()
  loop {
    now = (await Window.next_frame()).floor()
    pass(u16((now - last_frame).to_int_clamped(0, longest_frame)))
    last_frame = now
  }
}

fn pass(elapsed: u16) {
  if not screen.prefers_stillness { @drift += F64(elapsed) / 1000.0 }
  @tonight.wander(elapsed, none)
}
