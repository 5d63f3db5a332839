// What the browser keeps from one visit to the next.
import storage
import ./rules/diary { Diary, Scores }
import ./rules/tally { Stars }
import ./rules/week { Day }

live stars_slot = storage.slot("diary", Diary {})

pub live best_stars = @stars_slot.value

// The points have a key of their own. A tab that's still open from before there were points would
// drop them from the diary when it saved its stars.
live points_slot = storage.slot("points", Scores {})

pub live best_points = @points_slot.value

// Returns whether the points are a new best.
pub fn record(day: Day, stars: Stars, points: Size) -> Bool {
  @stars_slot.change(it => it.record(day, stars))
  @points_slot.change(it => it.record(day, points))
}

live muted_slot = storage.slot("muted", false)

pub live is_muted = @muted_slot.value

pub fn toggle_sound() { @muted_slot.set(not @is_muted) }
