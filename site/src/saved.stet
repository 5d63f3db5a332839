// What the browser keeps from one visit to the next.
import storage
import ./rules/diary { Diary }
import ./rules/tally { Stars }
import ./rules/week { Day }

live diary_slot = storage.slot("diary", Diary {})

pub live best_nights = @diary_slot.value

pub fn record(day: Day, stars: Stars) { @diary_slot.change(it => it.record(day, stars)) }

live muted_slot = storage.slot("muted", false)

pub live is_muted = @muted_slot.value

pub fn toggle_sound() { @muted_slot.set(not @is_muted) }
