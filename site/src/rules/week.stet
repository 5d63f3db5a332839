// The seven nights, which get harder as the week goes on. Each night has:
// - treats, nightmares: how many of each it brings
// - opening: how many of those are there at midnight
// - opening_extras: how many extra strands join those. An extra strand brings no new thing.
// - extra_gap: the time from one extra strand to the next, as the night goes on
// - pace: the time that the snout takes over a strand
import json { Json }

pub table Day | title: Str | treats: Int | nightmares: Int | opening: Int | opening_extras: Int
    | extra_gap: Int | pace: Int {
  monday    | "Monday"    | 8  | 6 | 9  | 0 | 5500 | 1300
  tuesday   | "Tuesday"   | 9  | 6 | 9  | 1 | 4300 | 1200
  wednesday | "Wednesday" | 9  | 7 | 10 | 1 | 3500 | 1100
  thursday  | "Thursday"  | 10 | 7 | 10 | 2 | 2900 | 1000
  friday    | "Friday"    | 10 | 8 | 11 | 2 | 2500 | 900
  saturday  | "Saturday"  | 11 | 8 | 12 | 2 | 2200 | 800
  sunday    | "Sunday"    | 11 | 9 | 13 | 3 | 1900 | 700
}

pub Day is Json

// Each night is harder than the last: strands grow sooner, the snout gives less time to press, and
// there are no fewer nightmares, nor extra strands at midnight.
claim every day: Day {
  if day.next() is some(next) {
    next.extra_gap < day.extra_gap
      and next.pace < day.pace
      and next.nightmares >= day.nightmares
      and next.opening_extras >= day.opening_extras
  }
}

// A night runs from midnight to six.
pub const hour_length = 12_000
pub const night_length = 6 * hour_length

// The time on the bedroom clock, to the last ten minutes.
pub fn clock(time: Int) -> Text {
  (hour, minute) = (time / hour_length, time % hour_length * 6 / hour_length * 10)
  "{if hour == 0 { 12 } else { hour }}:{minute.zero_pad(2)}"
}

expect [0, 1999, 2000, 12_000, 71_999, 72_050].map(clock)
  == ["12:00", "12:00", "12:10", "1:00", "5:50", "6:00"]

pub fn Day.next(self) -> Day? { Day.all.get(Int(self) + 1) }
