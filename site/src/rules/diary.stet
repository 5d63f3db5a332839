// The best that the player has done on each night of the week.
import json { Json }
import ./tally { Stars }
import ./week { Day }

pub data Entry { day: Day, stars: Stars }
pub data Diary { entries: List<Entry> = [] }

Entry is Json
pub Diary is Json

pub fn Diary.best(self, day: Day) -> Stars? {
  claim (result is none) == every entry in @entries { entry.day != day }
  claim if result is some(best) {
    @entries.has(Entry { day, stars: best })
      and every entry in @entries { entry.day != day or entry.stars <= best }
  }

  @entries.filter(entry => entry.day == day).map(entry => entry.stars).max()
}

pub fn Diary.record(edit self, day: Day, stars: Stars) {
  // The better result is kept, and the other nights are left alone.
  claim @best(day) == max(old @best(day) else 0, stars)
  claim every other: Day { other == day or @best(other) == (old self).best(other) }

  if @best(day) is some(best) and best >= stars { return }
  @entries.retain(entry => entry.day != day)
  @entries.push(Entry { day, stars })
}

// The first night that hasn't been played, or Monday again once they all have.
pub fn Diary.next_day(self) -> Day { Day.all.first_where(day => @best(day) is none) else :monday }

// The most points that each night has earned.
pub data Scores { bests: Map<Day, Size> = Map() }

pub Scores is Json

pub fn Scores.best(self, day: Day) -> Size { @bests.get(day) else 0 }

// Returns whether it's a new best.
pub fn Scores.record(edit self, day: Day, points: Size) -> Bool {
  // A tie isn't a new best. The higher score is kept, and the other nights are left alone.
  claim result == (points > old @best(day))
  claim @best(day) == max(old @best(day), points)
  claim every other: Day { other == day or @best(other) == (old self).best(other) }

  // Whatever was saved is still there, and no lower.
  claim every night, best in old @bests { @bests.get(night) is some(now) and now >= best }

  if points <= @best(day) { return false }
  @bests[day] = points
  true
}

test "points are a new best only if they beat all before them" (nights: List<(Day, u8)>, day: Day) {
  var scores = Scores {}
  for at, (played, points) in nights {
    beats_all = points > 0 and nights[..at].all(it => it.0 != played or it.1 < points)
    expect scores.record(played, points) == beats_all
  }

  expect scores.best(day) == (nights.filter(it => it.0 == day).map(it => it.1).max() else 0)
}

test "a worse night never replaces a better one" (nights: List<Entry>, day: Day) {
  var diary = Diary {}
  for night in nights { diary.record(night.day, night.stars) }
  expect diary.best(day) == nights.filter(it => it.day == day).map(it => it.stars).max()
  expect diary.entries.size <= 7
}

test "the next night is the first that's unplayed, and Monday after a whole week" {
  var diary = Diary {}
  diary.record(:monday, 0)
  diary.record(:wednesday, 5)
  expect diary.next_day() == :tuesday
  for day in Day.all { diary.record(day, 1) }
  expect diary.next_day() == :monday
}
