// The best that the player has done on each night of the week.
import json { Json }
import ./tally { Stars }
import ./week { Day }

pub data Entry { day: Day, stars: Stars }
pub data Diary { entries: List<Entry> = [] }

Entry is Json
pub Diary is Json

pub fn Diary.best(self, day: Day) -> Stars? {
  @entries.filter(entry => entry.day == day).map(entry => entry.stars).max()
}

pub fn Diary.record(edit self, day: Day, stars: Stars) {
  if @best(day) is some(best) and best >= stars { return }
  @entries.retain(entry => entry.day != day)
  @entries.push(Entry { day, stars })
}

// The first night that hasn't been played, or Monday again once they all have.
pub fn Diary.next_day(self) -> Day { Day.all.first_where(day => @best(day) is none) else :monday }

test "a worse night never replaces a better one" (nights: List<Entry>, day: Day) {
  var diary = Diary {}
  for night in nights { diary.record(night.day, night.stars) }
  expect diary.best(day) == nights.filter(it => it.day == day).map(it => it.stars).max()
  expect diary.entries.size <= 7
}
