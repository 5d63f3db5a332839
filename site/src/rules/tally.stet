// How well the night went.
import ./things { Mood, Thing }
import ./web { Web }

pub const most_stars = 5

pub type Stars = Int where 0 <= it <= most_stars

pub data Tally {
  nightmares_eaten: Size,
  nightmares_left: Size,
  treats_eaten: Size,
  treats_left: Size,
}

pub fn Tally.of(dream: Web) -> Tally {
  claim result.nightmares_eaten == dream.swallowed.count(thing => thing.is_nightmare())
  claim result.nightmares_left == dream.things.count(thing => thing.is_nightmare())
  claim result.treats_eaten == dream.swallowed.count(thing => is_treat(thing))
  claim result.treats_left == dream.things.count(thing => is_treat(thing))

  Tally {
    nightmares_eaten: count(dream.swallowed, :frightening),
    nightmares_left: count(dream.things, :frightening),
    treats_eaten: count(dream.swallowed, :pleasant),
    treats_left: count(dream.things, :pleasant),
  }
}

spec fn is_treat(thing: Thing) -> Bool { thing != :pillow and not thing.is_nightmare() }

fn count(among: [Thing], mood: Mood) -> Size { among.count(thing => thing.mood == mood) }

// A star is lost for each nightmare that's left, and for each treat that's eaten.
pub fn Tally.stars(self) -> Stars {
  spec slips = @nightmares_left + @treats_eaten
  claim if slips < 5 { result + slips == 5 } else { result == 0 }
  claim (result == most_stars) == (@nightmares_left == 0 and @treats_eaten == 0)

  max(0, most_stars - Int(@nightmares_left) - Int(@treats_eaten))
}

// The points that a mouthful earns.
pub fn worth(meal: [Thing]) -> Int {
  spec nightmares = meal.count(thing => thing.is_nightmare())
  claim result == if nightmares == meal.size { nightmares * nightmares } else { 0 }

  if meal.all(thing => thing.is_nightmare()) { Int(meal.size) * meal.size } else { 0 }
}
