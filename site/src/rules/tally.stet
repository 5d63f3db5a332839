// How well the night went.
import ./things { Mood, Thing }
import ./web { Web }

pub const most_stars = 5

pub type Stars = Int where 0 <= it <= most_stars

pub data Tally {
  nightmares_eaten: Size,
  nightmares_left: Size,
  treats_eaten: Size,
  treats_left: Size,
}

pub fn Tally.of(dream: Web) -> Tally {
  Tally {
    nightmares_eaten: count(dream.swallowed, :frightening),
    nightmares_left: count(dream.things, :frightening),
    treats_eaten: count(dream.swallowed, :pleasant),
    treats_left: count(dream.things, :pleasant),
  }
}

fn count(among: [Thing], mood: Mood) -> Size { among.count(thing => thing.mood == mood) }

// A star is lost for each nightmare that's left, and for each treat that's eaten.
pub fn Tally.stars(self) -> Stars {
  claim (result == most_stars) == (@nightmares_left == 0 and @treats_eaten == 0)

  max(0, most_stars - Int(@nightmares_left) - Int(@treats_eaten))
}
