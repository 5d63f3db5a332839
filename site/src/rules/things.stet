// Everything that can be in a dream. A thing turns up at most once in a night, so its kind is all
// that's needed to tell it from the others.

pub type Mood = plain | pleasant | frightening

pub table Thing | mood: Mood   | noun: Str {
  pillow        | :plain       | "pillow"
  cake          | :pleasant    | "cake"
  staircase     | :pleasant    | "staircase"
  whale         | :pleasant    | "whale"
  balloon       | :pleasant    | "balloon"
  kitten        | :pleasant    | "kitten"
  boat          | :pleasant    | "paper boat"
  teapot        | :pleasant    | "teapot"
  ice_cream     | :pleasant    | "ice cream"
  kite          | :pleasant    | "kite"
  sandcastle    | :pleasant    | "sandcastle"
  rabbit        | :pleasant    | "rabbit"
  rocket        | :pleasant    | "rocket"
  monster       | :frightening | "monster"
  wolf          | :frightening | "wolf"
  spider        | :frightening | "spider"
  ghost         | :frightening | "ghost"
  wardrobe      | :frightening | "wardrobe"
  storm         | :frightening | "storm"
  clock         | :frightening | "clock"
  bat           | :frightening | "bat"
  snake         | :frightening | "snake"
}

pub fn Thing.is_nightmare(self) -> Bool { @mood == :frightening }

// The claims about stars and colors take a thing's mood on trust.
expect Thing.all.filter(thing => thing.is_nightmare())
  == [:monster, :wolf, :spider, :ghost, :wardrobe, :storm, :clock, :bat, :snake]
