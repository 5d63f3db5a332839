// The child's words for each thing. None of them may name any other thing, which might have been
// swallowed.
import ./things { Thing }

// What it was like to come upon it.
pub table sight(thing: Thing) -> Str {
  :pillow     => "my own pillow"
  :cake       => "a cake with a cherry as big as my head"
  :staircase  => "a staircase that went up both ways"
  :whale      => "a whale who knew my name"
  :balloon    => "a balloon just big enough for me"
  :kitten     => "a kitten made of marmalade"
  :boat       => "a paper boat that never got soggy"
  :teapot     => "a teapot full of hot chocolate"
  :ice_cream  => "an ice cream that didn’t drip"
  :kite       => "a kite that wanted to fly me"
  :sandcastle => "a sandcastle where I was queen"
  :rabbit     => "a rabbit who let me win at cards"
  :rocket     => "a rocket that ran on lemonade"
  :monster    => "a monster who never blinked"
  :wolf       => "a wolf in Grandma’s slippers"
  :spider     => "a spider knitting something in my size"
  :ghost      => "a ghost with very cold hands"
  :wardrobe   => "a wardrobe that was breathing"
  :storm      => "a storm that followed only me"
  :clock      => "a clock shouting that I was late"
  :bat        => "a bat who wanted to live in my hair"
  :snake      => "a snake who asked me to spell “necessary”"
}

// How the child got from it to the next thing.
pub table passage(thing: Thing) -> Str {
  :pillow     => "I turned my pillow over"
  :cake       => "I ate a tunnel through the cake"
  :staircase  => "I slid up the staircase"
  :whale      => "I rode on the whale’s back"
  :balloon    => "I floated off in the balloon"
  :kitten     => "I followed the kitten over the roofs"
  :boat       => "I sailed the paper boat across a puddle"
  :teapot     => "I peeped under the teapot’s lid"
  :ice_cream  => "I licked the ice cream all the way down"
  :kite       => "I hung on to the kite’s tail"
  :sandcastle => "I knocked at the sandcastle’s door"
  :rabbit     => "I looked behind the rabbit’s ears"
  :rocket     => "I drove the rocket round the block"
  :monster    => "I crawled between the monster’s legs"
  :wolf       => "I ran from the wolf on legs of jelly"
  :spider     => "I wriggled away from the spider"
  :ghost      => "I held my breath and walked through the ghost"
  :wardrobe   => "I tiptoed past the wardrobe"
  :storm      => "I hid from the storm"
  :clock      => "I ran and ran from the clock"
  :bat        => "I ducked under the bat"
  :snake      => "I jumped over the snake"
}
