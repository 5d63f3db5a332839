import ./helpers { random_web, strand, web_of }
import ./night { Night }
import ./week { Day }

fn sentences(lines: [Line]) -> List<Text> { List.filled_by(lines.size, at => sentence(lines, at)) }

test "the story follows each branch to its end, and skips what was swallowed" {
  var dream = web_of([
    (:pillow, :cake), (:pillow, :kite), (:cake, :wolf), (:cake, :whale), (:kite, :bat),
    (:bat, :boat),
  ])
  _ = dream.bite(strand(:kite, :bat))
  lines = retell(dream)
  expect sentences(lines) == [
    "First there was a cake with a cherry as big as my head.",
    "I ate a tunnel through the cake, but there was a wolf in Grandma’s slippers.",
    "I went back to the cake, and found a whale who knew my name.",
    "I went back to the pillow, and there was a kite that wanted to fly me.",
  ]
  expect title(lines) == "The cake and the wolf"
  expect ending(lines) == "It was nearly all lovely. I shut my eyes for the other bit."
}

test "a bud that never arrived isn't in the story" {
  var dream = web_of([(:pillow, :cake)])
  dream.sprout(strand(:cake, :wolf))
  expect retell(dream) == [Line { from: :pillow, thing: :cake }]
    and title(retell(dream)) == "The cake"
}

expect retell(Web()).is_empty() and title([]) == "Nothing at all"

fn named_in(text: Str) -> List<Thing> {
  Thing.all.filter(thing => text.lower_ascii().contains(thing.noun))
}

test "the words for a thing name it, and no other" {
  for thing in Thing.all {
    expect named_in(words.sight(thing)) == [thing] and named_in(words.passage(thing)) == [thing]
  }
}

test "the whole text of a story names exactly the survivors" (steps: List<(u8, Thing)>, bite: u8) {
  var dream = random_web(steps)
  if not dream.strands.is_empty() {
    _ = dream.bite(copy dream.strands[Int(bite) % dream.strands.size])
  }

  lines = retell(dream)
  text = "pillow {in_full(lines, none)}"
  expect named_in(text) == Thing.all.filter(thing => dream.things.has(thing))
  expect lines.size == dream.things.size - 1
}

test "the slurp is little for one nightmare, big for two or three, and huge for more" {
  (nightmares, word) = each((1, "little"), (2, "big"), (3, "big"), (4, "huge"), (9, "huge"))
  expect slurp_sentence(Slurp { time: 71_900, nightmares: Size(nightmares), landmark: :boat })
    == "At 5:50 I heard a {word} slurp, just behind the paper boat."
}

test "a dream that was eaten whole still has its slurp" {
  expect in_full([], Slurp { time: 1999, nightmares: 1, landmark: none })
    == "Nothing at all\n\nAt 12:00 I heard a little slurp. {ending([])}"
}

test "a night's story tells of one slurp if it earned points, and still names only survivors" (
  day: Day,
  seed: u16,
  waits: List<u8>,
) {
  set_time_limit(120s)
  var tonight = Night(day, seed)
  for tenths in waits[..min(waits.size, 12)] {
    for _ in 0..Int(tenths) % 40 { tonight.advance(100, none) }
    _ = tonight.bite()
    text = in_full(retell(tonight.web), slurp.biggest(tonight))
    expect text.words().list().count(word => word.starts_with("slurp")) == Int(tonight.points > 0)
    expect named_in("pillow {text}") == Thing.all.filter(thing => tonight.web.things.has(thing))
  }
}

test "a dream of nothing but a wolf wasn't nearly all lovely" {
  lines = retell(web_of([(:pillow, :wolf)]))
  expect ending(lines) == "I was quite brave, I think. Can we leave the light on tonight?"
}

test "for any mix of survivors, the ending is happy only if most are treats, and is if all are" {
  (treats, nightmares) = (each(0..=12), each(0..=9))
  left = Thing.all.filter(it => it.mood == :pleasant)[..treats]
    + Thing.all.filter(it => it.is_nightmare())[..nightmares]
  words_at_end = ending(retell(web_of(left.map(thing => (Thing.pillow, thing)))))
  is_happy = ["nice", "lovely", "best"].any(word => words_at_end.contains(word))
  if is_happy { expect treats > nightmares }
  if treats > 0 and nightmares == 0 { expect is_happy }
}
