// What the child tells in the morning. The story follows the strands that are left, outward from
// the pillow, so it can't come to anything that was swallowed.
import ./paths { Strand }
import ./slurp { Slurp }
import ./things { Thing }
import ./web { Web }
import ./week
import ./words

// One step of the story, in which the child goes from one thing and finds another.
pub data Line { from: Thing, key thing: Thing }

pub fn retell(dream: Web) -> List<Line> {
  // The story mentions only things that survived, and never one that was swallowed.
  claim every line in result { dream.things.has(line.from) and dream.things.has(line.thing) }
  claim every line in result {
    not dream.swallowed.has(line.from) and not dream.swallowed.has(line.thing)
  }

  // It leaves none of them out, and comes upon each just once.
  claim every thing in dream.things {
    thing == :pillow or any line in result { line.thing == thing }
  }

  claim every thing: Thing { result.count(line => line.thing == thing) <= 1 }
  claim every line in result { line.thing != :pillow }

  // Each step is along a strand that's left, and the telling comes to an end.
  claim every line in result {
    any strand in dream.strands { strand.joins(line.from, line.thing) }
  }

  claim terminates

  var lines = List<Line>(), told: List<Thing> = [:pillow]
  while next_line(dream.strands, told) is some(line) {
    invariant told == [Thing.pillow] + lines.map(it => it.thing)
    decreases paths.count_outside(told)

    // Each line comes upon a thing that hasn't been told yet, so the loop ends.
    proof paths.joining_leaves_fewer(told, line.thing)
    told.push(line.thing)
    lines.push(line)
  }

  proof paths.paths_stay_inside(dream.strands, :pillow, told)
  lines
}

// The child goes on from the latest thing that leads somewhere new.
fn next_line(strands: [Strand], told: [Thing]) -> Line? {
  claim if result is some(line) {
    any strand in strands { strand.joins(line.from, line.thing) }
  }

  claim if result is some(line) { told.has(line.from) and not told.has(line.thing) }
  claim if result is none {
    every strand in strands { told.has(strand.from) == told.has(strand.to) }
  }

  ways_out = strands.filter(strand => told.has(strand.from) != told.has(strand.to))
  lines = ways_out.map(strand => if told.has(strand.from) {
    Line { from: strand.from, thing: strand.to }
  } else {
    Line { from: strand.to, thing: strand.from }
  })

  lines.max_by(line => told.find(line.from) else 0)
}

pub fn sentence(lines: [Line], at: Size) -> Text {
  line = lines[at]
  sight = words.sight(line.thing)
  joining_words = if line.thing.is_nightmare() {
    "but there was"
  } else if at % 2 == 0 {
    "and found"
  } else {
    "and there was"
  }

  if at == 0 { return "First there was {sight}." }
  if not lines[..at].any(earlier => earlier.from == line.from) {
    return "{words.passage(line.from)}, {joining_words} {sight}."
  }

  "I went back to the {line.from.noun}, {joining_words} {sight}."
}

pub fn title(lines: [Line]) -> Text {
  first = lines.first() else return "Nothing at all"
  last = lines.last_where(line => line.thing.is_nightmare()) else lines[lines.size - 1]
  if last == first { return "The {first.thing.noun}" }
  "The {first.thing.noun} and the {last.thing.noun}"
}

pub fn slurp_sentence(heard: Slurp) -> Text {
  place = if heard.landmark is some(thing) { ", just behind the {thing.noun}" } else { "" }
  "At {week.clock(heard.time)} I heard a {loudness(heard.nightmares)} slurp{place}."
}

table loudness(nightmares: Size) -> Str {
  1     => "little"
  2..=3 => "big"
  else  => "huge"
}

pub fn ending(lines: [Line]) -> Str {
  if lines.is_empty() { return "I didn’t dream of anything. It was very roomy." }
  match lines.count(line => line.thing.is_nightmare()) {
    0 if lines.size < 4 => "It was only a little dream, but it was a nice one."
    0 => "It was the best dream I ever had. Can I go back to sleep?"
    1 if lines.size > 2 => "It was nearly all lovely. I shut my eyes for the other bit."
    1..=3 => "I was quite brave, I think. Can we leave the light on tonight?"
    else => "I am never going to sleep again."
  }
}

pub fn in_full(lines: [Line], heard: Slurp?) -> Text {
  var told = List.filled_by(lines.size, at => sentence(lines, at))
  if heard is some(biggest) { told.push(slurp_sentence(biggest)) }
  "{title(lines)}\n\n{(told + ["{ending(lines)}"]).join(" ")}"
}
