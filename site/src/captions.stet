// The words that are shown during the night.
import ./rules/knots { Knot }
import ./rules/things { Thing }

pub fn points(count: Int) -> Text { count.with_noun("point", "points") }

// A long list would be gone before it could be read, so it's counted.
fn listed(some_things: [Thing]) -> Text {
  match some_things {
    [one] => "the {one.noun}"
    [one, other] => "the {one.noun} and the {other.noun}"
    else => {
      nightmares = some_things.count(thing => thing.is_nightmare())
      counts = [(nightmares, "nightmare"), (some_things.size - nightmares, "treat")]
      counts
        .filter(((n, _)) => n > 0)
        .map(((n, kind)) => n.with_noun(kind, "{kind}s"))
        .join(" and ")
    }
  }
}

// Whether a bite frees nothing, only loosens a knot, takes only nightmares, or takes a treat.
pub type Stakes = nothing | loosening | tasty | costly

pub fn stakes(mouthful: [Thing], loosened: Knot?) -> Stakes {
  claim (result == :nothing) == (mouthful.is_empty() and loosened is none)
  claim (result == :loosening) == (mouthful.is_empty() and loosened is not none)

  // A player who bites only on green, blue or white never loses a treat.
  claim (result == :costly) == any thing in mouthful { thing.mood != :frightening }

  if mouthful.is_empty() {
    return if loosened is none { :nothing } else { :loosening }
  }

  if mouthful.all(thing => thing.is_nightmare()) { :tasty } else { :costly }
}

fn threads(knot: Knot) -> Text { knot.threads.size.with_noun("thread", "threads") }

pub fn warning(hanging: [Thing], loosened: Knot?) -> Text {
  if loosened is some(knot) {
    "A bite here would leave {listed(knot.things)} hanging by {threads(knot)}."
  } else if hanging.is_empty() {
    "A bite here would free nothing."
  } else {
    "A bite here would take {listed(hanging)}."
  }
}

pub fn outcome(meal: [Thing], loosened: Knot?) -> Text {
  match stakes(meal, loosened) {
    :nothing | :loosening => if loosened is some(knot) {
      "Snip! {threads(knot)} to go."
    } else {
      "Snip! Nothing came loose."
    }
    :tasty => "Slurp! Down went {listed(meal)}."
    :costly => "Oh no! Down went {listed(meal)}."
  }
}

expect warning([:wolf, :cake], none) == "A bite here would take the wolf and the cake."
expect warning([:wolf, :cake, :bat], none) == "A bite here would take 2 nightmares and 1 treat."
expect outcome([:wolf, :snake, :bat], none) == "Slurp! Down went 3 nightmares."
expect outcome([:wolf, :cake], none) == "Oh no! Down went the wolf and the cake."
