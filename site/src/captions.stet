// The words that are shown during the night.
import ./rules/knots { Knot }
import ./rules/stakes { Stakes }
import ./rules/things { Thing }

pub fn points(count: Int) -> Text { count.with_noun("point", "points") }

// A long list would be gone before it could be read, so it's counted.
fn listed(some_things: [Thing]) -> Text {
  match some_things {
    [one] => "the {one.noun}"
    [one, other] => "the {one.noun} and the {other.noun}"
    else => {
      nightmares = some_things.count(thing => thing.is_nightmare())
      counts = [(nightmares, "nightmare"), (some_things.size - nightmares, "treat")]
      counts
        .filter(((n, _)) => n > 0)
        .map(((n, kind)) => n.with_noun(kind, "{kind}s"))
        .join(" and ")
    }
  }
}

fn threads(knot: Knot) -> Text { knot.threads.size.with_noun("thread", "threads") }

pub fn warning(stakes: Stakes) -> Text {
  match stakes {
    :nothing => "A bite here would free nothing."
    :loosening(left) => "A bite here would leave {listed(left.things)} hanging by {threads(left)}."
    :tasty(meal) | :costly(meal) => "A bite here would take {listed(meal)}."
  }
}

pub fn outcome(stakes: Stakes) -> Text {
  match stakes {
    :nothing => "Snip! Nothing came loose."
    :loosening(left) => "Snip! {threads(left)} to go."
    :tasty(meal) => "Slurp! Down went {listed(meal)}."
    :costly(meal) => "Oh no! Down went {listed(meal)}."
  }
}

expect warning(:costly([:wolf, :cake])) == "A bite here would take the wolf and the cake."
expect warning(:costly([:wolf, :cake, :bat])) == "A bite here would take 2 nightmares and 1 treat."
expect outcome(:tasty([:wolf, :snake, :bat])) == "Slurp! Down went 3 nightmares."
expect outcome(:costly([:wolf, :cake])) == "Oh no! Down went the wolf and the cake."
