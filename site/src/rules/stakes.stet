// What a bite would do, or just did. The colors, the captions and the sounds all go by this.
import ./knots { Knot, loosened_by }
import ./paths { Strand }
import ./things { Thing }
import ./web { Web }

pub type Stakes =
  // It frees nothing, and cuts no knot's thread.
  | nothing
  // It frees nothing, and leaves this knot with one thread fewer.
  | loosening(left: Knot)
  // It takes only nightmares.
  | tasty(meal: List<Thing>)
  // It takes a treat.
  | costly(meal: List<Thing>)

pub fn Stakes.of(dream: Web, bitten: Strand) -> Stakes {
  spec mouthful = dream.hanging_by(bitten)
  spec loosened = loosened_by(dream, bitten)
  claim result.meal() == mouthful
  claim (result is :nothing) == (mouthful.is_empty() and loosened is none)
  claim (result is :loosening(_)) == (mouthful.is_empty() and loosened is not none)
  claim if result is :loosening(left) { loosened == left }

  // A player who bites only on green, blue or white never loses a treat.
  claim (result is :costly(_)) == any thing in mouthful { thing.mood != :frightening }

  meal = dream.hanging_by(bitten)
  if meal.is_empty() {
    return if loosened_by(dream, bitten) is some(left) { :loosening(left) } else { :nothing }
  }

  if meal.all(thing => thing.is_nightmare()) { :tasty(meal) } else { :costly(meal) }
}

pub fn Stakes.meal(self) -> List<Thing> {
  match self {
    :nothing | :loosening(_) => []
    :tasty(meal) | :costly(meal) => meal
  }
}
