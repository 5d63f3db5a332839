// What a link asks for. It may leave out the night, the dream or both.
import ./week { Day }

pub data Link { day: Day?, seed: Int? }

// Gives none for a broken link.
pub fn Link.read(night: Str?, dream: Str?) -> Link? {
  // No part that's given is passed over, which would leave the address naming some other dream.
  claim if result is some(link) {
    (link.day is none) == (night is none) and (link.seed is none) == (dream is none)
  }

  var link = Link { day: none, seed: none }
  if night is some(name) { link.day = try Day.from_name(name) }
  if dream is some(number) { link.seed = try number.to_int() }
  link
}
