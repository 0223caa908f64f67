// Where a row of the table puts the relative, in generations from the speaker.
import unicode

const max_generations = 999

// `nearest` is positive above the speaker, and negative below.
pub data Distance { nearest: Int, or_more: Bool }
  where -max_generations <= nearest <= max_generations and not (or_more and nearest == 0)

// Reads "same", "N above", "N below", "N+ above" or "N+ below".
pub fn Distance.parse(text: Str) -> Distance? {
  words = unicode.words(text)
  if words is ["same"] { return Distance { nearest: 0, or_more: false } }

  [amount, direction] = words else return none
  count = try amount.trim_suffix("+").parse_digits(10)
  if count < 1 or count > max_generations { return none }

  or_more = amount.ends_with("+")
  match direction {
    "above" => Distance { nearest: count, or_more }
    "below" => Distance { nearest: -count, or_more }
    else => none
  }
}

// Whether someone this many generations above the speaker is at the distance.
pub spec fn is_at(generations: Int, distance: Distance) -> Bool {
  generations == distance.nearest
    or (distance.or_more and generations > distance.nearest > 0)
    or (distance.or_more and generations < distance.nearest < 0)
}

pub fn Distance.includes(self, generations: Int) -> Bool {
  claim result == is_at(generations, self)

  if not @or_more { return generations == @nearest }
  if @nearest > 0 { generations >= @nearest } else { generations <= @nearest }
}

pub fn Distance.covers(self, other: Distance) -> Bool {
  claim result == every generations: Int {
    if is_at(generations, other) { is_at(generations, self) }
  }

  // If it doesn't, it misses the other's nearest generation or the one beyond that.
  prove is_at(other.nearest, other)
  prove is_at(other.nearest + other.nearest.sign(), other) or not other.or_more

  @includes(other.nearest) and (@or_more or not other.or_more)
}
