// Decides which of two people was born first, or that the records don't say.

pub table Sex | letter: Str {
  male        | "M"
  female      | "F"
}

// Calendars and reigns count from 1, and people write 9999 for a year that's unknown.
pub type Year = Int where 1 <= it <= 9998

pub type Month = Int where 1 <= it <= 12

// Any month may have any of these days, since a book may keep the lunar calendar.
pub type Day = Int where 1 <= it <= 31

// A date, as far as it's known.
pub type BirthDate = in_year(Year) | in_month(Year, Month) | on_day(Year, Month, Day)

// 1 is a father's first son, or his first daughter. Sons and daughters are counted apart.
pub type Rank = Int where it >= 1

// What's known of a birth. `father` only tells one father from another, and has no order.
pub data Birth { sex: Sex, father: Size?, rank: Rank?, date: BirthDate? }

pub type Seniority = elder | younger

// Reads 1902, 1902-03 or 1902-03-15.
pub fn BirthDate.parse(text: Str) -> BirthDate? {
  // With fewer digits, the year may have been shortened, as in 02-03-15.
  (year_digits, _) = text.cut('-')
  if year_digits.size is not 3 | 4 { return none }

  var parts = List<Int>()
  for part in text.split('-') { parts.push(try Int.of(try part.parse_digits(10))) }

  match parts {
    [year] => :in_year(try Year.of(year))
    [year, month] => :in_month(try Year.of(year), try Month.of(month))
    [year, month, day] => :on_day(try Year.of(year), try Month.of(month), try Day.of(day))
    else => none
  }
}

pub fn BirthDate.year(self) -> Year {
  match self {
    :in_year(year) | :in_month(year, _) | :on_day(year, _, _) => year
  }
}

// A year, a month and a day.
pub type FullDate = (Int, Int, Int)

// The first day that the date could stand for.
pub table earliest(date: BirthDate) -> FullDate {
  :in_year(year)            => (year, 1, 1)
  :in_month(year, month)    => (year, month, 1)
  :on_day(year, month, day) => (year, month, day)
}

// The last day that the date could stand for.
pub table latest(date: BirthDate) -> FullDate {
  :in_year(year)            => (year, 12, 31)
  :in_month(year, month)    => (year, month, 31)
  :on_day(year, month, day) => (year, month, day)
}

// The first and the last day of a birth. With no date, they're outside every date in a book.
pub fn Birth.born_from(self) -> FullDate { @date.map(earliest) else (0, 1, 1) }
pub fn Birth.born_by(self) -> FullDate { @date.map(latest) else (9999, 12, 31) }

spec fn could_be(date: BirthDate, actual: FullDate) -> Bool {
  match date {
    :in_year(year) => actual.0 == year and 1 <= actual.1 <= 12 and 1 <= actual.2 <= 31
    :in_month(year, month) => actual.0 == year and actual.1 == month and 1 <= actual.2 <= 31
    :on_day(year, month, day) => actual.0 == year and actual.1 == month and actual.2 == day
  }
}

pub fn BirthDate.is_surely_before(self, other: BirthDate) -> Bool {
  // If it's true, it holds however the missing months and days are filled in.
  claim every first: FullDate, second: FullDate {
    if result and could_be(self, first) and could_be(other, second) { first < second }
  }

  // If it's false, they can be filled in so that it doesn't hold.
  claim if not result {
    could_be(self, latest(self))
      and could_be(other, earliest(other))
      and latest(self) >= earliest(other)
  }

  latest(self) < earliest(other)
}

pub spec fn dated_before(a: Birth, b: Birth) -> Bool {
  a.date is some(first) and b.date is some(second) and first.is_surely_before(second)
}

pub spec fn could_rank(birth: Birth, actual: i128) -> Bool {
  actual >= 1 and if birth.rank is some(given) { actual == given }
}

// Whether the two are ranked together, and `a` comes first however a blank rank is filled in.
spec fn ranked_before(a: Birth, b: Birth) -> Bool {
  a.father is not none
    and a.father == b.father
    and a.sex == b.sex
    and a.rank != b.rank
    and every first: i128, second: i128 {
      if could_rank(a, first) and could_rank(b, second) and first != second { first < second }
    }
}

// Says whether `relative` is elder or younger than `other`, and is none if that's unknown.
// A book whose dates and ranks disagree is refused as it's read.
pub fn seniority(relative: Birth, other: Birth) -> Seniority? {
  // Nothing is guessed, and nothing that the two records show is left out.
  claim if result == :elder {
    dated_before(relative, other) or ranked_before(relative, other)
  }

  claim if result == :younger {
    dated_before(other, relative) or ranked_before(other, relative)
  }

  claim if result is none {
    not dated_before(relative, other)
      and not ranked_before(relative, other)
      and not dated_before(other, relative)
      and not ranked_before(other, relative)
  }

  proof {
    open_ranks_settle_nothing(relative, other)
    open_ranks_settle_nothing(other, relative)
  }

  by_date(relative, other) else by_rank(relative, other)
}

fn by_date(relative: Birth, other: Birth) -> Seniority? {
  date = try relative.date
  other_date = try other.date
  if date.is_surely_before(other_date) { return :elder }
  if other_date.is_surely_before(date) { return :younger }
  none
}

fn by_rank(relative: Birth, other: Birth) -> Seniority? {
  if relative.father is none or relative.father != other.father { return none }
  if relative.sex != other.sex { return none }

  match (relative.rank, other.rank) {
    (some(rank), some(other_rank)) if rank < other_rank => :elder
    (some(rank), some(other_rank)) if rank > other_rank => :younger
    (some(1), none) => :elder
    (none, some(1)) => :younger
    else => none
  }
}

// A blank rank could be the one just after a sibling's, and it could be 1 if that's free.
proof fn open_ranks_settle_nothing(a: Birth, b: Birth) {
  claim if ranked_before(a, b) {
    a.rank is some(first) and if b.rank is some(second) { first < second } else { first == 1 }
  }

  early = i128(b.rank else 1)
  late = if a.rank is some(given) { i128(given) } else { early + 1 }
  prove could_rank(a, late) and could_rank(b, early)
}

// Two people never each call the other elder, and if one is elder, the other is younger.
pub proof fn seniority_is_mutual(a: Birth, b: Birth) {
  claim (seniority(a, b) == :elder) == (seniority(b, a) == :younger)
}
