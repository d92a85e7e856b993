// Finds what a phrase's readings come to in the year that's asked about, and the readings of a day.
import time { DayNumber }
import ./almanac { Absence, Almanac, Outcome, Year }
import ./counts { Count }
import ./feasts { Feast, Occasion }
import ./plain_dates { PlainDate }
import ./readings { Reading }
import ./week { weekday_of }

// One line of an answer: a reading as it's named there, and one of its days or why it has none.
pub data Finding { reading: Reading, outcome: Outcome }

// Whether the finding is a day of the year `asked`, counted from a starting day in the year `from`.
spec fn is_counted(asked: Year, from: Year, count: Count, named: Occasion, found: Finding) -> Bool {
  found.outcome is :on(day) and asked.includes(day) and any start: Occasion {
    from.can_mean(named, start)
      and from.find(start) is :on(start_day)
      and count.joins(start_day, day)
      and found.reading == :counted(count, from.numbered(start))
  }
}

// The same, from the year asked or either of its neighbors, if it has an Easter.
spec fn is_dated(
  years: Almanac,
  asked: Year,
  count: Count,
  named: Occasion,
  found: Finding,
) -> Bool {
  opaque

  is_counted(asked, asked, count, named, found)
    or (year_of(years, asked.number - 1) is some(from)
      and is_counted(asked, from, count, named, found))
    or (year_of(years, asked.number + 1) is some(from)
      and is_counted(asked, from, count, named, found))
}

// Whether a date for `dated` is one for `start`, when both come from `named`. Only a feast and the
// Sunday to which it was moved are two readings. Other names differ only by the year.
fn is_same_reading(named: Occasion, start: Occasion, dated: Reading) -> Bool {
  named.part != :day(1) or (dated is :counted(_, from) and from == start)
}

// Whether `named` can mean this starting day in the year asked, and no date is found for it.
spec fn lacks_date(
  years: Almanac,
  asked: Year,
  count: Count,
  named: Occasion,
  start: Occasion,
) -> Bool {
  opaque

  asked.can_mean(named, start) and not any dated: Finding {
    is_dated(years, asked, count, named, dated) and is_same_reading(named, start, dated.reading)
  }
}

// Whether the answer for this reading and year has this line.
pub spec fn gives(years: Almanac, asked: Year, reading: Reading, found: Finding) -> Bool {
  opaque

  match reading {
    :named(named) => any meant: Occasion {
      asked.can_mean(named, meant) and found == uncounted(asked, meant)
    }
    :counted(count, named) => is_dated(years, asked, count, named, found) or any start: Occasion {
      lacks_date(years, asked, count, named, start) and found == undated(years, asked, count, start)
    }
    :plain(date) | :plain_on_sunday(date) => found.reading == :plain(date.numbered(asked))
      and found.outcome == date.find(asked, says_sunday: reading is :plain_on_sunday(_))
  }
}

fn uncounted(asked: Year, meant: Occasion) -> Finding {
  claim result.outcome == asked.find(meant)
  claim result.reading is :named(occasion) and asked.find(occasion) == result.outcome

  Finding { reading: :named(asked.numbered(meant)), outcome: asked.find(meant) }
}

fn plain_finding(asked: Year, date: PlainDate, says_sunday: Bool) -> Finding {
  Finding { reading: :plain(date.numbered(asked)), outcome: date.find(asked, says_sunday) }
}

// Says why a count from `start` leads to no day of the year.
fn undated(years: Almanac, asked: Year, count: Count, start: Occasion) -> Finding {
  claim result.reading is :counted(same, _) and same == count and result.outcome is :absent(_)

  reason: Absence = match asked.find(start) {
    :absent(reason) => reason
    :on(day) => {
      // This year's start leads out of the year, so the one on its other side might have led in.
      other = if count.from(day) < day { asked.number + 1 } else { asked.number - 1 }
      if year_of(years, other) is none { :no_easter(other) } else { :no_such_day }
    }
  }

  Finding { reading: :counted(count, asked.numbered(start)), outcome: :absent(reason) }
}

fn year_of(years: Almanac, number: Int) -> Year? {
  claim every each: time.Year {
    if each == number { identical(result, years.year(each)) }
  }

  years.year(try time.Year.of(number))
}

fn count_from(asked: Year, from: Year, count: Count, named: Occasion) -> List<Finding> {
  claim every found: Finding {
    result.has(found) == is_counted(asked, from, count, named, found)
  }

  from.as_kept(named).filter_map(start => {
    :on(start_day) = from.find(start) else return none
    day = try asked.own_day(count.from(start_day))
    Finding { reading: :counted(count, from.numbered(start)), outcome: :on(day) }
  })
}

fn dates_of(years: Almanac, asked: Year, count: Count, named: Occasion) -> List<Finding> {
  claim every found: Finding {
    result.has(found) == is_dated(years, asked, count, named, found)
  }

  var dates = count_from(asked, asked, count, named)
  if year_of(years, asked.number - 1) is some(from) {
    dates.append(count_from(asked, from, count, named))
  }

  if year_of(years, asked.number + 1) is some(from) {
    dates.append(count_from(asked, from, count, named))
  }

  dates
}

fn findings_of(years: Almanac, asked: Year, reading: Reading) -> List<Finding> {
  claim every found: Finding { result.has(found) == gives(years, asked, reading, found) }

  // The harm: a reading is passed over, so that another looks certain.
  claim result.size > 0

  match reading {
    :named(named) => asked.as_kept(named).map(meant => uncounted(asked, meant))
    :counted(count, named) => counted_findings(years, asked, count, named)
    :plain(date) => [plain_finding(asked, date, says_sunday: false)]
    :plain_on_sunday(date) => [plain_finding(asked, date, says_sunday: true)]
  }
}

fn counted_findings(years: Almanac, asked: Year, count: Count, named: Occasion) -> List<Finding> {
  claim every found: Finding {
    result.has(found) == gives(years, asked, :counted(count, named), found)
  }

  claim result.size > 0

  dates = dates_of(years, asked, count, named)
  starts = starts_without(dates, asked, named)
  prove every start: Occasion {
    starts.has(start) == lacks_date(years, asked, count, named, start)
  }

  absences = starts.map(start => undated(years, asked, count, start))
  dates + absences
}

// Returns the starting days that `named` can mean this year, and that none of the dates is for.
fn starts_without(dates: [Finding], asked: Year, named: Occasion) -> List<Occasion> {
  claim if dates.is_empty() { result.size > 0 }
  claim every start: Occasion {
    result.has(start)
      == (asked.can_mean(named, start)
        and not any dated in dates { is_same_reading(named, start, dated.reading) })
  }

  asked.as_kept(named)
    .filter(start => not dates.any(dated => is_same_reading(named, start, dated.reading)))
}

// Returns each finding once.
pub fn find_all(years: Almanac, asked: Year, readings: [Reading]) -> List<Finding> {
  claim every found: Finding {
    result.has(found) == any reading in readings { gives(years, asked, reading, found) }
  }

  // The harm: a day of another year is given.
  claim every found in result {
    if found.outcome is :on(day) { asked.includes(day) }
  }

  claim every i in 0..result.size, j in 0..i { result[j] != result[i] }

  var all = Set<Finding>()
  for reading in readings { all.extend(findings_of(years, asked, reading)) }
  all.keys()
}

// Whether the reverse lookup names this day, of this year, after the occasion.
spec fn is_named(year: Year, all: [Feast], day: Int, occasion: Occasion) -> Bool {
  all.has(occasion.feast)
    and occasion.part is :day(_) | :sunday(_) | :kept_on_sunday
    and year.find(occasion) is :on(found)
    and found == day
}

spec fn names_sunday(
  years: Almanac,
  year: Year,
  all: [Feast],
  sunday: Int,
  occasion: Occasion,
) -> Bool {
  if year.includes(sunday) { return is_named(year, all, sunday, occasion) }
  year_of(years, year.number - 1) is some(before) and is_named(before, all, sunday, occasion)
}

// Whether the reverse lookup gives the day this name: its own, or one from the Sunday before it.
pub spec fn is_name_of(
  years: Almanac,
  year: Year,
  all: [Feast],
  day: DayNumber,
  reading: Reading,
) -> Bool {
  weekday = weekday_of(day)
  match reading {
    :named(occasion) => is_named(year, all, day, occasion)
    :counted(count, start) => weekday != 7
      and count == :after(weekday)
      and names_sunday(years, year, all, day - weekday, start)
    :plain(_) | :plain_on_sunday(_) => false
  }
}

// The reverse lookup: the day's own names, and then those that count from the Sunday before it.
pub fn names_of(years: Almanac, year: Year, all: [Feast], day: DayNumber) -> List<Reading> {
  claim every reading: Reading {
    result.has(reading) == is_name_of(years, year, all, day, reading)
  }

  own = year.occasions_on(day, all).map(occasion => Reading.named(occasion))
  weekday = weekday_of(day)
  if weekday == 7 { return own }
  own + sunday_names(years, year, all, day - weekday)
    .map(occasion => Reading.counted(:after(weekday), occasion))
}

// The Sunday can be in the year before.
fn sunday_names(years: Almanac, year: Year, all: [Feast], sunday: Int) -> List<Occasion> {
  claim every occasion: Occasion {
    result.has(occasion) == names_sunday(years, year, all, sunday, occasion)
  }

  if year.own_day(sunday) is some(day) { return year.occasions_on(day, all) }
  before = year_of(years, year.number - 1) else return []
  before.occasions_on(before.own_day(sunday) else return [], all)
}

// The harm: a day is given a name that, looked up in the day's year, doesn't lead back to it.
pub proof fn a_name_leads_back(
  years: Almanac,
  year: Year,
  all: [Feast],
  day: DayNumber,
  reading: Reading,
) {
  require year.includes(day) and is_name_of(years, year, all, day, reading)

  claim gives(years, year, reading, Finding { reading, outcome: :on(day) })
}
