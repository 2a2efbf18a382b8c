// Runs of whole days, and timelines that say what holds on each day.
import time

pub type Day = time.DayNumber

// The ends of the calendar, which stand for "since always" and "still".
pub const first_day: Day = -719_528
pub const last_day: Day = 2_932_896

// Both ends are included.
pub data Period { first: Day, last: Day } where first <= last

pub spec fn Period.includes(self, day: Int) -> Bool { @first <= day <= @last }

pub spec fn Period.contains(self, other: Period) -> Bool {
  @first <= other.first and other.last <= @last
}

pub fn Period.overlaps(self, other: Period) -> Bool {
  claim result == any day: Day { @includes(day) and other.includes(day) }

  @first <= other.last and other.first <= @last
}

pub fn Period.is_within(self, other: Period) -> Bool {
  other.first <= @first and @last <= other.last
}

// The shortest period that holds both.
pub fn Period.joined(self, other: Period) -> Period {
  Period { first: min(@first, other.first), last: max(@last, other.last) }
}

// The days that are in both, if there are any.
pub fn Period.shared_with(self, other: Period) -> Period? {
  if not @overlaps(other) { return none }
  Period { first: max(@first, other.first), last: min(@last, other.last) }
}

pub fn date(day: Day) -> time.Date { time.Date.from_day_number(day) }

// Reads a date, as one day, or a month, as all of its days.
pub fn parse(text: Str) -> Period? {
  if time.Date.parse(text) is some(day) {
    return Period { first: day.day_number(), last: day.day_number() }
  }

  days_of(try time.YearMonth.parse(text))
}

// What's said of a text that `parse` refuses.
pub const not_a_period = "isn't a date like 2024-03-31 or a month like 2024-03"

pub fn days_of(month: time.YearMonth) -> Period {
  Period { first: month.first_day().day_number(), last: month.last_day().day_number() }
}

// Whole months are written as months, as in "2024-03" or "2024-01 to 2024-03".
pub fn Period.words(self) -> Text {
  start = date(@first)
  end = date(@last)
  is_months = start.day == 1 and end == end.year_month().last_day()
  (opening, closing) = if is_months {
    ("{start.year_month()}", "{end.year_month()}")
  } else {
    ("{start}", "{end}")
  }

  if opening == closing { opening } else { "{opening} to {closing}" }
}

// Returns the same days in order, as the fewest periods.
pub fn merged(periods: [Period]) -> List<Period> {
  claim every day: Day { has_day(result, day) == has_day(periods, day) }

  var runs = List<Period>()
  sorted = periods.sorted_by(each => each.first)
  for at, period in sorted {
    invariant every day: Day { has_day(runs, day) == has_day(sorted[..at], day) }
    invariant every run in runs {
      every k in at..sorted.size { run.first <= sorted[k].first }
    }

    if runs.last() is some(run) and period.first <= run.last + 1 {
      runs[runs.size - 1] = run.joined(period)
    } else {
      runs.push(period)
    }
  }

  runs
}

pub spec fn has_day(periods: [Period], day: Int) -> Bool {
  any period in periods { period.includes(day) }
}

// A timeline's value for a run of days.
pub data Entry<T> { period: Period, value: T }

// At most one value for each day.
pub type Timeline<T> { pub readonly entries: List<Entry<T>> = [] }
  claim every j in 0..@entries.size {
    every i in 0..j { @entries[i].period.last < @entries[j].period.first }
  }

pub spec fn Timeline.holds(self, value: T, day: Int) -> Bool {
  any entry in @entries { identical(entry.value, value) and entry.period.includes(day) }
}

pub spec fn Timeline.is_set(self, day: Int) -> Bool {
  any entry in @entries { entry.period.includes(day) }
}

pub fn Timeline.new() -> Timeline<T> { Timeline {} }

// The entries may be in any order, but mustn't overlap.
pub fn Timeline.of<T: Copy>(entries: [Entry<T>]) -> Timeline<T> {
  var timeline = Timeline<T> {}
  for entry in entries.sorted_by(each => each.period.first) {
    timeline.add(entry.period, entry.value)
  }

  timeline
}

// A timeline that's set on just the days of these periods.
pub fn timeline_of_days(periods: [Period]) -> Timeline<Bool> {
  claim every day: Day { result.is_set(day) == has_day(periods, day) }

  var timeline = Timeline<Bool>.new()
  runs = merged(periods)
  for at, period in runs {
    invariant timeline.entries.size == at
      and every k in 0..at { timeline.entries[k].period == runs[k] }

    timeline.add(period, true)
  }

  timeline
}

pub fn Timeline.add(edit self, period: Period, take value: T) {
  require @entries.is_empty() or @entries[@entries.size - 1].period.last < period.first

  @entries.push(Entry { period, value })
}

// The same timeline, without the days outside a period.
pub fn Timeline.within<T: Copy>(self, period: Period) -> Timeline<T> {
  claim every value: T {
    every day: Day {
      result.holds(value, day) == (period.includes(day) and @holds(value, day))
    }
  }

  var kept = Timeline<T> {}
  for at, entry in @entries {
    invariant every value: T {
      every day: Day {
        kept.holds(value, day)
          == (period.includes(day) and any k in 0..at {
            identical(@entries[k].value, value) and @entries[k].period.includes(day)
          })
      }
    }

    if not entry.period.overlaps(period) { continue }
    first = max(entry.period.first, period.first)
    last = min(entry.period.last, period.last)
    kept.add(Period { first, last }, entry.value)
  }

  kept
}

// Cuts a period wherever the value changes. A piece has none if the timeline has no value then.
pub fn Timeline.cut<T: Copy + Equal>(self, period: Period) -> List<Entry<T?>> {
  // The pieces follow one another from the first day to the last, so no day is lost or repeated.
  claim result.size > 0
    and result[0].period.first == period.first
    and result[result.size - 1].period.last == period.last
  claim every i in 1..result.size { result[i].period.first == result[i - 1].period.last + 1 }
  claim every piece in result { @agrees_with(piece) }
  claim has_days(result, period) and every piece in result { period.contains(piece.period) }
  claim if @is_unset_in(period) { result.size == 1 and result[0].value is none }

  var pieces = List<Entry<T?>>(), next = period.first
  var at = @entries.partition_point(entry => entry.period.last < period.first)
  loop {
    piece: Entry<T?> = if at == @entries.size or @entries[at].period.first > period.last {
      Entry { period: Period { first: next, last: period.last }, value: none }
    } else if @entries[at].period.first > next {
      Entry { period: Period { first: next, last: @entries[at].period.first - 1 }, value: none }
    } else {
      entry = @entries[at]
      at += 1
      Entry {
        period: Period { first: next, last: min(entry.period.last, period.last) },
        value: entry.value,
      }
    }

    last = piece.period.last
    pieces.push(piece)
    if last == period.last { return pieces }
    next = last + 1
  }
}

// Whether each day of the period is in one of the entries.
pub spec fn has_days<T>(entries: [Entry<T>], period: Period) -> Bool {
  every day: Day {
    if period.includes(day) {
      any entry in entries { entry.period.includes(day) }
    }
  }
}

// Whether the timeline has the piece's value, or its lack of one, on every day of the piece.
pub spec fn Timeline.agrees_with(self, piece: Entry<T?>) -> Bool {
  match piece.value {
    some(value) => any entry in @entries {
      identical(entry.value, value)
        and entry.period.first <= piece.period.first
        and piece.period.last <= entry.period.last
    }
    none => every entry in @entries {
      entry.period.last < piece.period.first or piece.period.last < entry.period.first
    }
  }
}

pub spec fn Timeline.is_unset_in(self, period: Period) -> Bool {
  every entry in @entries {
    entry.period.last < period.first or period.last < entry.period.first
  }
}

// The parts of a period in which the timeline has no value.
pub fn Timeline.holes<T: Copy + Equal>(self, period: Period) -> List<Period> {
  claim every day: Day {
    has_day(result, day) == (period.includes(day) and not @is_set(day))
  }

  claim if @is_unset_in(period) { result == [period] }

  @cut(period).filter(piece => piece.value is none).map(piece => piece.period)
}

// The parts of a period in which the timeline has a value.
pub fn Timeline.runs<T: Copy + Equal>(self, period: Period) -> List<Period> {
  claim every day: Day {
    has_day(result, day) == (period.includes(day) and @is_set(day))
  }

  @cut(period).filter(piece => piece.value is not none).map(piece => piece.period)
}
