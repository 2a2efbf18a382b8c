type SmallDay = Int where 0 <= it <= 12

fn Period.has(self, day: Int) -> Bool { @first <= day <= @last }

fn days(a: Day, b: Day) -> Period { Period { first: min(a, b), last: max(a, b) } }

fn dates(first: Str, last: Str) -> Period { days(day_of(first), day_of(last)) }

fn day_of(text: Str) -> Day {
  (time.Date.parse(text) else panic("that's a date")).day_number()
}

expect "{date(first_day)} {date(last_day)}" == "0000-01-01 9999-12-31"

test "whole months are written as months" {
  expect dates("2024-02-01", "2024-02-29").words() == "2024-02"
  expect dates("2023-12-01", "2024-02-29").words() == "2023-12 to 2024-02"
  expect dates("2024-02-01", "2024-02-28").words() == "2024-02-01 to 2024-02-28"
  expect dates("2024-02-02", "2024-02-29").words() == "2024-02-02 to 2024-02-29"
  expect dates("2024-02-29", "2024-02-29").words() == "2024-02-29"
}

test "merging keeps the same days, and leaves a day between runs" (
  ends: List<(SmallDay, SmallDay)>,
) {
  periods = ends.map(((a, b)) => days(a, b))
  runs = merged(periods)
  for day in 0..=12 {
    expect runs.any(run => run.has(day)) == periods.any(period => period.has(day))
  }

  for i in 1..runs.size { expect runs[i - 1].last + 1 < runs[i].first }
}

test "a period is cut at each change, and its holes are found" {
  var timeline = Timeline<Int> {}
  timeline.add(days(2, 4), 7)
  timeline.add(days(5, 5), 8)
  timeline.add(days(8, 10), 9)
  pieces = timeline.cut(days(3, 9)).map(piece => (piece.period, piece.value else 0))
  expect pieces == [(days(3, 4), 7), (days(5, 5), 8), (days(6, 7), 0), (days(8, 9), 9)]
  expect timeline.holes(days(first_day, last_day))
    == [days(first_day, 1), days(6, 7), days(11, last_day)]
  expect timeline.holes(days(2, 5)).is_empty()
}
