// The model's own calendar: six months, with a new year and a leap day. Day 0 is 1 November 2023.
// Day 0 also stands for all earlier days, and the last day for all later ones.

pub data Month { name: Text, first: Int, last: Int }

pub const months: List<Month> = [
  Month { name: "2023-11", first: 0, last: 29 },
  Month { name: "2023-12", first: 30, last: 60 },
  Month { name: "2024-01", first: 61, last: 91 },
  Month { name: "2024-02", first: 92, last: 120 },
  Month { name: "2024-03", first: 121, last: 151 },
  Month { name: "2024-04", first: 152, last: 181 },
]

pub const day_count = 182

// The program counts days from 1970.
pub fn from_program(day: Int) -> Int { day - 19_662 }

pub fn to_program(day: Int) -> Int { day + 19_662 }

pub fn month_of(day: Int) -> Month {
  months.first_where(month => day <= month.last) else panic("the day is in the calendar")
}

pub fn date(day: Int) -> Text {
  month = month_of(day)
  "{month.name}-{(day - month.first + 1).zero_pad(2)}"
}

// Each run of days with the same value, as its first day, its last day and that value.
pub fn runs(days: [Int?]) -> List<(Int, Int, Int)> {
  var found = List<(Int, Int, Int)>(), first = 0
  for day, each in days {
    if day + 1 < days.size and days[day + 1] == each { continue }
    if each is some(value) { found.push((first, day, value)) }
    first = day + 1
  }

  found
}
