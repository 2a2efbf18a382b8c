import ./model/calendar

// Each return as "area period births @line", or else the mistake.
pub fn outcome(text: Str) -> Text {
  var names = Spellings.new()
  returns = read(:health, Sheet { name: "c.csv", text }, edit names) catch e { return e.words() }
  returns
    .map(filed => {
      births = if filed.births is some(number) { "{number}" } else { "blank" }
      "{filed.area.name} {filed.period.words()} {births} @{filed.line}"
    })
    .join("; ")
}

test "a period is a month, or runs from one date or month to another" {
  expect outcome("district,month,births\nNorth,2024-02,7") == "North 2024-02 7 @2"
  expect outcome("area,from,to,births\nA,2024-01,2024-03,7\nA,2024-04-01,2024-04-07,0")
    == "A 2024-01 to 2024-03 7 @2; A 2024-04-01 to 2024-04-07 0 @3"
}

test "a blank total is missing, and isn't zero" {
  expect outcome("area,month,births\nA,2024-01, ") == "A 2024-01 blank @2"
}

test "a spreadsheet's habits are accepted" {
  expect outcome(
    "\u{feff}Births; Note ;Month;AREA\r\n;;;\r\n3;x;2024-01; Öst \r\n4;;2024-02;ÖST\r\n"
  ) == "Öst 2024-01 3 @3; Öst 2024-02 4 @4"
}

test "a month is ignored beside from and to" {
  expect outcome("area,month,from,to,births\nA,2023-06,2024-01,2024-02,3")
    == "A 2024-01 to 2024-02 3 @2"
}

test "a file needs its columns" {
  expect outcome("") == "c.csv:1: there's no column called area or district"
  expect outcome("area,births") == "c.csv:1: there's no column called from or month"
  expect outcome("area,from,births") == "c.csv:1: there's no column called to"
  expect outcome("area,month") == "c.csv:1: there's no column called births"
  expect outcome("area,month,births,Births") == "c.csv:1: two columns are called births"
}

test "a column may be there twice only if it isn't read" {
  expect outcome("area,month,births,note,Note\nA,2024-01,3,late,checked") == "A 2024-01 3 @2"
  expect outcome("area,month,month,from,to,births\nA,x,y,2024-01,2024-01,3") == "A 2024-01 3 @2"
  expect outcome("\ndistrict,month,births, District") == "c.csv:2: two columns are called district"
}

test "a bad row is refused with its line" {
  head = "area,from,to,births\n"
  expect outcome(head + ",2024-01,2024-01,1") == "c.csv:2: area is blank"
  expect outcome(head + "A,2024-01,,1") == "c.csv:2: to is blank"
  expect outcome(head + "A,2024-02,2024-01-31,1") == "c.csv:2: the period ends before it begins"
  expect outcome(head + "A,2023-02-29,2024-01,1")
    == `c.csv:2: from is "2023-02-29", which isn't a date like 2024-03-31 or a month like 2024-03`
  expect outcome(head + each("A,2024-01,2024-01", "A,2024-01,2024-01,1,200", ","))
    == "c.csv:2: a row has a different number of cells than the header"

  bad = each("-1", "1.5", "1 200", "NA", "9223372036854775808")
  expect outcome(head + "A,2024-01,2024-01,{bad}")
    == "c.csv:2: births is \"{bad}\", which isn't a count. Leave it blank for a missing return"
}

test "a total that would overflow is refused" {
  expect outcome("area,month,births\nA,2024-01,9223372036854775807\nB,2024-01,1")
    == "c.csv:3: the births are too many to add up"
}

test "an area can't report a day twice" {
  expect outcome(
    "area,from,to,births\nA,2024-01-31,2024-02,1\nB,2024-01,2024-01,1\na,2024-01,2024-01,"
  ) == "c.csv:2: health area A already has a return for 2024-01-31, on line 4"
}

test "a date under month isn't taken for one day's return" {
  expect outcome("area,month,births\nA,2024-01-01,30")
    == `c.csv:2: month is "2024-01-01", which isn't a month like 2024-03`
}

test "a return that runs to March isn't taken for January's" {
  expect outcome("area,month,to,births\nA,2024-01,2024-03,30")
    == "c.csv:1: there's no column called from"
}

// Each of the three columns is left out, or has a day of the calendar, or has that day's month.
test "a row is read only if it gives a whole month or both ends, and for just those days" (
  days: [u8; 3],
) {
  var headings = "area,births", row = "A,1", named = List<(Int, Int)?>()
  for at, heading in ["month", "from", "to"] {
    day = Int(days[at]) % calendar.day_count
    month = calendar.month_of(day)
    form = each("absent", "day", "month")
    if form == "absent" {
      named.push(none)
      continue
    }

    headings.add(",{heading}")
    row.add(",{if form == "day" { calendar.date(day) } else { month.name }}")
    named.push(if form == "day" { (day, day) } else { (month.first, month.last) })
  }

  expected: (Int, Int)? = match (named[0], named[1], named[2]) {
    (_, some((first, _)), some((_, last))) if first <= last => (first, last)
    (some((first, last)), none, none) if first < last => (first, last)
    else => none
  }

  expect days_read("{headings}\n{row}") == expected
}

// The first and last day of a file's one return, or none if the file is refused.
fn days_read(text: Str) -> (Int, Int)? {
  var names = Spellings.new()
  returns = read(:health, Sheet { name: "c.csv", text }, edit names) catch _ { return none }
  (calendar.from_program(returns[0].period.first), calendar.from_program(returns[0].period.last))
}

test "a row is skipped if it has only a note, as it would be without that column" {
  expect outcome("area,month,births,note\nA,2024-01,3,\n,,,checked in May") == "A 2024-01 3 @2"
  expect outcome("area,month,births,note\n,,3,total") == "c.csv:2: area is blank"
}
