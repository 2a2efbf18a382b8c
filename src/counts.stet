// The totals that each agency reports.
import ./headings { Heading, Need }
import ./periods { Period }
import ./sheets { Column, Mistake, Rows, Sheet }
import ./spellings { Spellings }

pub table Side | area_noun: Str {
  registry     | "registry district"
  health       | "health area"
}

pub fn Side.other(self) -> Side {
  match self {
    :registry => :health
    :health => :registry
  }
}

// The column that names a source's areas. The other source's heading is only a stand-in, since a
// file that has both means something else by it, such as a region.
pub fn Side.area_column(self) -> Need {
  match self {
    :registry => Need(["district", "area"])
    :health => Need(["area", "district"])
  }
}

// A registration district or a health area. The two sources' names have nothing to do with each
// other.
pub data Area { side: Side, name: Text }

pub fn Area.words(self) -> Text { "{@side.area_noun} {@name}" }

pub type Births = Int where it >= 0

// One row of a counts file. `births` is none if the row is there and its total is blank.
pub data Return { area: Area, period: Period, births: Births?, line: Size }

// The births that this return adds to a source's total.
pub fn Return.births_for(self, side: Side) -> Births {
  if @area.side == side and @births is some(births) { births } else { 0 }
}

// From the first day of any return to the last, or none if there are no returns.
pub fn window_of(all: [Return]) -> Period? {
  claim every filed in all { result is some(window) and window.contains(filed.period) }

  var window: Period? = none
  for filed in all { window = filed.period.joined(window else filed.period) }
  window
}

const from_column = Need(["from"])
const to_column = Need(["to"])
const births_column = Need(["births"])

// A file that lacks this has no dates at all, so it's told of both ways to give them.
const month_column = Need { names: ["month"], wording: "from or month" }

pub fn read(side: Side, sheet: Sheet, edit area_names: Spellings) -> List<Return> {
  var rows = sheet.rows(heading => needs_of(side, heading))
  area = rows.column(side.area_column())
  dating = dating_of(rows)
  count = rows.column(births_column)

  var returns = List<Return>(), total = 0
  while rows.next() {
    name = area_names.settle(rows.filled_cell(area))
    period = read_period(rows, dating)
    births = read_births(rows, count)

    // Every later sum is a part of this one, so none of them can overflow.
    total =
      total.checked_add(births else 0) else fail rows.mistake("the births are too many to add up")
    returns.push(Return { area: Area { side, name }, period, births, line: rows.line() })
  }

  refuse_overlaps(sheet.name, returns)
  returns
}

// A file that has one end needs the other, since its returns may not be for single months.
fn is_dated_by_ends(heading: Heading) -> Bool {
  heading.meets(from_column) or heading.meets(to_column)
}

fn needs_of(side: Side, heading: Heading) -> List<Need> {
  if is_dated_by_ends(heading) {
    [side.area_column(), from_column, to_column, births_column]
  } else {
    [side.area_column(), month_column, births_column]
  }
}

// The columns that give a return's period.
type Dating = month(Column) | ends(opening: Column, closing: Column)

fn dating_of(rows: Rows) -> Dating {
  if is_dated_by_ends(rows.heading) {
    :ends(rows.column(from_column), rows.column(to_column))
  } else {
    :month(rows.column(month_column))
  }
}

fn read_period(rows: Rows, dating: Dating) -> Period {
  match dating {
    :month(column) => rows.month(column)
    :ends(opening, closing) => rows.period(rows.days(opening).first, rows.days(closing).last)
  }
}

fn read_births(rows: Rows, column: Column) -> Births? {
  cell = rows.cell(column)
  if cell.is_empty() { return none }
  if cell.parse_digits(10) is some(number) and Births.of(number) is some(births) { return births }
  fail rows.mistake(
    "births is \"{cell}\", which isn't a count. Leave it blank for a missing return"
  )
}

// Two returns for one area and day would count that day's births twice.
fn refuse_overlaps(file: Str, all: [Return]) {
  claim fails == has_repeat(all)

  var latest = Map<Text, Return>()
  sorted = all.sorted_by(each => each.period.first)
  for at, filed in sorted {
    invariant not has_repeat(sorted[..at])
    invariant every name, last in latest {
      last.area.name == name and any k in 0..at { sorted[k] == last }
    }

    invariant every k in 0..at {
      latest.get(sorted[k].area.name) is some(last) and sorted[k].period.last <= last.period.last
    }

    if latest.get(filed.area.name) is some(earlier) and earlier.period.last >= filed.period.first {
      fail Mistake {
        file,
        line: filed.line,
        message: "{filed.area.words()} already has a return for {periods.date(filed.period.first)}, on line {earlier.line}",
      }
    }

    latest[filed.area.name] = filed
  }
}

// Whether some area has two returns for one day.
spec fn has_repeat(all: [Return]) -> Bool {
  any j in 0..all.size {
    any i in 0..j {
      all[i].area.name == all[j].area.name and all[i].period.overlaps(all[j].period)
    }
  }
}
