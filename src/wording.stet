// Percentages and lists of names, for people to read. A block can hold a whole country's names.

pub type Detail = brief | full

// A brief list gives this many names, and counts the rest.
const max_brief_names = 4

pub fn listed(names: [Text], detail: Detail) -> Text {
  if detail is :full or names.size <= max_brief_names { return names.join(", ") }
  "{names[..max_brief_names].join(", ")} and {(names.size - max_brief_names).with_commas()} more"
}

expect listed(["A", "B", "C", "D"], :brief) == "A, B, C, D"
expect listed(["A", "B", "C", "D", "E"], :brief) == "A, B, C, D and 1 more"

// To one decimal place, and without the sign.
pub fn percent(part: Int, whole: Int) -> Text {
  tenths =
    part.mul_div(1000, whole, :half_up) else panic("a shortfall is a part of the health total")
  "{tenths / 10}.{tenths % 10}"
}

expect percent(5, 16) == "31.3"
