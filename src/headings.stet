// A file's first row, and what a reader needs of it.
import unicode

// A column that a file must have.
pub data Need {
  names: List<Text>,  // The first of these that the file has is read.
  wording: Text,      // What a refusal calls the column, if the file has none of them.
}

pub fn Need.new(names: [Text]) -> Need { Need { names, wording: names.join(" or ") } }

// The columns' names, whatever their case and outer spaces.
pub type Heading { pub readonly names: List<Text> }

pub fn Heading.new(row: [Text]) -> Heading {
  Heading { names: row.map(name => unicode.name_key(name)) }
}

pub fn Heading.meets(self, need: Need) -> Bool { need.names.any(name => @names.has(name)) }
