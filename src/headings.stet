// A file's first row, and what a reader needs of it.
import unicode

// The names that a column may have. The first one that the file has is read.
pub type Need = List<Text>

// The columns' names, whatever their case and outer spaces.
pub type Heading { pub readonly names: List<Text> }

pub fn Heading.new(row: [Text]) -> Heading {
  Heading { names: row.map(name => unicode.name_key(name)) }
}

pub fn Heading.meets(self, need: Need) -> Bool { need.any(name => @names.has(name)) }
