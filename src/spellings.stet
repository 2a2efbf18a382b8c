// Names match whatever their case and outer spaces, and print as they were first spelled.
import unicode

// Gives each name one spelling, the first that was seen, so that other code can compare with `==`.
pub type Spellings { by_key: Map<Text, Text> = Map() }

pub fn Spellings.new() -> Spellings { Spellings {} }

pub fn Spellings.settle(edit self, name: Str) -> Text {
  @by_key.get_or_insert_by(unicode.name_key(name), () => copy name)
}

// Each spelling's position in order of name, which doesn't depend on its case.
pub fn Spellings.ranks(self) -> Map<Text, Size> {
  var ranks = Map<Text, Size>()
  for at, key in @by_key.keys().sorted() { ranks[@by_key[key]] = at }
  ranks
}
