// The lines and phrases that are on more than one command's page.
import printf
import ../blocks { Block }
import ../gaps { Gap }
import ../inputs { Inputs }
import ../wording { Detail }

// A blank line goes between the sections that have anything in them.
pub fn page_of(sections: [Text]) -> Text { sections.filter(text => not text.is_empty()).join("\n") }

// A section with nothing in it is left out.
pub fn titled(title: Str, body: Str) -> Text {
  if body.is_empty() { "" } else { "{title}\n{body}" }
}

// Names come from the files, so they mustn't be able to move the cursor or begin a line.
pub fn line(text: Str) -> Text { "{printf.replace_control_chars(text)}\n" }

pub fn gap_lines(missing: [Gap], given: Inputs, detail: Detail = :brief) -> Text {
  missing.map(gap => line("   {gap.words(given.patches, detail)}")).join("")
}

pub fn area_list(names: [Text]) -> Text {
  if names.is_empty() { "(none)" } else { wording.listed(names, :brief) }
}

pub fn outcome(block: Block) -> Text {
  match block.verdict() {
    :shortfall(births) => "shortfall of {births.with_commas()}"
    :surplus(births) => "surplus of {births.with_commas()}"
    :equal => "equal"
    :incomplete => "incomplete"
  }
}

pub fn totals(block: Block) -> Text {
  "registry {block.births(:registry).with_commas()}, health {block.births(:health).with_commas()}"
}
