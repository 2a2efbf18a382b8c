// Runs the real main on a simulated machine, which has the example, a sample or a random world in
// the folder "in". The tests here are of what all the commands share, and commands/ has the rest.
import server/scenarios { CommandResult, run_command, write_file }
import ./inputs { Sheets }
import ./model/worlds { World }
import ./samples { sample }
import ./sheet_edits { Grid, all_of, with_each_changed }
import ./sheets { Sheet }

const registry_areas: [u8] = embed "../example/registry-areas.csv"
const registry_counts: [u8] = embed "../example/registry-counts.csv"
const health_areas: [u8] = embed "../example/health-areas.csv"
const health_counts: [u8] = embed "../example/health-counts.csv"
const borders: [u8] = embed "../example/borders.csv"

pub const example: List<(Text, List<u8>)> = [
  ("in/registry-areas.csv", registry_areas),
  ("in/registry-counts.csv", registry_counts),
  ("in/health-areas.csv", health_areas),
  ("in/health-counts.csv", health_counts),
  ("in/borders.csv", borders),
]

// Each file is given as its path and its bytes.
pub fn with_contents(files: [(Text, List<u8>)], scene: fn()) {
  scenarios.run(main, autostart: false, () => {
    for (path, contents) in files { write_file(path, contents) }
    scene()
  })
}

pub fn with_example(scene: fn()) { with_contents(example, scene) }

pub fn with_files(files: Sheets, scene: fn()) {
  with_contents(all_of(files).map(sheet => ("in/{sheet.name}", copy sheet.text.bytes)), scene)
}

pub fn output_of(command: Str) -> Text {
  outcome = run_command(command)
  expect outcome.exit_code == 0 and outcome.stderr == ""
  outcome.stdout
}

test "a mistake in a file exits with 1, and a file that can't be read with 2" with scenarios {
  with_example(() => {
    write_file("in/health-counts.csv", "area,month,births\nHill Clinic,,3\n")
    expect run_command("report in") == CommandResult {
      exit_code: 1,
      stderr: "birth-totals: health-counts.csv:2: month is blank\n",
    }

    expect run_command("report out") == CommandResult {
      exit_code: 2,
      stderr: "birth-totals: out/registry-areas.csv: no such file or folder\n",
    }

    expect run_command("report").exit_code == 2
  })
}

const one_village =
  sample("North,Ash,,", "Hill,Ash,,", "North,2024-01,10", "Hill,2024-01,2024-01,12")

// Replaces one file of a good sample. `message` follows that file's name.
fn expect_refusal(command: Str, file: Str, text: Str, message: Str) {
  with_files(one_village, () => {
    write_file("in/{file}", text)
    expect run_command(command)
      == CommandResult { exit_code: 1, stderr: "birth-totals: {file}:{message}\n" }
  })
}

test "the heading alone decides the separator, even if the rows then don't fit" with scenarios {
  expect_refusal(
    "report in",
    "registry-counts.csv",
    "district;month;births;by (area, district, month, births, sex)\nNorth;2024-01;10;none\n",
    "2: a row has a different number of cells than the header",
  )
}

test "a counts file with no dates is told of both ways to give them" with scenarios {
  expect_refusal(
    "blocks in",
    "health-counts.csv",
    "area;births\nHill;12\n",
    "1: there's no column called from or month",
  )
}

test "a village that's in two districts for one day exits with 1" with scenarios {
  expect_refusal(
    "report in",
    "registry-areas.csv",
    "district,village,from,to\nNorth,Ash,,2024-01\nSouth,Ash,2024-01-31,\n",
    "3: Ash is in both registry district North (line 2) and South at once",
  )
}

test "a ditto mark exits with 1, and gives its file and line" with scenarios {
  with_example(() => {
    write_file(
      "in/registry-counts.csv",
      "district,month,births,note\nNorth,2024-01,10,by post\nNorth,2024-02,10,\"\nNorth,2024-03,10,\"\n",
    )
    expect run_command("report in") == CommandResult {
      exit_code: 1,
      stderr: "birth-totals: registry-counts.csv:3: a quote isn't closed on its line, and may be a ditto mark. Write out what it stands for\n",
    }
  })
}

test "a name's control characters are escaped in a refusal, even a tab" with scenarios {
  with_example(() => {
    write_file("in/borders.csv", "village,neighbor\nAshby,New\tTown\u{1b}[2J\n")
    expect run_command("report in") == CommandResult {
      exit_code: 1,
      stderr: `birth-totals: borders.csv:2: New\x09Town\x1b[2J is in neither source's table of areas`
        + "\n",
    }
  })
}

// Changes one byte of the example, or cuts a file short there.
test "a damaged file is reported on or refused" (file: u8, position: u16, new_byte: u8?)
    with scenarios {
  (path, contents) = example[Int(file) % example.size]
  var damaged = copy contents
  at = Int(position) % damaged.size
  if new_byte is some(byte) { damaged[at] = byte } else { damaged.truncate(at) }
  with_example(() => {
    write_file(path, damaged)
    outcome = run_command("report in")
    if damaged.utf8() is none {
      expect outcome.exit_code == 2 and outcome.stdout == ""
    } else if outcome.stdout == "" {
      expect outcome.exit_code == 1 and outcome.stderr.contains(".csv:")
    } else {
      expect outcome.exit_code == 0 and outcome.stderr == ""
    }
  })
}

// Unicode's control characters, its line and paragraph separators, and its direction marks.
const control_ranges: List<(u32, u32)> = [
  (0, 0x1f),
  (0x7f, 0x9f),
  (0x61c, 0x61c),
  (0x200e, 0x200f),
  (0x2028, 0x202e),
  (0x2066, 0x2069),
]

fn is_control(c: Char) -> Bool { control_ranges.any(((low, high)) => low <= Int(c) <= high) }

// The same file, with a mark inside the name of every area and village.
fn marked(sheet: Sheet, mark: Char) -> Sheet {
  var grid = Grid(sheet)
  for edit row in grid.rows {
    for edit cell in row {
      if cell.get(0) is some('A' | 'V') { cell = "\"{cell[..1]}{mark}{cell[1..]}\"" }
    }
  }

  grid.sheet()
}

// What each command prints for a world with marked names, and last, a refusal that names an area.
fn marked_outputs(world: World, mark: Char) -> List<Text> {
  var outputs = List<Text>()
  with_files(with_each_changed(world.sheets, sheet => marked(sheet, mark)), () => {
    for command in [
      "blocks in",
      "returns in",
      "report in",
      "show in 1",
      "span in 2024-02 2024-03",
      "places in 2024-02 2024-03",
    ] {
      outputs.push(output_of(command))
    }

    twice = Sheet { name: "", text: "area,month,births\nA0,2024-01,1\nA0,2024-01,1" }
    write_file("in/health-counts.csv", marked(twice, mark).text)
    outputs.push(run_command("report in").stderr)
  })

  outputs
}

test "no command prints a name's control character, or breaks a line at one" (seed: u64, pick: u8)
    with scenarios {
  set_time_limit(120s)
  world = World(seed, :days)
  (low, high) = control_ranges[each(0..control_ranges.size)]
  mark = Char.of(low + u32(pick) % (high - low + 1)) else panic("the ranges hold characters")
  printed = marked_outputs(world, mark)
  replaced = marked_outputs(world, '\u{fffd}')
  for at, text in printed {
    expect text.char_list().filter(c => is_control(c))
      == List.filled(replaced[at].lines().size, Char('\n'))
  }

  expect printed[0] == replaced[0]
}
