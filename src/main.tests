// These tests run the real main on a simulated machine, which has the example or a random world in
// the folder "in".
import csv
import server/scenarios { CommandResult, run_command, write_file }
import ./answers
import ./inputs { Sheets }
import ./pages
import ./sheets { Sheet }
import ./worlds { Scale, World }

const registry_areas: [u8] = embed "../example/registry-areas.csv"
const registry_counts: [u8] = embed "../example/registry-counts.csv"
const health_areas: [u8] = embed "../example/health-areas.csv"
const health_counts: [u8] = embed "../example/health-counts.csv"
const borders: [u8] = embed "../example/borders.csv"
const example_report: [u8] = embed "../test/example-report.txt"
const example_blocks: [u8] = embed "../test/example-blocks.csv"

const example: List<(Text, List<u8>)> = [
  ("in/registry-areas.csv", registry_areas),
  ("in/registry-counts.csv", registry_counts),
  ("in/health-areas.csv", health_areas),
  ("in/health-counts.csv", health_counts),
  ("in/borders.csv", borders),
]

fn with_example(scene: fn()) {
  scenarios.run(main, autostart: false, () => {
    for (path, contents) in example { write_file(path, contents) }
    scene()
  })
}

test "the example's report" with scenarios {
  with_example(() => {
    expect run_command("report in") == CommandResult { stdout: example_report.utf8_lossy() }
  })
}

test "the example's blocks and returns, as CSV" with scenarios {
  with_example(() => {
    expect run_command("blocks in") == CommandResult { stdout: example_blocks.utf8_lossy() }
    listed = run_command("returns in").stdout
    expect listed.lines().size == 1 + 23 + 14
    expect listed.contains("\n4,health,11,Mere Clinic,2024-01-29,2024-02-25,13\n")
  })
}

test "a block is shown by its number in the report" with scenarios {
  with_example(() => {
    expect run_command("show in 8").stdout.starts_with("Block 8, 2024-04 to 2024-06: equal (")
    expect run_command("show in 9") == CommandResult {
      exit_code: 2,
      stderr: "birth-totals: there's no block 9: the input has 8 blocks\n",
    }

    expect run_command("show in 0").exit_code == 2
  })
}

test "the order of the rows doesn't change the report" with scenarios {
  with_example(() => {
    for (path, contents) in example {
      text = contents.utf8_lossy()
      lines = text.lines()
      write_file(path, "{lines[0]}\n{lines[1..].reversed().join("\n")}")
    }

    expect run_command("report in") == CommandResult { stdout: example_report.utf8_lossy() }
  })
}

test "borders.csv may be left out" with scenarios {
  scenarios.run(main, autostart: false, () => {
    for (path, contents) in example[..4] { write_file(path, contents) }
    outcome = run_command("report in")
    expect outcome.exit_code == 0 and outcome.stdout.contains("Late registration?")
    expect not outcome.stdout.contains("Across a boundary?")
  })
}

test "a mistake in a file exits with 1, and a file that can't be read with 2" with scenarios {
  with_example(() => {
    write_file("in/health-counts.csv", "area,month,births\nHill Clinic,,3\n")
    expect run_command("report in") == CommandResult {
      exit_code: 1,
      stderr: "birth-totals: health-counts.csv:2: month is blank\n",
    }

    expect run_command("report out") == CommandResult {
      exit_code: 2,
      stderr: "birth-totals: out/registry-areas.csv: no such file or folder\n",
    }

    expect run_command("report").exit_code == 2
  })
}

test "a name's control characters are escaped in a refusal, even a tab" with scenarios {
  with_example(() => {
    write_file("in/borders.csv", "village,neighbor\nAshby,New\tTown\u{1b}[2J\n")
    expect run_command("report in") == CommandResult {
      exit_code: 1,
      stderr: `birth-totals: borders.csv:2: New\x09Town\x1b[2J is in neither source's table of areas`
        + "\n",
    }
  })
}

// Changes one byte of the example, or cuts a file short there.
test "a damaged file is reported on or refused" (file: u8, position: u16, new_byte: u8?)
    with scenarios {
  (path, contents) = example[Int(file) % example.size]
  var damaged = copy contents
  at = Int(position) % damaged.size
  if new_byte is some(byte) { damaged[at] = byte } else { damaged.truncate(at) }
  with_example(() => {
    write_file(path, damaged)
    outcome = run_command("report in")
    if damaged.utf8() is none {
      expect outcome.exit_code == 2 and outcome.stdout == ""
    } else if outcome.stdout == "" {
      expect outcome.exit_code == 1 and outcome.stderr.contains(".csv:")
    } else {
      expect outcome.exit_code == 0 and outcome.stderr == ""
    }
  })
}

fn with_world(world: World, scene: fn()) {
  files = world.sheets
  scenarios.run(main, autostart: false, () => {
    for sheet in [
      files.registry_areas,
      files.registry_counts,
      files.health_areas,
      files.health_counts,
    ] {
      write_file("in/{sheet.name}", sheet.text)
    }

    if files.borders is some(sheet) { write_file("in/{sheet.name}", sheet.text) }
    scene()
  })
}

fn output_of(command: Str) -> Text {
  outcome = run_command(command)
  expect outcome.exit_code == 0 and outcome.stderr == ""
  outcome.stdout
}

test "returns prints the model's rows" (seed: u64) with scenarios {
  world = World(seed, each(Scale.all))
  with_world(world, () => {
    expect output_of("returns in") == answers.return_lines(world)
  })
}

test "blocks prints the model's rows" (seed: u64) with scenarios {
  world = World(seed, each(Scale.all))
  with_world(world, () => {
    var rows = csv.rows(output_of("blocks in"), ',')
    _ = rows.remove(0)

    // No rule orders two things that go missing on the same day.
    for edit row in rows {
      row[12] = row[12].split_text(" | ").map(each => copy each).sorted().join(" | ")
    }

    expect rows == answers.block_rows(world)
  })
}

test "report prints the model's page" (seed: u64) with scenarios {
  world = World(seed, each(Scale.all))
  with_world(world, () => {
    printed = output_of("report in")
    expect printed == pages.report(world, printed)
  })
}

test "show prints the model's page for each block, and for no other" (seed: u64) with scenarios {
  world = World(seed, each(Scale.all))
  all = answers.groups(world)
  with_world(world, () => {
    for group in all {
      printed = output_of("show in {group.number}")
      expect printed == pages.details(world, group, printed)
    }

    expect run_command("show in {all.size + 1}").exit_code == 2
  })
}

// Unicode's control characters, its line and paragraph separators, and its direction marks.
const control_ranges: List<(u32, u32)> = [
  (0, 0x1f),
  (0x7f, 0x9f),
  (0x61c, 0x61c),
  (0x200e, 0x200f),
  (0x2028, 0x202e),
  (0x2066, 0x2069),
]

fn is_control(c: Char) -> Bool { control_ranges.any(((low, high)) => low <= Int(c) <= high) }

// The same file, with a mark inside the name of every area and village.
fn marked(sheet: Sheet, mark: Char) -> Sheet {
  lines = sheet.text.lines().map(line => {
    line.split(',')
      .map(cell => if cell.get(0) is some('A' | 'V') {
        "\"{cell[..1]}{mark}{cell[1..]}\""
      } else {
        copy cell
      })
      .join(",")
  })

  Sheet { name: sheet.name, text: lines.join("\n") }
}

// What each command prints for a world with marked names, and last, a refusal that names an area.
fn marked_outputs(world: World, mark: Char) -> List<Text> {
  files = world.sheets
  sheets = Sheets {
    registry_areas: marked(files.registry_areas, mark),
    registry_counts: marked(files.registry_counts, mark),
    health_areas: marked(files.health_areas, mark),
    health_counts: marked(files.health_counts, mark),
    borders: files.borders.map(sheet => marked(sheet, mark)),
  }

  var outputs = List<Text>()
  with_world(World { ..world, sheets }, () => {
    for command in ["blocks in", "returns in", "report in", "show in 1"] {
      outputs.push(output_of(command))
    }

    twice = Sheet { name: "", text: "area,month,births\nA0,2024-01,1\nA0,2024-01,1" }
    write_file("in/health-counts.csv", marked(twice, mark).text)
    outputs.push(run_command("report in").stderr)
  })

  outputs
}

test "no command prints a name's control character, or breaks a line at one" (seed: u64, pick: u8)
    with scenarios {
  world = World(seed, :days)
  (low, high) = control_ranges[each(0..control_ranges.size)]
  mark = Char.of(low + u32(pick) % (high - low + 1)) else panic("the ranges hold characters")
  printed = marked_outputs(world, mark)
  replaced = marked_outputs(world, '\u{fffd}')
  for at, text in printed {
    expect text.char_list().filter(c => is_control(c))
      == List.filled(replaced[at].lines().size, Char('\n'))
  }

  expect printed[0] == replaced[0]
}
