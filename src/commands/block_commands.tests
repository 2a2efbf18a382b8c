// `report`, `show`, `blocks` and `returns`, from the command line to what they print.
import csv
import server/scenarios { CommandResult, run_command, write_file }
import ../main { example, output_of, with_contents, with_example, with_files }
import ../model/block_model
import ../model/page_model
import ../model/worlds { Scale, World }

const example_report: [u8] = embed "../../test/example-report.txt"
const example_blocks: [u8] = embed "../../test/example-blocks.csv"

test "the example's report" with scenarios {
  with_example(() => {
    expect run_command("report in") == CommandResult { stdout: example_report.utf8_lossy() }
  })
}

test "the example's blocks and returns, as CSV" with scenarios {
  with_example(() => {
    expect run_command("blocks in") == CommandResult { stdout: example_blocks.utf8_lossy() }
    listed = run_command("returns in").stdout
    expect listed.lines().size == 1 + 23 + 14
    expect listed.contains("\n4,health,11,Mere Clinic,2024-01-29,2024-02-25,13\n")
  })
}

test "a block is shown by its number in the report" with scenarios {
  with_example(() => {
    expect run_command("show in 8").stdout.starts_with("Block 8, 2024-04 to 2024-06: equal (")
    expect run_command("show in 9") == CommandResult {
      exit_code: 2,
      stderr: "birth-totals: there's no block 9: the input has 8 blocks\n",
    }

    expect run_command("show in 0").exit_code == 2
  })
}

test "the order of the rows doesn't change the report" with scenarios {
  with_example(() => {
    for (path, contents) in example {
      text = contents.utf8_lossy()
      lines = text.lines()
      write_file(path, "{lines[0]}\n{lines[1..].reversed().join("\n")}")
    }

    expect run_command("report in") == CommandResult { stdout: example_report.utf8_lossy() }
  })
}

test "borders.csv may be left out" with scenarios {
  with_contents(example[..4], () => {
    outcome = run_command("report in")
    expect outcome.exit_code == 0 and outcome.stdout.contains("Late registration?")
    expect not outcome.stdout.contains("Across a boundary?")
  })
}

test "returns prints the model's rows" (seed: u64) with scenarios {
  world = World(seed, each(Scale.all))
  with_files(world.sheets, () => {
    expect output_of("returns in") == block_model.return_lines(world)
  })
}

test "blocks prints the model's rows" (seed: u64) with scenarios {
  world = World(seed, each(Scale.all))
  with_files(world.sheets, () => {
    var rows = csv.rows(output_of("blocks in"), ',')
    _ = rows.remove(0)

    // No rule orders two things that go missing on the same day.
    for edit row in rows {
      row[12] = row[12].split_text(" | ").map(each => copy each).sorted().join(" | ")
    }

    expect rows == block_model.block_rows(world)
  })
}

test "report prints the model's page" (seed: u64) with scenarios {
  world = World(seed, each(Scale.all))
  with_files(world.sheets, () => {
    printed = output_of("report in")
    expect printed == page_model.report(world, printed)
  })
}

test "show prints the model's page for each block, and for no other" (seed: u64) with scenarios {
  world = World(seed, each(Scale.all))
  all = block_model.blocks(world)
  with_files(world.sheets, () => {
    for block in all {
      printed = output_of("show in {block.number}")
      expect printed == page_model.details(world, block, printed)
    }

    expect run_command("show in {all.size + 1}").exit_code == 2
  })
}
