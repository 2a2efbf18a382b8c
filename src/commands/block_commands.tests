// `report`, `show`, `blocks` and `returns`, from the command line to what they print.
import csv
import server/scenarios { CommandResult, run_command, write_file }
import ../inputs { Sheets }
import ../main { example, output_of, with_contents, with_example, with_files }
import ../model/block_model
import ../model/page_model
import ../model/worlds { Scale, World }
import ../samples { sample, sheet }

const example_report: [u8] = embed "../../test/example-report.txt"
const example_blocks: [u8] = embed "../../test/example-blocks.csv"

test "the example's report" with scenarios {
  with_example(() => {
    expect run_command("report in") == CommandResult { stdout: example_report.utf8_lossy() }
  })
}

test "the example's blocks and returns, as CSV" with scenarios {
  with_example(() => {
    expect run_command("blocks in") == CommandResult { stdout: example_blocks.utf8_lossy() }
    listed = run_command("returns in").stdout
    expect listed.lines().size == 1 + 23 + 14
    expect listed.contains("\n4,health,11,Mere Clinic,2024-01-29,2024-02-25,13\n")
  })
}

test "a block is shown by its number in the report" with scenarios {
  with_example(() => {
    expect run_command("show in 8").stdout.starts_with("Block 8, 2024-04 to 2024-06: equal (")
    expect run_command("show in 9") == CommandResult {
      exit_code: 2,
      stderr: "birth-totals: there's no block 9: the input has 8 blocks\n",
    }

    expect run_command("show in 0").exit_code == 2
  })
}

test "the order of the rows doesn't change the report" with scenarios {
  with_example(() => {
    for (path, contents) in example {
      text = contents.utf8_lossy()
      lines = text.lines()
      write_file(path, "{lines[0]}\n{lines[1..].reversed().join("\n")}")
    }

    expect run_command("report in") == CommandResult { stdout: example_report.utf8_lossy() }
  })
}

test "borders.csv may be left out" with scenarios {
  with_contents(example[..4], () => {
    outcome = run_command("report in")
    expect outcome.exit_code == 0 and outcome.stdout.contains("Late registration?")
    expect not outcome.stdout.contains("Across a boundary?")
  })
}

test "returns prints the model's rows" (seed: u64) with scenarios {
  world = World(seed, each(Scale.all))
  with_files(world.sheets, () => {
    expect output_of("returns in") == block_model.return_lines(world)
  })
}

test "blocks prints the model's rows" (seed: u64) with scenarios {
  world = World(seed, each(Scale.all))
  with_files(world.sheets, () => {
    var rows = csv.rows(output_of("blocks in"), ',')
    _ = rows.remove(0)

    // No rule orders two things that go missing on the same day.
    for edit row in rows {
      row[12] = row[12].split_text(" | ").map(each => copy each).sorted().join(" | ")
    }

    expect rows == block_model.block_rows(world)
  })
}

test "report prints the model's page" (seed: u64) with scenarios {
  world = World(seed, each(Scale.all))
  with_files(world.sheets, () => {
    printed = output_of("report in")
    expect printed == page_model.report(world, printed)
  })
}

test "show prints the model's page for each block, and for no other" (seed: u64) with scenarios {
  world = World(seed, each(Scale.all))
  all = block_model.blocks(world)
  with_files(world.sheets, () => {
    for block in all {
      printed = output_of("show in {block.number}")
      expect printed == page_model.show(world, block, printed)
    }

    expect run_command("show in {all.size + 1}").exit_code == 2
  })
}

test "a report has each shortfall's hints, and then all that's missing" with scenarios {
  files = Sheets {
    ..sample(
      "North,Ash,, South,Elm,, West,Oak,,",
      "Hill,Ash,, Vale,Elm,, Mere,Oak,,",
      "North,2024-01,4 North,2024-02,13 South,2024-01,15 South,2024-02,10 West,2024-01,8",
      "Hill,2024-01,2024-01,10 Hill,2024-02,2024-02,10 Vale,2024-01,2024-01,10"
        + " Vale,2024-02,2024-02, Mere,2024-01,2024-01,10",
    ),
    borders: sheet("borders.csv", "village,neighbour", "Ash,Elm Oak,Elm"),
  }

  with_files(files, () => {
    expect output_of("report in") == """
                  Blocks  Registry  Health
      Shortfall        2        12      20
      Surplus          2        28      20
      Equal            0         0       0
      Incomplete       1        10       0
      Total            5        50      40

      Shortfalls, largest first
      1. Block 1 is 6 births short (60.0%): registry 4, health 10
         2024-01; registry: North; health: Hill
         Late registration? Block 4 has a surplus of 3, and it comes next in Ash.
         Across a boundary? Block 2 has a surplus of 5, and Ash borders Elm. It's also next to 1 other shortfall.
      2. Block 3 is 2 births short (20.0%): registry 8, health 10
         2024-01; registry: West; health: Mere
         Across a boundary? Block 2 has a surplus of 5, and Elm borders Oak. It's also next to 1 other shortfall.

      Incomplete blocks, not compared
      Block 5: 2024-02; registry: South; health: Vale
         health area Vale has a blank return for 2024-02

      Missing where the other source has no return either
         registry district West has no return for 2024-02
         health area Mere has no return for 2024-02

      All blocks
      Block  Period   Registry  Health  Result          Districts / health areas
          1  2024-01         4      10  shortfall of 6  North / Hill
          2  2024-01        15      10  surplus of 5    South / Vale
          3  2024-01         8      10  shortfall of 2  West / Mere
          4  2024-02        13      10  surplus of 3    North / Hill
          5  2024-02        10       0  incomplete      South / Vale

      """
  })
}

test "a block's row has its surpluses in both columns, or what it's missing" with scenarios {
  files = sample(
    "North,Ash,,2024-01 South,Ash,2024-02, South,Elm,, North,Fir,,2023-12 West,Fir,2024-01,",
    "Hill,Ash,, Vale,Elm,, Mere,Fir,,",
    "North,2024-01,5 South,2024-01,10 South,2024-02,25 West,2024-01,9 West,2024-02,7",
    "Hill,2024-01,2024-01,15 Hill,2024-02,2024-02,10 Vale,2024-01,2024-02,20 Mere,2024-01,2024-01,1",
  )

  with_files(files, () => {
    expect output_of("blocks in") == """
      block,from,to,status,registry_births,health_births,difference,rank,registry_districts,health_areas,late_surplus_blocks,boundary_surplus_blocks,missing
      "1","2024-01-01","2024-01-31","shortfall","5","15","-10","1","North","Hill","2","3 | 2",""
      2,2024-01-01,2024-02-29,surplus,35,30,5,,South,Hill | Vale,,,
      3,2024-01-01,2024-01-31,surplus,9,1,8,,West,Mere,,,
      4,2024-02-01,2024-02-29,incomplete,7,0,,,West,,,,health area Mere has no return for 2024-02

      """
  })
}

test "returns gives each row's own line and first spelling, whatever each file's separator"
    with scenarios {
  files = Sheets {
    ..sample("", "Hill,Ash,,"),
    registry_areas: sheet("registry-areas.csv", "district|village|from|to", "=North|Ash||"),
    registry_counts: sheet(
      "registry-counts.csv",
      "district\tmonth\tbirths\tnote",
      "=North\t2024-01\t10\t \t\t\tchecked =north\t2024-02\t\tlost",
    ),
    health_counts: sheet("health-counts.csv", "area,month,births", "Hill,2024-01,12"),
  }

  with_files(files, () => {
    expect output_of("returns in") == """
      block,source,line,area,from,to,births
      "1","registry","2","'=North","2024-01-01","2024-01-31","10"
      1,health,2,Hill,2024-01-01,2024-01-31,12
      "2","registry","4","'=North","2024-02-01","2024-02-29",""

      """
  })
}

test "show gives the days of a return that come before its villages" with scenarios {
  files = sample(
    "North,Ash,2024-01,",
    "Hill,Ash,2024-01,",
    "North,2024-01,10",
    "Hill,2023-12-25,2024-01-31,13",
  )

  with_files(files, () => {
    expect output_of("show in 1") == """
      Block 1, 2023-12-25 to 2024-01-31: incomplete (registry 10, health 13)

      Missing
         health area Hill has a return but no villages for 2023-12-25 to 2023-12-31

      Villages
         2024-01: Ash

      Returns
      Source    Area   Period                    Births  Line
      registry  North  2024-01                       10     2
      health    Hill   2023-12-25 to 2024-01-31      13     2

      """
  })
}
