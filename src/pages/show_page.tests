import ../samples { sample }
import ./report_page

test "a block's details give the days of each village, and the line of each return" {
  listed = "N,Oak,, N,Ash,, N,Elm,,2024-01-15"
  given = inputs.read(sample(listed, listed, "N,2024-02, N,2024-01,1200", "N,2024-01,2024-02,7"))
  expect render(given, blocks.build(given), 0) == """
    Block 1, 2024-01 to 2024-02: incomplete (registry 1,200, health 7)

    Missing
       registry district N has a blank return for 2024-02

    Villages
       2024-01-01 to 2024-01-15: Elm
       2024-01 to 2024-02: Ash, Oak

    Returns
    Source    Area  Period              Births  Line
    registry  N     2024-01              1,200     3
    registry  N     2024-02              blank     2
    health    N     2024-01 to 2024-02       7     2

    """
}

test "unlisted villages are counted in the report, and all named in the details" {
  given = inputs.read(sample("N,A,, N,B,, N,C,, N,D,, N,E,, N,F,,", "", "N,2024-01,1"))
  all = blocks.build(given)
  expect report_page.render(given, all)
    .contains("no health area lists A, B, C, D and 2 more for 2024-01\n")
  expect render(given, all, 0).contains("no health area lists A, B, C, D, E, F for 2024-01\n")
}
