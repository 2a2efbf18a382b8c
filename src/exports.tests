import ./samples { sample }

test "each return is listed with its line, and a blank stays blank" {
  given = inputs.read(sample("N,Ash,,", "H,Ash,,", "N,2024-02, N,2024-01,3", "H,2024-01,2024-01,0"))
  expect return_rows(blocks.build(given)) == """
    block,source,line,area,from,to,births
    1,registry,3,N,2024-01-01,2024-01-31,3
    1,health,2,H,2024-01-01,2024-01-31,0
    2,registry,2,N,2024-02-01,2024-02-29,

    """
}

test "a name can't run as a formula" {
  given = inputs.read(sample("", "", "=N,2024-01,3"))
  all = blocks.build(given)
  expect csv.rows(return_rows(all), ',')[1][3] == "'=N"
  expect csv.rows(block_rows(given, all), ',')[1][8] == "'=N"
}
