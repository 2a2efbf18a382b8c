import ./samples { sample }

test "each return is listed with its line, and a blank stays blank" {
  given = inputs.read(sample("N,Ash,,", "H,Ash,,", "N,2024-02, N,2024-01,3", "H,2024-01,2024-01,0"))
  expect return_rows(blocks.build(given)) == """
    block,source,line,area,from,to,births
    1,registry,3,N,2024-01-01,2024-01-31,3
    1,health,2,H,2024-01-01,2024-01-31,0
    2,registry,2,N,2024-02-01,2024-02-29,

    """
}

test "a name can't run as a formula" {
  given = inputs.read(sample("", "", "=N,2024-01,3"))
  all = blocks.build(given)
  expect csv.rows(return_rows(all), ',')[1][3] == "'=N"
  expect csv.rows(block_rows(given, all), ',')[1][8] == "'=N"
}

test "unlisted villages are cut short, and areas aren't" {
  names = ["A", "B", "C", "D", "E"]
  districts = names.map(name => "{name},{name},,").join(" ")
  areas = (names.map(name => "H,{name},,") + names.map(name => "H,New{name},,")).join(" ")
  registry = names.map(name => "{name},2024-01,1").join(" ")
  given = inputs.read(sample(districts, areas, registry, "H,2024-01,2024-01,7"))
  row = csv.rows(block_rows(given, blocks.build(given)), ',')[1]
  expect row[8] == "A | B | C | D | E"
  expect row[12] == "no registry district lists NewA, NewB, NewC, NewD and 1 more for 2024-01"
}
