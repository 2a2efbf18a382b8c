import ./samples { january, read_places, sample }

test "each return is listed with its line, and a blank stays blank" {
  given = inputs.read(sample("N,Ash,,", "H,Ash,,", "N,2024-02, N,2024-01,3", "H,2024-01,2024-01,0"))
  expect return_rows(blocks.build(given)) == """
    block,source,line,area,from,to,births
    1,registry,3,N,2024-01-01,2024-01-31,3
    1,health,2,H,2024-01-01,2024-01-31,0
    2,registry,2,N,2024-02-01,2024-02-29,

    """
}

test "a place's names can't run as a formula, and only its unlisted villages are cut short" {
  names = ["A", "B", "C", "D", "E"]
  districts = names.map(name => "={name},{name},,").join(" ")
  areas = (names.map(name => "H,{name},,") + names.map(name => "H,New{name},,")).join(" ")
  registry = names.map(name => "={name},2024-01,1000").join(" ")
  (given, all) = read_places(sample(districts, areas, registry, "H,2024-01,2024-01,7"), january)
  row = csv.rows(place_rows(given, all, standings.rank(all)), ',')[1]
  expect row[2] == "'=A | =B | =C | =D | =E" and row[4] == "5000"
  expect row[10] == "no registry district lists NewA, NewB, NewC, NewD and 1 more for 2024-01"
}

test "a surplus that's both late and across a boundary is in both columns, by its size" {
  files = sample(
    "North,Ash,,2024-01 South,Ash,2024-02, South,Elm,, North,Fir,,2023-12 West,Fir,2024-01,",
    "Hill,Ash,, Vale,Elm,, Mere,Fir,,",
    "North,2024-01,5 South,2024-01,10 South,2024-02,25 West,2024-01,9",
    "Hill,2024-01,2024-01,15 Hill,2024-02,2024-02,10 Vale,2024-01,2024-02,20 Mere,2024-01,2024-01,1",
  )

  given = inputs.read(files)
  row = csv.rows(block_rows(given, blocks.build(given)), ',')[1]
  expect row[10] == "2" and row[11] == "3 | 2"
}

test "a name can't run as a formula" {
  given = inputs.read(sample("", "", "=N,2024-01,3"))
  all = blocks.build(given)
  expect csv.rows(return_rows(all), ',')[1][3] == "'=N"
  expect csv.rows(block_rows(given, all), ',')[1][8] == "'=N"
}

test "a name can't send the terminal a command" {
  hill = "Hill\u{1b}[2J"
  given = inputs.read(
    sample("North,Ash,,", "{hill},Ash,,", "North,2024-01,10", "{hill},2024-01,2024-01,")
  )
  all = blocks.build(given)
  expect return_rows(all).ends_with("\n1,health,2,Hill\u{fffd}[2J,2024-01-01,2024-01-31,\n")
  expect block_rows(given, all)
    .ends_with(",Hill\u{fffd}[2J,,,health area Hill\u{fffd}[2J has a blank return for 2024-01\n")
}

test "names that differ only in a control character are printed alike, and still don't match" {
  given = inputs.read(sample("N\u{1},Ash,,", "", "N\u{1},2024-01,1 N\u{2},2024-01,2"))
  expect return_rows(blocks.build(given)) == """
    block,source,line,area,from,to,births
    1,registry,2,N\u{fffd},2024-01-01,2024-01-31,1
    2,registry,3,N\u{fffd},2024-01-01,2024-01-31,2

    """
}

test "unlisted villages are cut short, and areas aren't" {
  names = ["A", "B", "C", "D", "E"]
  districts = names.map(name => "{name},{name},,").join(" ")
  areas = (names.map(name => "H,{name},,") + names.map(name => "H,New{name},,")).join(" ")
  registry = names.map(name => "{name},2024-01,1").join(" ")
  given = inputs.read(sample(districts, areas, registry, "H,2024-01,2024-01,7"))
  row = csv.rows(block_rows(given, blocks.build(given)), ',')[1]
  expect row[8] == "A | B | C | D | E"
  expect row[12] == "no registry district lists NewA, NewB, NewC, NewD and 1 more for 2024-01"
}
