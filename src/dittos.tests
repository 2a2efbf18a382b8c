import ./counts { outcome }

const ditto =
  "a quote isn't closed on its line, and may be a ditto mark. Write out what it stands for"

test "ditto marks don't hide the rows between them" {
  head = "area,month,births,note\nA,2024-01,10,by post\n"
  (mark, between) = (each("\"\n", "\"  \n", "\"\r\n"), each("", "B,2024-02,5,\n"))
  expect outcome("{head}A,2024-02,10,{mark}{between}A,2024-03,10,{mark}") == "c.csv:3: {ditto}"
}

test "a ditto mark is refused in any column, whatever follows it" {
  rows = each(
    "\",2024-02,10,\n\",2024-03,10,",
    "A,2024-02,\" ,x\nA,2024-03,\" ,y",
    "A,2024-02,10,\"\nA,2024-03,10,\"by post\"",
    "A,2024-02,10,\"\nA,\",10,",
    "A,2024-02,10,\"\nA,2024-03,10,",
  )

  separator = each(",", ";", "\t", "|")
  expect outcome("area,month,births,note\n{rows}".replace(",", separator)) == "c.csv:2: {ditto}"
}

test "a ditto mark is refused in the heading too" {
  separator = each(",", ";", "\t", "|")
  mark = each("\"", "\" ")
  expect outcome("area,month,births,{mark}\nA,2024-01,1,{mark}\n".replace(",", separator))
    == "c.csv:1: {ditto}"
  expect outcome("\u{feff}\",area,month,births\n\",A,2024-01,1\n".replace(",", separator))
    == "c.csv:1: {ditto}"
}

test "a ditto mark is refused by its own line, after any mistake in an earlier row" {
  head = "area,month,births,office,note\n"
  rows = "A,2024-02,10,\"Town Hall\nAsh\",\"\nA,2024-03,10,,\"{each("", ",,")}\n"
  expect outcome(head + rows) == "c.csv:3: {ditto}"
  expect outcome(head + "A,,10,,\n" + rows) == "c.csv:2: month is blank"
}

test "other cells of several lines are read, and so is a quote that's closed on its line" {
  note = each("Town Hall,\nAsh", "\"\"\nAsh", "Ash \"\"\n", ";\nAsh", "\t\nAsh", " , Ash", "\"\"")
  expect outcome("area,month,births,note\nA,2024-01,3,\"{note}\"\n") == "A 2024-01 3 @2"
}

test "a stray quote inside a cell isn't taken for a ditto mark" {
  expect outcome("area,month,births,note\nA,2024-01,3,5\"\nA,2024-02,3,6\"\n")
    == "c.csv:2: an unquoted cell contains a quote"
}
