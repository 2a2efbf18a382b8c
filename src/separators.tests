import ./counts { outcome }
import ./inputs { Sheets }
import ./samples
import ./sheets { Sheet }

test "any of four separators will do" {
  separator = each(",", ";", "\t", "|")
  expect outcome("area,month,births\nA,2024-01,3".replace(",", separator)) == "A 2024-01 3 @2"
}

test "other separators in a column that isn't read don't get a file refused" {
  ages = "by age (<20, 20-24, 25-29, 30-34, 35+)"
  text = each(
    "district;month;births;{ages}\nNorth;2024-01;10;1, 3, 3, 2, 1\n",
    "district;month;births;\"{ages}\"\nNorth;2024-01;10;\"1, 3, 3, 2, 1\"\n",
    "district\tmonth\tbirths\t{ages}\nNorth\t2024-01\t10\t1, 3, 3, 2, 1\n",
    "area,from,to,births,by week (1;2;3;4;5)\nNorth,2024-01,2024-01,10,2;3;3;1;1\n",
    "district;month;births;office\nNorth;2024-01;10;\"Town Hall, Room 2\n12, High Street\nAsh, North\"\n",
  )

  expect outcome(text) == "North 2024-01 10 @2"
}

test "a file that lacks a column is refused by that column's name, whatever else it has" {
  ages = "by age (<20, 20-24, 25-29, 30-34, 35+)"
  expect outcome("district;month;{each(ages, "\"{ages}\"")}\nNorth;2024-01;1, 3, 3, 2, 1\n")
    == "c.csv:1: there's no column called births"
  expect outcome("place;month;births;by (region, district, village)")
    == "c.csv:1: there's no column called area or district"
  expect outcome("area;month;total (by week, month, births, deaths)")
    == "c.csv:1: there's no column called births"
  expect outcome("\"place\";\"when\";\"{ages}\"\nNorth;2024-01;1, 3, 3, 2, 1\n")
    == "c.csv:1: there's no column called area or district"
}

test "if several separators give the columns, the first of comma, semicolon, tab and bar is taken" {
  separators = [",", ";", "\t", "|"]
  (a, b) = (each(0..4), each(0..4))
  if a == b { return }
  (one, other) = (separators[a], separators[b])
  head = "area,month,births,x".replace(",", one) + ",area,month,births,y,z".replace(",", other)
  row = "A,2024-01,1,x".replace(",", one) + ",B,2024-01,2,y,z".replace(",", other)
  expect outcome("{head}\n{row}") == if a < b { "A 2024-01 1 @2" } else { "B 2024-01 2 @2" }
}

test "the first separator is taken even if it gives a month, and a later one both ends" {
  expect outcome("area,month,births,x;area;from;to;births\nA,2024-01,1,x;B;2024-01;2024-02;2")
    == "A 2024-01 1 @2"
}

test "a separator that gives from without to doesn't give the columns" {
  expect outcome("area;month;births;x,area,month,births,from\nA;2024-01;1;x,B,2024-01,2,2024-01")
    == "A 2024-01 1 @2"
}

test "a heading with two readings has the earlier separator's, even if it has tabs" {
  files = samples.sample("N,Ash,, S,Elm,,", "")
  borders = Sheet { name: "borders.csv", text: "village\t;note;\tneighbor\nAsh;;Elm" }
  expect inputs.read(Sheets { ..files, borders }).borders.size == 1
}

test "a heading that isn't CSV is refused for that, and not for its columns" {
  separator = each(",", ";", "\t", "|")
  expect outcome("area,month,births,size 5\"\nA,2024-01,3,".replace(",", separator))
    == "c.csv:1: an unquoted cell contains a quote"
}
