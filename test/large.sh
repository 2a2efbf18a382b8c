#!/bin/sh
# Runs every command on a made-up country: 200,000 villages, 500 districts that report by month, and
# 2,000 health areas that report by quarter, for ten years. The answers are known by construction.
set -eu
mkdir in

# Each district has 400 villages, in four health areas. On 16 February 2020, the registry moves a
# village from district 0 to district 1, which joins the two from that quarter on. It lists
# the other villages from when they were founded, which mustn't add to the work.
awk 'BEGIN {
  print "district,village,from,to"
  print "D0,V0,,2020-02-15"
  print "D1,V0,2020-02-16,"
  for (v = 1; v < 200000; v++)
    printf "D%d,V%d,%d-%02d,\n", int(v / 400), v, 1900 + v % 101, 1 + v % 12
}' > in/registry-areas.csv
awk 'BEGIN {
  print "area,village,from,to"
  for (v = 0; v < 200000; v++) printf "H%d,V%d,,\n", int(v / 100), v
}' > in/health-areas.csv
awk 'BEGIN {
  print "village,neighbor"
  for (v = 1; v < 200000; v++) printf "V%d,V%d\n", v - 1, v
}' > in/borders.csv

# Both sources count 120 births for a district's quarter. But district 7 registers 25 of them late
# in 2016, and district 9 sends no return for May 2017.
awk 'BEGIN {
  print "district,month,births"
  for (d = 0; d < 500; d++) for (y = 2015; y < 2025; y++) for (m = 1; m <= 12; m++) {
    births = 40
    if (d == 7 && y == 2016 && m == 3) births = 15
    if (d == 7 && y == 2016 && m == 4) births = 65
    if (!(d == 9 && y == 2017 && m == 5)) printf "D%d,%d-%02d,%d\n", d, y, m, births
  }
}' > in/registry-counts.csv
awk 'BEGIN {
  print "area,from,to,births"
  for (h = 0; h < 2000; h++) for (y = 2015; y < 2025; y++) for (m = 1; m <= 12; m += 3)
    printf "H%d,%d-%02d,%d-%02d,30\n", h, y, m, y, m + 2
}' > in/health-counts.csv

expect_line() {
  grep -q -- "$1" out || { echo "expected a line like '$1' in:"; head -n 20 out; exit 1; }
}

"$PROGRAM" report in > out
expect_line '^Shortfall  *1  *95  *120$'
expect_line '^Incomplete  *1  *80  *120$'
expect_line '^Total  *19,980  *2,399,960  *2,400,000$'
expect_line 'Late registration? Block [0-9]* has a surplus of 25,'
expect_line 'registry district D9 has no return for 2017-05$'

"$PROGRAM" blocks in > out
test "$(tr -d '"' < out | awk -F, 'NR > 1 { r += $5; h += $6 } END { print NR - 1, r, h }')" \
  = "19980 2399960 2400000"

"$PROGRAM" returns in > out
test "$(awk -F, 'NR > 1 { sum += $7 } END { print NR - 1, sum }' out)" = "139999 4799960"

"$PROGRAM" show in 10001 > out
expect_line '^Block 10001, 2020-01 to 2020-03: equal (registry 240, health 240)$'

# The late births are short in their quarter, and are made up within the year.
"$PROGRAM" span in 2016-01 2016-03 > out
expect_line '^1\. D7 / H28, H29, H30, H31: at least 25 short (20\.8%); registry 95, health 120$'
"$PROGRAM" span in 2016-01 2016-12 > out
expect_line '^2016-01 to 2016-12: registry 240,000, health 240,000$'
test "$(grep -c ': equal; registry 480, health 480$' out)" = 500

"$PROGRAM" places in 2015-01 2024-12 > out
expect_line '^,equal,D0 | D1,H0 | H1 | H2 | H3 | H4 | H5 | H6 | H7,9600,9600,9600,9600,,,$'
expect_line '^,incomplete,D9,.*,4760,,4800,4800,,,registry district D9 has no return for 2017-05$'
test "$(awk -F, 'NR > 1 { r += $5; h += $7 } END { print NR - 1, r, h }' out)" \
  = "499 2399960 2400000"

# D1 shares its place with D0 once the village has moved.
"$PROGRAM" places in 2015-01 2024-12 --district d1 > out
expect_line '^,equal,D0 | D1,H0 | H1 | H2 | H3 | H4 | H5 | H6 | H7,9600,9600,9600,9600,,,$'
test "$(wc -l < out)" -eq 2
"$PROGRAM" span in 2015-01 2024-12 --district d1 > out
expect_line '^   D1 shares these figures with 1 other district\.$'
"$PROGRAM" span in 2016-01 2016-03 --district D499 > out
expect_line '^2016-01 to 2016-03: registry 59,975, health 60,000$'
expect_line '^D499 / H1996, H1997, H1998, H1999: equal; registry 120, health 120$'
test "$(wc -l < out)" -eq 2

# This span holds the days when the villages were founded, so hardly any two are kept together.
"$PROGRAM" span in 1900-01 2099-12 > out
expect_line '^1900-01 to 2099-12: registry 2,399,960 or more, health 2,400,000 or more$'
expect_line '^   no registry district lists V199999 for 1900-01 to 1919-07$'
