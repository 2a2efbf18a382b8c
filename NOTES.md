# Notes

## Rules that must always hold
1. No reported total is ever divided. Each count is in exactly one block, whole, and the blocks add
   up to each source's total.
2. No block could be cut in two without dividing a count.
3. A block is compared only if both sources cover exactly the same villages on the same days, and
   none of its returns is missing or in doubt. Otherwise it's marked incomplete, and is never ranked.
   A return is in doubt if a village that it counts is, on another day of its period, either:
   - in another area of the same source, whose return for that day is absent or blank, or
   - missing from that source's table, and listed in the other's. Days that neither table lists
     raise no doubt.
4. Every complete block in which the registry has fewer births is ranked, the largest shortfall first.
5. A surplus is pointed out only if its block is complete and next to the shortfall, and at most once
   under each shortfall. That never changes a total.
6. Each return that meets a span is in exactly one place, whole. Over a span that holds every
   return, the low ends add up to each source's total.
7. However each return's births fell among its days, and whatever the missing returns hold, a
   source's true total for a place and span lies in its range. So a least shortfall is never
   overstated.
8. An incomplete place is never ranked.
9. `span` and `places` give a district its whole place, with any other districts' names and returns,
   and with the figures, status and rank that the place has in the whole country. `--district` only
   leaves out the other places' lines. If the place is shared, `span --district` names the district,
   and says how many others share the figures.
10. No name from a file reaches the output of any command with a control character in it.
11. In valid CSV, a column that isn't read never changes a figure or gets a file refused, with two
    exceptions:
    - A cell of several lines whose opening quote stands alone is refused as a possible ditto mark,
      in any file and column.
    - The heading alone decides the separator, in the order comma, semicolon, tab, bar, and the rows
      play no part. So a file of semicolons with an unquoted extra heading such as
      `by (area, district, month, births, sex)` is read as a file of commas, and is refused if its
      rows don't fit. Quoting the heading avoids that.

## Other rules

### Reading the files
- The input is refused for one mistake at a time, with the file and line. That includes two returns of
  one area for the same day, a border with an unknown village, and a total above 2^63 - 1.
- A file that's a link has to lead to one in the same folder. A broken link is a missing file.
- A file's last line needs no line break.
- A row is skipped if it's blank in all the columns that are read, whatever the others hold.
- A file that lacks a column with every separator is refused by the one that leaves it lacking the
  fewest, and the first of those columns is named.
- A column that's read can't be there twice, in any case of letters, and the refusal names it.
- `neighbor` may be `neighbour`, and `area` and `district` may stand in for each other. In a file that
  has both, the registry's areas are under `district`, and the health service's under `area`.
- If a counts file has `from` or `to`, it needs both, and its `month` is ignored.
- A quote stands alone before the file's own separator, and not before the other three. It's called a
  possible ditto mark even if its cell is never closed, or has text after its closing quote.
- Names match whatever their case and outer spaces, and print as first spelled. Accents and inner
  spaces count, and I is the capital of i, even in Turkish.
- Rows may repeat or extend a village's time in one area, but are refused if they put it in two areas
  of one source at once. That most often means two villages with one name. A town that's really split
  needs a name for each part.
- If a boundary moves during a return's period, the return counts each village for just the days
  that it was in the area. If an agency really counts by the boundaries at the period's start or
  end, its table has to date the change that way.

### Blocks
- A return of 0 is kept whole like any other, though it could be divided exactly.
- A blank return holds its block together as a filled one would. If it's in doubt too, it gets both
  lines. An absent row joins nothing.
- Blocks are numbered by their first day, and then by their first return, the registry's first and
  by area name, whatever its case. The order of the rows doesn't matter, but new data can change
  the numbers. Equal shortfalls are ranked in this order.
- A block's period runs from the first day of any of its returns to the last. It may hold a village
  for only some of those days, which `show` gives.
- A doubt is listed among its block's missing returns, even if the block lacks others too. There's
  one line for each pair of areas and each unbroken run of days, however many villages moved. Unlisted
  days in doubt are joined with the block's other unlisted days, and if the area has no other village
  then, it also "has a return but no villages".
- Returns that both sources lack are in no block. The report lists them apart, between the first and
  the last day of any return.

### Neighboring surpluses
- Only a surplus in the very next block of a village is pointed out as late registration.
- Two blocks are neighbors across a boundary if a village of one has at another time been in an area
  of the other, or if the optional borders.csv says that two of their villages touch. They must share
  a day: one holds its village on a day when the other holds that area or the touching village.
- A surplus is pointed out under every shortfall that it's next to, with how many others share it.

### Places
- `span` and `places` check FROM and TO before they read any file. A month means its first day as
  FROM, and its last as TO.
- A blank NAME is no district's name. If `--district` is given twice, the last one counts.
- An area that has a return in the span, and no village then, is a place by itself. It's incomplete
  only if that return is blank, or "has a return but no villages" on a day of the span.
- A place's first district is the first in the alphabet, whatever its case, though its list of names
  puts capitals first, as the report's lists do. The same goes for health areas.
- A place's reasons are cut to the span, and then ordered by their first days. Unlisted villages
  share a line if both tables keep them together from the first day of the span or of any return
  to the last.

### Printing
- `report` and `span` give four names of a long list and count the rest, as the CSV's `missing` column
  does for villages. `show` gives all the names, and the CSV gives all the districts and health areas.
- In the CSV, a name that a spreadsheet would run as a formula gets a leading apostrophe.
- All the commands print U+FFFD for a control character, a line separator or a direction mark in a
  name, except that the padded tables leave out the three invisible marks. Error messages escape
  them, as in `\x1b`. Names are matched as the files have them, so two may print alike.
