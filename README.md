# Birth Totals That Compare

`birth-totals` shows where births may be going unregistered. It compares a national registry's birth
counts with the health service's, although the two count by different areas and periods.

It does that without dividing any total by estimate. It groups the counts into *blocks*, which are
the smallest sets of villages and days that both sources cover completely. Then it ranks the blocks
where the registry falls short, and points out neighboring surpluses that may hold the missing
births. It can also compare the two over a year, or any other span of days that you choose.

## Running it

From the top of this project, build the program and ask for a report on the folder example/:

    stet release -o out/birth-totals
    out/birth-totals report example

The report begins:

                Blocks  Registry  Health
    Shortfall        3       249     284
    Surplus          2       174     148
    Equal            2       153     153
    Incomplete       1        45      68
    Total            8       621     653

    Shortfalls, largest first
    1. Block 2 is 22 births short (15.7%): registry 118, health 140
       2024-01 to 2024-03; registry: Northfold; health: Hill Clinic, Lake Clinic
       Late registration? Block 6 has a surplus of 18, and it comes next in Ashby.
    2. Block 1 is 9 births short (13.0%): registry 60, health 69
       2024-01 to 2024-03; registry: Eastvale; health: Vale Hospital
       Across a boundary? Block 4 has a surplus of 8, and Garth borders Holme.
    3. Block 3 is 4 births short (5.3%): registry 71, health 75
       2024-01 to 2024-03; registry: Southmoor; health: Moor Clinic

    Incomplete blocks, not compared
    Block 5: 2024-04 to 2024-06; registry: Eastvale; health: Vale Hospital
       registry district Eastvale has no return for 2024-05

A *return* is one area's count for one period. A *shortfall* means that the registry has fewer births
than the health service, and a *surplus* that it has more. The percentage is of the health service's
count. A block that lacks a return is *incomplete*, and is never ranked. A surplus that may be either
late or across a boundary gets one line, among the late ones, which begins "Late registration, or
across a boundary?"

The other commands take the same folder:

    out/birth-totals show example 2      # the villages and returns of block 2
    out/birth-totals blocks example      # every block, as CSV
    out/birth-totals returns example     # every count with its block, as CSV

    out/birth-totals span example 2024-01 2024-06     # each place's least shortfall over a span
    out/birth-totals places example 2024-01 2024-06   # the same places, as CSV

    out/birth-totals span example 2024-01 2024-03 --district Southmoor   # one district's place

In the CSV of `blocks`, `difference` is the registry's count less the health service's, and a surplus
that may be either late or across a boundary is in both of those columns.

The program exits with 0 whatever it finds, with 1 for a mistake in a file, with 2 for a wrong
command line or a file that can't be read, and with 3 if its output couldn't be written.

## The input

To compare your own counts, put these CSV files in a folder, in UTF-8. Other columns are ignored,
even if their names repeat.

| File | Columns | A row says that |
|-|-|-|
| registry-counts.csv | district, month, births | a district registered this many births |
| registry-areas.csv | district, village, from, to | a village was in a district |
| health-counts.csv | area, from, to, births | a health area counted this many births |
| health-areas.csv | area, village, from, to | a village was in a health area |
| borders.csv (optional) | village, neighbor | two villages touch |

- `from` and `to` are dates (2024-03-31) or months (2024-03), and both are included. In an areas
  file, a blank means "since always" or "still". Either counts file may use `month`, or `from` and `to`.
  A `month` is written as 2024-03, never as a date.
- A file is read with the separator that gives its heading the columns it needs: a comma, a semicolon,
  a tab or a bar. If several do, it's the first of those.
- A quoted cell may have several lines, unless its opening quote stands alone, with at most spaces
  between it and a separator or the line's end. That may be a ditto mark, and two of those would hide
  the rows between them. So it's refused in any file and column, with the quote's line.
- A return is missing if its row is absent or its `births` is blank. A 0 is a real count.
- A village needs the same name or code in every file, and no other village may share it.
- Check that each file arrived whole. One that was cut off inside its last count can't be told from
  a whole one, so a final 120 would be read as 12.

## How blocks are made

Two returns go in one block if they count the same village on the same day. The block is complete
if both sources count exactly the same villages on the same days, and none of its returns is blank,
without villages or in doubt. So periods that seldom end together, such as weeks and months, make
long blocks, and areas that overlap in a chain make wide ones.

An area *has a return but no villages* if its table doesn't say whose births that return counted.
That happens in two ways:
- The table gives the area no village on any day of the return, as when its name is misspelled. The
  return is kept, in an incomplete block of its own.
- The area has no village on some of the return's days, and one of the villages that the return
  counts is then in no area of that source, as when a return begins before the table does. Nothing
  is missing if they're all in other areas then, as when a district is formed in mid-month.

A return is *in doubt* if a village that it counts is, on another day of its period, in another area
of the same source, and that area's return for that day is absent or blank. Say that Mill became
Hill on 1 March, and Hill alone reported the quarter. Its block isn't compared, and says why:

    health area Hill may hold births of Mill, whose return is missing for 2024-01 to 2024-02

A return is also in doubt if a village that it counts is, on another day of its period, missing from
that source's table and listed in the other's. Say that the registry always lists Elm, and Hill
reported the quarter, but its table lists Elm only from March. Then its block says:

    no health area lists Elm for 2024-01 to 2024-02

The same goes for a listing that ends early. Days that neither table lists raise no doubt.

If a village moves and both areas file, even a 0, their table is trusted. A shortfall or a surplus
can then be false, if the agency counted by other boundaries than its table gives.

## Comparing places over a span

`span FOLDER FROM TO` adds up each place's returns over a span, so lateness within it cancels out,
and the two sources' periods needn't end together. FROM and TO are dates or months, and both are
included. They may reach beyond the returns, which then count as missing. A bad one, or FROM after
TO, exits with 2. For the example's six months, it prints:

    2024-01 to 2024-06: registry 621 or more, health 653
    1. Northfold, Southmoor / Hill Clinic, Lake Clinic, Moor Clinic: at least 8 short (1.9%); registry 418, health 426
    Eastvale / Vale Hospital: incomplete; registry 105 or more, health 137
       registry district Eastvale has no return for 2024-05
    Westmere / Mere Clinic: surplus; registry 98, health 90

The first line has the sums of all the ranges. **An incomplete place is never ranked, and may be
shorter than any that is.** So read the incomplete places too, and don't take the first place for
the worst.

Two areas, of either source, are in one *place* if they hold the same village during the span, even
on different days. Nothing else joins them. Each area with a village or a return on a day of the
span is in exactly one place.

Each source has a *range* of births in each place, such as `90`, `100 to 130` or `50 or more`. A
return that's wholly inside the span adds to both ends, and one that's partly inside adds to the
high end alone. A source has no high end if, on a day of the span, one of its areas in the place has
a blank return, or has a village and no return, or its table lacks a village that the other lists.
Neither has one if an area "has a return but no villages" for such a day. Doubt plays no part.

The *least shortfall* is the health service's low end less the registry's high end, if there is one
and the result is above 0. Its percentage is of that low end. A place's status is the first that
fits:

| Status | Meaning |
|-|-|
| incomplete | A high end is lacking. The place gives all its reasons, and any least shortfall. |
| shortfall | It has a least shortfall. Only these are ranked, the largest first. |
| surplus | The registry's low end is above the health service's high end. |
| equal | All four ends are the same. |
| unclear | The ranges overlap. A span that cuts through fewer returns may tell more. |

Ties, and then all the other places, go by their first district's name, whatever its case. Those
without a district come last, by health area.

`places FOLDER FROM TO` gives the same places in the same order, with no row of sums, and leaves
blank whatever a place lacks. Lists are separated by ` | `, and its heading is:

    rank,status,registry_districts,health_areas,registry_low,registry_high,health_low,health_high,least_shortfall,least_percent,missing

The ranges trust the tables, as blocks do. They also go by the day that each source files a birth
under, so births that are registered after the span ends still show as a shortfall.

## One district's figures

Give `span` or `places` the option `--district NAME` to leave out the rest of the country's lines.
`span` still begins with the whole country's sums, and `places` with its heading. A ranked place
keeps its rank in the whole country. `span example 2024-01 2024-03 --district southmoor` prints:

    2024-01 to 2024-03: registry 302, health 329
    3. Southmoor / Moor Clinic: at least 4 short (5.3%); registry 71, health 75

**If other districts are in the same place, the figures and the rank are theirs together.** A health
area's total can't be divided among districts, and against just one of them, the others' births
would look like a shortfall. In the example, a village moves from Northfold to Southmoor in April,
so `span example 2024-01 2024-06 --district southmoor` prints:

    2024-01 to 2024-06: registry 621 or more, health 653
    1. Northfold, Southmoor / Hill Clinic, Lake Clinic, Moor Clinic: at least 8 short (1.9%); registry 418, health 426
       Southmoor shares these figures with 1 other district.

NAME is the whole name of a registry district, whatever its case and outer spaces, and never a health
area's. If no such district has a village or a return on a day of the span, the command prints only
a message, and exits with 2. The files are checked whole first, so a mistake in any district's rows
exits with 1. The other commands don't take the option.

`--district` leaves out a return that was filed under a misspelled district, so look at the whole
list too before you act on a shortfall.

## Time and memory

Ten years of 600,000 villages, with 3 million weekly returns, took about 8 seconds and 1 GB. Villages
that move or are first listed during those years cost more: with 60,000 that did so on scattered
days, a country a tenth that size took as much. On the 600,000 villages, `span` and `places` take
about as long as `report`, and up to 1.2 GB. A span back to the scattered days when each village was
founded took 2.4 GB.

One mistyped year in a return, such as 1924 for 2024, can make `report` much slower. Years that only
one source covers make the report very long, since each of their returns is an incomplete block.

## What's proved, and what's tested

**The proofs take the tables of villages as true.** A return is taken to count the villages that its
table puts in its area, for just the days that it does. If an agency counted by other boundaries, or
filed births under the wrong area, a shortfall can be false, even one that says "at least".

These rules are proved, for any returns and tables that the program has read:
- Each count is in exactly one block, whole, and the blocks add up to each source's total.
- Returns are grouped as described above, and no part of a block could be compared by itself.
- A block is incomplete for just the reasons given above, and is then never ranked. Every complete
  block with a shortfall is ranked once, by its exact size.
- A surplus that's pointed out is the exact surplus of a complete block, and is listed at most once
  under each shortfall.
- Areas are grouped into places as described above, and each return with a day in the span is in
  exactly one place, whole.
- A place's ranges are the sums described above, and the births that each source knows of add up to a
  number in its range. That holds however they fell among a return's days, and whatever the missing
  returns hold. So a least shortfall is never overstated, and a surplus or an equal place really is one.
- Just the complete places with a least shortfall are ranked, the largest first. `--district` gives
  the district's whole place, with the rank that it has in the whole country.

So are three steps that prepare the input: merging a village's rows, grouping the villages that stay
together, and finding two returns of one area for one day.

The rest is only tested. That includes:
- reading the files and the command line, and deciding which spellings are one name
- choosing the days for which the tables are needed, and passing each step's result to the next
- finding which blocks are neighbors
- the names and days that are given for what's missing, the blocks' numbers, and the order of ties
- the high ends of the country's sums, and that a place isn't called unclear when it's over or equal
- everything about printing

The tests compare all six commands with a slow, day-by-day model on random countries of five
villages. They also try examples, damaged files and one large made-up country. The proofs don't rule
out a crash, and a sum that overflowed would stop the program.

## Working on it

`stet test` runs the tests, and `stet prove` proves the claims. NOTES.md has the rules that must
always hold, and the smaller ones that this page leaves out.

| To find | Look in src/ at |
|-|-|
| the command line | main.stet |
| how the files are read | inputs.stet, which calls the readers of each file, and sheets.stet |
| how blocks are made, ranked and given hints | blocks.stet, findings.stet and leads.stet |
| what can be missing | gaps.stet, and then doubts.stet, no_villages.stet, outside_blocks.stet and place_gaps.stet |
| how places are made, compared and ranked | places.stet, ranges.stet and standings.stet |
| what's printed | pages/ and exports.stet |
| the main claims | `build` in blocks.stet and places.stet, and true_totals.stet. terms.stet defines their terms |
| the slow model | model/, starting with worlds.tests |
| the tests of whole commands | main.tests and commands/ |
