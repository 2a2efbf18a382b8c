# Birth Totals That Compare

`birth-totals` compares a national registry's birth counts with the health service's, although the
two count by different areas and periods. It builds the smallest blocks of place and time that both
cover completely, ranks the blocks where the registry falls short, and points out neighboring
surpluses that may hold the missing births. It can also compare each place over a year, or any
other span, by exact ranges. It never divides a total by estimate.

## Running it

    stet release -o out/birth-totals     # builds it

    out/birth-totals report example      # shortfalls, their likely causes, and what's missing
    out/birth-totals show example 2      # the villages and returns of block 2
    out/birth-totals blocks example      # every block, as CSV
    out/birth-totals returns example     # every count with its block, as CSV

    out/birth-totals span example 2024-01 2024-06     # each place's least shortfall over a span
    out/birth-totals places example 2024-01 2024-06   # the same places, as CSV

    out/birth-totals span example 2024-01 2024-03 --district Southmoor   # one district's place

The report on the folder example/ begins:

                Blocks  Registry  Health
    Shortfall        3       249     284
    Surplus          2       174     148
    Equal            2       153     153
    Incomplete       1        45      68
    Total            8       621     653

    Shortfalls, largest first
    1. Block 2 is 22 births short (15.7%): registry 118, health 140
       2024-01 to 2024-03; registry: Northfold; health: Hill Clinic, Lake Clinic
       Late registration? Block 6 has a surplus of 18, and it comes next in Ashby.
    2. Block 1 is 9 births short (13.0%): registry 60, health 69
       2024-01 to 2024-03; registry: Eastvale; health: Vale Hospital
       Across a boundary? Block 4 has a surplus of 8, and Garth borders Holme.
    3. Block 3 is 4 births short (5.3%): registry 71, health 75
       2024-01 to 2024-03; registry: Southmoor; health: Moor Clinic

    Incomplete blocks, not compared
    Block 5: 2024-04 to 2024-06; registry: Eastvale; health: Vale Hospital
       registry district Eastvale has no return for 2024-05

A *shortfall* means that the registry has fewer births than the health service, and a *surplus* that
it has more. The percentage is of the health service's count. In the CSV, `difference` is the
registry's count less the health service's.

A surplus that may be either late or across a boundary gets one line, among the late ones, which
begins "Late registration, or across a boundary?" `blocks` has it in both columns.

It exits with 0 whatever it finds, with 1 for a mistake in a file, with 2 for a wrong command line
or a file that can't be read, and with 3 if its output couldn't be written. Ten years of 600,000
villages, with 3 million weekly returns, took about 8 seconds and 1 GB. Villages that move
or are first listed during those years cost more: with 60,000 that did so on scattered days, a
country a tenth that size took as much. On the 600,000 villages, `span` and `places` take about as
long as `report`, and up to 1.2 GB. A span back to the scattered days when each village was founded
took 2.4 GB.

## The input

A folder holds these CSV files, in UTF-8. Other columns are ignored, even if their names repeat.

| File | Columns | A row says that |
|-|-|-|
| registry-counts.csv | district, month, births | a district registered this many births |
| registry-areas.csv | district, village, from, to | a village was in a district |
| health-counts.csv | area, from, to, births | a health area counted this many births |
| health-areas.csv | area, village, from, to | a village was in a health area |
| borders.csv (optional) | village, neighbor | two villages touch |

- `from` and `to` are dates (2024-03-31) or months (2024-03), and both are included. In an areas
  file, a blank means "since always" or "still". Either counts file may use `month`, or `from` and `to`.
  A `month` is written as 2024-03, never as a date.
- A file is read with the separator that gives its heading the columns it needs: a comma, a semicolon,
  a tab or a bar. If several do, it's the first of those.
- A quoted cell may have several lines, unless its opening quote stands alone, with at most spaces
  between it and a separator or the line's end. That may be a ditto mark, and two of those would hide
  the rows between them. So it's refused in any file and column, with the quote's line.
- A return is missing if its row is absent or its `births` is blank. A 0 is a real count.
- A village needs the same name or code in every file, and no other village may share it.
- Check that each file arrived whole. One that was cut off inside its last count can't be told from
  a whole one, so a final 120 would be read as 12.

## How blocks are made

Two returns go in one block if they count the same village on the same day. The block is complete
if none of its returns is blank or in doubt, and both sources count exactly the same villages on the
same days. So periods that seldom end together, such as weeks and months, make long blocks, and
areas that overlap in a chain make wide ones.

A return is *in doubt* if a village that it counts is, on another day of its period, in another area
of the same source, and that area's return for that day is absent or blank. Say that Mill became
Hill on 1 March, and Hill alone reported the quarter. Its block isn't compared, and says why:

    health area Hill may hold births of Mill, whose return is missing for 2024-01 to 2024-02

A return is also in doubt if a village that it counts is, on another day of its period, missing from
that source's table and listed in the other's. Say that the registry always lists Elm, and Hill
reported the quarter, but its table lists Elm only from March. Then its block says:

    no health area lists Elm for 2024-01 to 2024-02

The same goes for a listing that ends early. Days that neither table lists raise no doubt.

If a village moves and both areas file, even a 0, their table is trusted. A shortfall or a surplus
can then be false, if the agency counted by other boundaries than its table gives.

## Comparing places over a span

`span FOLDER FROM TO` adds up each place's returns over a span, so lateness within it cancels out,
and the two sources' periods needn't end together. FROM and TO are dates or months, and both are
included. They may reach beyond the returns, which then count as missing. A bad one, or FROM after
TO, exits with 2. For the example's six months, it prints:

    2024-01 to 2024-06: registry 621 or more, health 653
    1. Northfold, Southmoor / Hill Clinic, Lake Clinic, Moor Clinic: at least 8 short (1.9%); registry 418, health 426
    Eastvale / Vale Hospital: incomplete; registry 105 or more, health 137
       registry district Eastvale has no return for 2024-05
    Westmere / Mere Clinic: surplus; registry 98, health 90

The first line has the sums of all the ranges. **An incomplete place is never ranked, and may be
shorter than any that is.** So read the incomplete places too, and don't take the first place for
the worst.

Two areas, of either source, are in one *place* if they hold the same village during the span, even
on different days. Nothing else joins them. Each area with a village or a return on a day of the
span is in exactly one place.

Each source has a *range* of births in each place, such as `90`, `100 to 130` or `50 or more`. A
return that's wholly inside the span adds to both ends, and one that's partly inside adds to the
high end alone. A source has no high end if, on a day of the span, one of its areas in the place has
a blank return, or has a village and no return, or its table lacks a village that the other lists.
Neither has one if an area "has a return but no villages" for such a day. Doubt plays no part.

The *least shortfall* is the health service's low end less the registry's high end, if there is one
and the result is above 0. Its percentage is of that low end. A place's status is the first that
fits:

| Status | Meaning |
|-|-|
| incomplete | A high end is lacking. The place gives all its reasons, and any least shortfall. |
| shortfall | It has a least shortfall. Only these are ranked, the largest first. |
| surplus | The registry's low end is above the health service's high end. |
| equal | All four ends are the same. |
| unclear | The ranges overlap. A span that cuts through fewer returns may tell more. |

Ties, and then all the other places, go by their first district's name, whatever its case. Those
without a district come last, by health area.

`places FOLDER FROM TO` gives the same places in the same order, with no row of sums, and leaves
blank whatever a place lacks. Lists are separated by ` | `, and its heading is:

    rank,status,registry_districts,health_areas,registry_low,registry_high,health_low,health_high,least_shortfall,least_percent,missing

The ranges trust the tables, as blocks do. They also go by the day that each source files a birth
under, so births that are registered after the span ends still show as a shortfall.

## One district's figures

Give `span` or `places` the option `--district NAME` to leave out the rest of the country's lines.
`span` still begins with the whole country's sums, and `places` with its heading. A ranked place
keeps its rank in the whole country. `span example 2024-01 2024-03 --district southmoor` prints:

    2024-01 to 2024-03: registry 302, health 329
    3. Southmoor / Moor Clinic: at least 4 short (5.3%); registry 71, health 75

**If other districts are in the same place, the figures and the rank are theirs together.** A health
area's total can't be divided among districts, and against just one of them, the others' births
would look like a shortfall. In the example, a village moves from Northfold to Southmoor in April,
so `span example 2024-01 2024-06 --district southmoor` prints:

    2024-01 to 2024-06: registry 621 or more, health 653
    1. Northfold, Southmoor / Hill Clinic, Lake Clinic, Moor Clinic: at least 8 short (1.9%); registry 418, health 426
       Southmoor shares these figures with 1 other district.

NAME is the whole name of a registry district, whatever its case and outer spaces, and never a health
area's. If no such district has a village or a return on a day of the span, the command prints only
a message, and exits with 2. The files are checked whole first, so a mistake in any district's rows
exits with 1. The other commands don't take the option.

## What's proved, and what's tested

**The proofs take the tables of villages as true.** A return is taken to count the villages that its
table puts in its area, for just the days that it does. If an agency counted by other boundaries, or
filed births under the wrong area, a shortfall can be false, even one that says "at least".

Proved of the blocks:
- Each count is in exactly one block, whole, and the blocks add up to each source's total. So does
  the summary's Total.
- A block is compared only if both sources count exactly the same villages on the same days in it.
- A block is incomplete if they don't, as when a row is absent or a village is unlisted. It's also
  incomplete if one of its returns is blank or in doubt, or if an area "has a return but no
  villages", as NOTES.md explains. No other block is incomplete, and an incomplete one is never
  ranked.
- The blocks are the smallest. Returns that count the same village on the same day are in one
  block, nothing else joins them, and no part of a block could be compared by itself.
- Every complete block in which the registry has fewer births is ranked once, by its exact
  shortfall, largest first.
- A surplus that's pointed out is the exact surplus of a complete block, and is pointed out only for
  a ranked block, at most once for each. That the two blocks are neighbors is only tested.

Proved of the places, for every span:
- Areas that hold the same village during the span are in one place, and nothing else joins them.
  Each return with a day in the span is in exactly one place, whole.
- A place's ranges are the sums described above, and lack a high end for just the reasons given.
  Over a span that holds every return, the low ends add up to each source's total.
- The births that a source knows of, in a place and span, add up to a number in its range. That holds
  however they fell among each return's days, and whatever the missing returns hold.
- So a least shortfall is never overstated, and a place that's called a surplus or equal really is.
- Every place is listed once. Just those that are complete and have a least shortfall are ranked,
  largest first and ahead of the rest. So an incomplete place never is.
- `--district` finds a place if, and only if, one has a registry district of that name. It gives that
  whole place, with the rank that it has in the whole country, or no rank if it has none there.

Three of the steps that prepare the input are proved too:
- Merging a village's rows keeps it in just the areas that they list, on just those days, and
  refuses them only if they put it in two areas at once.
- Villages that always share their areas are handled as a group. That loses no village, and changes
  no village's areas on the days that are being compared.
- The check for two returns of one area on one day fails if there are any, and only then.

The proofs don't cover reading the files or the command line, which spellings count as one name,
choosing the days for which the tables are needed, passing each step's result to the next, or
printing. Nor do they cover the high ends of the whole country's sums, on `span`'s first line. They
don't rule out a crash. As it runs, the program checks that no sum overflows, and would stop rather
than go on.

The claims are on `build` in src/blocks.stet and src/spans.stet, in src/true_totals.stet, and beside
the code that ranks and compares. src/terms.stet defines their terms.

Only tested, against a day-by-day model on random countries:
- That exactly the neighboring surpluses are pointed out, each with a true reason and with the
  number of other shortfalls that share it.
- Which returns are named as missing, including those that both sources lack, and the areas,
  villages and days that are named for a doubt.
- That no block is short or over if every area counts by its table, except that it may also report
  its villages' births for days that their other area left out, or that only the other source's
  table lists.
- The blocks' numbers, their lists of villages, the order of equal shortfalls, and the summary's
  other rows.
- The reasons that a place gives, the order of places by name, and that a place isn't called unclear
  when it's over or equal.
- That no place is short or over if no birth is lost, in the same sense as for blocks, even when
  one district is asked for.
- That `span` and `places` print the same figures, status and rank for a district, with the option
  or without it, and that `span` names a district that shares its place.
- All else that the commands print, apart from the tables' padding, the CSV headings of `blocks` and
  `places`, and the order of a place's reasons that begin on one day, which examples check.

Those countries have five villages and up to four areas in each source. They last eight days, or
four months of monthly, quarterly and weekly returns, and their tables have blank ends, months and
repeated rows. Their spans cut through the returns, hold them all or miss them all. Random input
also tests extra and repeated columns, notes and ditto marks with each separator, each way of giving
a return's period, and that no command prints a name's control characters. Mistakes in the files,
long lists and odd names are tested by examples and by damaged files, and size by a large made-up
country.

NOTES.md has the rules that apply where SPEC.md is silent.
