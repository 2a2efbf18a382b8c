# Birth Totals That Compare

`birth-totals` compares a national registry's birth counts with the health service's, although the
two count by different areas and periods. It builds the smallest blocks of place and time that both
cover completely, ranks the blocks where the registry falls short, and points out neighboring
surpluses that may hold the missing births. It never divides a total by estimate.

## Running it

    stet release -o out/birth-totals     # builds it

    out/birth-totals report example      # shortfalls, their likely causes, and what's missing
    out/birth-totals show example 2      # the villages and returns of block 2
    out/birth-totals blocks example      # every block, as CSV
    out/birth-totals returns example     # every count with its block, as CSV

The report on the folder example/ begins:

                Blocks  Registry  Health
    Shortfall        3       249     284
    Surplus          2       174     148
    Equal            2       153     153
    Incomplete       1        45      68
    Total            8       621     653

    Shortfalls, largest first
    1. Block 2 is 22 births short (15.7%): registry 118, health 140
       2024-01 to 2024-03; registry: Northfold; health: Hill Clinic, Lake Clinic
       Late registration? Block 6 has a surplus of 18, and it comes next in Ashby.
    2. Block 1 is 9 births short (13.0%): registry 60, health 69
       2024-01 to 2024-03; registry: Eastvale; health: Vale Hospital
       Across a boundary? Block 4 has a surplus of 8, and Garth borders Holme.
    3. Block 3 is 4 births short (5.3%): registry 71, health 75
       2024-01 to 2024-03; registry: Southmoor; health: Moor Clinic

    Incomplete blocks, not compared
    Block 5: 2024-04 to 2024-06; registry: Eastvale; health: Vale Hospital
       registry district Eastvale has no return for 2024-05

A *shortfall* means that the registry has fewer births than the health service, and a *surplus* that
it has more. The percentage is of the health service's count. In the CSV, `difference` is the
registry's count less the health service's.

It exits with 0 whatever it finds, with 1 for a mistake in a file, and with 2 for a wrong command
line or a file that can't be read. Ten years of 600,000 villages, with 3 million weekly returns,
took about 8 seconds and 1 GB.

## The input

A folder holds these CSV files, in UTF-8. Other columns are ignored.

| File | Columns | A row says that |
|-|-|-|
| registry-counts.csv | district, month, births | a district registered this many births |
| registry-areas.csv | district, village, from, to | a village was in a district |
| health-counts.csv | area, from, to, births | a health area counted this many births |
| health-areas.csv | area, village, from, to | a village was in a health area |
| borders.csv (optional) | village, neighbor | two villages touch |

- `from` and `to` are dates (2024-03-31) or months (2024-03), and both are included. In an areas
  file, a blank means "since always" or "still". Either counts file may use `month`, or `from` and `to`.
- A return is missing if its row is absent or its `births` is blank. A 0 is a real count.
- A village needs the same name or code in every file, and no other village may share it.

## How blocks are made

Two returns go in one block if they count the same village on the same day. The block is complete
if it has no blank return, and both sources count exactly the same villages on the same days. So
periods that seldom end together, such as weeks and months, make long blocks, and areas that overlap
in a chain make wide ones.

## What's proved, and what's tested

Proved, for every input that has been read:
- Each count is in exactly one block, whole, and the blocks add up to each source's total. So does
  the summary's Total.
- A block with a blank return, or in which a gap was found, is incomplete and is never ranked.
  Finding the gaps, such as absent rows and unlisted villages, is only tested.
- Every other block in which the registry has fewer births is ranked once, by its exact shortfall,
  largest first.
- A surplus that's pointed out is the exact surplus of a block that isn't incomplete, and is pointed
  out only for a ranked block.

Only tested, against a day-by-day model on random countries: that the blocks are the smallest
possible, that a complete block covers the same villages and days in both sources, and that exactly
the neighboring surpluses are pointed out. Reading the files and printing the results are tested by
examples, by damaged files, and on a large made-up country.

NOTES.md has the decisions that were made where SPEC.md is silent.
