# Reviews

## 2027-01-07, at 87028b4

I found one small bug, which refuses a good file. I found no wrong total, block, range or rank.

### Tried
- 4,000 random countries against a day-by-day model of my own, with up to 12 villages, moves, blank
  and absent rows, odd names, and all four separators. It agreed on the blocks, their statuses and
  ranks, the places, their ranges and order, and `--district` in both commands. It didn't cover the
  neighboring surpluses or the wording of what's missing.
- Odd files: empty, cut short, doubled, linked, in other encodings, and with rows of totals or ditto
  marks. Also odd counts, dates, names and options, the ends of the calendar, and a full disk.
- Ten years of 600,000 villages with 3 million returns: plain, with a tenth of the returns absent,
  with 60,000 moves, and with no village's name matching. No command took over 14 seconds or 3 GB.

### Bug: a column that isn't read can get a good file refused
Each areas file lists one village, Ash, with blank dates, in North and in Hill. health-counts.csv
has `Hill,2024-01,2024-01,12`, and registry-counts.csv is separated by semicolons:

    district;month;births;by age (<20, 20-24, 25-29, 30-34, 35+)
    North;2024-01;10;1, 3, 3, 2, 1

**The right answer:** `span FOLDER 2024-01 2024-01` ranks North as at least 2 short, as it does
without the last column. README.md says that other columns are ignored, and NOTES.md allows
semicolons.

**What it did:** it exited with 1, and with a message that's false:

    birth-totals: registry-counts.csv:1: there's no column called district or area

The same happens with 24 months of such rows, where `report`, `blocks`, `returns` and `show` refuse
it too. It also happens with tabs, and in a file of commas with a column `by week (1;2;3;4;5)` that
holds `1;3;3;2;1`. Quoting the two cells only changes the message, to "an unquoted cell contains a
quote".

### For the owner to decide
Each of these follows README.md or NOTES.md, and I saw each one. They could still hurt a user.
1. **A village that's first listed partway through a return can give a false shortfall.** North has
   Ash and South has Elm, and each registers 10 a month. Hill reports all 60 for the first quarter,
   but its table lists Elm only from March. `report` ranks a shortfall of 20, with no warning beside
   it, while `span` calls the place incomplete. Should a day in no area raise a doubt too?
2. **If both areas file, a wrong table goes unnoticed, even by `span`.** Old becomes New on 1 March.
   Old reports the quarter's 30, New files 0 for March, and the health service counts 10 a month.
   For March, `span` ranks New as "at least 10 short (100.0%)", though nothing was lost.
3. **`--district` gives a shared place's figures, with no word that they're shared.** North registers
   50, South 20, and Hill counts 100 for both. North's registrar is shown rank 1 and "at least 30
   short". This is the open question in NOTES.md. With five districts, `--district E` prints
   "A, B, C, D and 1 more", and never names E.
4. **`--district` hides a return that may explain the shortfall.** North registers 20 against 25, and
   5 more are filed under "Nrth". The whole list shows Nrth as a return with no villages, but
   `--district North` says "at least 5 short" without it.
5. **A file that's cut off inside its last count is ranked.** A final 10 that's cut to 1, with no line
   break after it, turns a shortfall of 2 into 11, with no warning.
6. **If borders.csv is a broken link, the hints that it would give vanish,** with no warning.
7. **Lateness that skips a block isn't pointed out.** With 5, 10 and 15 registered against 10 a month,
   January is ranked, and March's surplus of 5 isn't named under it.
8. **Villages that are first listed on scattered days among the returns take much memory.** With
   200,000 of them, `report` took 23 seconds and 5.5 GB, and printed 160 MB.

## 2027-01-07, at 4a72d04

A second review, of what the first left out. I found one more small way to get a good file refused.
I found no wrong count, hint or reason.

### Tried
- 6,000 random countries against a day-by-day model of my own, with up to 9 villages and 40 days. It
  agreed on all 8,638 hints of a surplus, with their reasons and how many shortfalls share them. It
  also agreed on the names and days of what's missing in `show`, `span` and the report's list of
  what both sources lack, on the villages in `show`, and on every row of `returns`.
- Cells and headings of several lines, files with only a heading, byte-order marks, links to and out
  of the folder, a pipe, a folder inside another, and the output of `returns` read back in.
- 600,000 villages with 1.8 million borders, with one mistyped year, and with sources that cover
  different years.

### Bug: a quoted cell of several lines can get a short file refused
Each areas file lists one village, Ash, with blank dates, in North and in Hill. health-counts.csv
has `Hill,2024-01,2024-01,12`, and registry-counts.csv is:

    district;month;births;office
    North;2024-01;10;"Town Hall, Room 2
    12, High Street
    Ash, North"

**The right answer:** `span FOLDER 2024-01 2024-01` ranks North as at least 2 short, as it does with
the address on one line. This is valid CSV, and README.md says that other columns are ignored.

**What it did:** all six commands exited with 1, and with a message that's false:

    birth-totals: registry-counts.csv:1: there's no column called district or area

The message is the same as in the first review's bug, but here the headings are plain. It also
happens in a file of commas whose note has four lines with a semicolon in each. I saw it only in
short files: a note of ten lines got a file of 6 rows refused, but not one of 24.

### For the owner to decide
I saw each of these. They're numbered on from the first review's.

9. **One surplus can be listed twice under one shortfall, and seem to explain all of it.** Ash moves
   from North to South on 1 February, and Elm is always in South. North registers 5 in January, and
   South 10 and then 25. Hill counts 15 and then 10 for Ash, and Vale 20 for Elm's two months. Under
   the shortfall of 10, "Late registration?" and "Across a boundary?" each say "Block 2 has a surplus
   of 5". Only the block's number shows that they're the same 5 births.
10. **Births that are both late and across a boundary aren't pointed out.** borders.csv says that Ash
    touches Elm, and the health service counts 10 a month in each. Ash is 5 short in January, and
    Elm is 5 over in February, but there's no hint. NOTES.md calls two blocks neighbors if their
    villages touch. It doesn't say that they must also share a day, which the program requires.
11. **Ditto marks in a column that isn't read can drop a return.** If the rows for February and March
    each end in a note of just `"`, March's row is read as part of February's note, as CSV allows. Its
    births are in no total, and North "has no return for 2024-03", though the row is there. Nothing
    was wrongly ranked, but nothing points to the quotes.
12. **One mistyped year can make `report` eleven times slower.** With 600,000 villages listed from
    their founding months in 1900 to 2000, and ten years of weekly returns, it took 6 seconds.
    With one return's 2024-05 typed as 1924-05, it took 71. With monthly returns and borders, that
    typo took it from 6 seconds and 0.6 GB to 45 seconds and 5.7 GB. `span` on 2024 stayed at 5 seconds.
13. **Years that only one source covers flood the report.** With ten years of weekly health returns
    and one year of the registry's, each earlier return is an incomplete block of its own. On the
    600,000 villages, `report` listed 2.3 million of them, in 566 MB. If 60,000 villages also move,
    it takes 35 seconds and 7.8 GB.
