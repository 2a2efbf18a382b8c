# Reviews

## 2027-01-07, at 87028b4

I found one small bug, which refuses a good file. I found no wrong total, block, range or rank.

### Tried
- 4,000 random countries against a day-by-day model of my own, with up to 12 villages, moves, blank
  and absent rows, odd names, and all four separators. It agreed on the blocks, their statuses and
  ranks, the places, their ranges and order, and `--district` in both commands. It didn't cover the
  neighboring surpluses or the wording of what's missing.
- Odd files: empty, cut short, doubled, linked, in other encodings, and with rows of totals or ditto
  marks. Also odd counts, dates, names and options, the ends of the calendar, and a full disk.
- Ten years of 600,000 villages with 3 million returns: plain, with a tenth of the returns absent,
  with 60,000 moves, and with no village's name matching. No command took over 14 seconds or 3 GB.

### Bug: a column that isn't read can get a good file refused
Each areas file lists one village, Ash, with blank dates, in North and in Hill. health-counts.csv
has `Hill,2024-01,2024-01,12`, and registry-counts.csv is separated by semicolons:

    district;month;births;by age (<20, 20-24, 25-29, 30-34, 35+)
    North;2024-01;10;1, 3, 3, 2, 1

**The right answer:** `span FOLDER 2024-01 2024-01` ranks North as at least 2 short, as it does
without the last column. README.md says that other columns are ignored, and NOTES.md allows
semicolons.

**What it did:** it exited with 1, and with a message that's false:

    birth-totals: registry-counts.csv:1: there's no column called district or area

The same happens with 24 months of such rows, where `report`, `blocks`, `returns` and `show` refuse
it too. It also happens with tabs, and in a file of commas with a column `by week (1;2;3;4;5)` that
holds `1;3;3;2;1`. Quoting the two cells only changes the message, to "an unquoted cell contains a
quote".

### For the owner to decide
Each of these follows README.md or NOTES.md, and I saw each one. They could still hurt a user.
1. **A village that's first listed partway through a return can give a false shortfall.** North has
   Ash and South has Elm, and each registers 10 a month. Hill reports all 60 for the first quarter,
   but its table lists Elm only from March. `report` ranks a shortfall of 20, with no warning beside
   it, while `span` calls the place incomplete. Should a day in no area raise a doubt too?
2. **If both areas file, a wrong table goes unnoticed, even by `span`.** Old becomes New on 1 March.
   Old reports the quarter's 30, New files 0 for March, and the health service counts 10 a month.
   For March, `span` ranks New as "at least 10 short (100.0%)", though nothing was lost.
3. **`--district` gives a shared place's figures, with no word that they're shared.** North registers
   50, South 20, and Hill counts 100 for both. North's registrar is shown rank 1 and "at least 30
   short". This is the open question in NOTES.md. With five districts, `--district E` prints
   "A, B, C, D and 1 more", and never names E.
4. **`--district` hides a return that may explain the shortfall.** North registers 20 against 25, and
   5 more are filed under "Nrth". The whole list shows Nrth as a return with no villages, but
   `--district North` says "at least 5 short" without it.
5. **A file that's cut off inside its last count is ranked.** A final 10 that's cut to 1, with no line
   break after it, turns a shortfall of 2 into 11, with no warning.
6. **If borders.csv is a broken link, the hints that it would give vanish,** with no warning.
7. **Lateness that skips a block isn't pointed out.** With 5, 10 and 15 registered against 10 a month,
   January is ranked, and March's surplus of 5 isn't named under it.
8. **Villages that are first listed on scattered days among the returns take much memory.** With
   200,000 of them, `report` took 23 seconds and 5.5 GB, and printed 160 MB.
