# Reviews

## 2027-01-09, at 15b41a9: no bug found

### What I tried, on the built program
- 6,000 random plants against a separate model in exact fractions: the five figures, the pinches and
  every line of `--matches`. With `--whole`, both sums add up, and the chart reads as the report does.
- The 15 given cases. Numbers at and past each limit, and in odd spellings. A byte-order mark, CR and
  CRLF, UTF-16, semicolons, stray quotes, one list twice over, and markup or control characters in
  names and the heading. Each was read rightly, or refused with a message.
- `--out` to the list itself by name, link, hard link and pipe, to a full device, a folder and a named
  pipe, and the program piped into itself.
- 500,000 flows (1.7 s), 50,001 tied pinches (0.6 s), 200 nested flows with `--matches`, and a 5 MB name.
- Four charts in Chromium: boiling and condensing, a pinch on dotted parts, 21 ties, and the limits.

### For the owner to decide
NOTES.md allows each of these, so I don't count them as bugs. Each could still hurt a user. The flows
go under the header `name,start,target,heat_per_degree`.

1. **`--out` can replace a list of flows, with no warning.** `grep -v Wash plant.csv | heatmatch -o
   plant.csv` exits with 0, and the list is now an SVG. So is `b.csv` after `heatmatch a.csv -o b.csv`.
   Only a file with exactly the bytes that were read is refused. Should any list of flows be?
2. **`--whole` can write 0.99 kW of heating as `0 kW`, and 0.1 kW as `1 kW`.** For the first, use
   `Flue,110,100,1.05`, `Wash,20,30,1.05` and `Dryer,150,151,0.99`. The report then suggests that no
   heater is needed. For the second, change the three rates to 1.04, 1.04 and 0.1. The ticket asks for
   the nearest kW, but SPEC.md asks for exact sums, and these plants can't have both. This is the open
   question in NOTES.md.
3. **Two long names can read the same in the chart's matches.** With `--matches`, the flows
   `Tunnel kiln 2 cooling zone exhaust air duct north,200,100,1`,
   `Tunnel kiln 2 cooling zone exhaust air duct south,300,100,2` and `Dryer air,20,150,3` give
   "390 kW from Tunnel kiln 2 cooling zone exhaust air … to Dryer air". Both ducts are cut to those
   words, so the chart doesn't say which one to use. The report prints the names whole.
4. **A pinch can be named where no heat passes at anything near the gap.** `Flue,200,100,1`,
   `Wash,20,60,1` and `Dryer,250,260,1` give "Pinch: 200 °C hot, 190 °C cold". No cold flow is near
   190 °C, and all the reused heat passes across 140 °C, so a smaller gap would save nothing. One of
   the given cases has such a pinch, so this may be settled.

## 2027-01-09, at dbc3090: no bug found

The review above checked the figures in bulk, so this one looked mostly at the drawing.

### What I tried, on the built program
- 4,000 random charts, 977 of them with tied pinches, measured by their own axes against a separate
  model in exact fractions: both curves, the shaded area, every pinch mark and the savings plot's dot.
- The same charts laid out in Chromium. No text overlaps, leaves the page or spills from its label.
  Labels were left out only among five or more pinches, and the marks never were.
- By eye: steam, no overlap, a plant under 1 kW with `--whole`, Hebrew and wide Cyrillic names, a heading
  with a line break, and four plants whose pinches crowd into a corner.
- About 40 odd command lines, such as a repeated, empty or one-dash option, and a heading that isn't UTF-8.
- A save that fails partway, at a limit on file size: it exits with 3, and the old file is kept. Eight
  saves to one file at once leave one whole chart. Also a private file, a closed or full standard
  output, and `-o /dev/stdout` added to a log or to the list. I didn't try a power cut.
- Plants built to slow the search for a label's place. The worst took 0.5 s with 15,000 flows, and
  12 s with 300,000. With `--matches`, 200 overlapping flows took under 0.1 s.

### For the owner to decide
The four questions above still stand. I don't count these as bugs either, but each could hurt a user.

5. **Two ditto marks drop a flow, with no warning.** This list, typed by hand, exits with 0:

       name,start,target,heat_per_degree,notes
       Flue,200,100,1,measured
       Kiln,300,100,2,"
       Oil,250,100,4,"
       Dryer,20,150,8,guess

   It reports 500 kW recovered and 540 kW of outside heating. Without the two marks, that's 1,040 kW
   and none. By the rules of CSV the Oil row is part of Kiln's note, so the reading is correct, but it
   isn't what she meant, and `--matches` doesn't catch it. Dittos for two names lose a flow too. Should
   a cell that holds what looks like a whole row be refused?
6. **The savings line can be several times too high just past a sudden drop.** Under the usual header,
   take `Kiln exhaust,1250,180,0.1`, `Steam,120.01,120,100000` and `Evaporator,100,100.01,100000`. The
   savings fall from 1,000 kW to 107 kW at a gap of 20 °C, but the line has 495 kW at 21 °C, and 884 kW at
   19 °C. README.md does call the line an estimate, and the error is only 3 pixels wide. But that's
   because the hot exhaust stretches the axis to 1,150 °C, so that every gap up to 30 °C is in its first
   20 pixels. She can't read from it that 20 °C is the limit. Should the plot show the small gaps closer up?
7. **Short names can read the same in the matches too,** as the long ones do in 3. `Dryer air` with one
   space and with two are accepted as different, and the chart draws them alike. A flow that's named
   `outside heating` or `outside cooling` can't be told from the real one, even in the report:
   `outside heating,200,100,1` and `outside cooling,20,150,3` give two lines "from outside heating to
   outside cooling", of which one is reused heat. Should those names be refused?
