# Reviews

## 2027-01-09, at 15b41a9: no bug found

### What I tried, on the built program
- 6,000 random plants against a separate model in exact fractions: the five figures, the pinches and
  every line of `--matches`. With `--whole`, both sums add up, and the chart reads as the report does.
- The 15 given cases. Numbers at and past each limit, and in odd spellings. A byte-order mark, CR and
  CRLF, UTF-16, semicolons, stray quotes, one list twice over, and markup or control characters in
  names and the heading. Each was read rightly, or refused with a message.
- `--out` to the list itself by name, link, hard link and pipe, to a full device, a folder and a named
  pipe, and the program piped into itself.
- 500,000 flows (1.7 s), 50,001 tied pinches (0.6 s), 200 nested flows with `--matches`, and a 5 MB name.
- Four charts in Chromium: boiling and condensing, a pinch on dotted parts, 21 ties, and the limits.

### For the owner to decide
NOTES.md allows each of these, so I don't count them as bugs. Each could still hurt a user. The flows
go under the header `name,start,target,heat_per_degree`.

1. **`--out` can replace a list of flows, with no warning.** `grep -v Wash plant.csv | heatmatch -o
   plant.csv` exits with 0, and the list is now an SVG. So is `b.csv` after `heatmatch a.csv -o b.csv`.
   Only a file with exactly the bytes that were read is refused. Should any list of flows be?
2. **`--whole` can write 0.99 kW of heating as `0 kW`, and 0.1 kW as `1 kW`.** For the first, use
   `Flue,110,100,1.05`, `Wash,20,30,1.05` and `Dryer,150,151,0.99`. The report then suggests that no
   heater is needed. For the second, change the three rates to 1.04, 1.04 and 0.1. The ticket asks for
   the nearest kW, but SPEC.md asks for exact sums, and these plants can't have both. This is the open
   question in NOTES.md.
3. **Two long names can read the same in the chart's matches.** With `--matches`, the flows
   `Tunnel kiln 2 cooling zone exhaust air duct north,200,100,1`,
   `Tunnel kiln 2 cooling zone exhaust air duct south,300,100,2` and `Dryer air,20,150,3` give
   "390 kW from Tunnel kiln 2 cooling zone exhaust air … to Dryer air". Both ducts are cut to those
   words, so the chart doesn't say which one to use. The report prints the names whole.
4. **A pinch can be named where no heat passes at anything near the gap.** `Flue,200,100,1`,
   `Wash,20,60,1` and `Dryer,250,260,1` give "Pinch: 200 °C hot, 190 °C cold". No cold flow is near
   190 °C, and all the reused heat passes across 140 °C, so a smaller gap would save nothing. One of
   the given cases has such a pinch, so this may be settled.
