# Notes

## Rules that must always hold
1. The heat recovered plus the outside heating is exactly what the cold flows need, and the heat
   recovered plus the outside cooling is exactly what the hot flows give. None of them is negative.
   That goes for the figures as they're written, even with `--whole`, where each is a whole number
   that's less than 1 kW from the exact one.
2. Wherever the curves overlap, the hot one is above the cold one by at least the gap that I chose.
   Only the dotted parts, which carry no heat, may come closer.
3. No heat that could be reused at that gap is left out.
4. Every pinch point is marked, including ties, and nothing else is marked as one.
5. Each curve holds exactly the heat of my flows, at their temperatures. No flow is dropped or rounded.
   If each line that I typed has the header's number of cells, each is a flow or the list is refused.
6. The savings plot agrees with the main chart, and a wider gap never saves more.
7. Each flow's lines in the matches add up to exactly its heat, and the lines between flows add up to
   exactly the heat recovered.
8. All the matches can be made at once, with no heat passing across less than my gap.
9. In the matches, no flow reads the same as another or as the outside, look-alike characters apart.
10. `--out` never replaces a list of flows.

## Other rules
Reading the flows:
- A number may have an exponent of up to three digits, as in 1.5e3. A rate that's only wrong for being
  huge is refused for its heat, however long it or its exponent is.
- A plant needs a hot flow and a cold one. A flow with no heat per degree, or whose start is its
  target, is refused. Boiling or condensing can be listed as a large rate over 0.01 °C.
- Columns may be in any order and any case. Other columns, and blank rows, are ignored. Any other row
  needs as many cells as the header, and none of the four columns may be named twice.
- The limit on a cell's commas goes for the header's own cells too, and a lone CR counts as a line end.
- Spaces and line ends around a name aren't part of it. With `--matches`, a blank name is refused.
  Unicode's other spaces count as blank there, and its other line breaks as line breaks.
- A wrong option is reported first, then a mistake in the flows, and then a file that `--out` keeps.
  What `--matches` refuses is a mistake in the flows, and `--whole` with `--matches` is a wrong option.

Saving:
- `--out` replaces its file all at once. A list of flows is kept even if its header names a column
  twice, or isn't all UTF-8.

Pinches:
- A pinch on a dotted part may be named at a temperature where one side has no flow.
- Curves that stay exactly the gap apart for a stretch have one pinch there, marked at both ends.
- If nothing can be recovered, the curves are drawn end to end and don't overlap.
- Tied pinches are all listed. A label goes where it hides no curve or mark, and is left out if a
  straight line can't reach such a place. Among more than six pinches, the place has to be close by,
  except for the first and last. If that would leave no label at all, one is drawn over the lines.

The chart:
- The savings plot's gaps are each rounded down to 0.01 °C. It runs on to the chosen gap, and at least
  to 1 °C, even if nothing is recovered there.
- With `--whole`, a figure reads the same in the report and everywhere in the chart, including its
  description. A zone that's labeled 0 kW may still be drawn, and the axes' numbers may have decimals.
- Flows are named beside the curves only if there are at most 14.
- The matches' panel comes under all the others, and has the report's headings and lines. Each line has
  a bar, all on one scale, in the color of recovered heat, outside heating or outside cooling. None of
  its text overlaps or leaves the page.
- The chart cuts a name at 40 columns, and the heading at 70. The report prints names whole. So does
  the matches' panel, where a cut name would read the same as any other flow's, hot or cold, whole or
  cut. A cut that only a doubled space has moved counts as the same.
- A name, the heading or a match's line is drawn smaller if it might not fit. None is wrapped, so very
  long names make a match's line very small.
- In a name or the heading, a tab, CR, LF or Unicode's line or paragraph separator is drawn as a space.
  � stands for any other control character, or a fifth or later mark on a letter. In the matches, it
  also stands for a mark that changes the text's direction.

Choosing the matches:
- The cold flows' temperatures are raised by the gap. The plant is cut into parts at every pinch, and
  at both ends of a stretch. Each part is matched on its own, in bands that are cut at every flow's
  start and target.
- In the coldest part, if the plant needs outside cooling, the cold flows choose, from the hottest band
  down. Everywhere else the hot flows choose, from the coldest band up.
- In each band, the other side's flows first add their heat there to what they have open in this part.
  Each chooser, largest heat per degree first, then matches as much of its own heat in the band as it
  can: first with the flows that it's matched with in this part, in the order that it first chose
  them, and then with whichever has the most open. Every tie goes to the earlier row. What's never
  matched is that flow's outside heating or cooling.
- Parts are listed from the hottest down, leaving out any with no heat. A pair has one line in a part.
  Lines go by the giver's row and then the taker's, with the outside last.
