# Notes

## Open questions
- SPEC.md gives no units. Temperatures are taken as °C, and heat per degree as kW/°C.
- SPEC.md doesn't say what "savings" are. They're the heat recovered, in kW, since it gives no prices.
- The curves can't always reach the gap, because one side's heat may be fully matched first. Then
  there's no pinch point, and the output says why.
- Is a pinch on a dotted part, where a curve has no flow, wanted? With hot 100 to 50, cold 0 to 30 and
  cold 140 to 150, all at 1 kW/°C, the pinch is "100 °C hot, 90 °C cold", since that's what stops the
  slide. But no cold flow is at 90 °C, and the cold curve's dotted part goes on above the hot one. The
  alternative is to name the flows' ends on either side, 30 and 140 °C.
- Should `--out` refuse any file that's a list of flows? It only refuses the very list that was read,
  so `grep -v Kiln flows.csv | heatmatch -o flows.csv` still replaces it.

## Rules that must always hold
1. The heat recovered plus the outside heating is exactly what the cold flows need, and the heat
   recovered plus the outside cooling is exactly what the hot flows give. None of them is negative.
2. Wherever the curves overlap, the hot one is above the cold one by at least the gap that I chose.
   Only the dotted parts, which carry no heat, may come closer.
3. No heat that could be reused at that gap is left out.
4. Every pinch point is marked, including ties, and nothing else is marked as one.
5. Each curve holds exactly the heat of my flows, at their temperatures. No flow is dropped or rounded.
6. The savings plot agrees with the main chart, and a wider gap never saves more.

## Other rules
- Temperatures run from -273.15 to 1,000,000 °C, the gap from 0 to 1,000,000 °C, and all the flows
  together may carry up to 10¹² kW. The upper limits keep the arithmetic exact in 64 bits.
- A plant needs a hot flow and a cold one. A flow with no heat per degree, or whose start is its
  target, is refused. Boiling or condensing can be listed as a large rate over 0.01 °C.
- Columns may be in any order and any case. Other columns, and blank rows, are ignored. Any other row
  needs as many cells as the header, and none of the four columns may be named twice.
- A range of temperatures with no flow in it is a dotted upright part of its curve, and can be pinched.
- Curves that stay exactly the gap apart for a stretch have one pinch there, marked at both ends.
- If nothing can be recovered, the curves are drawn end to end and don't overlap. Their ends are a
  pinch only if they're exactly the gap apart.
- Every pinch is marked, and tied ones are all listed. A label goes where it hides no curve or mark,
  and is left out if a straight line can't reach such a place. Among more than six pinches, the place
  has to be close by, except for the first and last. If that would leave no label at all, one is drawn
  over the lines.
- The savings plot joins 251 evenly spaced gaps, each rounded down to 0.01 °C, and the chosen one. It
  runs from 0 to where nothing is recovered, or on to the chosen gap, but at least to 1 °C and at most
  to the widest gap that's allowed.
- Flows are named beside the curves only if there are at most 14. A name is cut at 40 columns, and
  the heading at 70. Either is drawn smaller if it might not fit.
- `--out` replaces its file all at once. It refuses a file that holds exactly the list of flows that
  was read, whether that came by name or by standard input. So it refuses an exact copy too.
