# Notes

## Open questions
- SPEC.md gives no units. Temperatures are taken as °C, and heat per degree as kW/°C.
- SPEC.md doesn't say what "savings" are. They're the heat recovered, in kW, since it gives no prices.
- The curves can't always reach the gap, because one side's heat may be fully matched first. Then
  there's no pinch point, and the output says why.

## Rules that must always hold
1. The heat recovered plus the outside heating is exactly what the cold flows need, and the heat
   recovered plus the outside cooling is exactly what the hot flows give. None of them is negative.
2. Wherever the curves overlap, the hot one is above the cold one by at least the gap that I chose.
3. No heat that could be reused at that gap is left out.
4. Every pinch point is marked, including ties, and nothing else is marked as one.
5. Each curve holds exactly the heat of my flows, at their temperatures. No flow is dropped or rounded.
6. The savings plot agrees with the main chart, and a wider gap never saves more.
