<style>
  text { font: 13px Helvetica, Arial, "Liberation Sans", sans-serif; fill: #22272e }
  polyline { fill: none; stroke-linecap: round; stroke-linejoin: round }

  .paper { fill: #fffdf9 }
  .title { font-weight: bold }
  .summary { font-size: 16px }
  .heading { font-size: 15px; font-weight: bold }
  .amount { font-weight: bold }
  .small { font-size: 9px }
  .note { fill: #59616b }
  .tick { font-size: 12px; fill: #59616b }
  .grid { stroke: #22272e; stroke-opacity: 0.08 }
  .axis { stroke: #8a929b }

  polyline.hot { stroke: #d03b23 }
  polyline.cold { stroke: #1f66b5 }
  text.hot { fill: #d03b23 }
  text.cold { fill: #1f66b5 }
  .curve { stroke-width: 3 }
  .flow, .arrowhead { stroke-width: 2 }
  .skipped { stroke-width: 1.5; stroke-dasharray: 1 5 }

  .recovered { fill: #1c8552 }
  .heating { fill: #b86e00 }
  .cooling { fill: #6b6fa8 }
  .zone { opacity: 0.07 }
  .shading { fill: #3cb878; opacity: 0.36 }

  .pinch { stroke: #22272e; stroke-width: 2.5 }
  .pinch-dot { fill: #ffd84d; stroke: #22272e; stroke-width: 1.5 }
  .pinch-band { fill: #ffd84d; opacity: 0.6 }
  .pinch-name { font-weight: bold }
  .leader { stroke: #59616b }
  .label { fill: #fff; fill-opacity: 0.9; stroke: #8a929b }

  .savings { stroke: #1c8552; stroke-width: 2.5 }
  .savings-area { fill: #3cb878; opacity: 0.2 }
  .chosen { stroke: #22272e; stroke-dasharray: 3 4 }
  .chosen-dot { fill: #1c8552; stroke: #fff; stroke-width: 1.5 }
</style>
