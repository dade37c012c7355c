import ./flows { Plant }
import ./samples { flow }

// Each transfer's band, giver, taker and heat, with no gap and a band for every 10 °C from 0 to 30.
fn swept(choosing: Side, hot: List<Flow>, cold: List<Flow>) -> List<(Size, Size, Size, Heat)> {
  sweep(Study(Plant { hot, cold }, 0), [0, 10, 20, 30], choosing)
    .map(each => (each.band, each.giver, each.taker, each.heat))
}

test "a hot flow is lowered by the gap" {
  study = Study(Plant { hot: [flow(30, 60, 2), flow(0, 20, 1)], cold: [flow(30, 60, 2)] }, 10)
  expect heats(study, :hot, 15, 35) == [30, 0]
  expect heats(study, :cold, 15, 35) == [10]
}

test "hot flows choose from the coldest band up, and cold flows from the hottest down" {
  (hot, cold) = (flow(10, 30, 1), flow(0, 20, 1))
  expect swept(:hot, [hot], [cold]) == [(1, 0, 0, 10), (2, 0, 0, 10)]
  expect swept(:cold, [hot], [cold]) == [(1, 0, 0, 10), (0, 0, 0, 10)]
}

test "a chooser's heat isn't kept for a later band, where it would have to flow uphill" {
  expect swept(each(Side.all), [flow(0, 10, 1)], [flow(10, 30, 1)]).is_empty()
}

test "the largest heat per degree chooses first, and the earlier row if they tie" {
  expect swept(:hot, [flow(0, 10, 1), flow(0, 10, 2), flow(0, 10, 2)], [flow(0, 10, 4.5)])
    == [(0, 1, 0, 20), (0, 2, 0, 20), (0, 0, 0, 5)]
}

test "a chooser goes to the flow with the most open, and the earlier row if they tie" {
  expect swept(:hot, [flow(0, 10, 4.5)], [flow(0, 10, 1), flow(0, 10, 2), flow(0, 10, 2)])
    == [(0, 0, 1, 20), (0, 0, 2, 20), (0, 0, 0, 5)]
}

test "a chooser goes back to its partners first, in the order that it first chose them" {
  // In band 1, row 2 has the most open, and row 0 has more than row 1.
  cold = [flow(0, 20, 2), flow(0, 20, 2.25), flow(10, 20, 9)]
  expect swept(:hot, [flow(0, 20, 3)], cold)
    == [(0, 0, 1, 22.5), (0, 0, 0, 7.5), (1, 0, 1, 22.5), (1, 0, 0, 7.5)]
}
