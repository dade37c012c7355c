import ./flows { Flow, Plant }
import ./samples { flow }

fn lines_for(hot: List<Flow>, cold: List<Flow>) -> List<Text> {
  pinch_lines(Study(Plant { hot, cold }, 10))
}

test "tied pinches are numbered, and a long one gives its range" {
  expect lines_for([flow(30, 170, 2)], [flow(40, 80, 3), flow(80, 120, 1), flow(120, 160, 3)])
    == ["Pinch 1: 50 °C hot, 40 °C cold", "Pinch 2: 130 °C hot, 120 °C cold"]
  expect lines_for([flow(30, 150, 2)], [flow(50, 200, 2)])
    == ["Pinch: 60 to 150 °C hot, 50 to 140 °C cold"]
}

test "a plant with no pinch is told why" {
  expect lines_for([flow(20, 55, 1)], [flow(50, 80, 1)])
    == ["No pinch: no hot flow starts as much as 10 °C above a cold one."]
  expect lines_for([flow(200, 300, 1)], [flow(20, 100, 5)])
    == ["No pinch: all of the hot flows' heat is reused before the gap closes to 10 °C."]
  expect lines_for([flow(200, 300, 5)], [flow(20, 100, 1)])
    == ["No pinch: the cold flows get all that they need before the gap closes to 10 °C."]
}

test "flows are only called too cool if they miss the gap, by however little" {
  cold = [flow(50, 80, 1)]
  expect lines_for([flow(20, 59.99, 1)], cold)[0].contains("no hot flow starts as much as 10 °C")
  expect lines_for([flow(20, 60, 1)], cold) == ["Pinch: 60 °C hot, 50 °C cold"]
  expect lines_for([flow(20, 60.01, 1)], cold) == ["Pinch: 60 to 60.01 °C hot, 50 to 50.01 °C cold"]
}
