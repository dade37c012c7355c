// Flows for the tests of several modules.
import ./flows { Flow, Plant }
import ./units { Degrees, Rate, Temperature }

// Small whole numbers, so that flows often share an end and pinch points often tie.
pub type Step = Int where 0 <= it <= 12
pub type Small = Int where 1 <= it <= 4
pub data SmallFlow { low: Step, span: Small, rate: Small }
pub type SmallFlows = List<SmallFlow> where 1 <= it.size <= 6

pub fn flow(low: Temperature, high: Temperature, rate: Rate) -> Flow {
  Flow { name: "", low, high, rate }
}

pub fn flows_of(small: [SmallFlow]) -> List<Flow> {
  small.map(each => flow(Degrees(each.low), Degrees(each.low + each.span), Rate(each.rate)))
}

// The heat, in kW, that the flows carry between `degree` and one degree above it.
pub fn heat_in_degree(small: [SmallFlow], degree: Int) -> Int {
  small.filter(each => each.low <= degree < each.low + each.span).sum(each => Int(each.rate))
}

// The four-flow problem from Kemp's "Pinch Analysis and Process Integration".
pub fn textbook_plant() -> Plant {
  Plant { hot: [flow(60, 170, 3), flow(30, 150, 1.5)], cold: [flow(20, 135, 2), flow(80, 140, 4)] }
}
