// Flows for the tests of several modules.
import ./flows { Flow, Plant }
import ./study { Study }
import ./units { Degrees, Rate, Temperature }

pub const header = "name,start,target,heat_per_degree\n"

// The plant that the rows `a,100,20,1` and `b,10,50,2` list.
pub const two_flows = Plant {
  hot: [Flow { name: "a", low: 20, high: 100, rate: 1 }],
  cold: [Flow { name: "b", low: 10, high: 50, rate: 2 }],
}

// Small whole numbers, so that flows often share an end and pinch points often tie.
pub type Step = Int where 0 <= it <= 12
pub type Small = Int where 1 <= it <= 4
pub data SmallFlow { low: Step, span: Small, rate: Small }
pub type SmallFlows = List<SmallFlow> where 1 <= it.size <= 6

pub fn flow(low: Temperature, high: Temperature, rate: Rate) -> Flow {
  Flow { name: "", low, high, rate }
}

pub fn flows_of(small: [SmallFlow]) -> List<Flow> {
  small.map(each => flow(Degrees(each.low), Degrees(each.low + each.span), Rate(each.rate)))
}

pub fn small_study(hot: SmallFlows, cold: SmallFlows, gap: Step) -> Study {
  Study(Plant { hot: flows_of(hot), cold: flows_of(cold) }, Degrees(gap))
}

// The heat, in kW, that the flows carry between `degree` and one degree above it.
pub fn heat_in_degree(small: [SmallFlow], degree: Int) -> Int {
  small.filter(each => each.low <= degree < each.low + each.span).sum(each => Int(each.rate))
}

// The four-flow problem from Kemp's "Pinch Analysis and Process Integration".
pub fn textbook_plant() -> Plant {
  Plant { hot: [flow(60, 170, 3), flow(30, 150, 1.5)], cold: [flow(20, 135, 2), flow(80, 140, 4)] }
}

// A saw-toothed cold curve, which touches the gap `pinches` times under a straight hot one. Each
// side of a tooth is `degrees` high.
pub fn saw_toothed_study(pinches: Int, degrees: Int) -> Study {
  sides = 2 * (pinches - 1)
  cold = List.filled_by(sides, n => {
    flow(Degrees(n * degrees), Degrees((n + 1) * degrees), if n % 2 == 0 { 3 } else { 1 })
  })

  Study(Plant { hot: [flow(10, Degrees(sides * degrees + 10), 2)], cold }, 10)
}

// A small plant that's moved and stretched, so that it keeps its ties at any size.
pub data ScaledPlant {
  hot: SmallFlows,
  cold: SmallFlows,
  gap: Step,
  zero: Zero,
  degree: DegreeSize,
  rate: RateSize,
}

pub type Zero = Degrees where -273.15 <= it <= 900_000
pub type DegreeSize = Degrees where 0 < it <= 5000
pub type RateSize = Rate where 0 < it <= 1_000_000

pub fn ScaledPlant.study(self) -> Study {
  Study(Plant { hot: @scaled(@hot), cold: @scaled(@cold) }, @degree * @gap)
}

fn ScaledPlant.scaled(self, small: [SmallFlow]) -> List<Flow> {
  small.map(each => {
    flow(@zero + @degree * each.low, @zero + @degree * (each.low + each.span), @rate * each.rate)
  })
}

// Plants of each shape that's drawn differently, some of which are seldom generated.
pub type Shape = textbook | tied | bent_pinch | skipped_pinch | end_to_end | too_cool | hot_used_up

pub fn Shape.study(self) -> Study {
  Study(
    match self {
      :textbook => textbook_plant()
      :tied => Plant {
        hot: [flow(30, 170, 2)],
        cold: [flow(40, 80, 3), flow(80, 120, 1), flow(120, 160, 3)],
      }

      // The curves stay the gap apart around three corners, and each has others beyond the pinch.
      :bent_pinch => Plant {
        hot: [flow(0, 60, 1), flow(60, 90, 4), flow(90, 110, 1), flow(130, 160, 2)],
        cold: [flow(20, 30, 2), flow(50, 80, 4), flow(80, 100, 1), flow(120, 190, 2)],
      }

      :skipped_pinch => Plant {
        hot: [flow(20, 60, 2), flow(160, 200, 1)],
        cold: [flow(30, 50, 1), flow(150, 180, 3)],
      }

      :end_to_end => Plant { hot: [flow(-20, 60, 1)], cold: [flow(50, 80, 1)] }
      :too_cool => Plant { hot: [flow(20, 55, 1)], cold: [flow(50, 80, 1)] }
      :hot_used_up => Plant { hot: [flow(200, 300, 1)], cold: [flow(20, 100, 5)] }
    },
    10,
  )
}
