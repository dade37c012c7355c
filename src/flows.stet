// A plant's flows, and the heat that they carry.
import ./units { Rate, Temperature, max_total_heat }

// A hot flow cools from `high` to `low`, and a cold flow warms from `low` to `high`.
pub data Flow { name: Text, low: Temperature, high: Temperature, rate: Rate }
  where low < high and rate > 0

pub data Plant { hot: List<Flow>, cold: List<Flow> } where hot.size > 0 and cold.size > 0

pub type Side = hot | cold

pub fn Side.other(self) -> Side {
  if self is :hot { :cold } else { :hot }
}

// All the heat that the flows carry between their starts and their targets.
pub spec fn total_heat(flows: [Flow]) -> Int {
  flows.sum(flow => flow.rate.units * (flow.high.units - flow.low.units))
}

// The limit that keeps all of the later arithmetic from overflowing.
pub spec fn is_within_limit(plant: Plant) -> Bool {
  total_heat(plant.hot) + total_heat(plant.cold) <= max_total_heat.units
}
