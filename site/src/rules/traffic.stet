// The payments that the sale is expected to bring in its busiest minute.
import json { Json }
import ./gateways { PerMinute }
import ./methods { ByMethod }

pub type Rupees = Int where 1 <= it <= 1_000_000, "Enter a whole number from 1 to 10,00,000."

pub data Demand { per_minute: PerMinute, average_rupees: Rupees }
pub Demand is Json

pub type Traffic = ByMethod<Demand>

pub const min_surge = 50
pub const max_surge = 200
pub const surge_step = 5

// How heavy the traffic really is, as a percentage of the forecast.
pub type Surge = Int where min_surge <= it <= max_surge

pub fn Demand.offered(self, surge: Surge) -> Int {
  claim -50 < result * 100 - @per_minute * surge <= 50

  (@per_minute * surge + 50) / 100
}

expect Demand { per_minute: 999, average_rupees: 1 }.offered(100) == 999
expect Demand { per_minute: 999, average_rupees: 1 }.offered(150) == 1499
