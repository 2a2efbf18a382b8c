// How many births each source may have had, and what can be said by comparing the two.

// `high` is none if something's missing, so that there may have been any number more.
pub data Range { low: Int = 0, high: Int? = 0 }

pub data Ranges { registry: Range = Range {}, health: Range = Range {} }

pub type Status = incomplete | shortfall | surplus | equal | unclear

// The fewest births that the registry can be short by, if it's sure to be short.
pub fn Ranges.least_shortfall(self) -> Int? {
  most = try @registry.high
  if @health.low > most { @health.low - most } else { none }
}

pub fn Ranges.status(self) -> Status {
  (some(registry_high), some(health_high)) = (@registry.high, @health.high) else return :incomplete
  if @least_shortfall() is not none { return :shortfall }
  if @registry.low > health_high { return :surplus }
  if @registry.low == registry_high and @registry == @health { :equal } else { :unclear }
}
