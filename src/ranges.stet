// How many births each source may have had, and what can be said by comparing the two.

// `high` is none if something's missing, so that there may have been any number more.
pub data Range { low: Int = 0, high: Int? = 0 }

pub spec fn Range.allows(self, births: Int) -> Bool {
  @low <= births and if @high is some(most) { births <= most }
}

fn Range.plus(self, other: Range) -> Range {
  high: Int? = if @high is some(own) and other.high is some(more) { own + more } else { none }
  Range { low: @low + other.low, high }
}

pub fn Range.words(self) -> Text {
  low = @low.with_commas()
  high = @high else return "{low} or more"
  if high == @low { low } else { "{low} to {high.with_commas()}" }
}

pub data Ranges { registry: Range = Range {}, health: Range = Range {} }

pub fn total(all: [Ranges]) -> Ranges {
  claim result.registry.low == all.sum(each => each.registry.low)
  claim result.health.low == all.sum(each => each.health.low)

  var sum = Ranges {}
  for each in all {
    sum = Ranges {
      registry: sum.registry.plus(each.registry),
      health: sum.health.plus(each.health),
    }
  }

  sum
}

pub fn Ranges.words(self) -> Text { "registry {@registry.words()}, health {@health.words()}" }

pub type Status = incomplete | shortfall | surplus | equal | unclear

// The fewest births that the registry can be short by, if it's sure to be short.
pub fn Ranges.least_shortfall(self) -> Int? {
  claim (result is not none) == (@registry.high is some(most) and most < @health.low)
  claim if result is some(least) { @registry.high is some(most) and least == @health.low - most }

  // It's never overstated, whatever the totals were within their ranges.
  claim if result is some(least) {
    every registry: Int {
      every health: Int {
        if @registry.allows(registry) and @health.allows(health) { least <= health - registry }
      }
    }
  }

  most = try @registry.high
  if @health.low > most { @health.low - most } else { none }
}

pub fn Ranges.status(self) -> Status {
  claim (result is :incomplete) == (@registry.high is none or @health.high is none)
  claim (result is :shortfall) == (@health.high is not none and @least_shortfall() is not none)

  // A surplus, or equality, holds whatever the totals were within their ranges.
  claim every registry: Int {
    every health: Int {
      if @registry.allows(registry) and @health.allows(health) {
        (if result is :surplus { registry > health }) and if result is :equal { registry == health }
      }
    }
  }

  (some(registry_high), some(health_high)) = (@registry.high, @health.high) else return :incomplete
  if @least_shortfall() is not none { return :shortfall }
  if @registry.low > health_high { return :surplus }
  if @registry.low == registry_high and @registry == @health { :equal } else { :unclear }
}
