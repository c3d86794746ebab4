// The composition limits that a melt has to meet.
import ./amounts { as_float, Composition, Percent, Share }
import ./elements { Element, element_count, per_element }

// Both ends are allowed.
pub data Limits { low: Percent = 0, high: Percent = 100 } where low <= high

// A quarter of a Percent takes two more places.
pub type Margin = Decimal(6)

// The estimate is never quite right, so a proposal aims a quarter of the way into the limits, or a
// quarter of a percent if that's less. Limits with no top count as ending at twice their bottom.
pub fn Limits.margin(self) -> Margin {
  width = if @high == 100 { min(@high - @low, @low) } else { @high - @low }
  min(Margin.units(25 * width.units), 0.25)
}

pub data Target { limits: [Limits; element_count] }

pub const no_limits: Target = Target { limits: [Limits {}; element_count] }

pub fn Target.without_lower_limits(self, elements: [Element]) -> Target {
  Target {
    limits: per_element(i => if elements.has(Element.all[i]) {
      Limits { high: @limits[i].high }
    } else {
      @limits[i]
    }),
  }
}

// The shares that are a full margin inside each limit, or none if some element has no such share.
pub fn Target.inside_margins(self) -> Target? {
  var inner = copy self
  for i, limits in @limits {
    margin = Share.units(limits.margin().units.ceil_div(100))
    low = if limits.low > 0 { limits.low + margin } else { limits.low }
    high = if limits.high < 100 { limits.high - margin } else { limits.high }
    if low > high { return none }
    inner.limits[i] = Limits { low, high }
  }

  inner
}

pub fn Target.allows(self, composition: Composition) -> Bool {
  every i in 0..element_count { @limits[i].low <= composition[i] <= @limits[i].high }
}

pub fn Target.too_low(self, composition: Composition) -> List<Element> {
  Element.all.filter(element => composition[Int(element)] < @limits[Int(element)].low)
}

pub fn Target.too_high(self, composition: Composition) -> List<Element> {
  Element.all.filter(element => composition[Int(element)] > @limits[Int(element)].high)
}

// How far a composition is outside the limits, in percent, added up over the elements.
pub fn Target.distance_outside(self, composition: Composition) -> F64 {
  per_element(i => {
    limits = @limits[i]
    as_float(max(max(limits.low - composition[i], composition[i] - limits.high), 0))
  }).sum()
}
