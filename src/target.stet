// The composition limits that a melt has to meet.
import ./amounts { as_float, Composition, Percent, Share }
import ./elements { Element, element_count, per_element }

// Both ends are allowed.
pub data Limits { low: Percent = 0, high: Percent = 100 } where low <= high

// A quarter of a Percent takes two more places.
pub type Margin = Decimal(6)

// The estimate is never quite right, so a proposal aims a quarter of the way into the limits, or a
// quarter of a percent if that's less. Limits with no top count as ending at twice their bottom.
pub fn Limits.margin(self) -> Margin {
  width = if @high == 100 { min(@high - @low, @low) } else { @high - @low }
  min(Margin.units(25 * width.units), 0.25)
}

// The shares that are a full margin inside these limits, or none if they're too narrow to have any.
fn Limits.inside_margin(self) -> Limits? {
  margin = Share.units(@margin().units.ceil_div(100))
  low = if @low > 0 { @low + margin } else { @low }
  high = if @high < 100 { @high - margin } else { @high }
  if low <= high { Limits { low, high } } else { none }
}

fn Limits.allows_with_margin(self, share: Percent) -> Bool {
  claim result == is_a_margin_inside(share.units, @low.units, @high.units)

  @inside_margin() is some(inner) and inner.low <= share <= inner.high
}

pub data Target { limits: [Limits; element_count] }

pub const no_limits: Target = Target { limits: [Limits {}; element_count] }

pub fn Target.without_lower_limits(self, elements: [Element]) -> Target {
  claim every i, limits in result.limits {
    limits.high == @limits[i].high
      and limits.low == if elements.has(Element.all[i]) { 0 } else { @limits[i].low }
  }

  Target {
    limits: per_element(i => if elements.has(Element.all[i]) {
      Limits { high: @limits[i].high }
    } else {
      @limits[i]
    }),
  }
}

// The shares that are a full margin inside each limit, or none if some element has no such share.
pub fn Target.inside_margins(self) -> Target? {
  if @limits.any(limits => limits.inside_margin() is none) { return none }
  Target { limits: per_element(i => @limits[i].inside_margin() else panic("each has some")) }
}

// Whether a share is a quarter of the way into its limits, or 0.25%, at each end that's a limit.
// They're all in parts per million.
pub spec fn is_a_margin_inside(share: Int, low: Int, high: Int) -> Bool {
  top = if high == 1_000_000 { min(2 * low, high) } else { high }
  quarters = min(top - low, 10_000)
  (low == 0 or 4 * (share - low) >= quarters)
    and (high == 1_000_000 or 4 * (high - share) >= quarters)
}

pub fn Target.allows_with_margin(self, composition: Composition) -> Bool {
  claim result == every i in 0..element_count {
    is_a_margin_inside(composition[i].units, @limits[i].low.units, @limits[i].high.units)
  }

  every i in 0..element_count { @limits[i].allows_with_margin(composition[i]) }
}

pub fn Target.allows(self, composition: Composition) -> Bool {
  every i in 0..element_count { @limits[i].low <= composition[i] <= @limits[i].high }
}

pub fn Target.too_low(self, composition: Composition) -> List<Element> {
  Element.all.filter(element => composition[Int(element)] < @limits[Int(element)].low)
}

pub fn Target.too_high(self, composition: Composition) -> List<Element> {
  Element.all.filter(element => composition[Int(element)] > @limits[Int(element)].high)
}

// How far a composition is outside the limits, in percent, added up over the elements.
pub fn Target.distance_outside(self, composition: Composition) -> F64 {
  per_element(i => {
    limits = @limits[i]
    as_float(max(max(limits.low - composition[i], composition[i] - limits.high), 0))
  }).sum()
}
